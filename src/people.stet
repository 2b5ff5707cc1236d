// The routes for the register.
import error
import json { Json }
import server/http { Created, Reply, Request, Response }
import server/verbs { Verbs }
import ./access { Officer }
import ./pages { Wanted }
import ./register { Name, Note, Person, PersonId, Variants }
import ./state { database }

pub fn add_routes(edit router: http.Router<Text>) {
  router.read("GET /people", list)
  router.read("GET /people/:id", show)
  router.write("POST /people", add)
}

data PersonView is Json {
  id: PersonId,
  pseudonym: Text,
  name: Name,
  variants: Variants,
  note: Note,
  protected: Bool,
}

fn view(id: PersonId, person: Person) -> PersonView {
  Person { name, variants, note, is_protected } = person
  PersonView {
    id,
    pseudonym: register.pseudonym(id),
    name,
    variants,
    note,
    protected: is_protected,
  }
}

// `protected` has no default, so that nobody is left unprotected by an omission.
data NewPerson is Json { name: Name, variants: Variants = [], note: Note = "", protected: Bool }

fn add(officer: Officer, request: Request, new: NewPerson) -> Response {
  database.write(request, officer.caller, (state, _) => {
    id = state.people.size() + 1
    person = Person {
      name: new.name,
      variants: new.variants,
      note: new.note,
      is_protected: new.protected,
    }

    if state.people.has_conflict(id, person) {
      fail error.conflict(
        "That name is registered. If this is someone else, add a note that tells them apart.",
        code: "already_registered",
      )
    }

    state.people.insert(id, person)
    Created(view(id, person)).respond()
  })
}

data People is Json { people: List<PersonView>, next: Text? }

fn list(_: Officer, request: Request, wanted: Wanted) -> People {
  database.read(request, state => {
    page = state.people.all().page(wanted.from, wanted.limit, (id, person) => view(id, person))
    People { people: page.items, next: page.next }
  })
}

fn show(_: Officer, request: Request, id: PersonId) -> PersonView {
  database.read(request, state => view(id, error.found(state.people.get(id))))
}
