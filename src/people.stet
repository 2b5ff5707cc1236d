// The routes for the register.
import error
import json { Json }
import unicode
import server/http { Created, Reply, Request, Response }
import server/saved_state { Tx }
import server/verbs { Verbs }
import ./access { Officer }
import ./forms
import ./paging { PageQuery }
import ./register { Details, Name, Note, Person, PersonId, Variants }
import ./state { database, State }

pub fn add_routes(edit router: http.Router<Text>) {
  router.read("GET /people", list)
  router.read("GET /people/:id", show)
  router.write("POST /people", add)
  router.write("PATCH /people/:id", change)
}

data PersonView is Json {
  id: PersonId,
  pseudonym: Text,
  name: Name,
  variants: Variants,
  details: Details,
  note: Note,
  protected: Bool,
}

fn view(id: PersonId, person: Person) -> PersonView {
  Person { name, variants, note, is_protected, details } = person
  PersonView {
    id,
    pseudonym: register.pseudonym(id),
    name,
    variants,
    details,
    note,
    protected: is_protected,
  }
}

// `protected` has no default, so that nobody is left unprotected by an omission.
data NewPerson is Json {
  name: Name,
  variants: Variants = [],
  details: Details = [],
  note: Note = "",
  protected: Bool,
}

fn is_registered_in_any_style(state: State, person: Person) -> Bool {
  (letters, note) = (forms.bare_letters(person.name), unicode.name_key(person.note))
  others = state.people.all().values()
  others.any(it => forms.bare_letters(it.name) == letters and unicode.name_key(it.note) == note)
}

fn add(officer: Officer, request: Request, new: NewPerson) -> Response {
  database.write(request, officer.caller, (state, _) => {
    id = state.people.size() + 1
    person = Person {
      name: new.name,
      variants: new.variants,
      note: new.note,
      is_protected: new.protected,
      details: new.details,
    }

    if state.people.has_conflict(id, person) or is_registered_in_any_style(state, person) {
      fail error.conflict(
        "That name is registered. If this is someone else, add a note that tells them apart.",
        code: "already_registered",
      )
    }

    state.people.insert(id, person)
    Created(view(id, person)).respond()
  })
}

data Changes is Json {
  add_variants: Variants = [],
  remove_variants: Variants = [],
  add_details: Details = [],
  remove_details: Details = [],
}

// Returns none if something that's `removed` isn't there.
fn edited<T: Equal + Copy>(current: [T], added: [T], removed: [T]) -> List<T>? {
  if not removed.all(it => current.has(it)) { return none }
  var items = current.filter(it => not removed.has(it))
  for it in added { items.push_unique(it) }
  items
}

fn Changes.variants_from(self, current: Variants) -> Variants {
  variants = edited(current, @add_variants, @remove_variants)
    else fail error.conflict("They have no such variant.", code: "unknown_variant")
  Variants.of(variants)
    else fail error.conflict("A person has at most 50 variants.", code: "too_many_variants")
}

fn Changes.details_from(self, current: Details) -> Details {
  details = edited(current, @add_details, @remove_details)
    else fail error.conflict("They have no such detail.", code: "unknown_detail")
  Details.of(details)
    else fail error.conflict("A person has at most 20 details.", code: "too_many_details")
}

// The path isn't logged, so each request that's accepted needs a line that has the person's id. An
// empty one is logged as a change of variants, as it was before there were details.
fn Changes.log(self, edit tx: Tx, id: PersonId) {
  has_variants = @add_variants.size + @remove_variants.size > 0
  has_details = @add_details.size + @remove_details.size > 0
  is_empty = not has_variants and not has_details
  if has_details {
    tx.log_after_commit("{tx.user_id} changed the details of person {id}")
  }

  if has_variants or is_empty {
    tx.log_after_commit("{tx.user_id} changed the variants of person {id}")
  }
}

fn change(officer: Officer, request: Request, id: PersonId, changes: Changes) -> Response {
  if not changes.remove_variants.is_empty() and not access.is_counsel(officer.caller.role) {
    fail error.forbidden("Only counsel may remove a variant.")
  }

  if not changes.remove_details.is_empty() and not access.is_counsel(officer.caller.role) {
    fail error.forbidden("Only counsel may remove a detail.")
  }

  database.write(request, officer.caller, (state, tx) => {
    var person = error.found(state.people.get(id))
    person.variants = changes.variants_from(person.variants)
    person.details = changes.details_from(person.details)
    state.people.put(id, person)
    changes.log(edit tx, id)
    http.json_of(200, view(id, person))
  })
}

data People is Json { people: List<PersonView>, next: Text? }

fn list(_: Officer, request: Request, query: PageQuery) -> People {
  database.read(request, state => {
    page = state.people.all().page(query.from, query.limit, (id, person) => view(id, person))
    People { people: page.items, next: page.next }
  })
}

fn show(_: Officer, request: Request, id: PersonId) -> PersonView {
  database.read(request, state => view(id, error.found(state.people.get(id))))
}
