// The routes for protection orders, and for the released documents that they affect.
import error
import json { Json }
import server/http { Created, Reply, Request, Response }
import server/verbs { Verbs }
import ./access { Officer }
import ./exposure { Exposure }
import ./paging { PageQuery }
import ./register { Order, Person, PersonId }
import ./state { database, State }

pub fn add_routes(edit router: http.Router<Text>) {
  router.write("POST /orders", add)
  router.read("GET /orders", list)
  router.read("GET /orders/:id/replacements", list_for_order)
  router.read("GET /replacements", list_all)
}

type Reference = Text where 1 <= it.size <= 1_000
type Protected = List<PersonId> where 1 <= it.size <= 1_000
data NewOrder is Json { reference: Reference, people: Protected }

// `replacements` is the path of the order's list.
data OrderView is Json {
  id: Int,
  reference: Text,
  people: List<PersonId>,
  recorded_by: Text,
  recorded_at: Moment,
  replacements: Text,
}

fn view(id: Int, order: Order) -> OrderView {
  OrderView {
    id,
    reference: order.reference,
    people: order.people,
    recorded_by: order.by,
    recorded_at: order.at,
    replacements: "/orders/{id}/replacements",
  }
}

// Whether `now` is the same person as `was`, and no less protected.
spec fn is_same_or_protected(was: Person?, now: Person?) -> Bool {
  now?.name == was?.name
    and now?.note == was?.note
    and (was?.is_protected != true or now?.is_protected == true)
}

fn protect(edit state: State, people: [PersonId]) {
  claim every id: PersonId {
    is_same_or_protected((old state).people.row(id), state.people.row(id))
  }

  claim if succeeds {
    every id in people { state.people.row(id)?.is_protected == true }
  }

  for person_id in people {
    var person = state.people.get(person_id)
      else fail error.bad_request("That person isn't in the register.", code: "unknown_person")

    person.is_protected = true
    state.people.put(person_id, person)
  }
}

// This searches nothing, so an order takes effect at once however much has been released.
fn add(officer: Officer, request: Request, new: NewOrder) -> Response {
  database.write(request, officer.caller, (state, tx) => {
    protect(edit state, new.people)
    id = state.orders.size() + 1
    order = Order { reference: new.reference, people: new.people, by: tx.user_id, at: tx.now }
    state.orders.insert(id, order)
    Created(view(id, order)).respond()
  })
}

data Orders is Json { orders: List<OrderView>, next: Text? }

fn list(_: Officer, request: Request, query: PageQuery) -> Orders {
  database.read(request, state => {
    page = state.orders.all().page(query.from, query.limit, (id, order) => view(id, order))
    Orders { orders: page.items, next: page.next }
  })
}

// `title` is as it was released. Document 0 is the bundle's own title and its citations.
data Affected is Json {
  bundle: Text,
  release: Int,
  document: Size,
  title: Text,
  lines: List<Exposure>,
}

// The list isn't complete until a reply has no `next`.
data Replacements is Json { replacements: List<Affected>, next: Text? }

// With one more bundle, this is well inside a request's time limit even if it's all names.
const bytes_per_reply = 8_000_000

// Searches the latest release of each bundle from the id `from` on, for the people who are
// `wanted`. It stops after the bundle that brings it to `max_bytes` of text.
fn replacements(
  state: State,
  from: Str,
  max_bytes: Int,
  wanted: fn(PersonId) -> Bool,
) -> Replacements {
  (reviewer, on_references) = (state.reviewer(), state.decisions_on_references())
  var found = List<Affected>(), searched = 0
  for id in state.submissions.all().from(from).keys() {
    number = state.releases.count_under(id)
    release = state.releases.get((id, number)) else continue
    if searched >= max_bytes { return Replacements { replacements: found, next: id } }

    original = state.original(id)
    searched += original.passages().sum(((_, text)) => text.size)
      + release.orders.sum(order => order.original.size)

    listed = release.listed_lines(reviewer, original, state.decisions_on(id), on_references)
    lines = listed.filter(line => line.people.any(person => wanted(person)))
    for group in lines.chunks_by(line => line.document) {
      (document, bundle) = (group[0].document, release.export.bundle)
      title = if document == 0 { bundle.title } else { bundle.documents[document - 1].title }
      found.push(Affected { bundle: id, release: number, document, title, lines: copy group })
    }
  }

  Replacements { replacements: found, next: none }
}

data From is http.Query { from: Text = "" }

// A list may have millions of lines, so its JSON is written inside the read, which shares the core.
fn reply_with_list(state: State, query: From, wanted: fn(PersonId) -> Bool) -> Response {
  http.json_of(200, replacements(state, query.from, bytes_per_reply, wanted))
}

fn list_for_order(_: Officer, request: Request, id: Int, query: From) -> Response {
  database.read(request, state => {
    people = Set.of(error.found(state.orders.get(id)).people)
    reply_with_list(state, query, person => people.has(person))
  })
}

// This also has what's affected by a new variant, a new protected person or a new decision.
fn list_all(_: Officer, request: Request, query: From) -> Response {
  database.read(request, state => reply_with_list(state, query, _ => true))
}
