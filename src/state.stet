// The stored data, and the rules that every change to it has to follow.
import error
import unicode
import server/saved_state { Tx }
import server/store
import ./access
import ./decisions { Decision, OnReferences }
import ./exports { CitedOrder, Export }
import ./exposure { Exposure }
import ./papers { Bundle }
import ./register { Order, Person, PersonId }
import ./review { Reviewer }
import ./words

pub data PeopleIndexes { identity: store.Index<(Text, Text)> }

// Registering someone twice would give them two pseudonyms.
pub PeopleIndexes is store.Indexes<PersonId, Person> {
  fn add_keys(edit self, _id: PersonId, person: Person) {
    @identity.add_unique((words.letters_of(person.name), unicode.name_key(person.note)))
  }
}

// `by` is a member's id.
pub data Submission { bundle: Bundle, by: Text, at: Moment }

pub data Release {
  export: Export,
  fingerprint: Text,
  by: Text,
  at: Moment,
  orders: List<CitedOrder> = [],
}

// The lines for which a release needs replacing. It's served just when there are none.
pub fn Release.listed_lines(
  self,
  reviewer: Reviewer,
  original: Bundle,
  decided: [Decision],
  on_references: OnReferences,
) -> List<Exposure> {
  exposure.find_in_references(reviewer, @orders, on_references)
    + exposure.find(reviewer, original, decided, @export)
}

pub type State {
  pub people: store.Table<PersonId, Person, store.InMemory, PeopleIndexes> = store.Table(),
  pub orders: store.Table<Int, Order> = store.Table(),
  pub submissions: store.Table<Text, Submission> = store.Table(),
  pub decisions: store.Table<(Text, Int), Decision> = store.Table(),  // by bundle, and in order
  pub releases: store.Table<(Text, Int), Release> = store.Table(),  // likewise, from 1
  pub register_words: Int = 0,  // kept by `add_to_change`
  pub register_details: Int = 0,  // likewise
  pub order_decisions: store.Table<(Int, Int), Decision> = store.Table(),  // by order
}

pub State is store.Tables

pub const database = saved_state.Database<State>.new()

pub fn State.original(self, id: Str) -> Bundle { error.found(@submissions.get(id)).bundle }

pub fn State.decisions_on(self, id: Str) -> List<Decision> { @decisions.all().under(id).values() }

pub fn State.decisions_on_references(self) -> OnReferences {
  var decided = OnReferences {}
  for ((order, _), decision) in @order_decisions.all().to_list() {
    decided.by_order.get_or_insert(order, []).push(decision)
  }

  decided
}

pub fn State.reviewer(self) -> Reviewer { Reviewer(@people.all().to_map()) }

// Whether a changed row is a new one, which counsel is adding in their own name, `by`.
fn is_added_by_counsel(tx: Tx, is_new: Bool, by: Str?) -> Bool {
  is_new and by == tx.user_id and access.is_counsel(tx.role)
}

// Whether this caller may change a person's variants or details from `was` to `now`.
fn only_counsel_removes<T: Equal>(tx: Tx, was: [T]?, now: [T]?) -> Bool {
  earlier = was else return true
  later = now else return true
  access.is_counsel(tx.role) or earlier.all(it => later.has(it))
}

pub State is saved_state.Stored {
  keeps_members = true

  fn add_to_change(before: State, edit after: State, edit _tx: Tx) {
    after.register_words += Int(
      after.people.total_change(before.people, person => person.word_count())
    )

    after.register_details += Int(
      after.people.total_change(before.people, person => person.details.size)
    )
  }

  fn rules(before: State, after: State, edit tx: Tx) {
    // A new table won't compile until it's listed here.
    State {
      people,
      orders,
      submissions,
      decisions,
      releases,
      register_words,
      register_details,
      order_decisions,
    } = after

    // A pseudonym is made from the row's key, so the row has to stay the same person's.
    same_people = people.all_changes(before.people, (_, was, now) => {
      was is none or (now?.name == was?.name and now?.note == was?.note)
    })

    kept_same_people = tx.keeps_rule("a person keeps their pseudonym", same_people)
    proved require kept_same_people

    protection_stays = people.all_changes(before.people, (_, was, now) => {
      was?.is_protected != true or now?.is_protected == true
    })

    kept_protection_stays = tx.keeps_rule("a protected person stays protected", protection_stays)
    proved require kept_protection_stays

    orders_stay = orders.all_old_rows(before.orders, _ => false)
    kept_orders_stay = tx.keeps_rule("an order never changes", orders_stay)
    proved require kept_orders_stay

    variants_stay = people.all_changes(before.people, (_, was, now) => {
      only_counsel_removes(tx, was?.variants, now?.variants)
    })

    tx.guard_rule("only counsel removes a variant", variants_stay)

    details_stay = people.all_changes(before.people, (_, was, now) => {
      only_counsel_removes(tx, was?.details, now?.details)
    })

    tx.guard_rule("only counsel removes a detail", details_stay)

    // Decisions and releases refer to places in the original.
    originals_stay = submissions.all_old_rows(before.submissions, _ => false)
    kept_originals_stay = tx.keeps_rule("an original never changes", originals_stay)
    proved require kept_originals_stay

    decisions_stay = decisions.all_old_rows(before.decisions, _ => false)
      and order_decisions.all_old_rows(before.order_decisions, _ => false)
    kept_decisions_stay = tx.keeps_rule("a decision never changes", decisions_stay)
    proved require kept_decisions_stay

    releases_stay = releases.all_old_rows(before.releases, _ => false)
    kept_releases_stay = tx.keeps_rule("a release never changes", releases_stay)
    proved require kept_releases_stay

    decided_by_counsel = decisions.all_changes(before.decisions, (_, was, now) => {
      is_added_by_counsel(tx, was is none, now?.by)
    })

    tx.guard_rule("only counsel adds a decision, and none is altered", decided_by_counsel)

    references_by_counsel = order_decisions.all_changes(before.order_decisions, (_, was, now) => {
      is_added_by_counsel(tx, was is none, now?.by)
    })

    tx.guard_rule("only counsel decides a mention in a reference", references_by_counsel)

    approved_by_counsel = releases.all_changes(before.releases, (_, was, now) => {
      is_added_by_counsel(tx, was is none, now?.by)
    })

    tx.guard_rule("only counsel adds a release, and none is altered", approved_by_counsel)

    // Every search loads the whole register, with several forms for each word.
    tx.guard_rule(
      "the register has at most 10,000 people, whose names have 100,000 words",
      people.size() <= 10_000 and register_words <= 100_000,
      message: "The register is full.",
    )

    tx.guard_rule(
      "the register has at most 20,000 details",
      register_details <= 20_000,
      message: "The register is full.",
    )
  }
}
