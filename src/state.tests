// These tests break each rule in `State.rules` on purpose. The routes never do, so nothing else
// would notice if a rule were weakened or removed.
import ./fixtures { assign_first, person, reviewer_of }

fn submission(title: Str) -> Submission {
  Submission { bundle: Bundle { title, documents: [] }, by: "olive", at: Moment.epoch() }
}

// Returns whether the rules allow this edit, starting from a State that has one of everything.
fn is_allowed(make_edit: fn(edit State), role: access.Role = :counsel) -> Bool {
  var before = State { register_details: 1 }
  before.people.insert(1, person("Ann Lee", ["Red"], ["84/1172"]))
  before.submissions.insert("b", submission("Statements"))
  before.decisions.insert(("b", 1), decision("carl"))
  before.order_decisions.insert((1, 1), decision("carl"))
  before.releases.insert(("b", 1), release("carl"))
  before.orders.insert(1, Order {
    reference: "Direction 1",
    people: [1],
    by: "olive",
    at: Moment.epoch(),
  })

  var after = copy before, tx = saved_state.fake_tx("cass", Moment.epoch(), role.rank)
  make_edit(edit after)
  saved_state.run_rules(before, after, edit tx)
  tx.broken_rule is none
}

test "a pseudonym is never freed or given to someone else" {
  expect is_allowed(state => state.people.insert(2, person("Bo Tran")))
  expect not is_allowed(state => state.people.put(1, person("Bo Tran", ["Red"])))
  expect not is_allowed(state => state.people.remove(1))
}

fn fill_register(edit state: State, size: Int) {
  for id in 2..=size {
    state.people.insert(id, Person { ..person("Bo Tran"), note: "{id}" })
  }
}

test "the register has at most 10,000 people" {
  expect is_allowed(state => fill_register(edit state, 10_000))
  expect not is_allowed(state => fill_register(edit state, 10_001))
}

test "an original never changes" {
  expect is_allowed(state => state.submissions.insert("c", submission("Letters")))
  expect not is_allowed(state => state.submissions.put("b", submission("Letters")))
  expect not is_allowed(state => state.submissions.remove("b"))
}

fn decision(by: Str) -> Decision {
  Decision { ..assign_first(reviewer_of([person("Ann Lee")]), "Ann", none), by }
}

test "only counsel adds a decision, and none is altered" {
  expect is_allowed(state => state.decisions.insert(("b", 2), decision("cass")))
  expect not is_allowed(
    state => state.decisions.insert(("b", 2), decision("cass")),
    each(:officer, :admin),
  )
  expect not is_allowed(state => state.decisions.insert(("b", 2), decision("carl")))
  expect not is_allowed(state => state.decisions.put(("b", 1), decision("cass")))
  expect not is_allowed(state => state.decisions.remove(("b", 1)))
}

test "only counsel adds a decision on a reference, and none is altered" {
  role = each(access.Role.all)
  expect is_allowed(state => state.order_decisions.insert((1, 2), decision("cass")), role)
    == (role is :counsel)
  expect not is_allowed(state => state.order_decisions.insert((1, 2), decision("carl")))
  expect not is_allowed(state => state.order_decisions.put((1, 1), decision("cass")))
  expect not is_allowed(state => state.order_decisions.remove((1, 1)))
}

fn release(by: Str) -> Release {
  export = Export { bundle: submission("Statements").bundle, hidden: Map() }
  Release { export, fingerprint: "", by, at: Moment.epoch() }
}

test "only counsel adds a release, and none is altered" {
  expect is_allowed(state => state.releases.insert(("b", 2), release("cass")))
  expect not is_allowed(
    state => state.releases.insert(("b", 2), release("cass")),
    each(:officer, :admin),
  )
  expect not is_allowed(state => state.releases.insert(("b", 2), release("carl")))
  expect not is_allowed(state => state.releases.put(("b", 1), release("cass")))
  expect not is_allowed(state => state.releases.remove(("b", 1)))
}

test "a protection is never undone" {
  expect not is_allowed(state => {
    _ = state.people.update(1, it => { it.is_protected = false })
  })

  expect not is_allowed(state => {
    _ = state.orders.update(1, it => { it.people = [] })
  })

  expect not is_allowed(state => state.orders.remove(1))
}

fn set_variants(edit state: State, variants: register.Variants) {
  _ = state.people.update(1, it => { it.variants = variants })
}

test "only counsel removes a variant" {
  expect is_allowed(state => set_variants(edit state, ["Annie", "Red"]), :officer)
  expect not is_allowed(state => set_variants(edit state, ["Annie"]), :officer)
  expect is_allowed(state => set_variants(edit state, []), :counsel)
}

// Each of these people has 1,000 words.
fn add_long_names(edit state: State, count: Int) {
  variants = List.filled(10, register.Name.of("a ".repeat(99)) else panic("it's a name"))
  for id in 2..=count + 1 {
    state.people.insert(id, Person { ..person("b ".repeat(10)), variants, note: "{id}" })
  }
}

test "the register's names have at most 100,000 words" {
  expect is_allowed(state => add_long_names(edit state, 100))
  expect not is_allowed(state => add_long_names(edit state, 101))
}

fn set_details(edit state: State, details: register.Details) {
  _ = state.people.update(1, it => { it.details = details })
}

test "only counsel removes a detail" {
  expect is_allowed(state => set_details(edit state, ["3/5/71", "84/1172"]), :officer)
  expect not is_allowed(state => set_details(edit state, ["3/5/71"]), :officer)
  expect is_allowed(state => set_details(edit state, []), :counsel)
}

test "the register has at most 20,000 details" {
  details = List.filled(20, register.Detail("3/5/71"))
  has_one_more = each(false, true)
  expect has_one_more != is_allowed(state => {
    if not has_one_more { set_details(edit state, []) }
    for id in 2..=1_001 {
      state.people.insert(id, Person { ..person("Bo Tran"), details, note: "{id}" })
    }
  })
}
