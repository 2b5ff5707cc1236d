import ./fixtures { as_old, assign_first, person, reviewer_of }

fn outcomes(people: [Person], text: Str, decided: [Decision] = []) -> List<Outcome> {
  reviewer_of(people).findings(papers.bundle_title, text, decided).map(finding => finding.outcome)
}

// Counsel's decision on the first mention, as it's saved today and as an old build saved it.
fn assign(people: [Person], text: Str, id: PersonId?) -> Decision {
  decision = assign_first(reviewer_of(people), text, id)
  if each(false, true) { as_old(decision) } else { decision }
}

fn margaret() -> Person { person("Margaret Okafor") }

fn peter(is_protected: Bool) -> Person { person("Peter Okafor", protected: is_protected) }

expect outcomes([margaret(), peter(false)], "M. Okafor, P. Okafor, Mr P. Okafor, Mr Okafor, Peter")
  == [:replaced(1), :queued([1]), :kept, :queued([1]), :kept]

test "only counsel lets a registered variant stay, even in someone else's name" {
  people = [person("Margaret Okafor", ["Okafor"]), peter(false)]
  expect outcomes(people, "Peter Okafor") == [:queued([1])]
  expect outcomes(people, "Peter Okafor", [assign(people, "Peter Okafor", 2)]) == [:kept]
}

test "a decision is about one mention, and the latest counts" {
  (people, text) = ([margaret(), peter(false)], "Okafor and Okafor")
  (to_peter, to_margaret) = (assign(people, text, 2), assign(people, text, 1))
  expect outcomes(people, text, [to_peter]) == [:kept, :queued([1])]
  expect outcomes(people, text, [to_peter, to_margaret]) == [:replaced(1), :queued([1])]
  elsewhere = Decision { ..to_peter, passage: papers.text_of(0) }
  expect outcomes(people, text, [elsewhere]) == [:queued([1]), :queued([1])]
}

test "a mention that was assigned to someone is replaced once they're protected" {
  decision = assign([margaret(), peter(false)], "Okafor", 2)
  expect outcomes([margaret(), peter(true)], "Okafor", [decision]) == [:replaced(2)]
}

test "\"someone else\" doesn't cover a person who is protected later" {
  people = [margaret(), peter(false)]
  decision = assign(people[..each(1, 2)], "Okafor-Lee", none)
  expect outcomes(people, "Okafor-Lee", [decision]) == [:kept]
  expect outcomes([margaret(), peter(true)], "Okafor-Lee", [decision]) == [:queued([1, 2])]
}

test "registering someone doesn't undo counsel's decision to hide a name" {
  decision = assign([margaret()], "Peter Okafor", 1)
  expect outcomes([margaret(), peter(false)], "Peter Okafor", [decision]) == [:queued([1])]
}

test "a mention is cited by the page and line on which it starts" {
  found = reviewer_of([margaret()])
    .findings(papers.bundle_title, "Okafor\n\nMargaret\n\u{c}Okafor\nOkafor", [])
  expect found.map(it => (it.location.page, it.location.line)) == [(1, 1), (1, 3), (2, 2)]
}
