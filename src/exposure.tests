fn person(
  name: register.Name,
  is_protected: Bool,
  variants: register.Variants = [],
) -> register.Person {
  register.Person { name, variants, note: "", is_protected }
}

fn reviewer(people: [register.Person]) -> Reviewer {
  Reviewer(Map.of_pairs(List.filled_by(people.size, i => (i + 1, people[i]))))
}

// What a release under the register `then` exposes under the register `now`.
fn exposed(then: [register.Person], now: [register.Person], title: Str, text: Str) -> List<Text> {
  original = Bundle { title, documents: [papers.Document { title, text }] }
  released = exports.Draft(reviewer(then), original, []).export
  find(reviewer(now), original, [], released)
    .map(it => "{it.document} {it.field.name} {it.page}:{it.line} {it.people}")
}

test "each line that names a newly protected person is listed, and so are titles" {
  (ann, bo) = (person("Ann Lee", true), person("Bo Tran", true))
  expect exposed([ann], [ann, bo], "Re Tran", "Ann Lee\nB. Tran met Tran\n\u{c}Bo left")
    == ["0 title 1:1 [2]", "1 title 1:1 [2]", "1 text 1:2 [2]", "1 text 2:1 [2]"]
}

test "a variant that's added later is listed" {
  (then, now) = (person("Ann Lee", true), person("Ann Lee", true, ["Red"]))
  expect exposed([then], [now], "Notes", "Ann Lee, or Red") == ["1 text 1:1 [1]"]
}

test "a name that's already hidden isn't listed, though it's now in doubt" {
  ann = person("Ann Lee", true)
  expect exposed([ann], [ann, person("Bo Lee", true)], "Notes", "Ann Lee and Ms Lee").is_empty()
}

test "a name that's only partly hidden is listed" {
  ann = person("Ann Lee", true)
  expect exposed([ann], [ann, person("Bo Lee", true)], "Notes", "Bo Lee") == ["1 text 1:1 [2]"]
}

expect exposed([], [person("Ann Lee", false)], "Notes", "Ann Lee").is_empty()
