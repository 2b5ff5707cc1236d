import ./fixtures { draft_of, old_decision, person, reviewer_of }
import ./margins { Numbers }

// What a release under the register `then` exposes under the register `now`.
fn exposed(then: [register.Person], now: [register.Person], title: Str, text: Str) -> List<Text> {
  original = Bundle { title, documents: [papers.Document { title, text }] }
  released = draft_of(reviewer_of(then), original).export
  find(reviewer_of(now), original, [], released)
    .map(it => "{it.document} {it.field.name} {it.page}:{it.line} {it.people}")
}

test "each line that names a newly protected person is listed, and so are titles" {
  (ann, bo) = (person("Ann Lee"), person("Bo Tran"))
  expect exposed([ann], [ann, bo], "Re Tran", "Ann Lee\nB. Tran met Tran\n\u{c}Bo left")
    == ["0 title 1:1 [2]", "1 title 1:1 [2]", "1 text 1:2 [2]", "1 text 2:1 [2]"]
}

test "a variant that's added later is listed" {
  (then, now) = (person("Ann Lee"), person("Ann Lee", ["Red"]))
  expect exposed([then], [now], "Notes", "Ann Lee, or Red") == ["1 text 1:1 [1]"]
}

test "a hidden name that's now in doubt is only listed if it may be another protected person" {
  (ann, text) = (person("Ann Lee"), "Ann Lee and Ms Lee")
  expect exposed([ann], [ann, person("Bo Lee", protected: false)], "Notes", text).is_empty()
  expect exposed([ann], [ann, person("Bo Lee")], "Notes", text) == ["1 text 1:1 [1, 2]"]
}

test "a pseudonym on what's plainly an unprotected person's name is listed" {
  (daniel, irena) = (person("Daniel Kowalski"), person("Irena Kowalski", protected: false))
  then = person("Daniel Kowalski", ["Kowalski"])
  expect exposed([then], [daniel, irena], "Notes", "Mrs I Kowalski") == ["1 text 1:1 [1]"]
}

test "wrong pseudonyms are listed on their own lines, once each, in order among visible names" {
  (ann, text) = (person("Ann Lee"), "Ms\nLee left.\nBo left.\nMs Lee met Bo and Mr Lee.")
  expect exposed([ann], [ann, person("Bo Lee")], "Notes", text)
    == ["1 text 1:2 [1, 2]", "1 text 1:3 [2]", "1 text 1:4 [2, 1]"]
}

test "confirming one part of a mention that has split doesn't overrule a decision on the other" {
  ann = person("Ann Lee")
  original = Bundle { title: "Bishop Lee", documents: [] }
  released = draft_of(reviewer_of([ann]), original).export
  now = reviewer_of([ann, person("Bo Bishop", protected: false)])
  expect released.bundle.title == "[W1]" and find(now, original, [], released).is_empty()

  (to_bo, to_ann) = (old_decision(0, 6, 2, considered: [2]), old_decision(7, 10, 1))
  expect find(now, original, [to_bo, to_ann], released).map(it => it.people) == [[1]]
}

test "a saved release is checked from just its text and its hidden spans" {
  text = "Daniel Kowalski was nine.\nMrs Kowalski, his mother, rang."
  original = Bundle { title: "A", documents: [papers.Document { title: "B", text }] }
  saved = Export {
    bundle: Bundle {
      title: "A",
      documents: [papers.Document { title: "B", text: "[W1] was nine.\n[W1], his mother, rang." }],
    },
    hidden: Map.of_pairs([
      (papers.bundle_title, []),
      (papers.title_of(0), []),
      (papers.text_of(0), [Span { start: 0, end: 15 }, Span { start: 26, end: 38 }]),
    ]),
  }

  (daniel, irena) = (person("Daniel Kowalski"), person("Irena Kowalski"))
  expect find(reviewer_of([daniel]), original, [], saved).is_empty()
  expect find(reviewer_of([daniel, irena]), original, [], saved)
    == [Exposure { document: 1, field: :text, page: 1, line: 2, people: [1, 2] }]
}

test "a name that's only partly hidden is listed" {
  ann = person("Ann Lee")
  expect exposed([ann], [ann, person("Bo Lee")], "Notes", "Bo Lee") == ["1 text 1:1 [2]"]
}

expect exposed([], [person("Ann Lee", protected: false)], "Notes", "Ann Lee").is_empty()

fn daniel(details: register.Details) -> register.Person {
  person("Daniel Kowalski", details: details)
}

test "a detail that a release kept as a line number is listed" {
  (then, now) = (daniel(["14 Wattle St"]), daniel(["14 Wattle St", "1172"]))
  text = each(
    "Daniel\n1172 Kowalski",
    "Daniel\n7 1172 Kowalski",
    "14 Wattle\n1172 St",
    "Daniel 1172\nKowalski",
    "14 Wattle 1172\nSt",
  )
  expect exposed([then], [now], "Notes", text) == ["1 text 1:1 [1]"]
  expect exposed([now], [now], "Notes", text) == [] and exposed([now], [then], "Notes", text) == []
}

test "a pseudonym where there's now a detail is listed if that may be another protected person's" {
  noel = person("Noel Young", ["Young"])
  expect exposed([noel], [noel, daniel(["Young"])], "Notes", "in Young") == ["1 text 1:1 [1, 2]"]
  then = person("Daniel Kowalski", ["Kowalski"])
  expect exposed([then], [daniel(["Kowalski"])], "Notes", "in Kowalski") == []
}

// The lines that are listed of a title that was saved as `released`, without these spans.
fn listed_if_saved(text: Str, released: Str, hidden: List<Span>) -> List<Int> {
  saved = Export {
    bundle: Bundle { title: released, documents: [] },
    hidden: Map.of_pairs([(papers.bundle_title, hidden)]),
  }

  find(reviewer_of([daniel(["0412 345 678"])]), Bundle { title: text, documents: [] }, [], saved)
    .map(it => it.line)
}

test "a release from before right margins is listed for what it shows, and not for what it hid" {
  text = each("I met Kowal- 10\nski.", "Ring 0412 345 11\n678.")
  expect listed_if_saved(text, text, []) == [1]
  phone = Span { start: 0, end: 12, kind: :detail(Numbers { own_on_left: [9] }) }
  expect listed_if_saved("0412 345\n678", "\n[REDACTED]", [phone]) == []
}

test "a pseudonym that was released on a surname alone isn't listed, though that's now queued" {
  expect listed_if_saved("Kowalski rang.", "[W1] rang.", [Span { start: 0, end: 8 }]) == []
}
