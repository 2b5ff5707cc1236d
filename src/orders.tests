import ./fixtures { draft_of, person }
import ./papers
import ./state { Release, Submission }

fn add_bundle(edit state: State, id: Str, text: Str, is_released: Bool) {
  bundle = papers.Bundle { title: "Exhibit", documents: [papers.Document { title: "Note", text }] }
  state.submissions.insert(id, Submission { bundle, by: "olive", at: Moment.epoch() })
  if not is_released { return }
  export = draft_of(state.reviewer(), bundle).export
  state.releases.insert((id, 1), Release {
    export,
    fingerprint: "",
    by: "cass",
    at: Moment.epoch(),
  })
}

test "a list that takes several replies misses no release, and repeats none" {
  var state = State {}
  for id in ["a", "c", "e"] { add_bundle(edit state, id, "Ann Lee", is_released: true) }
  add_bundle(edit state, "b", "Ann Lee", is_released: false)
  add_bundle(edit state, "d", "Bo Tran", is_released: true)
  state.people.insert(1, person("Ann Lee"))

  (max_bytes, expected_replies) = each((1, 4), (30, 2), (1_000, 1))
  var from: Text? = "", listed = List<Text>(), replies = 0
  while from is some(id) {
    reply = replacements(state, id, max_bytes, _ => true)
    listed.append(reply.replacements.map(it => it.bundle))
    from = reply.next
    replies += 1
  }

  expect listed == ["a", "c", "e"] and replies == expected_replies
}
