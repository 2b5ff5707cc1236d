fn person(name: register.Name, variants: register.Variants = []) -> register.Person {
  register.Person { name, variants, note: "", is_protected: true }
}

fn draft_of(title: Str, text: Str) -> Draft {
  reviewer =
    Reviewer(Map.of_pairs([(1, person("Margaret Okafor", ["Maggie"])), (2, person("Bo Jones"))]))
  Draft(reviewer, Bundle { title, documents: [Document { title, text }] }, [])
}

test "names are replaced in the text and in both kinds of title" {
  draft = draft_of(
    "Margaret_Okafor.txt",
    "1 I told Dr Margaret\n2 Okafor's son that M.O. had Jones' keys.\n\u{c}1 Maggie, said B. Jones.\n",
  )

  expect draft.queued == 0
  expect draft.export.bundle == Bundle {
    title: "[W1].txt",
    documents: [
      Document {
        title: "[W1].txt",
        text: "1 I told \n2 [W1]'s son that [W1] had [W2]'s keys.\n\u{c}1 [W1], said [W2].\n",
      },
    ],
  }
}

test "a draft masks what's queued, and can't be approved" {
  draft = draft_of("Margaret", "Margaret left")
  expect draft.queued == 3 and draft.export.bundle.documents[0].text == "[?] left"
  expect draft.approve(fingerprint(draft.export.bundle)) fails :unresolved
}

test "only the text that counsel read is approved" {
  (draft, other) = (draft_of("A", "Maggie left"), draft_of("A", "Maggie came"))
  expect draft.approve(fingerprint(draft.export.bundle)) == draft.export
  expect draft.approve(fingerprint(other.export.bundle)) fails :changed
}
