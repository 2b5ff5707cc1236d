import ./exposure

fn person(name: register.Name, variants: register.Variants = []) -> register.Person {
  register.Person { name, variants, note: "", is_protected: true }
}

fn draft_of(title: Str, text: Str) -> Draft {
  reviewer =
    Reviewer(Map.of_pairs([(1, person("Margaret Okafor", ["Maggie"])), (2, person("Bo Jones"))]))
  Draft(reviewer, Bundle { title, documents: [Document { title, text }] }, [])
}

test "names are replaced in the text and in both kinds of title" {
  draft = draft_of(
    "Margaret_Okafor.txt",
    "1 I told Dr Margaret\n2 Okafor's son that M.O. had Jones' keys.\n\u{c}1 Maggie, said B. Jones.\n",
  )

  expect draft.queued == 0
  expect draft.export.bundle == Bundle {
    title: "[W1].txt",
    documents: [
      Document {
        title: "[W1].txt",
        text: "1 I told \n2 [W1]'s son that [W1] had [W2]'s keys.\n\u{c}1 [W1], said [W2].\n",
      },
    ],
  }
}

test "a draft masks what's queued, and can't be approved" {
  draft = draft_of("Margaret", "Margaret left")
  expect draft.queued == 3 and draft.export.bundle.documents[0].text == "[?] left"
  expect draft.approve(fingerprint(draft.export.bundle)) fails :unresolved
}

test "only the text that counsel read is approved" {
  (draft, other) = (draft_of("A", "Maggie left"), draft_of("A", "Maggie came"))
  expect draft.approve(fingerprint(draft.export.bundle)) == draft.export
  expect draft.approve(fingerprint(other.export.bundle)) fails :changed
}

test "pseudonyms are read back, whatever brackets the original has" {
  noise = each("", "[", "]", "[W2]", "[?]", "[[W1", "é] [W9]s")
  text = "{noise} Margaret\n[7] Okafor {noise} (Jones’ {noise} (Margaret) {noise} [Maggie]{noise}"
  export = draft_of(text, "").export
  found = substitutions(text, export.bundle.title, export.hidden[papers.bundle_title])
  expect found.map(it => "{it.person} {text[it.span.start..it.span.end]}")
    == ["1 Margaret\n[7] Okafor", "2 Jones’", "1 Maggie"]
}

// The next tests write statements from a few pieces, and check their exports against the spec's
// words, without the code's own way of reading names.

table Witness | full: Str       | variant: Str {
  okafor      | "Ann Okafor"    | "Okafor"
  peter       | "Peter Okafor"  | "Pete"
  ann         | "Ann Lee"       | "A.L."
  wong        | "Lee Wong"      | "Wong, Lee"
  sean        | "Sean O'Brien"  | "Mr O'Brien"
  mary        | "Mary-Anne Day" | "May"
}

table Separator | text: Str {
  space         | " "
  comma         | ", "
  stop          | ". "
  possessive    | "'s "
  hyphen        | "-"
  bracket       | " ("
  line          | "\n"
  numbered_line | "\r\n7 "
  page          | "\n\u{c}"
}

type Piece =
  | full(Witness)
  | variant(Witness)
  | capitals(Witness)
  | lower_case(Witness)
  | across_lines(Witness)
  | hyphenated(Witness)
  | title
  | stranger
  | filler

fn Piece.written(self) -> Text {
  match self {
    :full(who) => who.full
    :variant(who) => who.variant
    :capitals(who) => who.full.upper_ascii()
    :lower_case(who) => who.variant.lower_ascii()
    :across_lines(who) => who.full.replace(" ", "\n")
    :hyphenated(who) => "{who.full[..2]}-\n{who.full[2..]}"
    :title => "Dr"
    :stranger => "Quentin"
    :filler => "zzz"
  }
}

fn statement(pieces: [(Piece, Separator)]) -> Text {
  pieces.map(((piece, separator)) => piece.written() + separator.text).join("")
}

fn reviewer_with(protected: [Witness]) -> Reviewer {
  Reviewer(Map.of(Witness.all, who => {
    (
      Int(who) + 1,
      register.Person { ..person(who.full, [who.variant]), is_protected: protected.has(who) },
    )
  }))
}

// Whether `name` can be read in `text`, in any case and across lines.
fn shows(text: Str, name: Str) -> Bool {
  var flat = text.replace("-\n", "").lower_ascii()
  for gap in ["\r\n7 ", "\n\u{c}", "\n"] { flat = flat.replace(gap, " ") }
  for at in 0..flat.size {
    starts_word = at == 0 or not flat[at - 1].is_letter()
    if starts_word and flat[at..].strip_prefix(name.lower_ascii()) is some(rest) {
      if not (rest.get(0) is some(next) and next.is_letter()) { return true }
    }
  }

  false
}

fn shows_any(text: Str, people: [Witness]) -> Bool {
  people.any(who => shows(text, who.full) or shows(text, who.variant))
}

fn line_counts(text: Str) -> List<Int> { text.split('\u{c}').map(page => page.count("\n")) }

fn bundle_of(text: Str) -> Bundle {
  Bundle { title: text, documents: [Document { title: text, text }] }
}

test "no registered variant of a protected name is left for counsel to overlook" (
  pieces: List<(Piece, Separator)>,
  protected: List<Witness>,
) {
  text = statement(pieces)
  exported = Draft(reviewer_with(protected), bundle_of(text), []).export.bundle
  for (_, passage) in exported.passages() {
    expect not shows_any(passage, protected)
    expect line_counts(passage) == line_counts(text)
    expect passage.count("zzz") == text.count("zzz")
    if protected.is_empty() { expect passage == text }
  }
}

test "a full name that stands alone gets its own pseudonym, without counsel" (
  named: List<Witness>,
) {
  text = named.map(who => "zzz {who.full}'s\n").join("")
  draft = Draft(reviewer_with(Witness.all), bundle_of(text), [])
  expect draft.queued == 0
  expect draft.export.bundle == bundle_of(named.map(who => "zzz [W{Int(who) + 1}]'s\n").join(""))
}

test "a later order finds a release that shows the name, and a new release clears it" (
  pieces: List<(Piece, Separator)>,
  protected: List<Witness>,
  ordered: Witness,
) {
  original = bundle_of(statement(pieces))
  released = Draft(reviewer_with(protected), original, []).export
  later = reviewer_with(protected + [ordered])
  if shows_any(released.bundle.title, [ordered]) {
    expect exposure.find(later, original, [], released).any(it => it.people.has(Int(ordered) + 1))
  }

  expect exposure.find(later, original, [], Draft(later, original, []).export).is_empty()
}

test "any name that can be registered is taken out of any text" (
  name: Text,
  before: Text,
  after: Text,
) {
  registered = register.Name.of(name) else return
  reviewer = Reviewer(Map.of_pairs([(1, person(registered))]))
  text = "{before} (1) {name} (2) {after}"
  exported = Draft(reviewer, bundle_of(text), []).export.bundle
  expect not exported.title.contains(" (1) {name} (2) ")
}
