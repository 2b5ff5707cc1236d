import ./exposure
import ./fixtures { as_old, decision_on, draft_of, person, reviewer_of }

fn sample_draft(title: Str, text: Str) -> Draft {
  reviewer = reviewer_of([person("Margaret Okafor", ["Maggie"]), person("Bo Jones", ["Jones"])])
  draft_of(reviewer, Bundle { title, documents: [Document { title, text }] })
}

test "names are replaced in the text and in both kinds of title" {
  draft = sample_draft(
    "Margaret_Okafor.txt",
    "1 I told Dr Margaret\n2 Okafor's son that M.O. had Jones' keys.\n\u{c}1 Maggie, said B. Jones.\n",
  )

  expect draft.queued == 0
  expect draft.export.bundle == Bundle {
    title: "[W1].txt",
    documents: [
      Document {
        title: "[W1].txt",
        text: "1 I told \n2 [W1]'s son that [W1] had [W2]'s keys.\n\u{c}1 [W1], said [W2].\n",
      },
    ],
  }
}

test "a draft masks what's queued, and can't be approved" {
  draft = sample_draft("Margaret", "Margaret left")
  expect draft.queued == 3 and draft.export.bundle.documents[0].text == "[?] left"
  expect draft.approve(draft.fingerprint()) fails :unresolved
}

test "only the text that counsel read is approved" {
  (draft, other) = (sample_draft("A", "Maggie left"), sample_draft("A", "Maggie came"))
  expect draft.approve(draft.fingerprint()) == draft.export
  expect draft.approve(other.fingerprint()) fails :changed
}

// The next tests write statements from a few pieces, and check their exports against the spec's
// words, without the code's own way of reading names.

table Witness | full: Str       | variant: Str {
  okafor      | "Ann Okafor"    | "Okafor"
  peter       | "Peter Okafor"  | "Pete"
  ann         | "Ann Lee"       | "A.L."
  wong        | "Lee Wong"      | "Wong, Lee"
  sean        | "Sean O'Brien"  | "Mr O'Brien"
  mary        | "Mary-Anne Day" | "May"
}

table Separator | text: Str {
  space         | " "
  comma         | ", "
  stop          | ". "
  possessive    | "'s "
  hyphen        | "-"
  bracket       | " ("
  line          | "\n"
  numbered_line | "\r\n7 "
  page          | "\n\u{c}"
}

type Piece =
  | full(Witness)
  | variant(Witness)
  | capitals(Witness)
  | lower_case(Witness)
  | across_lines(Witness)
  | hyphenated(Witness)
  | title
  | stranger
  | filler

fn Piece.written(self) -> Text {
  match self {
    :full(who) => who.full
    :variant(who) => who.variant
    :capitals(who) => who.full.upper_ascii()
    :lower_case(who) => who.variant.lower_ascii()
    :across_lines(who) => who.full.replace(" ", "\n")
    :hyphenated(who) => "{who.full[..2]}-\n{who.full[2..]}"
    :title => "Dr"
    :stranger => "Quentin"
    :filler => "zzz"
  }
}

fn statement(pieces: [(Piece, Separator)]) -> Text {
  pieces.map(((piece, separator)) => piece.written() + separator.text).join("")
}

fn reviewer_with(protected: [Witness]) -> Reviewer {
  reviewer_of(
    Witness.all.map(who => person(who.full, [who.variant], protected: protected.has(who)))
  )
}

// Where `name` ends, if `text` spells it from `start` on, in any case and across lines.
fn end_of(name: Str, text: Str, start: Size) -> Size? {
  var rest = text[start..]
  for at, byte in name.lower_ascii().bytes {
    if at > 0 { rest = rest.trim_prefix("-\n") }
    gap = ["\r\n7 ", "\n\u{c}", "\n"].first_where(it => byte == ' ' and rest.starts_with(it))
    if gap is none and rest.get(0)?.lower_ascii() != byte { return none }
    rest = rest[(gap?.size else 1)..]
  }

  text.size - rest.size
}

// Each place where `name` can be read as whole words.
fn occurrences(text: Str, name: Str) -> List<Span> {
  var found = List<Span>()
  for start in 0..text.size {
    if text.get(start - 1)?.is_letter() == true { continue }
    end = end_of(name, text, start) else continue
    if text.get(end)?.is_letter() != true { found.push(Span { start, end }) }
  }

  found
}

expect occurrences("AN-\nN\r\n7 Lee, Joann Lee, Ann Leek, ann lee's", "Ann Lee")
  == [Span { start: 0, end: 12 }, Span { start: 35, end: 42 }]

fn shows(text: Str, name: Str) -> Bool { not occurrences(text, name).is_empty() }

fn shows_any(text: Str, people: [Witness]) -> Bool {
  people.any(who => shows(text, who.full) or shows(text, who.variant))
}

fn line_counts(text: Str) -> List<Int> { text.split('\u{c}').map(page => page.count("\n")) }

fn bundle_of(text: Str) -> Bundle {
  Bundle { title: text, documents: [Document { title: text, text }] }
}

test "no registered variant of a protected name is left for counsel to overlook" (
  pieces: List<(Piece, Separator)>,
  protected: List<Witness>,
) {
  text = statement(pieces)
  exported = draft_of(reviewer_with(protected), bundle_of(text)).export.bundle
  for (_, passage) in exported.passages() {
    expect not shows_any(passage, protected)
    expect line_counts(passage) == line_counts(text)
    expect passage.count("zzz") == text.count("zzz")
    if protected.is_empty() { expect passage == text }
  }
}

test "a full name that stands alone gets its own pseudonym, without counsel" (
  named: List<Witness>,
) {
  text = named.map(who => "zzz {who.full}'s\n").join("")
  draft = draft_of(reviewer_with(Witness.all), bundle_of(text))
  expect draft.queued == 0
  expect draft.export.bundle == bundle_of(named.map(who => "zzz [W{Int(who) + 1}]'s\n").join(""))
}

test "numbering lines on the right changes nothing else in a draft, and every number stays" (
  pieces: List<(Piece, Separator)>,
  protected: List<Witness>,
) {
  (reviewer, margin) = (reviewer_with(protected), each(" 99", "\t 99"))
  plain = statement(pieces).replace("\r", "")
  expected = draft_of(reviewer, bundle_of(plain)).export.bundle.title.replace("\n", "{margin}\n")
  numbered = bundle_of(plain.replace("\n", "{margin}\n"))
  expect draft_of(reviewer, numbered).export.bundle.title == expected
}

test "a later order finds a release that shows the name, and a new release clears it" (
  pieces: List<(Piece, Separator)>,
  protected: List<Witness>,
  ordered: Witness,
) {
  original = bundle_of(statement(pieces))
  released = draft_of(reviewer_with(protected), original).export
  later = reviewer_with(protected + [ordered])
  if shows_any(released.bundle.title, [ordered]) {
    expect exposure.find(later, original, [], released).any(it => it.people.has(Int(ordered) + 1))
  }

  expect exposure.find(later, original, [], draft_of(later, original).export).is_empty()
}

test "a cited reference has no protected name, and a later order finds one that it shows" (
  pieces: List<(Piece, Separator)>,
  protected: List<Witness>,
  ordered: Witness,
) {
  (reference, then) = (statement(pieces), reviewer_with(protected))
  released = CitedOrder(then, 1, reference, [])
  expect not shows_any(released.reference, protected)
  expect released.reference.count("zzz") == reference.count("zzz")
  if protected.is_empty() { expect released.reference == reference }
  expect exposure.find_in_references(then, [released], OnReferences {}).is_empty()

  listed =
    exposure.find_in_references(reviewer_with(protected + [ordered]), [released], OnReferences {})
  if shows_any(released.reference, [ordered]) {
    expect listed.any(it => it.order == 1 and it.people.has(Int(ordered) + 1))
  }
}

test "any name that can be registered is taken out of any text" (
  name: Text,
  before: Text,
  after: Text,
) {
  registered = register.Name.of(name) else return
  reviewer = reviewer_of([person(registered)])
  text = "{before} (1) {name} (2) {after}"
  exported = draft_of(reviewer, bundle_of(text)).export.bundle
  expect not exported.title.contains(" (1) {name} (2) ")
}

test "any detail that can be registered is taken out of any text" (
  detail: Text,
  before: Text,
  after: Text,
) {
  registered = register.Detail.of("4{detail}x71") else return
  reviewer = reviewer_of([person("Zed Quill", details: [registered])])
  text = "{before} zzz {registered} zzz {after}"
  exported = draft_of(reviewer, bundle_of(text)).export
  expect exported.bundle.title.contains(" zzz [REDACTED] zzz ")
  expect line_counts(exported.bundle.title) == line_counts(text)
  expect exposure.find(reviewer, bundle_of(text), [], exported).is_empty()
}

// What may come between two characters of a detail, and what's left of that when it's hidden.
table Filler  | text: Str        | left: Str {
  nothing     | ""               | ""
  marks       | " [/] "          | ""
  hyphen      | "-\n"            | "\n"
  indent      | " \r\n\t> "      | "\r\n\t"
  line_number | "\n 99  "        | "\n 99  "
  on_right    | ", \t98 \r\n"    | " \t98\r\n"
  on_both     | " 98\n9 99\n"    | " 98\n9 99\n"
  page        | "\n[9]\n\u{c}9 " | "\n9\n\u{c}9 "
}

test "wherever a detail is broken, just its breaks and margins are left" (fillers: [Filler; 11]) {
  detail = "3/14 Okafor St 7"
  var text = "", left = ""
  for at, c in "314OKAFORst".char_list() {
    text.add("{c}{fillers[at].text}")
    left.add(fillers[at].left)
  }

  reviewer = reviewer_of([person("Ann Okafor", details: [detail])])
  expect draft_of(reviewer, bundle_of("at {text}7.")).export.bundle
    == bundle_of("at {left}[REDACTED].")
}

// The remaining tests have counsel resolve the queue, and read the export that they approve.

fn Witness.id(self) -> PersonId { Int(self) + 1 }

// Counsel's last word on a part of the original, as the people whom it doesn't mean.
data Ruling { passage: Passage, span: Span, rules_out: List<Witness> }

data Inquiry {
  original: Bundle,
  protected: List<Witness>,
  has_old_decisions: Bool,
  decided: List<Decision> = [],
  rulings: List<Ruling> = [],
}

fn Ruling.covers(self, passage: Passage, span: Span) -> Bool {
  @passage == passage and @span.start < span.end and span.start < @span.end
}

fn Inquiry.findings(self) -> List<(Passage, Finding)> {
  reviewer = reviewer_with(@protected)
  @original.passages().flat_map(((passage, text)) => {
    reviewer.findings(passage, text, @decided).map(finding => (passage, finding))
  })
}

fn Inquiry.assign(edit self, passage: Passage, finding: Finding, to: Witness?) {
  decision = decision_on(reviewer_with(@protected), passage, finding.mention, to?.id())
  @decided.push(if @has_old_decisions { as_old(decision) } else { decision })

  span = Span { start: finding.mention.start, end: finding.mention.end }
  rules_out = Witness.all.filter(who => if to is none { @protected.has(who) } else { to != who })
  @rulings.retain(earlier => not earlier.covers(passage, span))
  @rulings.push(Ruling { passage, span, rules_out })
}

// Counsel gives these answers in turn, and starts again if they run out.
fn Inquiry.resolve_and_approve(edit self, answers: [Witness?]) -> Export {
  queue = @findings().filter(((_, finding)) => finding.outcome is :queued(_))
  expect draft_of(reviewer_with(@protected), @original, @decided).queued == queue.size
  for at, (passage, finding) in queue { @assign(passage, finding, answers[at % answers.size]) }

  draft = draft_of(reviewer_with(@protected), @original, @decided)
  draft.approve(draft.fingerprint())
}

fn page_and_line(text: Str, offset: Size) -> (Int, Int) {
  pages = line_counts(text[..offset])
  (pages.size, pages[pages.size - 1] + 1)
}

// A place that can be found in both an original and its export: a line, and the fillers before it.
fn place(text: Str, span: Span) -> ((Int, Int), Int) {
  (page_and_line(text, span.start), text[..span.start].count("zzz"))
}

// Where the passage `at` of an export shows `who` more often than counsel allowed.
fn Inquiry.leaks(self, export: Export, at: Size, who: Witness) -> List<Span> {
  ((passage, original), (_, released)) = (@original.passages()[at], export.bundle.passages()[at])
  [who.full, who.variant].flat_map(name => {
    allowed = occurrences(original, name)
      .filter(span => @rulings.any(it => it.covers(passage, span) and it.rules_out.has(who)))

    shown = occurrences(released, name)
    shown.filter(span => {
      here = place(released, span)
      shown.count(it => place(released, it) == here)
        > allowed.count(it => place(original, it) == here)
    })
  })
}

fn Inquiry.expect_no_leak(self, export: Export) {
  for at, (_, text) in @original.passages() {
    released = export.bundle.passages()[at].1
    for who in @protected { expect @leaks(export, at, who) == [] }
    expect not released.contains(mask) and line_counts(released) == line_counts(text)
    expect occurrences(released, "zzz").map(it => page_and_line(released, it.start))
      == occurrences(text, "zzz").map(it => page_and_line(text, it.start))
  }

  expect exposure.find(reviewer_with(@protected), @original, @decided, export) == []
}

fn Inquiry.expect_leaks_are_listed(self, export: Export, who: Witness) {
  listed = exposure.find(reviewer_with(@protected), @original, @decided, export)
  for at, (passage, released) in export.bundle.passages() {
    for leak in @leaks(export, at, who) {
      // It's listed where its mention starts, which may be at a title or a given name before it.
      floor = occurrences(released[..leak.start], "zzz").last()?.end else 0
      expect listed.any(it => {
        Passage { document: it.document, field: it.field } == passage
          and it.people.has(who.id())
          and page_and_line(released, floor) <= (it.page, it.line)
          and (it.page, it.line) <= page_and_line(released, leak.start)
      })
    }
  }
}

type Pieces = List<(Piece, Separator)> where it.size <= 8
type Papers = List<(Pieces, Pieces)> where 1 <= it.size <= 3
type Answers = List<Witness?> where 1 <= it.size <= 8

test "an approved export shows only the names that counsel allowed, and an order lists the rest" (
  title: Pieces,
  documents: Papers,
  protected: Set<Witness>,
  reassigned: List<(u8, Witness?)>,
  answers: Answers,
) {
  original = Bundle {
    title: statement(title),
    documents: documents.map(it => Document { title: statement(it.0), text: statement(it.1) }),
  }

  // Counsel may decide any mention, queued or not.
  var inquiry = Inquiry {
    original,
    protected: protected.keys(),
    has_old_decisions: each(false, true),
  }

  all = inquiry.findings()
  for (mention, to) in reassigned {
    (passage, finding) = all.get(Int(mention) % max(all.size, 1)) else break
    inquiry.assign(passage, finding, to)
  }

  var export = inquiry.resolve_and_approve(answers)
  inquiry.expect_no_leak(export)
  for who in Witness.all.filter(it => not protected.has(it)) {
    inquiry.protected.push(who)
    inquiry.expect_leaks_are_listed(export, who)
    export = inquiry.resolve_and_approve(answers)
    inquiry.expect_no_leak(export)
  }
}

test "each queued mention becomes just what counsel said" (answers: Answers) {
  var inquiry = Inquiry {
    original: bundle_of("zzz Dr Okafor's\n".repeat(answers.size)),
    protected: [:okafor, :wong],
    has_old_decisions: each(false, true),
  }

  expected = answers.map(answer => match answer {
    some(:okafor) => "zzz [W1]'s\n"
    some(:wong) => "zzz [W4]'s\n"
    else => "zzz Dr Okafor's\n"
  })

  expect inquiry.resolve_and_approve(answers).bundle == bundle_of(expected.join(""))
}
