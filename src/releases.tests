// Takes a release through generated changes to the register and decisions by counsel. After each,
// the lines to be replaced have to be just those that a slow, plain model of NOTES.md gives. The
// model remembers whose pseudonym went where, and shares only today's draft with the code.
import ./decisions { Decision }
import ./papers { Passage }
import ./register { Person, PersonId }
import ./review { Finding, Reviewer }

table Witness | id: PersonId | full: Str {
  daniel      | 1            | "Daniel Kowalski"
  irena       | 2            | "Irena Kowalski"
  noel        | 12           | "Noel Bishop"
}

table Variant | text: Str {
  nickname    | "Bluey"
  surname     | "Kowalski"
  titled      | "Mrs Kowalski"
}

table Phrase   | text: Str {
  full         | "Daniel Kowalski"
  titled       | "Mrs Kowalski"
  initial      | "I. Kowalski"
  nickname     | "Bluey"
  nicknamed    | "Bluey Kowalski"
  title_or_not | "Bishop Kowalski"
  plural       | "the Kowalskis"
  across_lines | "Mrs\n[7] Kowalski"
  quoted       | "[W2] said"
}

table Separator | text: Str {
  word          | " met "
  line          | ".\n"
  page          | ".\n\u{c}"
  comma         | ", "
  space         | " "
}

type Step =
  | register(Witness)
  | protect(Witness)
  | add_or_remove(Witness, Variant)
  | assign(mention: u8, to: Witness?)
  | approve

// A pseudonym in the latest release. `said` is counsel's last word on each part of it since then.
data Shown { passage: Passage, start: Size, end: Size, person: PersonId, said: List<Decision> = [] }

data Commission {
  original: Bundle,
  people: Map<PersonId, Person> = Map(),
  decided: List<Decision> = [],
  released: exports.Export? = none,
  shown: List<Shown> = [],
}

fn Commission.findings(self) -> List<(Passage, Finding)> {
  reviewer = Reviewer(@people)
  @original.passages().flat_map(((passage, text)) => {
    reviewer.findings(passage, text, @decided).map(finding => (passage, finding))
  })
}

fn Commission.register(edit self, who: Witness) {
  if @people.has(who.id) { return }
  @people[who.id] = Person { name: who.full, variants: [], note: "", is_protected: false }
}

fn Commission.assign(edit self, passage: Passage, finding: Finding, person: PersonId?) {
  (start, end) = (finding.mention.start, finding.mention.end)
  considered = decisions.considered(finding.mention, person, Reviewer(@people).protected)
  decision = Decision { passage, start, end, person, considered, by: "cass", at: Moment.epoch() }
  @decided.push(decision)
  for edit shown in @shown {
    if shown.passage != passage or end <= shown.start or shown.end <= start { continue }
    shown.said.retain(earlier => end <= earlier.start or earlier.end <= start)
    shown.said.push(decision)
  }
}

// Counsel first gives each queued mention to the first person whom it may mean.
fn Commission.approve(edit self) {
  for (passage, finding) in @findings() {
    if finding.outcome is :queued(people) { @assign(passage, finding, people[0]) }
  }

  draft = Draft(Reviewer(@people), @original, @decided)
  @released = draft.approve(exports.fingerprint(draft.export.bundle))
  @shown.clear()
  for (passage, finding) in @findings() {
    :replaced(person) = finding.outcome else continue
    @shown.push(Shown { passage, start: finding.mention.start, end: finding.mention.end, person })
  }
}

fn Commission.apply(edit self, step: Step) {
  match step {
    :register(who) => @register(who)
    :protect(who) => {
      @register(who)
      @people[who.id].is_protected = true
    }
    :add_or_remove(who, variant) => {
      @register(who)
      edit person = @people[who.id]
      var variants: List<register.Name> = person.variants.filter(it => it != variant.text)
      if variants.size == person.variants.size { variants.push(variant.text) }
      person.variants = variants
    }
    :assign(mention, to) => {
      if to is some(who) { @register(who) }
      all = @findings()
      if all.is_empty() { return }
      (passage, finding) = all[Int(mention) % all.size]
      @assign(passage, finding, to?.id)
    }
    :approve => @approve()
  }
}

fn Commission.may_mean(self, finding: Finding) -> List<PersonId> {
  ids: List<PersonId> = match finding.outcome {
    :kept => []
    :queued(people) => people
    :replaced(person) => if finding.decision is none {
      finding.mention.candidates
    } else {
      [person]
    }
  }

  ids.filter(id => @people[id].is_protected)
}

// A passage's position in the bundle, a page, a line, and a person who's listed there.
type Entry = (Int, Int, Int, Int)

fn Commission.position(self, passage: Passage) -> Size {
  @original.passages().find_where(it => it.0 == passage) else panic("it's in the bundle")
}

fn Commission.entries(self, passage: Passage, offset: Size, people: [PersonId]) -> List<Entry> {
  at = @position(passage)
  pages = @original.passages()[at].1[..offset].split('\u{c}').map(page => page.count("\n") + 1)
  people.map(id => (Int(at), Int(pages.size), pages[pages.size - 1], Int(id)))
}

fn Commission.visible_names(self, findings: [(Passage, Finding)]) -> List<Entry> {
  var entries = List<Entry>()
  for (passage, finding) in findings {
    text = @original.passages()[@position(passage)].1
    for at in finding.mention.start..finding.mention.end {
      is_hidden = @shown.any(it => it.passage == passage and it.start <= at < it.end)
      if text[at].is_letter() and not is_hidden {
        entries.append(@entries(passage, finding.mention.start, @may_mean(finding)))
      }
    }
  }

  entries
}

fn Commission.wrong_pseudonyms(self, findings: [(Passage, Finding)]) -> List<Entry> {
  var entries = List<Entry>()
  for shown in @shown {
    here = findings
      .filter(((passage, it)) => {
        passage == shown.passage and it.mention.start < shown.end and shown.start < it.mention.end
      })
      .map(it => it.1)

    gives_another = here.any(it => it.outcome is :replaced(id) and id != shown.person)
    leaves_the_words = here.all(it => it.outcome is :kept)
    may_be_another =
      here.any(it => it.outcome is :queued(ids) and ids.any(id => id != shown.person))
    is_reassigned = shown.said.any(decision => decision.person != shown.person)
    if gives_another or leaves_the_words or may_be_another or is_reassigned {
      assignees = shown.said.filter_map(it => it.person).filter(id => @people[id].is_protected)
      people = [shown.person] + assignees + here.flat_map(it => @may_mean(it))
      entries.append(@entries(shown.passage, shown.end, people))
    }
  }

  entries
}

fn Commission.expected(self) -> List<Entry> {
  findings = @findings()
  Set.of(@visible_names(findings) + @wrong_pseudonyms(findings)).keys().sorted()
}

fn Commission.listed(self) -> List<Entry> {
  released = @released else panic("there's a release")
  lines = exposure.find(Reviewer(@people), @original, @decided, released)
  expect Set.of(lines.map(it => (it.document, it.field, it.page, it.line))).size == lines.size
  lines.flat_map(it => {
    at = @position(Passage { document: it.document, field: it.field })
    expect not it.people.is_empty()
    it.people.sorted().map(id => (Int(at), it.page, it.line, Int(id)))
  })
}

type Statement = List<(Phrase, Separator)> where 1 <= it.size <= 4
type Steps = List<Step> where it.size <= 30

test "whatever happens after a release, just the lines that are now wrong are listed" (
  title: Phrase,
  statement: Statement,
  before: Steps,
  after: Steps,
) {
  text = statement.map(((phrase, separator)) => phrase.text + separator.text).join("")
  var commission = Commission {
    original: Bundle {
      title: title.text,
      documents: [papers.Document { title: title.text, text }],
    },
  }

  commission.apply(:protect(:daniel))
  for step in before { commission.apply(step) }
  for step in [Step.approve] + after {
    commission.apply(step)
    listed = commission.listed()
    expect listed == commission.expected()
    if step is :approve { expect listed.is_empty() }
  }
}
