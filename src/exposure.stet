// Finds what an earlier release gets wrong today: names and details that it leaves visible, and
// pseudonyms that may be on somebody else's name.
part entries, harms, proofs/assigned, proofs/lines

import json { Json }
import ./assignments
import ./decisions { Decision, OnReferences }
import ./editing
import ./exports { CitedOrder, Export, Span }
import ./layout { Location }
import ./mentions { Mention }
import ./papers { Bundle, Field, Passage }
import ./register { PersonId }
import ./review { Finding, Reviewer }
import ./substitutions { Substitution }
import ./words

// A line of a released document that needs replacing. `people` is the protected people whom it
// names or may name, and anyone whose pseudonym it may show wrongly. If the line is in the
// reference of a cited order, `order` is its id.
pub data Exposure {
  document: Size,
  field: Field,
  page: Int,
  line: Int,
  people: List<PersonId>,
  order: Int? = none,
}

pub Exposure is Json

// Two mentions that were hidden may now be one, so this goes by letters and not by spans.
fn was_hidden(text: Str, mention: Mention, hidden: [Span]) -> Bool {
  claim if result {
    every at in mention.start..mention.end { not is_visible_letter(text, at, hidden) }
  }

  claim if in_order(hidden) and hidden.has(exports.span_of(mention)) { result }

  for at in mention.start..mention.end {
    if not (text.decode_char(at) is some((c, _)) and words.is_letter(c)) { continue }
    next = hidden.get(hidden.partition_point(span => span.end <= at))
    if not (next is some(span) and span.start <= at) { return false }
  }

  true
}

// The offsets of the digits that a release left out. It kept those in a hidden span's margins.
fn hidden_digits(text: Str, hidden: [Span]) -> Set<Size> {
  claim every at: Size { result.has(at) == is_hidden_digit(text, at, hidden) }

  var digits = Set<Size>()
  for span in hidden {
    digits.extend(editing.removed_digits(text, span.start, span.end, span.kind))
  }

  digits
}

fn shows_digit(text: Str, mention: Mention, hidden: Set<Size>) -> Bool {
  mention.kind is :detail(_)
    and editing.removed_digits(text, mention.start, mention.end, mention.kind)
      .any(at => not hidden.has(at))
}

// The protected people whose names a mention would give away if it were left.
fn at_risk(finding: Finding, protected: Set<PersonId>) -> List<PersonId> {
  claim if finding.outcome is :replaced(id) { result.has(id) }
  claim if finding.outcome is :redacted(ids) | :queued(ids) { result == ids }

  match finding.outcome {
    :kept => []
    :redacted(people) | :queued(people) => people
    :replaced(person) if finding.decision is not none => [person]
    :replaced(person) => [person] + finding.mention.candidates.filter(id => protected.has(id))
  }
}

// The findings that overlap `span`. There may be several, since a mention can split.
fn findings_at(findings: [Finding], span: Span) -> [Finding] {
  claim if review.in_order(findings) {
    (every it in findings {
      if touches(it, span) { result.has(it) }
    }) and every it in result { findings.has(it) and touches(it, span) }
  }

  rest = findings[findings.partition_point(it => it.mention.end <= span.start)..]
  rest[..rest.partition_point(it => it.mention.start < span.end)]
}

// Whether the pseudonym of `shown` may stay in a place, given what today's draft does there and
// whom counsel has assigned it to.
fn may_stay(shown: PersonId, today: [Finding], assignees: [PersonId?]) -> Bool {
  // It never stays on words that are, or may be, somebody else's.
  claim if result {
    every assignee in assignees { assignee == shown }
  }

  claim if result {
    every finding in today {
      (if finding.outcome is :replaced(id) { id == shown })
        and (if finding.outcome is :redacted(ids) | :queued(ids) {
          every id in ids { id == shown }
        })
    }
  }

  claim if today.all(finding => finding.outcome is :kept) { not result }

  // It does stay if the draft would put it there again, and counsel hasn't said otherwise.
  claim if not today.is_empty()
      and today.all(it => it.outcome == :replaced(shown))
      and assignees.all(it => it == shown) {
    result
  }

  assignees.all(assignee => assignee == shown)
    and today.any(finding => finding.outcome is not :kept)
    and today.all(finding => match finding.outcome {
      :kept => true
      :replaced(person) => person == shown
      :redacted(people) | :queued(people) => people.all(person => person == shown)
    })
}

// Whom to list on the line of a pseudonym that can't stay.
fn people_to_list(
  shown: PersonId,
  today: [Finding],
  assignees: [PersonId?],
  protected: Set<PersonId>,
) -> List<PersonId> {
  claim every id: PersonId {
    is_assignee = assignees.has(id) and protected.has(id)
    if id == shown or is_assignee or any it in today { may_mean(it, id) } { result.has(id) }
  }

  [shown]
    + today.flat_map(finding => at_risk(finding, protected))
    + assignees.filter_map(it => it).filter(id => protected.has(id))
}

// The people to list on each of a passage's lines.
type Lines { people: Map<Location, List<PersonId>> = Map() }

fn Lines.add(edit self, location: Location, people: [PersonId]) {
  claim @includes(old self) and every person in people { @lists(location, person) }

  edit listed = @people.get_or_insert(location, [])
  for person in people { listed.push_unique(person) }
}

fn Lines.add_visible_mentions(
  edit self,
  text: Str,
  findings: [Finding],
  hidden: [Span],
  protected: Set<PersonId>,
) {
  proved require every it in findings { it.location.is_at(text, it.mention.start) }
  claim every entry: Entry {
    if any it in findings { entry.is_visible_mention(it, text, hidden) } {
      @lists(entry.line, entry.person)
    }
  }

  claim if in_order(hidden) and every it in findings {
    it.outcome is :kept or hidden.has(exports.span_of(it.mention))
  } {
    identical(self, old self)
  }

  digits = hidden_digits(text, hidden)
  for finding in findings {
    (mention, people) = (finding.mention, at_risk(finding, protected))
    if people.is_empty() { continue }
    if shows_digit(text, mention, digits) or not was_hidden(text, mention, hidden) {
      @add(finding.location, people)
    }
  }
}

// `histories` has counsel's decisions on each of the pseudonyms that are `shown`.
fn Lines.add_wrong_pseudonyms(
  edit self,
  text: Str,
  findings: [Finding],
  shown: [Substitution],
  histories: [List<Decision>],
  protected: Set<PersonId>,
) {
  proved require review.in_order(findings) and histories.size == shown.size
  claim @includes(old self)
  claim every entry: Entry {
    every i, it in shown {
      if entry.line.is_at(text, it.span.end)
          and is_wrong_about(entry.person, it, findings, histories[i].last(), protected) {
        @lists(entry.line, entry.person)
      }
    }
  }

  claim if every i, it in shown { is_current(it, findings, histories[i]) } {
    identical(self, old self)
  }

  var location = Location {}, located_to: Size = 0
  for at, substitution in shown {
    invariant location.is_at(text, located_to) and @includes(old self)
    invariant every entry: Entry {
      every i in 0..at {
        if entry.line.is_at(text, shown[i].span.end)
            and is_wrong_about(entry.person, shown[i], findings, histories[i].last(), protected) {
          @lists(entry.line, entry.person)
        }
      }
    }

    Substitution { span, person } = substitution
    (today, assignees) = (findings_at(findings, span), decisions.assignees(histories[at]))
    if may_stay(person, today, assignees) {
      // This step keeps the proof quick.
      prove every id: PersonId {
        not is_wrong_about(id, substitution, findings, histories[at].last(), protected)
      }

      continue
    }

    // A pseudonym is on the last line of what it replaces.
    location = location.moved(text, located_to, span.end)
    located_to = span.end
    people = people_to_list(person, today, assignees, protected)

    // This step keeps the proof quick too.
    prove every id: PersonId {
      if is_wrong_about(id, substitution, findings, histories[at].last(), protected) {
        people.has(id)
      }
    }

    @add(location, people)
  }
}

fn Lines.add_to(self, edit list: List<Exposure>, passage: Passage) {
  claim every entry: Entry {
    if entry.is_on(old list) or (entry.passage == passage and @lists(entry.line, entry.person)) {
      entry.is_on(list)
    }
  }

  claim list.size == old list.size + @people.size

  for location in @people.keys().sorted_by(it => (it.page, it.line)) {
    Location { page, line } = location
    people = @people[location]
    list.push(Exposure { document: passage.document, field: passage.field, page, line, people })
  }
}

fn Lines.new(
  reviewer: Reviewer,
  decided: [Decision],
  passage: Passage,
  text: Str,
  redacted: Str,
  hidden: [Span],
) -> Lines {
  spec today = reviewer.findings(passage, text, decided)
  claim every entry: Entry {
    every then: List<Finding> {
      if entry.passage == passage
          and exports.is_redaction(text, then, redacted, hidden)
          and entry.is_due(text, then, today, decided, reviewer.protected) {
        result.lists(entry.line, entry.person)
      }
    }
  }

  claim if exports.is_redaction(text, today, redacted, hidden) { result.people.size == 0 }

  findings = reviewer.findings(passage, text, decided)
  shown = substitutions.read_back(text, redacted, hidden)
  places = shown.map(it => (it.span.start, it.span.end))
  histories = decisions.histories(decided, passage, places)
  prove decisions.in_order(places)
  proof removed_are_in_order(findings)
  prove if exports.is_redaction(text, findings, redacted, hidden) {
    in_order(hidden) and every it in findings {
      it.outcome is :kept or hidden.has(exports.span_of(it.mention))
    }
  }

  prove if exports.is_redaction(text, findings, redacted, hidden) {
    every it in shown {
      any finding in findings { substitutions.pseudonym_on(finding) == it }
    }
  }

  prove if exports.is_redaction(text, findings, redacted, hidden) {
    every i, it in shown { is_current(it, findings, histories[i]) }
  }

  var lines = Lines {}
  lines.add_visible_mentions(text, findings, hidden, reviewer.protected)
  lines.add_wrong_pseudonyms(text, findings, shown, histories, reviewer.protected)
  lines
}

// The original is searched, and not the released text, because that's what decisions refer to. The
// two have the same lines. The result is in the bundle's order.
pub fn find(
  reviewer: Reviewer,
  original: Bundle,
  decided: [Decision],
  released: Export,
) -> List<Exposure> {
  // Every line and title is listed that shows a name, a detail, or a pseudonym that may be wrong.
  claim every entry: Entry {
    every then: List<Finding> {
      if original.text_at(entry.passage) is some(text)
          and released.redacts(entry.passage, text, then) {
        today = reviewer.findings(entry.passage, text, decided)
        if entry.is_due(text, then, today, decided, reviewer.protected) { entry.is_on(result) }
      }
    }
  }

  // Nothing is listed if the release is today's draft.
  spec is_todays_draft = every passage: Passage {
    if original.text_at(passage) is some(text) {
      released.redacts(passage, text, reviewer.findings(passage, text, decided))
    }
  }

  claim if is_todays_draft { result.is_empty() }

  (passages, redacted) = (original.passages(), released.bundle.passages())
  var found = List<Exposure>()
  for at, (passage, text) in passages {
    invariant every entry: Entry {
      every then: List<Finding> {
        if entry.passage.position() < at
            and original.text_at(entry.passage) is some(done)
            and released.redacts(entry.passage, done, then) {
          today = reviewer.findings(entry.passage, done, decided)
          if entry.is_due(done, then, today, decided, reviewer.protected) { entry.is_on(found) }
        }
      }
    }

    hidden = released.hidden.get(passage) else panic("a release has every passage")
    Lines(reviewer, decided, passage, text, redacted[at].1, hidden).add_to(edit found, passage)
  }

  found
}

// A cited reference may name someone who has been protected since it was released.
pub fn find_in_references(
  reviewer: Reviewer,
  orders: [CitedOrder],
  decided: OnReferences,
) -> List<Exposure> {
  // Each line is listed that shows a letter or a digit of a mention that would be hidden today.
  claim every order in orders {
    every entry: Entry {
      today = reviewer.findings(papers.references, order.original, decided.of(order.id))
      if entry.is_due_for(order, today) { entry.is_on(result) }
    }
  }

  // Nothing is listed if they're cited as they would be today.
  claim if every it in orders {
    it.hidden
      == exports.hidden_by(reviewer.findings(papers.references, it.original, decided.of(it.id)))
  } {
    result.is_empty()
  }

  orders.flat_map(order => find_in_reference(reviewer, order, decided.of(order.id)))
}

fn find_in_reference(reviewer: Reviewer, order: CitedOrder, decided: [Decision]) -> List<Exposure> {
  spec today = reviewer.findings(papers.references, order.original, decided)
  claim every entry: Entry {
    if entry.is_due_for(order, today) { entry.is_on(result) }
  }

  claim if order.hidden == exports.hidden_by(today) { result.is_empty() }

  findings = reviewer.findings(papers.references, order.original, decided)
  proof removed_are_in_order(findings)
  var lines = Lines {}, found = List<Exposure>()
  lines.add_visible_mentions(order.original, findings, order.hidden, reviewer.protected)
  lines.add_to(edit found, papers.references)
  found.map(line => Exposure { ..line, order: order.id })
}
