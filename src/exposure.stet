// Finds what an earlier release gets wrong today: names that it leaves visible, and pseudonyms that
// may be on somebody else's name.
import json { Json }
import unicode
import ./decisions { Decision }
import ./exports { Export, Span, Substitution }
import ./layout { Citation }
import ./mentions { Mention }
import ./papers { Bundle, Field }
import ./register { PersonId }
import ./review { Finding, Reviewer }
import ./words

// A line of a released document that needs replacing. `people` is the protected people whom it
// names or may name, and anyone whose pseudonym it may show wrongly.
pub data Exposure { document: Size, field: Field, page: Int, line: Int, people: List<PersonId> }
pub Exposure is Json

// Two mentions that were hidden may now be one, so this goes by letters and not by spans.
fn was_hidden(text: Str, mention: Mention, hidden: [Span]) -> Bool {
  for (offset, c) in unicode.char_indices(text[mention.start..mention.end]) {
    at = mention.start + offset
    next = hidden.get(hidden.partition_point(span => span.end <= at))
    if words.is_letter(c) and not (next is some(span) and span.start <= at) { return false }
  }

  true
}

// The protected people whose names a mention would give away if it were left.
fn at_risk(finding: Finding, protected: Set<PersonId>) -> List<PersonId> {
  claim if finding.outcome is :replaced(id) { result.has(id) }
  claim if finding.outcome is :queued(ids) { result == ids }

  match finding.outcome {
    :kept => []
    :queued(people) => people
    :replaced(person) if finding.decision is not none => [person]
    :replaced(person) => [person] + finding.mention.candidates.filter(id => protected.has(id))
  }
}

// The findings that overlap `span`. There may be several, since a mention can split.
fn findings_at(findings: [Finding], span: Span) -> [Finding] {
  rest = findings[findings.partition_point(it => it.mention.end <= span.start)..]
  rest[..rest.partition_point(it => it.mention.start < span.end)]
}

// Whether the pseudonym of `shown` may stay in a place, given what today's draft does there and
// whom counsel has assigned it to.
fn may_stay(shown: PersonId, today: [Finding], assignees: [PersonId?]) -> Bool {
  // It never stays on words that are, or may be, somebody else's.
  claim if result {
    every assignee in assignees { assignee == shown }
  }

  claim if result {
    every finding in today {
      (if finding.outcome is :replaced(id) { id == shown })
        and (if finding.outcome is :queued(ids) {
          every id in ids { id == shown }
        })
    }
  }

  claim if today.all(finding => finding.outcome is :kept) { not result }

  // It does stay if the draft would put it there again, and counsel hasn't said otherwise.
  claim if today.size == 1
      and today[0].outcome == :replaced(shown)
      and assignees.all(it => it == shown) {
    result
  }

  assignees.all(assignee => assignee == shown)
    and today.any(finding => finding.outcome is not :kept)
    and today.all(finding => match finding.outcome {
      :kept => true
      :replaced(person) => person == shown
      :queued(people) => people.all(person => person == shown)
    })
}

// The people to list on each of a passage's lines.
type Lines { people: Map<Citation, List<PersonId>> = Map() }

fn Lines.add(edit self, citation: Citation, people: [PersonId]) {
  edit listed = @people.get_or_insert(citation, [])
  for person in people { listed.push_unique(person) }
}

fn Lines.add_visible_names(
  edit self,
  text: Str,
  findings: [Finding],
  hidden: [Span],
  protected: Set<PersonId>,
) {
  for finding in findings {
    people = at_risk(finding, protected)
    if people.is_empty() or was_hidden(text, finding.mention, hidden) { continue }
    @add(finding.citation, people)
  }
}

// `histories` has counsel's decisions on each of the pseudonyms that are `shown`.
fn Lines.add_wrong_pseudonyms(
  edit self,
  text: Str,
  findings: [Finding],
  shown: [Substitution],
  histories: [List<Decision>],
  protected: Set<PersonId>,
) {
  var citation = Citation {}, cited_to: Size = 0
  for at, substitution in shown {
    Substitution { span, person } = substitution
    (today, assignees) = (findings_at(findings, span), decisions.assignees(histories[at]))
    if may_stay(person, today, assignees) { continue }

    // A pseudonym is on the last line of what it replaces.
    citation = citation.after(text[cited_to..span.end])
    cited_to = span.end
    @add(citation, [person] + today.flat_map(finding => at_risk(finding, protected)))
    @add(citation, assignees.filter_map(it => it).filter(id => protected.has(id)))
  }
}

// The original is searched, and not the released text, because that's what decisions refer to. The
// two have the same lines. The result is in the bundle's order.
pub fn find(
  reviewer: Reviewer,
  original: Bundle,
  decided: [Decision],
  released: Export,
) -> List<Exposure> {
  redacted = released.bundle.passages()
  var found = List<Exposure>()
  for at, (passage, text) in original.passages() {
    hidden = released.hidden.get(passage) else panic("a release has every passage")
    findings = reviewer.findings(passage, text, decided)
    shown = exports.substitutions(text, redacted[at].1, hidden)
    histories = decisions.histories(decided, passage, shown.map(it => (it.span.start, it.span.end)))

    var lines = Lines {}
    lines.add_visible_names(text, findings, hidden, reviewer.protected)
    lines.add_wrong_pseudonyms(text, findings, shown, histories, reviewer.protected)
    for citation in lines.people.keys().sorted_by(it => (it.page, it.line)) {
      Citation { page, line } = citation
      people = lines.people[citation]
      found.push(Exposure { document: passage.document, field: passage.field, page, line, people })
    }
  }

  found
}
