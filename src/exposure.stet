// Finds what an earlier release shows that would be hidden or queued today.
import json { Json }
import unicode
import ./decisions { Decision }
import ./exports { Export, Span }
import ./layout { Citation }
import ./mentions { Mention }
import ./papers { Bundle, Field }
import ./register { PersonId }
import ./review { Finding, Reviewer }
import ./words

// A line of a released document that names, or may name, these protected people.
pub data Exposure { document: Size, field: Field, page: Int, line: Int, people: List<PersonId> }
pub Exposure is Json

// Two mentions that were hidden may now be one, so this goes by letters and not by spans.
fn was_hidden(text: Str, mention: Mention, hidden: [Span]) -> Bool {
  for (offset, c) in unicode.char_indices(text[mention.start..mention.end]) {
    at = mention.start + offset
    next = hidden.get(hidden.partition_point(span => span.end <= at))
    if words.is_letter(c) and not (next is some(span) and span.start <= at) { return false }
  }

  true
}

// The protected people whose names a mention would give away if it were left.
fn at_risk(finding: Finding, protected: Set<PersonId>) -> List<PersonId> {
  claim if finding.outcome is :replaced(id) { result.has(id) }
  claim if finding.outcome is :queued(ids) { result == ids }

  match finding.outcome {
    :kept => []
    :queued(people) => people
    :replaced(person) if finding.decision is not none => [person]
    :replaced(person) => [person] + finding.mention.candidates.filter(id => protected.has(id))
  }
}

// The original is searched, and not the released text, because that's what decisions refer to. The
// two have the same lines. The result is in the bundle's order.
pub fn find(
  reviewer: Reviewer,
  original: Bundle,
  decided: [Decision],
  released: Export,
) -> List<Exposure> {
  var found = List<Exposure>()
  for (passage, text) in original.passages() {
    hidden = released.hidden.get(passage) else panic("a release has every passage")
    for finding in reviewer.findings(passage, text, decided) {
      people = at_risk(finding, reviewer.protected)
      if people.is_empty() or was_hidden(text, finding.mention, hidden) { continue }

      Citation { page, line } = finding.citation
      here = Exposure { document: passage.document, field: passage.field, page, line, people: [] }
      if not (found.last() is some(last) and Exposure { ..last, people: [] } == here) {
        found.push(here)
      }

      for person in people { found[found.size - 1].people.push_unique(person) }
    }
  }

  found
}
