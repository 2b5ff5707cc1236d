// Finds what an earlier release gets wrong today: names that it leaves visible, and pseudonyms that
// may be on somebody else's name.
import json { Json }
import ./decisions { Decision }
import ./exports { Export, Span, Substitution }
import ./layout { Citation }
import ./mentions { Mention }
import ./papers { Bundle, Field }
import ./register { PersonId }
import ./review { Finding, Reviewer }
import ./words

// A line of a released document that needs replacing. `people` is the protected people whom it
// names or may name, and anyone whose pseudonym it may show wrongly.
pub data Exposure { document: Size, field: Field, page: Int, line: Int, people: List<PersonId> }
pub Exposure is Json

spec fn may_mean(finding: Finding, person: PersonId) -> Bool {
  match finding.outcome {
    :kept => false
    :replaced(id) => id == person
    :queued(ids) => ids.has(person)
  }
}

spec fn touches(finding: Finding, span: Span) -> Bool {
  finding.mention.start < span.end and span.start < finding.mention.end
}

spec fn is_visible_letter(text: Str, at: Size, hidden: [Span]) -> Bool {
  words.is_letter_at(text, at) and every span in hidden { at < span.start or span.end <= at }
}

spec fn in_order(spans: [Span]) -> Bool {
  every j, span in spans {
    span.start < span.end and every i in 0..j { spans[i].end <= span.start }
  }
}

// Two mentions that were hidden may now be one, so this goes by letters and not by spans.
fn was_hidden(text: Str, mention: Mention, hidden: [Span]) -> Bool {
  claim if result {
    every at in mention.start..mention.end { not is_visible_letter(text, at, hidden) }
  }

  claim if in_order(hidden) and hidden.has(Span { start: mention.start, end: mention.end }) {
    result
  }

  for at in mention.start..mention.end {
    if not (text.decode_char(at) is some((c, _)) and words.is_letter(c)) { continue }
    next = hidden.get(hidden.partition_point(span => span.end <= at))
    if not (next is some(span) and span.start <= at) { return false }
  }

  true
}

// The protected people whose names a mention would give away if it were left.
fn at_risk(finding: Finding, protected: Set<PersonId>) -> List<PersonId> {
  claim if finding.outcome is :replaced(id) { result.has(id) }
  claim if finding.outcome is :queued(ids) { result == ids }

  match finding.outcome {
    :kept => []
    :queued(people) => people
    :replaced(person) if finding.decision is not none => [person]
    :replaced(person) => [person] + finding.mention.candidates.filter(id => protected.has(id))
  }
}

// The findings that overlap `span`. There may be several, since a mention can split.
fn findings_at(findings: [Finding], span: Span) -> [Finding] {
  claim if review.in_order(findings) {
    (every it in findings {
      if touches(it, span) { result.has(it) }
    }) and every it in result { findings.has(it) and touches(it, span) }
  }

  rest = findings[findings.partition_point(it => it.mention.end <= span.start)..]
  rest[..rest.partition_point(it => it.mention.start < span.end)]
}

// Whether the pseudonym of `shown` may stay in a place, given what today's draft does there and
// whom counsel has assigned it to.
fn may_stay(shown: PersonId, today: [Finding], assignees: [PersonId?]) -> Bool {
  // It never stays on words that are, or may be, somebody else's.
  claim if result {
    every assignee in assignees { assignee == shown }
  }

  claim if result {
    every finding in today {
      (if finding.outcome is :replaced(id) { id == shown })
        and (if finding.outcome is :queued(ids) {
          every id in ids { id == shown }
        })
    }
  }

  claim if today.all(finding => finding.outcome is :kept) { not result }

  // It does stay if the draft would put it there again, and counsel hasn't said otherwise.
  claim if not today.is_empty()
      and today.all(it => it.outcome == :replaced(shown))
      and assignees.all(it => it == shown) {
    result
  }

  assignees.all(assignee => assignee == shown)
    and today.any(finding => finding.outcome is not :kept)
    and today.all(finding => match finding.outcome {
      :kept => true
      :replaced(person) => person == shown
      :queued(people) => people.all(person => person == shown)
    })
}

// The people to list on each of a passage's lines.
type Lines { people: Map<Citation, List<PersonId>> = Map() }

spec fn Lines.lists(self, line: Citation, person: PersonId) -> Bool {
  @people.get(line) is some(listed) and listed.has(person)
}

spec fn Lines.includes(self, earlier: Lines) -> Bool {
  every line: Citation {
    every person: PersonId {
      if earlier.lists(line, person) { @lists(line, person) }
    }
  }
}

fn Lines.add(edit self, citation: Citation, people: [PersonId]) {
  claim @includes(old self) and every person in people { @lists(citation, person) }

  edit listed = @people.get_or_insert(citation, [])
  for person in people { listed.push_unique(person) }
}

// A mention that may be this person starts on this line, and a letter of it was released.
spec fn shows_name(
  finding: Finding,
  text: Str,
  hidden: [Span],
  line: Citation,
  person: PersonId,
) -> Bool {
  may_mean(finding, person)
    and line.is_at(text, finding.mention.start)
    and any at in finding.mention.start..finding.mention.end { is_visible_letter(text, at, hidden) }
}

fn Lines.add_visible_names(
  edit self,
  text: Str,
  findings: [Finding],
  hidden: [Span],
  protected: Set<PersonId>,
) {
  proved require every it in findings { it.citation.is_at(text, it.mention.start) }
  claim every line: Citation {
    every person: PersonId {
      every it in findings {
        if shows_name(it, text, hidden, line, person) { @lists(line, person) }
      }
    }
  }

  claim if in_order(hidden) and every it in findings {
    it.outcome is :kept or hidden.has(Span { start: it.mention.start, end: it.mention.end })
  } {
    identical(self, old self)
  }

  for finding in findings {
    people = at_risk(finding, protected)
    if people.is_empty() or was_hidden(text, finding.mention, hidden) { continue }
    @add(finding.citation, people)
  }
}

// A released pseudonym has to be listed under this person, given today's findings and counsel's
// `last` decision on those words.
spec fn wrongs(
  shown: Substitution,
  person: PersonId,
  today: [Finding],
  last: Decision?,
  protected: Set<PersonId>,
) -> Bool {
  if person == shown.person {
    return last is some(decision) and decision.person != shown.person
  }

  (last?.person == person and protected.has(person))
    or any it in today { touches(it, shown.span) and may_mean(it, person) }
}

// Today's draft has this very pseudonym, and counsel's last decision there, if any, gave it.
spec fn is_current(shown: Substitution, today: [Finding], history: [Decision]) -> Bool {
  (any it in today { touches(it, shown.span) })
    and (every it in today {
      if touches(it, shown.span) { it.outcome == :replaced(shown.person) }
    })
    and if history.last() is some(last) {
      last.person == shown.person and history.all(it => last.start < it.end and it.start < last.end)
    }
}

// `histories` has counsel's decisions on each of the pseudonyms that are `shown`.
fn Lines.add_wrong_pseudonyms(
  edit self,
  text: Str,
  findings: [Finding],
  shown: [Substitution],
  histories: [List<Decision>],
  protected: Set<PersonId>,
) {
  proved require review.in_order(findings) and histories.size == shown.size
  claim @includes(old self)
  claim every line: Citation {
    every id: PersonId {
      every i, it in shown {
        if line.is_at(text, it.span.end)
            and wrongs(it, id, findings, histories[i].last(), protected) {
          @lists(line, id)
        }
      }
    }
  }

  claim if every i, it in shown { is_current(it, findings, histories[i]) } {
    identical(self, old self)
  }

  var citation = Citation {}, cited_to: Size = 0
  for at, substitution in shown {
    invariant citation.is_at(text, cited_to) and @includes(old self)
    invariant every line: Citation {
      every id: PersonId {
        every i in 0..at {
          if line.is_at(text, shown[i].span.end)
              and wrongs(shown[i], id, findings, histories[i].last(), protected) {
            @lists(line, id)
          }
        }
      }
    }

    Substitution { span, person } = substitution
    (today, assignees) = (findings_at(findings, span), decisions.assignees(histories[at]))
    if may_stay(person, today, assignees) { continue }

    // A pseudonym is on the last line of what it replaces.
    citation = citation.moved(text, cited_to, span.end)
    cited_to = span.end
    @add(citation, [person] + today.flat_map(finding => at_risk(finding, protected)))
    @add(citation, assignees.filter_map(it => it).filter(id => protected.has(id)))
  }
}

// The original is searched, and not the released text, because that's what decisions refer to. The
// two have the same lines. The result is in the bundle's order.
pub fn find(
  reviewer: Reviewer,
  original: Bundle,
  decided: [Decision],
  released: Export,
) -> List<Exposure> {
  redacted = released.bundle.passages()
  var found = List<Exposure>()
  for at, (passage, text) in original.passages() {
    hidden = released.hidden.get(passage) else panic("a release has every passage")
    findings = reviewer.findings(passage, text, decided)
    shown = exports.substitutions(text, redacted[at].1, hidden)
    histories = decisions.histories(decided, passage, shown.map(it => (it.span.start, it.span.end)))

    var lines = Lines {}
    lines.add_visible_names(text, findings, hidden, reviewer.protected)
    lines.add_wrong_pseudonyms(text, findings, shown, histories, reviewer.protected)
    for citation in lines.people.keys().sorted_by(it => (it.page, it.line)) {
      Citation { page, line } = citation
      people = lines.people[citation]
      found.push(Exposure { document: passage.document, field: passage.field, page, line, people })
    }
  }

  found
}
