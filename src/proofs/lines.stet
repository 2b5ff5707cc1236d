// Terms and lemmas for the proofs about one passage's lines.
part of exposure

spec fn in_order(spans: [Span]) -> Bool {
  every j, span in spans {
    span.start < span.end and every i in 0..j { spans[i].end <= span.start }
  }
}

spec fn Lines.lists(self, line: Location, person: PersonId) -> Bool {
  @people.get(line) is some(listed) and listed.has(person)
}

spec fn Lines.includes(self, earlier: Lines) -> Bool {
  every line: Location {
    every person: PersonId {
      if earlier.lists(line, person) { @lists(line, person) }
    }
  }
}

// Today's draft has this very pseudonym, and counsel's last decision there, if any, gave it.
spec fn is_current(shown: Substitution, today: [Finding], history: [Decision]) -> Bool {
  (any it in today { touches(it, shown.span) })
    and (every it in today {
      if touches(it, shown.span) { it.outcome == :replaced(shown.person) }
    })
    and if history.last() is some(last) {
      last.person == shown.person and history.all(it => last.start < it.end and it.start < last.end)
    }
}

// Someone who is listed if a mention is shown that has this protected candidate and isn't kept.
spec fn listed_for(finding: Finding, candidate: PersonId) -> PersonId {
  match finding.outcome {
    :replaced(id) => id
    :redacted(ids) => ids.first() else candidate
    else => candidate
  }
}

proof fn removed_are_in_order(findings: [Finding]) {
  require review.in_order(findings)
  claim review.in_order(exports.removed(findings))
}
