// What has to be on a list of replacements, in the terms that the claims of `find` use.
part of exposure

// One person on one line of a list.
data Entry { passage: Passage, line: Location, person: PersonId }

spec fn Entry.is_on(self, list: [Exposure]) -> Bool {
  any it in list {
    (it.document, it.field) == (@passage.document, @passage.field)
      and (it.page, it.line) == (@line.page, @line.line)
      and it.people.has(@person)
  }
}

spec fn may_mean(finding: Finding, person: PersonId) -> Bool {
  match finding.outcome {
    :kept => false
    :replaced(id) => id == person
    :redacted(ids) | :queued(ids) => ids.has(person)
  }
}

spec fn touches(finding: Finding, span: Span) -> Bool {
  finding.mention.start < span.end and span.start < finding.mention.end
}

spec fn is_visible_letter(text: Str, at: Size, hidden: [Span]) -> Bool {
  words.is_letter_at(text, at) and every span in hidden { at < span.start or span.end <= at }
}

spec fn is_hidden_digit(text: Str, at: Size, hidden: [Span]) -> Bool {
  any span in hidden {
    editing.removes_digit(text, span.start, span.end, span.kind, at)
  }
}

// A number that a detail passes over isn't a part of it.
spec fn has_visible_digit(text: Str, mention: Mention, hidden: [Span]) -> Bool {
  mention.kind is :detail(_) and any at: Size {
    editing.removes_digit(text, mention.start, mention.end, mention.kind, at)
      and not is_hidden_digit(text, at, hidden)
  }
}

// A mention that may be this person starts on this line, and a letter or a digit of it was
// released.
spec fn Entry.is_visible_mention(self, finding: Finding, text: Str, hidden: [Span]) -> Bool {
  may_mean(finding, @person)
    and @line.is_at(text, finding.mention.start)
    and (has_visible_digit(text, finding.mention, hidden)
      or any at in finding.mention.start..finding.mention.end {
        is_visible_letter(text, at, hidden)
      })
}

// Whether a released pseudonym is wrongly this person's, or may stand for them though it isn't
// theirs. `last` is counsel's last decision on those words.
spec fn is_wrong_about(
  person: PersonId,
  shown: Substitution,
  today: [Finding],
  last: Decision?,
  protected: Set<PersonId>,
) -> Bool {
  opaque

  if person != shown.person {
    return (last?.person == person and protected.has(person))
      or any it in today { touches(it, shown.span) and may_mean(it, person) }
  }

  is_reassigned = last is some(decision) and decision.person != person
  is_left = not any it in today { touches(it, shown.span) and it.outcome is not :kept }
  is_reassigned or is_left or any it in today {
    touches(it, shown.span) and any other: PersonId { other != person and may_mean(it, other) }
  }
}

// Whether a release that was made from the findings `then` has to have this entry on its list.
spec fn Entry.is_due(
  self,
  text: Str,
  then: [Finding],
  today: [Finding],
  decided: [Decision],
  protected: Set<PersonId>,
) -> Bool {
  opaque

  is_visible = any it in today { @is_visible_mention(it, text, exports.hidden_by(then)) }
  is_visible or any it in substitutions.pseudonyms(then) {
    last = decisions.touching(decided, @passage, it.span.start, it.span.end).last()
    @line.is_at(text, it.span.end) and is_wrong_about(@person, it, today, last, protected)
  }
}

// Whether a release that cites this order has to have this entry on its list.
spec fn Entry.is_due_for(self, order: CitedOrder, today: [Finding]) -> Bool {
  @passage == papers.references
    and any it in today { @is_visible_mention(it, order.original, order.hidden) }
}
