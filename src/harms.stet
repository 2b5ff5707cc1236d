// What must never happen to a witness, worded without the rules for lists.
part of exposure

// One passage of a release. `then` is the findings that it was made from, under any earlier
// register, and `today` is its findings now.
pub data ReleasedPassage {
  reviewer: Reviewer,
  original: Bundle,
  decided: List<Decision>,
  released: Export,
  passage: Passage,
  text: Text,
  then: List<Finding>,
  today: List<Finding>,
}

// `releases.export_of` claims that an export is served just when `find` and `find_in_references`
// both list nothing. This leaves out the references, so it's true of every passage that's served,
// and also of one that's only withheld for a reference.
pub spec fn ReleasedPassage.may_be_served(self) -> Bool {
  @original.text_at(@passage) == @text
    and @released.redacts(@passage, @text, @then)
    and @reviewer.findings(@passage, @text, @decided) returns _
    and @reviewer.findings(@passage, @text, @decided) == @today
    and find(@reviewer, @original, @decided, @released) returns _
    and find(@reviewer, @original, @decided, @released).is_empty()
}

pub spec fn ReleasedPassage.last_decision_on(self, mention: Mention) -> Decision? {
  decisions.touching(@decided, @passage, mention.start, mention.end).last()
}

// Whether the release has a letter of this mention, or a digit of it if it's a detail.
pub spec fn ReleasedPassage.shows(self, mention: Mention) -> Bool {
  hidden = exports.hidden_by(@then)
  has_visible_digit(@text, mention, hidden)
    or any at in mention.start..mention.end { is_visible_letter(@text, at, hidden) }
}

spec fn ReleasedPassage.has_to_list(self, line: Location, person: PersonId) -> Bool {
  entry = Entry { passage: @passage, line, person }
  entry.is_due(@text, @then, @today, @decided, @reviewer.protected)
}

// Nobody's pseudonym is served on words that counsel last said are somebody else's.
pub proof fn no_pseudonym_contradicts_counsel(
  release: ReleasedPassage,
  finding: Finding,
  shown: PersonId,
) {
  require release.may_be_served()
    and release.then.has(finding)
    and finding.outcome == :replaced(shown)
  claim if release.last_decision_on(finding.mention) is some(last) { last.person == shown }

  span = exports.span_of(finding.mention)
  prove substitutions.pseudonyms(release.then).has(Substitution { span, person: shown })
  prove not release.has_to_list(layout.location_at(release.text, span.end), shown)
}

// No letter or digit is served of a mention that may be a protected person's, unless counsel, with
// that person in mind, last assigned that very mention to someone who isn't protected.
pub proof fn no_mention_is_left_without_counsel(
  release: ReleasedPassage,
  finding: Finding,
  person: PersonId,
) {
  spec mention = finding.mention

  require release.may_be_served() and release.today.has(finding)
  require mention.candidates.has(person) and release.reviewer.protected.has(person)
  require release.shows(mention)

  claim release.last_decision_on(mention) is some(last)
    and (last.start, last.end) == (mention.start, mention.end)
    and last.considered.has(person)
    and (last.person is not some(other) or not release.reviewer.protected.has(other))

  prove not release.has_to_list(finding.location, listed_for(finding, person))
  prove finding.outcome is :kept
}

// No letter is served of a word that counsel last assigned to a protected person as a name, whether
// or not it matches any name today.
pub proof fn no_assigned_word_is_served(
  release: ReleasedPassage,
  word: words.Word,
  person: PersonId,
) {
  spec last = decisions.touching(release.decided, release.passage, word.start, word.end).last()

  require release.may_be_served() and words.split(release.text).has(word)
  require last?.person == person and release.reviewer.protected.has(person)
  require last?.kind == :name

  claim every at in word.start..word.end {
    not is_visible_letter(release.text, at, exports.hidden_by(release.then))
  }

  finding = release.today.first_where(it => it.mention.covers(word, person)) else return
  assigned_word_is_hidden(release, finding, word, person)
}

// A detail that counsel last assigned to a protected person is inside a mention of which no letter
// or digit is served, whether or not it matches any detail today.
pub proof fn no_assigned_detail_is_served(release: ReleasedPassage, at: Size, person: PersonId) {
  require release.may_be_served() and release.reviewer.protected.has(person)
  require assignments.detail_assignee(release.passage, release.decided, at) == person

  spec decision = release.decided[at]
  claim any it in release.today {
    it.mention.holds(decision.start, decision.end, person) and not release.shows(it.mention)
  }

  finding = release.today.first_where(it => it.mention.holds(decision.start, decision.end, person))
    else return
  if release.shows(finding.mention) { no_mention_is_left_without_counsel(release, finding, person) }
}

// No letter or digit is served of a mention in a cited reference that may be a protected person's,
// unless counsel, with that person in mind, last assigned it to someone who isn't protected.
pub proof fn no_reference_shows_a_mention_without_counsel(
  reviewer: Reviewer,
  cited: List<CitedOrder>,
  decided: OnReferences,
  order: CitedOrder,
  finding: Finding,
  person: PersonId,
) {
  spec mention = finding.mention

  require find_in_references(reviewer, cited, decided) returns _
  require find_in_references(reviewer, cited, decided).is_empty()
  require cited.has(order)
  require reviewer.findings(papers.references, order.original, decided.of(order.id)) returns _
  require reviewer.findings(papers.references, order.original, decided.of(order.id)).has(finding)
  require mention.candidates.has(person) and reviewer.protected.has(person)
  require has_visible_digit(order.original, mention, order.hidden)
    or any at in mention.start..mention.end { is_visible_letter(order.original, at, order.hidden) }

  claim decided.by_order.get(order.id) is some(history)
    and decisions.touching(history, papers.references, mention.start, mention.end).last()
      is some(last)
    and (last.start, last.end) == (mention.start, mention.end)
    and last.considered.has(person)
    and (last.person is not some(other) or not reviewer.protected.has(other))

  entry = Entry {
    passage: papers.references,
    line: finding.location,
    person: listed_for(finding, person),
  }

  prove not entry.is_due_for(
    order,
    reviewer.findings(papers.references, order.original, decided.of(order.id)),
  )
}

// Counsel can always clear a bundle's lines by approving it again.
pub proof fn new_release_is_on_no_list(
  reviewer: Reviewer,
  original: Bundle,
  decided: List<Decision>,
  orders: List<(Int, register.Order)>,
  on_references: OnReferences,
  fingerprint: Text,
) {
  spec draft = exports.Draft(reviewer, original, decided, orders, on_references)
  claim if draft.approve(fingerprint) returns released {
    find(reviewer, original, decided, released).is_empty()
      and find_in_references(reviewer, draft.orders, on_references).is_empty()
  }
}
