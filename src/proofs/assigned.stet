// Why a mention can't stay if counsel last assigned one of its words to a protected person.
part of exposure

// If the last decision on a mention is about all of it, it's also the last on each of its words.
proof fn last_decision_reaches_word(
  decided: [Decision],
  passage: Passage,
  mention: Mention,
  word: words.Word,
) {
  require mention.start <= word.start < word.end <= mention.end
  claim if decisions.touching(decided, passage, mention.start, mention.end).last() is some(last)
      and (last.start, last.end) == (mention.start, mention.end) {
    decisions.touching(decided, passage, word.start, word.end).last() == last
  }
}

proof fn assigned_word_is_hidden(
  reading: Reading,
  finding: Finding,
  word: words.Word,
  person: PersonId,
) {
  spec mention = finding.mention

  require reading.is_served() and reading.today.has(finding)
  require assignments.assignee(word, reading.passage, reading.decided) == person
  require reading.reviewer.protected.has(person)

  claim if mention.start <= word.start < word.end <= mention.end
      and mention.candidates.has(person) {
    every at in word.start..word.end {
      not is_visible_letter(reading.text, at, exports.hidden_by(reading.then))
    }
  }

  if mention.start <= word.start < word.end <= mention.end
      and mention.candidates.has(person)
      and any at in word.start..word.end {
        is_visible_letter(reading.text, at, exports.hidden_by(reading.then))
      } {
    no_name_is_left_without_counsel(reading, finding, person)
    last_decision_reaches_word(reading.decided, reading.passage, mention, word)
  }
}
