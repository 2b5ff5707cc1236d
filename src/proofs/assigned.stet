// Why a mention can't stay if counsel last assigned one of its words to a protected person.
part of exposure

proof fn assigned_word_is_hidden(
  reading: Reading,
  finding: Finding,
  word: words.Word,
  person: PersonId,
) {
  spec mention = finding.mention

  require reading.is_served() and reading.today.has(finding)
  require decisions.touching(reading.decided, reading.passage, word.start, word.end).last()?.person
    == person
  require reading.reviewer.protected.has(person)

  claim if mention.start <= word.start < word.end <= mention.end
      and mention.candidates.has(person) {
    every at in word.start..word.end {
      not is_visible_letter(reading.text, at, exports.hidden_by(reading.then))
    }
  }

  if mention.start <= word.start < word.end <= mention.end
      and mention.candidates.has(person)
      and any at in word.start..word.end {
        is_visible_letter(reading.text, at, exports.hidden_by(reading.then))
      } {
    no_name_is_left_without_counsel(reading, finding, person)
  }
}
