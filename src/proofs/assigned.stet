// Why a mention can't stay if counsel last assigned one of its words to a protected person.
part of exposure

proof fn assigned_word_is_hidden(
  release: ReleasedPassage,
  finding: Finding,
  word: words.Word,
  person: PersonId,
) {
  spec mention = finding.mention

  require release.may_be_served() and release.today.has(finding)
  require decisions.touching(release.decided, release.passage, word.start, word.end).last()?.person
    == person
  require release.reviewer.protected.has(person)

  claim if mention.start <= word.start < word.end <= mention.end
      and mention.candidates.has(person) {
    every at in word.start..word.end {
      not is_visible_letter(release.text, at, exports.hidden_by(release.then))
    }
  }

  if mention.start <= word.start < word.end <= mention.end
      and mention.candidates.has(person)
      and any at in word.start..word.end {
        is_visible_letter(release.text, at, exports.hidden_by(release.then))
      } {
    no_mention_is_left_without_counsel(release, finding, person)
  }
}
