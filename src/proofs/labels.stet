// Why counting off brackets finds each label that a redaction put in.
part of substitutions

spec fn is_label(label: [u8]) -> Bool {
  label.size >= 2 and label[0] == '[' and label.find_or_end(']') == label.size - 1
}

proof fn next_label_finds(text: Str, before: [u8], label: [u8], after: [u8], skipped: Int) {
  require text.bytes == before + label + after and is_label(label) and skipped == brackets(before)
  claim if next_label(text, skipped) returns (found, rest) {
    found.bytes == label and rest.bytes == after
  }
}

proof fn labels_are_told_apart(finding: Finding) {
  claim is_label(label_for(finding))
  claim (label_for(finding) == mask.bytes or label_for(finding) == redaction.bytes)
    == (finding.outcome is not :replaced(_))
}

proof fn label_reads_back(finding: Finding, label: Str) {
  require label.bytes == label_for(finding)
  claim if finding.outcome is :replaced(id) { register.person_with(label) == id }
}

proof fn ending_has_no_bracket(ending: Str) {
  require mentions.is_ending(ending)
  claim brackets(ending.bytes) == 0
}

// What's left of a redaction after the labels of the first `done` mentions that are `gone`.
spec fn unread(original: Str, gone: [Finding], done: Int) -> [u8] {
  cuts = gone.map(it => cut_for(it))
  last = gone.get(done - 1) else return editing.with_cuts(original, 0, cuts)
  last.mention.ending.bytes + editing.with_cuts(original, last.mention.end, cuts[done..])
}

proof fn reads_one_label(original: Str, gone: [Finding], done: Int, rest: Str, copied: Int) {
  require 0 <= done < gone.size and rest.bytes == unread(original, gone, done)
  require every it in gone { mentions.is_ending(it.mention.ending) }
  require copied == brackets(
    editing.left_before(original, gone.get(done - 1)?.mention.end else 0, cut_for(gone[done]))
  )
  claim 0 <= copied <= rest.size
  claim if next_label(rest, copied) returns (label, after) {
    label.bytes == label_for(gone[done]) and after.bytes == unread(original, gone, done + 1)
  }

  left = editing.left_before(original, gone.get(done - 1)?.mention.end else 0, cut_for(gone[done]))
  before = if done == 0 { left } else { gone[done - 1].mention.ending.bytes + left }
  if done > 0 { ending_has_no_bracket(gone[done - 1].mention.ending) }
  next_label_finds(rest, before, label_for(gone[done]), unread(original, gone, done + 1), copied)
}
