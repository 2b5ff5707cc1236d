// The words that counsel last assigned to a registered person. They stay a mention whatever becomes
// of the variant that found them.
import ./decisions { Decision }
import ./papers { Passage }
import ./register { PersonId }
import ./words { Word }

// A decision for `person` on the words from `first` to `last`. `end` and `is_plural` are its own.
pub data Assignment { first: Size, last: Size, person: PersonId, end: Size, is_plural: Bool? }

// The assignment of each word that has one, by its position among a text's words.
pub type Assignments = Map<Size, Assignment>

// The registered person to whom counsel last assigned a word.
pub spec fn assignee(word: Word, passage: Passage, decided: [Decision]) -> PersonId? {
  decisions.touching(decided, passage, word.start, word.end).last()?.person
}

// This goes word by word, so a decision on "Kowalski" doesn't undo one on "Snow Kowalski".
pub fn find(all: [Word], passage: Passage, decided: [Decision]) -> Assignments {
  proved require decisions.in_order(all.map(it => (it.start, it.end)))
  claim every at, word in all { result.get(at)?.person == assignee(word, passage, decided) }

  var found = Assignments()
  if not decided.any(it => it.passage == passage) { return found }
  for at, history in decisions.histories(decided, passage, all.map(it => (it.start, it.end))) {
    invariant every i, word in all {
      found.get(i)?.person == if i < at { assignee(word, passage, decided) } else { none }
    }

    decision = history.last() else continue
    found[at] = Assignment {
      first: all.partition_point(word => word.end <= decision.start),
      last: all.partition_point(word => word.start < decision.end) - 1,
      person: decision.person else continue,
      end: decision.end,
      is_plural: decision.is_plural,
    }
  }

  found
}

// The assignment of just the words from `first` to `last`.
pub fn exactly(assigned: Assignments, first: Size, last: Size) -> Assignment? {
  assignment = try assigned.get(first)
  if assignment.first == first and assignment.last == last { assignment } else { none }
}
