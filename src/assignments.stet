// The words that counsel last assigned to a registered person. They stay a mention whatever becomes
// of the variant or the detail that found them.
import ./decisions { Decision }
import ./details { Found, Match }
import ./margins { Numbers }
import ./papers { Passage }
import ./register { PersonId }
import ./words { Word }

// A decision for `person` on the words from `first` to `last`. `end` and `is_plural` are its own.
pub data Assignment { first: Size, last: Size, person: PersonId, end: Size, is_plural: Bool? }

// The assignment of each word that has one, by its position among a text's words.
pub type Assignments = Map<Size, Assignment>

// The registered person to whom counsel last assigned a word, other than as a part of a detail.
pub spec fn assignee(word: Word, passage: Passage, decided: [Decision]) -> PersonId? {
  decisions.touching(decided, passage, word.start, word.end)
    .last_where(it => not it.assigns_detail())?.person
}

// This goes word by word, so a decision on "Kowalski" doesn't undo one on "Snow Kowalski".
pub fn find(all: [Word], passage: Passage, decided: [Decision]) -> Assignments {
  proved require decisions.in_order(all.map(it => (it.start, it.end)))
  claim every at, word in all { result.get(at)?.person == assignee(word, passage, decided) }

  var found = Assignments()
  if not decided.any(it => it.passage == passage) { return found }
  for at, history in decisions.histories(decided, passage, all.map(it => (it.start, it.end))) {
    invariant every i, word in all {
      found.get(i)?.person == if i < at { assignee(word, passage, decided) } else { none }
    }

    decision = history.last_where(it => not it.assigns_detail()) else continue
    found[at] = Assignment {
      first: all.partition_point(word => word.end <= decision.start),
      last: all.partition_point(word => word.start < decision.end) - 1,
      person: decision.person else continue,
      end: decision.end,
      is_plural: decision.is_plural,
    }
  }

  found
}

// The assignment of just the words from `first` to `last`.
pub fn exactly(assigned: Assignments, first: Size, last: Size) -> Assignment? {
  assignment = try assigned.get(first)
  if assignment.first == first and assignment.last == last { assignment } else { none }
}

// The person to whom the decision `at` assigned a detail mention, if no later one touches that.
pub spec fn detail_assignee(passage: Passage, decided: [Decision], at: Size) -> PersonId? {
  it = try decided.get(at)
  is_last = every later in at + 1..decided.size {
    decided[later].passage != passage
      or decided[later].end <= it.start
      or it.end <= decided[later].start
  }

  if it.passage == passage and it.kind is :detail(_) and it.start < it.end and is_last {
    it.person
  } else {
    none
  }
}

// Adds a match for each detail mention that counsel assigned to someone, unless later decisions
// cover all of it.
pub fn add_details(edit found: Found, text: Str, passage: Passage, decided: [Decision]) {
  claim every it in (old found).matches { found.matches.has(it) }
  claim every i, decision in decided {
    if detail_assignee(passage, decided, i) is some(person) {
      any it in found.matches {
        it.start == decision.start and it.end == decision.end and it.people.has(person)
      }
    }
  }

  if not decided.any(it => it.passage == passage and it.assigns_detail()) { return }
  if found.matches.is_empty() { found.numbers = Numbers.all_passed_over(text) }

  var is_overruled = List.filled(text.size, false), assigned = List<(Size, Size, Numbers)>()
  for done, decision in reverse decided {
    invariant every at, is_covered in is_overruled {
      if is_covered {
        any i in done..decided.size {
          decided[i].passage == passage and decided[i].start <= at < decided[i].end
        }
      }
    }

    if decision.passage != passage { continue }
    Decision { start, end, .. } = decision
    if decision.kind is :detail(numbers)
        and decision.person is some(person)
        and is_overruled[start..end].has(false) {
      found.matches.push(Match { start, end, people: [person] })
      assigned.push((start, end, numbers))
    }

    for at in start..end { is_overruled[at] = true }
  }

  found.numbers.merge(assigned)
}
