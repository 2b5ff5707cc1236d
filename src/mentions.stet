// A mention is a stretch of a text that was taken for a name or a detail.
import ./margins { Numbers }
import ./register { PersonId }
import ./words { Word }

pub type Kind = name | detail(Numbers)

// `start` and `end` are byte offsets, and take in any title, such as "Dr".
// - `candidates` is everyone whose name may be given away if the mention is left as it is.
// - `likely` is the person it means, unless there's room for doubt.
// - `ending` goes after a pseudonym, for a plural or a possessive.
// - `after_titles` is where a name itself starts.
pub data Mention {
  start: Size,
  end: Size,
  candidates: List<PersonId>,
  likely: PersonId?,
  ending: Text = "",
  kind: Kind = :name,
  after_titles: Size? = none,
}

pub fn Mention.is_plural(self) -> Bool { @ending.starts_with("s") }

// An ending is a plural's or a possessive's "s", and never a part of the name.
pub spec fn is_ending(ending: Str) -> Bool {
  ending == "" or ending == "s" or any c: Char {
    words.is_apostrophe(c) and (ending == "{c}s" or ending == "s{c}")
  }
}

pub fn distinct(take people: List<PersonId>) -> List<PersonId> {
  claim every person in old people { result.has(person) }

  people.sort()
  people.dedup()
  people
}

pub spec fn in_order(mentions: [Mention]) -> Bool {
  every j, mention in mentions {
    mention.start < mention.end and every i in 0..j { mentions[i].end <= mention.start }
  }
}

pub spec fn Mention.holds(self, start: Size, end: Size, person: PersonId) -> Bool {
  @start <= start and end <= @end and @candidates.has(person)
}

pub spec fn Mention.covers(self, word: Word, person: PersonId) -> Bool {
  @holds(word.start, word.end, person)
}
