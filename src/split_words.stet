// Finds a name that's hyphenated at the foot of a page, when a footer or a header comes between its
// halves. Each half is a match of its own, since the words between them have to stay.
import ./forms { Index }
import ./matches { Match }
import ./words { Word }

// The most words that a footer and a header are expected to have between them.
const furthest = 60

fn is_hyphenated(text: Str, all: [Word], at: Size) -> Bool {
  at + 1 < all.size and all[at + 1].gap is :hyphen and words.starts_line(text, all, at + 1)
}

// The positions of each pair of halves that the word `at` may be one of.
fn pairs_with(text: Str, all: [Word], at: Size) -> List<(Size, Size)> {
  var pairs = List<(Size, Size)>()
  if is_hyphenated(text, all, at) {
    for tail in at + 2..min(at + 2 + furthest, all.size) {
      if words.starts_line(text, all, tail) { pairs.push((at, tail)) }
    }
  }

  if words.starts_line(text, all, at) {
    for head in max(at - 1 - furthest, 0)..at - 1 {
      if is_hyphenated(text, all, head) { pairs.push((head, at)) }
    }
  }

  pairs.filter(((head, tail)) => text[all[head].end..all[tail].start].has('\u{c}'))
}

// The word `at` as half of a name. That's always doubtful.
pub fn halves_at(text: Str, all: [Word], index: Index, at: Size) -> List<Match> {
  claim every it in result { it.first == at and it.last == at }

  var found = List<Match>()
  for (head, tail) in pairs_with(text, all, at) {
    for form in index.look_up(all[head].key + all[tail].key) else continue {
      if not form.initials.is_empty() { continue }
      found.push(matches.match_of(form, at, at, :doubtful))
    }
  }

  found
}
