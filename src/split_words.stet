// Finds a name that's hyphenated at the foot of a page, when footnotes, a footer or a header come
// between its halves. Each half is a match of its own, since the words between them have to stay.
import ./forms { Index }
import ./matches { Match }
import ./words { Word }

// The most words that are expected on a page before its text goes on.
const longest_header = 60

// `letters` are those of the whole name. "McDon" has one word after its first.
pub data Half { letters: Text, more_words: Size, is_plural: Bool }

// The halves that start at each position among a text's words.
pub type Halves = Map<Size, List<Half>>

fn is_hyphenated(text: Str, all: [Word], at: Size) -> Bool {
  at + 1 < all.size and all[at + 1].gap is :hyphen | :dash and words.starts_line(text, all, at + 1)
}

// The position of the first word after each form feed.
fn page_starts(text: Str, all: [Word]) -> List<Size> {
  var starts = List<Size>()
  for offset, byte in text.bytes {
    if byte == '\u{c}' {
      starts.push(all.partition_point(word => word.start < offset))
    }
  }

  starts
}

// The words from `first` to `last`, whose `letters` start a name.
data Head { first: Size, last: Size, letters: Str }

// Adds both halves of each name that goes on from `head` at the word `tail`.
fn add_pairs(edit halves: Halves, all: [Word], index: Index, head: Head, tail: Size) {
  var letters: Text = head.letters
  for last in tail..all.size {
    if last > tail and not all[last].is_attached() { break }
    letters.add(all[last].key)
    var names = matches.singulars(letters, all[head.first..=last])
    starts_a_name = index.look_up(letters) is not none
    if starts_a_name { names.push(letters) }
    for name in names {
      if index.look_up(name) is none | some([]) { continue }
      halves.get_or_insert(head.first, [])
        .push_unique(Half { letters: name, more_words: head.last - head.first, is_plural: false })
      halves.get_or_insert(tail, [])
        .push_unique(Half { letters: name, more_words: last - tail, is_plural: name != letters })
    }

    if not starts_a_name { break }
  }
}

pub fn find(text: Str, all: [Word], index: Index) -> Halves {
  var halves = Halves()
  pages = page_starts(text, all)
  for first in 0..(pages.last() else 0) {
    var letters = ""
    for last in first..all.size - 1 {
      if not all[last + 1].is_attached() and all[last + 1].gap is not :dash { break }
      letters.add(all[last].key)
      if index.look_up(letters) is none { break }
      if not is_hyphenated(text, all, last) { continue }

      top = pages.get(pages.partition_point(start => start <= last)) else break
      for tail in max(top, last + 2)..min(top + longest_header + 1, all.size) {
        if words.starts_line(text, all, tail) {
          add_pairs(edit halves, all, index, Head { first, last, letters }, tail)
        }
      }
    }
  }

  halves
}

// The halves that start with the word `first`. A half is always doubtful.
pub fn halves_at(halves: Halves, index: Index, first: Size) -> List<Match> {
  claim every it in result { it.first == first and first <= it.last }

  var found = List<Match>()
  for half in halves.get(first) else return found {
    for form in index.look_up(half.letters) else panic("a half has a name's letters") {
      if form.has_initials { continue }
      whole = matches.match_of(form, first, first + half.more_words, :doubtful)
      found.push(Match { ..whole, is_plural: half.is_plural })
    }
  }

  found
}
