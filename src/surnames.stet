// When a surname may stand alone, though it seems to be a part of a longer name. There are two
// rules, and "A. Okafor" at the start of a line meets both.
// - By its form: it comes first, as in the list "Okafor, Peter and John", or the name's only
//   initial may be a transcript's "A" or "Q". Titles and other names make no difference, so this
//   covers the answer "A. Mary Okafor did", and one that follows a line which ends in "Judge".
// - After a letter: any one letter is all that comes before it, anywhere on a line, as in "so did
//   I. Okafor left". Here a title shows that the letter is an initial.
import ./english
import ./forms { Form }
import ./matches { Match }
import ./words { Word }

// Whether the word `at` may be the "Q" or "A" of a transcript's question or answer.
pub fn may_mark_speaker(text: Str, all: [Word], at: Size) -> Bool {
  all[at].key is "a" | "q" and (at == 0 or words.starts_line(text, all, at))
}

// The first rule, for words from `first` to `last` that spell `form`. A match doesn't keep its
// form, so it keeps this as its `lone_surname`.
pub fn alone_by_form(text: Str, form: Form, all: [Word], first: Size, last: Size) -> (Size, Size)? {
  if not form.surname.comes_first and not form.has_initials { return none }
  var surname = (first, first), offset: Size = 0, initials = 0, has_mark = false
  for at in first..=last {
    if offset <= form.surname.start { surname.0 = at }
    if offset < form.surname.end { surname.1 = at }
    offset += all[at].key.size
    if form.has_initial_before(offset) {
      initials += 1
      has_mark = may_mark_speaker(text, all, at)
    }
  }

  if form.surname.comes_first or (initials == 1 and has_mark) { surname } else { none }
}

// Whether a name whose last word is `last` ends in this match of a surname, apart from any "Jr".
pub fn is_final(found: Match, all: [Word], last: Size) -> Bool {
  found.is_surname
    and (found.last == last or (found.last + 1 == last and english.suffixes.has(all[last].key)))
}

// The second rule, for a match inside the words from `first` to `last`.
fn is_alone_after_letter(found: Match, all: [Word], first: Size, last: Size) -> Bool {
  found.first == first + 1
    and is_final(found, all, last)
    and all[first].is_initial()
    and all[first + 1].gap is not :nothing | :apostrophe
}

// The first and last words of each surname that may stand alone by either rule, in the name from
// `first` to `last`. `touching` is the matches that overlap that.
pub fn alone_in(
  touching: [Match],
  all: [Word],
  first: Size,
  last: Size,
  has_title: Bool,
) -> List<(Size, Size)> {
  var places = List<(Size, Size)>()
  for it in touching {
    if it.is_exactly(first, last) and it.lone_surname is some(place) { places.push_unique(place) }
    if not has_title and is_alone_after_letter(it, all, first, last) {
      places.push_unique((it.first, it.last))
    }
  }

  places
}
