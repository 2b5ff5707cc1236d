// Splits text into words, in a form in which different ways of typing a name are equal.
import text_search
import unicode
import ./layout
import ./tokens

// What separates a word from the one before it. Whatever starts a new line, such as a line number
// or an email's ">", is a margin, and doesn't count. Nor does a number in the right margin.
pub type Gap =
  | nothing  // "McKay", or an invisible character
  | space    // or underscores
  | line_break
  | hyphen      // "Smith-Jones", or a word that's hyphenated at the end of a line
  | dash        // at the end of a line, where it may be a hyphen
  | apostrophe  // "O'Brien"
  | link        // "margaret.okafor", "J.-P."
  | dot         // "M. Okafor"
  | comma
  | other

// `key` is the word's letters, without case or accents. `is_quoted` says that a single quotation
// mark is open.
pub data Word {
  start: Size,
  end: Size,
  key: Text,
  gap: Gap,
  is_capitalised: Bool,
  is_all_capitals: Bool,
  is_quoted: Bool,
}

pub fn Word.is_initial(self) -> Bool {
  @key.decode_char(0) is some((c, size)) and size == @key.size and not stands_alone(c)
}

// Whether it's written as one with the word before it, as in "McKay", "Smith-Jones" and "O'Brien".
pub fn Word.is_attached(self) -> Bool { @gap is :nothing | :hyphen | :apostrophe }

pub fn is_apostrophe(c: Char) -> Bool { c is '\'' | '’' | '‘' | '`' | '´' | 'ʼ' | 'ʻ' | '′' }

// Unicode calls some apostrophes and invisible characters letters.
pub fn is_letter(c: Char) -> Bool {
  if Int(c) < 128 { return c is 'a'..='z' | 'A'..='Z' }
  unicode.is_letter(c) and not is_apostrophe(c) and not unicode.is_default_ignorable(c)
}

fn is_accent(c: Char) -> Bool {
  Int(c) >= 128 and unicode.category(c) is :nonspacing_mark | :spacing_mark | :enclosing_mark
}

pub fn is_letter_or_accent(c: Char) -> Bool { is_letter(c) or is_accent(c) }

// These scripts have no spaces around a name, so each of their letters is a word.
fn stands_alone(c: Char) -> Bool {
  Int(c) >= 128
    and unicode.script(c) is :han | :hiragana | :katakana | :hangul | :thai | :lao | :khmer
      | :myanmar
}

// A change of case starts a word, as in the file names "MargaretOkafor" and "OKAFORStatement".
fn starts_word(previous: Char, letter: Char, next: Char?) -> Bool {
  if stands_alone(previous) or stands_alone(letter) { return true }
  unicode.is_upper(letter)
    and (unicode.is_lower(previous) or (next is some(c) and unicode.is_lower(c)))
}

pub spec fn is_letter_at(text: Str, at: Size) -> Bool {
  text.decode_char(at) is some((c, _)) and is_letter(c)
}

// The start and end of each word.
fn spans(text: Str) -> List<(Size, Size)> {
  claim every j, span in result {
    span.0 < span.1 <= text.size
      and is_letter_at(text, span.0)
      and every i in 0..j { result[i].1 <= span.0 }
  }

  var found = List<(Size, Size)>(), previous: Char? = none, end: Size = 0
  while text.decode_char(end) is some((c, size)) {
    invariant every j, span in found {
      span.0 < span.1 <= end <= text.size
        and is_letter_at(text, span.0)
        and every i in 0..j { found[i].1 <= span.0 }
    }

    at = end
    end += size
    if is_letter(c) {
      if previous is some(letter) and not starts_word(letter, c, text.decode_char(end)?.0) {
        found[found.size - 1].1 = end
      } else {
        found.push((at, end))
      }

      previous = c
    } else if previous is not none and is_accent(c) {
      found[found.size - 1].1 = end
    } else {
      previous = none
    }
  }

  found
}

fn key_of(word: Str) -> Text {
  if word.is_ascii() { return word.lower_ascii() }
  var key = ""
  for c in text_search.fold(unicode.fold_full(unicode.nfkd(word))).chars {
    if is_letter(c) { key.push_char(c) }
  }

  key
}

// Word and PDF readers write the last three for a hyphen that only shows at the end of a line.
fn is_soft_hyphen(c: Char) -> Bool { c is '\u{ad}' | '\u{1f}' | '\u{2}' | '\u{fffe}' }

// What's on a gap's first line, up to any right margin. Returns none if the gap has no break.
fn before_margins(between: Str) -> Str? {
  for (at, c) in unicode.char_indices(between) {
    if layout.is_break(c) {
      margin = tokens.right_margins(between[..at], is_mid_line: true).first()
      return between[..(margin else at)]
    }
  }

  none
}

fn gap_after(previous: Word, between: Str) -> Gap {
  if between == " " { return :space }

  line_end = before_margins(between)
  has_break = line_end is not none

  // The punctuation before any line break, with one character for each kind.
  var marks = ""
  for c in (line_end else between).chars {
    if is_soft_hyphen(c) { continue }
    if c.is_space() or c == '_' {
      marks.push(' ')
    } else if is_apostrophe(c) {
      marks.push('\'')
    } else if c is '-' | '\u{2010}'..='\u{2013}' | '\u{2212}' | '¬' | '－' | '\u{1e}' {
      marks.push('-')
    } else if not unicode.is_default_ignorable(c) {
      marks.push_char(c)
    }
  }

  is_tight = not has_break and not marks.has(' ')
  match marks.trim_end() {
    "" if has_break => if between.chars.any(c => is_soft_hyphen(c)) { :hyphen } else { :line_break }
    "" => if is_tight { :nothing } else { :space }
    "-" => :hyphen
    "'" if is_tight => :apostrophe
    // At the end of a line, it's a possessive or closes a quotation, unless it may be "O'".
    "'" if previous.is_initial() and not marks.has(' ') => :apostrophe
    "." => if is_tight { :link } else { :dot }
    ".-" => :link
    "," | ".," => :comma
    _ if has_break and marks.trim() is "-" | "--" | "—" | "=" => :dash
    else => :other
  }
}

// Whether a single quotation is open after this gap between two words.
fn is_quoted_after(between: Str, gap: Gap, was_quoted: Bool) -> Bool {
  if gap is :apostrophe { return was_quoted }
  var is_quoted = was_quoted
  for (at, c) in unicode.char_indices(between) {
    if is_apostrophe(c) { is_quoted = at + c.utf8_size() == between.size }
  }

  is_quoted
}

pub fn split(text: Str) -> List<Word> {
  claim every j, word in result {
    word.start < word.end <= text.size
      and is_letter_at(text, word.start)
      and every i in 0..j { result[i].end <= word.start }
  }

  var words = List<Word>()
  all = spans(text)
  for done, (start, end) in all {
    invariant every word in words { done > 0 and word.end <= all[done - 1].1 }

    written = text[start..end]
    key = key_of(written)
    if key.is_empty() { continue }

    between = text[(words.last()?.end else 0)..start]
    gap: Gap = if words.last() is some(previous) { gap_after(previous, between) } else { :other }
    words.push(Word {
      start,
      end,
      key,
      gap,
      is_capitalised: written.decode_char(0) is some((first, _)) and not unicode.is_lower(first),
      is_all_capitals: written.chars.all(c => not unicode.is_lower(c)),
      is_quoted: is_quoted_after(between, gap, words.last()?.is_quoted == true),
    })
  }

  words
}

pub fn starts_line(text: Str, all: [Word], at: Size) -> Bool {
  if at == 0 or all[at].gap is :space { return false }
  text[all[at - 1].end..all[at].start].chars.any(c => layout.is_break(c))
}

// Whether only white space and printed numbers separate the word `at` from the one before it. The
// marks of "– 7 –" or "[7]" belong to the number, but those that touch the word don't.
pub fn follows_straight_on(text: Str, all: [Word], at: Size) -> Bool {
  if all[at].gap is not :line_break { return all[at].gap is :space }
  var has_mark = false, has_number = false, ends_in_mark = false
  for c in text[all[at - 1].end..all[at].start].chars {
    if layout.is_break(c) {
      if has_mark and not has_number { return false }
      (has_mark, has_number) = (false, false)
    }

    ends_in_mark = not (c.is_space() or unicode.is_digit(c) or unicode.is_default_ignorable(c))
    has_mark = has_mark or ends_in_mark
    has_number = has_number or unicode.is_digit(c)
  }

  (has_number or not has_mark) and not ends_in_mark
}

// All the letters of a name, so that "O'Brien" and "OBRIEN" are the same. Saved names are checked
// and indexed by this, so its answers can't change.
pub fn letters_of(text: Str) -> Text {
  spans(text).map(((start, end)) => key_of(text[start..end])).join("")
}
