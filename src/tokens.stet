// Splits text into runs of letters and runs of digits. A detail's match is made of whole ones.
import unicode
import ./layout
import ./words

// `key` has no case or accents. A number in either margin may be a printed line or page number.
pub data Token { start: Size, end: Size, key: Text, starts_line: Bool, may_be_passed_over: Bool }

fn end_of_run(text: Str, start: Size, belongs: fn(Char) -> Bool) -> Size {
  var end = start
  while text.decode_char(end) is some((c, size)) and belongs(c) { end += size }
  end
}

fn key_of_letters(letters: Str) -> Text {
  if letters.is_ascii() { letters.lower_ascii() } else { words.letters_of(letters) }
}

fn key_of_number(number: Str) -> Text {
  if number.is_ascii() { return number }
  var key = ""
  for c in number.chars {
    key.add_int(unicode.digit_value(c) else panic("it's a digit"))
  }

  key
}

fn is_blank(c: Char) -> Bool { c.is_space() and not layout.is_break(c) }

// A number that ends its line, and isn't the first token there. `start` is the offset of the spaces
// and tabs just before it, and `number` is its own.
pub data RightMargin { start: Size, number: Size }

// The right margins from the offset `from`, which is in or just after a token, up to `to`.
pub fn right_margins(text: Str, from: Size, to: Size) -> List<RightMargin> {
  var found = List<RightMargin>(), end = from
  while end < to and text.decode_char(end) is some((first, size)) {
    start = end
    if layout.is_break(first) {
      end = end_of_run(text, start, c => not unicode.is_digit(c) and not words.is_letter(c))
    } else if is_blank(first) {
      number = end_of_run(text, start, c => is_blank(c))
      end = end_of_run(text, number, c => unicode.is_digit(c))
      if number < end and ends_line(text, end) { found.push(RightMargin { start, number }) }
    } else {
      end += size
    }
  }

  found
}

// Whether the rest of a line is blank, from the offset `at` on.
fn ends_line(text: Str, at: Size) -> Bool {
  (next, _) = text.decode_char(end_of_run(text, at, c => is_blank(c))) else return true
  layout.is_break(next)
}

pub fn split(text: Str) -> List<Token> {
  var found = List<Token>(), end: Size = 0, starts_line = true, follows_space = false
  while text.decode_char(end) is some((first, size)) {
    start = end
    if unicode.is_digit(first) {
      end = end_of_run(text, start, c => unicode.is_digit(c))
      key = key_of_number(text[start..end])
      may_be_passed_over = starts_line or (follows_space and ends_line(text, end))
      found.push(Token { start, end, key, starts_line, may_be_passed_over })
      starts_line = false
    } else if words.is_letter(first) {
      end = end_of_run(text, start, c => words.is_letter_or_accent(c))
      key = key_of_letters(text[start..end])
      if not key.is_empty() {
        found.push(Token { start, end, key, starts_line, may_be_passed_over: false })
      }

      starts_line = false
    } else {
      end += size
      if layout.is_break(first) { starts_line = true }
    }

    follows_space = first.is_space()
  }

  found
}
