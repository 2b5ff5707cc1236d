// Splits text into runs of letters and runs of digits. A detail's match is made of whole ones.
import unicode
import ./layout
import ./words

// `key` has no case or accents. A number that starts a line may be a printed line or page number.
pub data Token { start: Size, end: Size, key: Text, may_be_passed_over: Bool }

fn end_of_run(text: Str, start: Size, belongs: fn(Char) -> Bool) -> Size {
  var end = start
  while text.decode_char(end) is some((c, size)) and belongs(c) { end += size }
  end
}

fn key_of_letters(letters: Str) -> Text {
  if letters.is_ascii() { letters.lower_ascii() } else { words.letters_of(letters) }
}

fn key_of_number(number: Str) -> Text {
  if number.is_ascii() { return number }
  var key = ""
  for c in number.chars {
    key.add_int(unicode.digit_value(c) else panic("it's a digit"))
  }

  key
}

pub fn split(text: Str) -> List<Token> {
  var found = List<Token>(), end: Size = 0, starts_line = true
  while text.decode_char(end) is some((first, size)) {
    start = end
    if unicode.is_digit(first) {
      end = end_of_run(text, start, c => unicode.is_digit(c))
      key = key_of_number(text[start..end])
      found.push(Token { start, end, key, may_be_passed_over: starts_line })
      starts_line = false
    } else if words.is_letter(first) {
      end = end_of_run(text, start, c => words.is_letter_or_accent(c))
      key = key_of_letters(text[start..end])
      if not key.is_empty() {
        found.push(Token { start, end, key, may_be_passed_over: false })
      }

      starts_line = false
    } else {
      end += size
      if layout.is_break(first) { starts_line = true }
    }
  }

  found
}
