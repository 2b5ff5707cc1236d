// Splits text into runs of letters and runs of digits. A detail's match is made of whole ones.
import unicode
import ./layout
import ./words

// A number in either margin may be a printed line or page number. It's on the left if no letter or
// digit comes before it on its line. Any other is on the right if it follows spaces or tabs, and
// ends its line. That margin starts with those spaces.
pub type Margin = left | right(start: Size)

// `key` has no case or accents.
pub data Token { start: Size, end: Size, key: Text, margin: Margin? }

pub fn Token.may_be_passed_over(self) -> Bool { @margin is not none }

fn end_of_run(text: Str, start: Size, belongs: fn(Char) -> Bool) -> Size {
  var end = start
  while text.decode_char(end) is some((c, size)) and belongs(c) { end += size }
  end
}

fn key_of_letters(letters: Str) -> Text {
  if letters.is_ascii() { letters.lower_ascii() } else { words.letters_of(letters) }
}

fn key_of_number(number: Str) -> Text {
  if number.is_ascii() { return number }
  var key = ""
  for c in number.chars {
    key.add_int(unicode.digit_value(c) else panic("it's a digit"))
  }

  key
}

fn is_blank(c: Char) -> Bool { c.is_space() and not layout.is_break(c) }

// Whether the rest of a line is blank, from the offset `at` on.
fn ends_line(text: Str, at: Size) -> Bool {
  (next, _) = text.decode_char(end_of_run(text, at, c => is_blank(c))) else return true
  layout.is_break(next)
}

type Run = letters | number(Margin?)

// Calls `visit` on each run of letters or digits, with its start and end. `is_mid_line` says that
// `text` goes on from a word.
fn each_run(text: Str, is_mid_line: Bool, visit: fn(Size, Size, Run)) {
  var end: Size = 0, spaces_start: Size = 0, starts_line = not is_mid_line
  while text.decode_char(end) is some((first, size)) {
    start = end
    if words.is_letter(first) {
      end = end_of_run(text, start, c => words.is_letter_or_accent(c))
      visit(start, end, :letters)
      starts_line = false
    } else if unicode.is_digit(first) {
      end = end_of_run(text, start, c => unicode.is_digit(c))
      margin: Margin? = if starts_line {
        :left
      } else if spaces_start < start and ends_line(text, end) {
        :right(spaces_start)
      } else {
        none
      }

      visit(start, end, :number(margin))
      starts_line = false
    } else {
      end += size
      if layout.is_break(first) { starts_line = true }
    }

    if not is_blank(first) { spaces_start = end }
  }
}

pub fn split(text: Str) -> List<Token> {
  var found = List<Token>()
  each_run(text, is_mid_line: false, (start, end, run) => {
    (key, margin): (Text, Margin?) = match run {
      :letters => (key_of_letters(text[start..end]), none)
      :number(side) => (key_of_number(text[start..end]), side)
    }

    if not key.is_empty() { found.push(Token { start, end, key, margin }) }
  })

  found
}

// Where each right margin starts.
pub fn right_margins(text: Str, is_mid_line: Bool = false) -> List<Size> {
  var starts = List<Size>()
  each_run(text, is_mid_line, (_, _, run) => {
    if run is :number(some(:right(start))) { starts.push(start) }
  })

  starts
}
