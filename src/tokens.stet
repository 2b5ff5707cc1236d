// Splits text into runs of letters and runs of digits. A detail's match is made of whole ones.
import unicode
import ./layout
import ./words

// A number in either margin may be a printed line or page number. It's on the left if no letter or
// digit comes before it on its line. Any other is on the right if it follows spaces or tabs, and
// ends its line.
pub type Margin = left | right

// A right margin starts with the spaces before its number, which is at the offset `number`.
pub fn start_of_right_margin(text: Str, number: Size) -> Size {
  unicode.split_suffix_where(text[..number], c => is_blank(c)).0.size
}

// `key` has no case or accents.
pub data Token { start: Size, end: Size, key: Text, margin: Margin? }

pub fn Token.may_be_passed_over(self) -> Bool { @margin is not none }

fn end_of_run(text: Str, start: Size, belongs: fn(Char) -> Bool) -> Size {
  var end = start
  while text.decode_char(end) is some((c, size)) and belongs(c) { end += size }
  end
}

fn key_of_letters(letters: Str) -> Text {
  if letters.is_ascii() { letters.lower_ascii() } else { words.letters_of(letters) }
}

fn key_of_number(number: Str) -> Text {
  if number.is_ascii() { return number }
  var key = ""
  for c in number.chars {
    key.add_int(unicode.digit_value(c) else panic("it's a digit"))
  }

  key
}

fn is_blank(c: Char) -> Bool { c.is_space() and not layout.is_break(c) }

// Whether the rest of a line is blank, from the offset `at` on.
fn ends_line(text: Str, at: Size) -> Bool {
  (next, _) = text.decode_char(end_of_run(text, at, c => is_blank(c))) else return true
  layout.is_break(next)
}

type TokenKind = letters | number(Margin?)

// Calls `visit` on each run of letters or digits, with its start and end. `is_mid_line` says that
// `text` goes on from a word.
inline fn each_run(text: Str, is_mid_line: Bool, visit: fn(Size, Size, TokenKind)) {
  var end: Size = 0, starts_line = not is_mid_line, follows_space = false
  while text.decode_char(end) is some((first, size)) {
    start = end
    if words.is_letter(first) {
      end = end_of_run(text, start, c => words.is_letter_or_accent(c))
      visit(start, end, :letters)
      starts_line = false
    } else if unicode.is_digit(first) {
      end = end_of_run(text, start, c => unicode.is_digit(c))
      margin: Margin? = if starts_line {
        :left
      } else if follows_space and ends_line(text, end) {
        :right
      } else {
        none
      }

      visit(start, end, :number(margin))
      starts_line = false
    } else {
      end += size
      if layout.is_break(first) { starts_line = true }
    }

    follows_space = first.is_space()
  }
}

pub fn split(text: Str) -> List<Token> {
  var found = List<Token>()
  each_run(text, is_mid_line: false, (start, end, kind) => {
    (key, margin): (Text, Margin?) = match kind {
      :letters => (key_of_letters(text[start..end]), none)
      :number(side) => (key_of_number(text[start..end]), side)
    }

    if not key.is_empty() { found.push(Token { start, end, key, margin }) }
  })

  found
}

// Where each right margin starts.
pub fn right_margins(text: Str, is_mid_line: Bool = false) -> List<Size> {
  var starts = List<Size>()
  each_run(text, is_mid_line, (start, _, kind) => {
    if kind is :number(some(:right)) { starts.push(start_of_right_margin(text, start)) }
  })

  starts
}
