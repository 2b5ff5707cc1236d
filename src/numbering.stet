// Finds the runs of printed line numbers in a text. They may spell a detail, but aren't one.
import ./tokens { Token }

// This works on digits, since a number in a text may be too long for an Int.
fn one_more(number: Str) -> Text {
  stem = number.trim_end_chars("9")
  zeros = "0".repeat(number.size - stem.size)
  last = stem.bytes.last() else return "1{zeros}"
  "{stem[..stem.size - 1]}{Char(last + 1)}{zeros}"
}

// Whether both are numbers that start their lines, with only white space between them, and `next`
// counts on from `previous` or starts a new page at 1.
fn counts_on(text: Str, previous: Token, next: Token) -> Bool {
  if not (previous.may_be_passed_over and next.may_be_passed_over) { return false }
  gap = text[previous.end..next.start]
  if not gap.chars.all(c => c.is_space()) { return false }
  number = next.key.trim_start_chars("0")
  number == one_more(previous.key.trim_start_chars("0")) or (number == "1" and gap.has('\u{c}'))
}

// `starts` has, for each token, the position of the first in its run, or its own if it's in none.
pub type Runs { starts: List<Size> }

pub fn Runs.new(text: Str, all: [Token]) -> Runs {
  var starts = List<Size>()
  for at, token in all {
    starts.push(if at > 0 and counts_on(text, all[at - 1], token) { starts[at - 1] } else { at })
  }

  Runs { starts }
}

// Whether the tokens `start..end` are two or more line numbers of one run.
pub fn Runs.covers(self, start: Size, end: Size) -> Bool {
  end - start > 1 and @starts[end - 1] <= start
}
