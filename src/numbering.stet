// Finds the runs of printed line numbers in a text. They may spell a detail, but aren't one.
import ./layout
import ./tokens { Token }

// This works on digits, since a number in a text may be too long for an Int.
fn is_one_more(next: Str, number: Str) -> Bool {
  // Each final 9 becomes a 0, and the digit before them goes up.
  (stem, next_stem) = (number.trim_end_chars("9"), next.trim_end_chars("0"))
  if number.size - stem.size != next.size - next_stem.size { return false }
  last = stem.bytes.last() else return next_stem == "1"
  next_stem.bytes.strip_prefix(stem[..stem.size - 1]) is some([digit]) and digit == last + 1
}

// Whether both are numbers in margins, with only white space between them, and `next`
// counts on from `previous` or starts a new page at 1.
fn counts_on(text: Str, previous: Token, next: Token) -> Bool {
  if not (previous.may_be_passed_over() and next.may_be_passed_over()) { return false }
  gap = text[previous.end..next.start]
  if not gap.chars.all(c => c.is_space()) { return false }
  number = next.key.trim_start_chars("0")
  is_one_more(number, previous.key.trim_start_chars("0")) or (number == "1" and gap.has('\u{c}'))
}

// `starts` has, for each token, the position of the first in its run, or its own if it's in none.
// `line_starts` likewise has the first of that run that's on the token's own line.
pub type Runs { starts: List<Size>, line_starts: List<Size> }

pub fn Runs.new(text: Str, all: [Token]) -> Runs {
  var starts = List<Size>(), line_starts = List<Size>()
  for at, token in all {
    goes_on = at > 0 and counts_on(text, all[at - 1], token)
    shares_line =
      goes_on and not text[all[at - 1].end..token.start].chars.any(c => layout.is_break(c))
    starts.push(if goes_on { starts[at - 1] } else { at })
    line_starts.push(if shares_line { line_starts[at - 1] } else { at })
  }

  Runs { starts, line_starts }
}

// Whether the tokens `start..end` are line numbers of one run, on more than one line.
pub fn Runs.covers(self, start: Size, end: Size) -> Bool {
  @starts[end - 1] <= start < @line_starts[end - 1]
}
