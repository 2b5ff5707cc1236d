// Takes names and details out of a text without moving anything to another line or page.
import unicode
import ./layout
import ./margins { Numbers }
import ./mentions { Kind }
import ./tokens
import ./words

// The line feeds and form feeds of a text, in order.
pub spec fn breaks(text: [u8]) -> [u8] { text.filter(byte => byte == '\n' or byte == '\u{c}') }

pub type OneLine = Text where not it.has('\n') and not it.has('\u{c}')

pub data Replacement { start: Size, end: Size, text: OneLine, kind: Kind = :name }

// What a character of a mention is a part of. The last two zones make up a right margin, and the
// four before them a left one. `marks` come between a line's indent and its first letter or digit.
table Zone     | is_kept: Bool {
  inside       | false
  indent       | true
  marks        | false
  line_number  | true
  after_number | true
  right_spaces | true
  right_number | true
}

fn has_offset(sorted: [Size], at: Int) -> Bool {
  sorted.get(sorted.partition_point(offset => offset < at)) == at
}

// The offsets at which the right margins start that a mention passed over. `start` is its own.
fn right_margins(mention: Str, start: Size, kind: Kind) -> List<Size> {
  if kind is :detail(numbers) { return numbers.passed_on_right }
  tokens.right_margins(mention).map(at => start + at)
}

// A detail may have digits and marks of its own, so its left margin only keeps the indent, and a
// number that it passed over, with the spaces after that.
fn Zone.next_on_left_of_detail(self, c: Char, at: Int, numbers: Numbers) -> Zone {
  match self {
    :indent | :marks if unicode.is_digit(c) and has_offset(numbers.own_on_left, at) => :inside
    :indent | :marks if unicode.is_digit(c) => :line_number
    :indent | :marks => if c.is_space() { self } else { :marks }
    :line_number if unicode.is_digit(c) => :line_number
    else => if c.is_space() { :after_number } else { :inside }
  }
}

// The zone of the character `c`, which is at the offset `at` and follows one in this zone. Names
// and details only differ in the left margin.
fn Zone.next(self, c: Char, at: Int, kind: Kind, on_right: [Size]) -> Zone {
  if layout.is_break(c) { return :indent }
  if words.is_letter(c) { return :inside }
  if self is not :indent and has_offset(on_right, at) { return :right_spaces }
  match self {
    :inside => :inside
    :right_spaces => if unicode.is_digit(c) { :right_number } else { :right_spaces }
    :right_number => if unicode.is_digit(c) { :right_number } else { :inside }
    :indent | :marks | :line_number | :after_number => match kind {
      :name => :indent  // A name keeps all that comes before a line's first letter.
      :detail(numbers) => @next_on_left_of_detail(c, at, numbers)
    }
  }
}

// What's kept of a mention that's broken across lines: each break, and the margin after it, which
// may have a printed line or page number. `start` is the mention's offset in its text.
pub fn kept_of(mention: Str, start: Int, kind: Kind) -> Text {
  claim breaks(result.bytes) == breaks(mention.bytes)
  claim every c in result.chars { not words.is_letter(c) }

  on_right = right_margins(mention, start, kind)
  var kept = "", zone = Zone.inside, at = start
  for c in mention.chars {
    invariant breaks(kept.bytes) + breaks(_rest.bytes) == breaks(mention.bytes)
    invariant kept.size + _rest.size <= mention.size and at + _rest.size == start + mention.size
    invariant every it in kept.chars { not words.is_letter(it) }

    zone = zone.next(c, at, kind, on_right)
    if zone.is_kept { kept.push_char(c) }
    at += c.utf8_size()
  }

  kept
}

// The zone that's reached by reading a mention from its `start` up to the offset `end`.
spec fn zone_before(text: Str, start: Size, end: Size, kind: Kind, on_right: List<Size>) -> Zone {
  if end <= start { return :inside }
  earlier = zone_before(text, start, end - 1, kind, on_right)
  if text.decode_char(end - 1) is some((c, _)) {
    earlier.next(c, end - 1, kind, on_right)
  } else {
    earlier
  }
}

// Whether there's a digit at the offset `at` that `kept_of` leaves out of a mention.
pub spec fn removes_digit(text: Str, start: Size, end: Size, kind: Kind, at: Size) -> Bool {
  opaque

  start <= at < end
    and text.decode_char(at) is some((c, _))
    and unicode.is_digit(c)
    and text.slice(start, end) is some(mention)
    and not zone_before(text, start, at + 1, kind, right_margins(mention, start, kind)).is_kept
}

// The offsets of the digits that go when a mention is cut out, which are those in no margin.
pub fn removed_digits(text: Str, start: Size, end: Size, kind: Kind) -> List<Size> {
  claim every at: Size { result.has(at) == removes_digit(text, start, end, kind, at) }

  on_right = right_margins(text[start..end], start, kind)
  var removed = List<Size>(), zone = Zone.inside
  for at in start..end {
    invariant zone == zone_before(text, start, at, kind, on_right)
    invariant every i: Size {
      removed.has(i) == (i < at and removes_digit(text, start, end, kind, i))
    }

    (c, _) = text.decode_char(at) else continue
    zone = zone.next(c, at, kind, on_right)
    if unicode.is_digit(c) and not zone.is_kept { removed.push(at) }
  }

  removed
}

// A Replacement, as a proof describes one.
pub spec data Cut { start: Int, end: Int, text: List<u8>, kind: Kind }

pub spec fn as_cuts(replacements: [Replacement]) -> [Cut] {
  replacements.map(it => Cut { start: it.start, end: it.end, text: it.text.bytes, kind: it.kind })
}

// What's left of `text` from the offset `from` to the end of a cut.
pub spec fn left_before(text: Str, from: Int, cut: Cut) -> [u8] {
  if not (0 <= from <= cut.start <= cut.end <= text.size) { return [] }
  mention = text.slice(cut.start, cut.end) else return []
  text.bytes[from..cut.start] + kept_of(mention, cut.start, cut.kind).bytes
}

// `text` from the offset `from` on, with these cuts made and nothing else changed.
pub spec fn with_cuts(text: Str, from: Int, cuts: [Cut]) -> [u8] {
  if cuts.size == 0 {
    return if 0 <= from <= text.size { text.bytes[from..] } else { [] }
  }

  left_before(text, from, cuts[0]) + cuts[0].text + with_cuts(text, cuts[0].end, cuts[1..])
}

// The replacements have to be in order. Each goes on the last line of what it replaces, so that a
// possessive or a comma still follows it.
pub fn replace_all(text: Str, replacements: [Replacement]) -> Text {
  claim breaks(result.bytes) == breaks(text.bytes)
  claim result.bytes == with_cuts(text, 0, as_cuts(replacements))
  claim every it in replacements { it.end <= text.size }

  var out = "", at: Size = 0
  spec cuts = as_cuts(replacements)
  for done, replacement in replacements {
    invariant out.bytes + with_cuts(text, at, cuts[done..]) == with_cuts(text, 0, cuts)
    invariant at <= text.size and breaks(out.bytes) == breaks(text.bytes[..at])

    out.add(text[at..replacement.start])
    out.add(kept_of(text[replacement.start..replacement.end], replacement.start, replacement.kind))
    out.add(replacement.text)
    at = replacement.end
  }

  out.add(text[at..])
  out
}
