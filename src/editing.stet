// Takes names out of a text without moving anything to another line or page.
import ./layout
import ./words

// The line feeds and form feeds of a text, in order.
pub spec fn breaks(text: [u8]) -> [u8] { text.filter(byte => byte == '\n' or byte == '\u{c}') }

pub type OneLine = Text where not it.has('\n') and not it.has('\u{c}')

pub data Replacement { start: Size, end: Size, text: OneLine }

// What's kept of a name that's broken across lines: each break, and the margin after it, which may
// have a printed line or page number.
pub fn margins(name: Str) -> Text {
  claim breaks(result.bytes) == breaks(name.bytes)
  claim every c in result.chars { not words.is_letter(c) }

  var kept = "", is_in_margin = false
  for c in name.chars {
    invariant breaks(kept.bytes) + breaks(_rest.bytes) == breaks(name.bytes)
    invariant kept.size + _rest.size <= name.size
    invariant every it in kept.chars { not words.is_letter(it) }

    if layout.is_break(c) {
      is_in_margin = true
    } else if words.is_letter(c) {
      is_in_margin = false
    }

    if is_in_margin { kept.push_char(c) }
  }

  kept
}

// A Replacement, as a proof describes one.
pub spec data Cut { start: Int, end: Int, text: List<u8> }

pub spec fn as_cuts(replacements: [Replacement]) -> [Cut] {
  replacements.map(it => Cut { start: it.start, end: it.end, text: it.text.bytes })
}

// What's left of `text` from the offset `from` to the end of a cut.
pub spec fn left_before(text: Str, from: Int, cut: Cut) -> [u8] {
  if not (0 <= from <= cut.start <= cut.end <= text.size) { return [] }
  name = text.slice(cut.start, cut.end) else return []
  text.bytes[from..cut.start] + margins(name).bytes
}

// `text` from the offset `from` on, with these cuts made and nothing else changed.
pub spec fn with_cuts(text: Str, from: Int, cuts: [Cut]) -> [u8] {
  if cuts.size == 0 {
    return if 0 <= from <= text.size { text.bytes[from..] } else { [] }
  }

  left_before(text, from, cuts[0]) + cuts[0].text + with_cuts(text, cuts[0].end, cuts[1..])
}

// The replacements have to be in order. Each goes on the last line of what it replaces, so that a
// possessive or a comma still follows it.
pub fn replace_all(text: Str, replacements: [Replacement]) -> Text {
  claim breaks(result.bytes) == breaks(text.bytes)
  claim result.bytes == with_cuts(text, 0, as_cuts(replacements))
  claim every it in replacements { it.end <= text.size }

  var out = "", at: Size = 0
  spec cuts = as_cuts(replacements)
  for done, replacement in replacements {
    invariant out.bytes + with_cuts(text, at, cuts[done..]) == with_cuts(text, 0, cuts)
    invariant at <= text.size and breaks(out.bytes) == breaks(text.bytes[..at])

    out.add(text[at..replacement.start])
    out.add(margins(text[replacement.start..replacement.end]))
    out.add(replacement.text)
    at = replacement.end
  }

  out.add(text[at..])
  out
}
