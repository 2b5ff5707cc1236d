// Takes names out of a text without moving anything to another line or page.
import ./layout
import ./words

// The line feeds and form feeds of a text, in order.
pub spec fn breaks(text: [u8]) -> [u8] { text.filter(byte => byte == '\n' or byte == '\u{c}') }

pub type OneLine = Text where not it.has('\n') and not it.has('\u{c}')

pub data Replacement { start: Size, end: Size, text: OneLine }

// What's kept of a name that's broken across lines: each break, and the margin after it, which may
// have a printed line or page number.
pub fn margins(name: Str) -> Text {
  claim breaks(result.bytes) == breaks(name.bytes)

  var kept = "", is_in_margin = false
  for c in name.chars {
    invariant breaks(kept.bytes) + breaks(_rest.bytes) == breaks(name.bytes)

    if layout.is_break(c) {
      is_in_margin = true
    } else if words.is_letter(c) {
      is_in_margin = false
    }

    if is_in_margin { kept.push_char(c) }
  }

  kept
}

// The replacements have to be in order. Each goes on the last line of what it replaces, so that a
// possessive or a comma still follows it.
pub fn replace_all(text: Str, replacements: [Replacement]) -> Text {
  claim breaks(result.bytes) == breaks(text.bytes)

  var out = "", at: Size = 0
  for replacement in replacements {
    invariant at <= text.size and breaks(out.bytes) == breaks(text.bytes[..at])

    out.add(text[at..replacement.start])
    out.add(margins(text[replacement.start..replacement.end]))
    out.add(replacement.text)
    at = replacement.end
  }

  out.add(text[at..])
  out
}
