// Pages and lines. A form feed starts a page, and a line feed starts a line.

// Lines are only numbered by the first two, but other programs may count the rest.
pub fn is_break(c: Char) -> Bool {
  c is '\n' | '\u{c}' | '\r' | '\u{b}' | '\u{85}' | '\u{2028}' | '\u{2029}'
}

// Pages count from 1, and so do the lines of each page.
pub data Citation { page: Int = 1, line: Int = 1 }

// The page and line that's reached by reading `text` from here.
pub fn Citation.after(self, text: Str) -> Citation {
  var page = @page, line = @line
  for byte in text.bytes {
    if byte == '\n' { line += 1 }
    if byte == '\u{c}' {
      page += 1
      line = 1
    }
  }

  Citation { page, line }
}
