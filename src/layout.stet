// Pages and lines. A form feed starts a page, and a line feed starts a line.

// Lines are only numbered by the first two, but other programs may count the rest.
pub fn is_break(c: Char) -> Bool {
  c is '\n' | '\u{c}' | '\r' | '\u{b}' | '\u{85}' | '\u{2028}' | '\u{2029}'
}

// Pages count from 1, and so do the lines of each page.
pub data Location { page: Int = 1, line: Int = 1 }

spec fn last_line(text: [u8]) -> Int {
  claim 1 <= result <= text.size + 1

  last = text.last() else return 1
  if last == '\u{c}' { return 1 }
  last_line(text[..text.size - 1]) + if last == '\n' { 1 } else { 0 }
}

pub spec fn Location.is_end_of(self, text: [u8]) -> Bool {
  @page == 1 + text.count(byte => byte == '\u{c}') and @line == last_line(text)
}

pub spec fn Location.is_at(self, text: Str, offset: Int) -> Bool {
  0 <= offset <= text.size and @is_end_of(text.bytes[..offset])
}

// Every offset in a text has a location.
pub spec fn location_at(text: Str, offset: Size) -> Location {
  claim if offset <= text.size { result.is_at(text, offset) }

  before = text.bytes[..min(offset, text.size)]
  Location { page: 1 + before.count(byte => byte == '\u{c}'), line: last_line(before) }
}

// The page and line that's reached by reading `text` from here.
pub fn Location.after(self, text: Str) -> Location {
  claim every before: List<u8> {
    if @is_end_of(before) { result.is_end_of(before + text.bytes) }
  }

  var page = @page, line = @line
  for byte in text.bytes {
    if byte == '\n' { line += 1 }
    if byte == '\u{c}' {
      page += 1
      line = 1
    }
  }

  Location { page, line }
}

// Goes on from here, which is the offset `from` in a text, to the offset `to`.
pub fn Location.moved(self, text: Str, from: Size, to: Size) -> Location {
  claim if @is_at(text, from) { result.is_at(text, to) }

  @after(text[from..to])
}
