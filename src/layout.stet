// Pages and lines. A form feed starts a page, and a line feed starts a line.

// Lines are only numbered by the first two, but other programs may count the rest.
pub fn is_break(c: Char) -> Bool {
  c is '\n' | '\u{c}' | '\r' | '\u{b}' | '\u{85}' | '\u{2028}' | '\u{2029}'
}
