import ./layout { Citation }

// Replaces what's between < and >.
fn replaced(marked: Str) -> Text {
  start = marked.find('<') else panic("no <")
  end = (marked.find('>') else panic("no >")) - 1
  replace_all(marked.replace("<", "").replace(">", ""), [Replacement { start, end, text: "[W1]" }])
}

expect replaced("saw <Ann Lee>'s car") == "saw [W1]'s car"
expect replaced("1 saw <Ann\r\n2 Lee>'s car") == "1 saw \r\n2 [W1]'s car"
expect replaced("<Mar-\ngaret\n– 7 –\n\u{c}Okafor> left") == "\n\n– 7 –\n\u{c}[W1] left"
expect replace_all("", []) == ""

expect Citation {}.after("a\r\nb\nc") == Citation { page: 1, line: 3 }
expect Citation { page: 2, line: 9 }.after("a\n\u{c}b\n") == Citation { page: 3, line: 2 }
