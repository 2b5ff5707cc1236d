import ./layout { Location }

// Replaces what's between < and >.
fn replaced(marked: Str) -> Text {
  start = marked.find('<') else panic("no <")
  end = (marked.find('>') else panic("no >")) - 1
  replace_all(marked.replace("<", "").replace(">", ""), [Replacement { start, end, text: "[W1]" }])
}

expect replaced("saw <Ann Lee>'s car") == "saw [W1]'s car"
expect replaced("1 saw <Ann\r\n2 Lee>'s car") == "1 saw \r\n2 [W1]'s car"
expect replaced("<Mar-\ngaret\n– 7 –\n\u{c}Okafor> left") == "\n\n– 7 –\n\u{c}[W1] left"
expect replaced("saw <Ann \t1 \r\n2 Le- 2\n  3  \ne>") == "saw  \t1\r\n2  2\n  3  \n[W1]"
expect replaced("<Ann,\u{a0}\u{2003}1\nLee>") == "\u{a0}\u{2003}1\n[W1]"
expect replace_all("", []) == ""

test kept_of {
  "14 Wattle St", 0, :detail(Numbers {})                        => ""
  "14 Wattle, \r\n \t12  (St", 0, :detail(Numbers {})           => "\r\n \t12  "
  "0412\n  345 678", 10, :detail(Numbers { own_on_left: [17] }) => "\n  "
  "0412\n\u{c}1 345 678", 0, :detail(Numbers {})                => "\n\u{c}1 "
  "61\n(03) 5331", 0, :detail(Numbers { own_on_left: [4] })     => "\n"
  "dk77\n– 7 –\n\u{c}@example", 0, :detail(Numbers {})          => "\n7 \n\u{c}"
}

expect Location {}.after("a\r\nb\nc") == Location { page: 1, line: 3 }
expect Location { page: 2, line: 9 }.after("a\n\u{c}b\n") == Location { page: 3, line: 2 }
