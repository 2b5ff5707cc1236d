import ./fixtures { person, register_of }

// The longest match for one person, with a "?" after it if it's doubtful.
fn longest(name: register.Name, text: Str, variants: register.Variants = []) -> Text {
  all = words.split(text)
  index = Index(register_of([person(name, variants)]))
  found = List.filled_by(all.size, first => starting_at(text, all, index, first)).flat_map(it => it)
  best = found.max_by(it => (it.last - it.first, it.is_certain)) else return ""
  text[all[best.first].start..all[best.last].end] + if best.is_certain { "" } else { "?" }
}

test "a name is found however it's typed or broken" {
  written = each(
    "Margaret Okafor",
    "MARGARET OKAFOR",
    "margaret okafor",
    "Margaret  Okáfor",
    "Margaret_Okafor",
    "margaret.okafor",
    "MargaretOkafor",
    "M. Okafor",
    "M Okafor",
    "M.Okafor",
    "Okafor, Margaret",
    "Okafor",
    "M.O",
    "M. O",
    "Margaret O",
    "Margaret\nOkafor",
    "Margaret \r\n12   Okafor",
    "Margaret\n\u{c}Okafor",
    "Mar-\ngaret Oka-\n3 for",
    "Oka\u{ad}for",
    "M.\nOkafor",
  )

  expect longest("Margaret Okafor", "I saw {written}'s car") == written
}

test "what may be something else is doubtful" {
  written = each("Margaret", "okafor", "MO", "mokafor", "Oka\nfor", "Okafors", "okafors")
  expect longest("Margaret Okafor", "I saw {written} there") == "{written}?"
}

test "a name that may be a part of a stranger's is doubtful" {
  text = each("Peter Okafor", "P. Okafor", "A. Okafor", "Okafor-Smith", "Okafor Smith", "McOkafor")
  expect longest("Margaret Okafor", text) == "Okafor?"
}

expect longest("Margaret Okafor", each("Then Okafor left", "Dr Okafor", "Okafor I said"))
  == "Okafor"

expect longest("Sean O'Brien", "Sean O’Brien") == "Sean O’Brien"
expect longest("Sean O'Brien", "Sean O'\nBrien") == "Sean O'\nBrien"
expect longest("Sean O'Brien", each("Sean O'\nNeill", "Sean O'D.")) == "Sean O?"
expect longest("Sean O'Brien", "SEAN OBRIEN") == "SEAN OBRIEN"
expect longest("Ann Costa", "Cost-\na") == "Cost-\na"
expect longest("Sean O'Brien", "S. O’B.") == "S. O’B"
expect longest("Bo Jones", "the Joneses") == "Joneses?"
expect longest("Ann May", "in May 1984") == "May?"
expect longest("Ann May", "at 10 A.M.") == "A.M?"
expect longest("Ann Lee", "I saw Ann. Lee left") == "Lee"
expect longest("Margaret Ives", "I told Margaret I was") == "Margaret?"
expect longest("Mark Smith", "Mark's") == "Mark?"
expect longest("王芳", "我见到王芳了") == "王芳?"
expect longest("Ann Lee", `Ann "Red" Lee`, [`Ann "Red" Lee`]) == `Ann "Red" Lee`

// Ordinary words are left alone.
expect longest("Ann Lee", "an annual fleet, al fresco") == ""
expect longest("Tomas Doe", "Tom as he does") == ""
expect longest("Don Williams", "Don't take William's") == ""
expect longest("Sean O'Brien", "Sean O'Neill") == "Sean?"
expect longest("Nguyen Van An", "an old one") == "" and longest("Nguyen Van An", "An left") == "An?"
expect longest("Eve Green", "e.g. this") == ""

test "a lone letter inside a name isn't an initial" {
  expect longest("Josh Papali'i", "Mr Papali'i rang") == "Papali'i"
  expect longest("Maria d'Souza", "M. d'Souza rang") == "M. d'Souza"
  expect longest("Sean O'Brien", "mr o'brien rang") == "o'brien?"
}

test "a name is found with an apostrophe that wasn't registered" {
  expect longest("Tom Darcy", "Mr D'Arcy rang", ["Darcy"]) == "D'Arcy?"
  expect longest("Sean OBrien", "Sean O’Brien rang") == "Sean O’Brien?"
}
