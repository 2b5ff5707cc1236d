// The proofs start once words have been matched to a name. These tests vary how a name is written
// and what's around it, and read the draft as the public would.
import unicode
import ./exposure
import ./fixtures { draft_of, drafted, person, reviewer_of }
import ./papers { Bundle }
import ./register { Name, Variants }
import ./review { Reviewer }
import ./words

fn protecting(name: Name, variants: Variants = []) -> Reviewer {
  reviewer_of([person(name, variants)])
}

// The draft, with a "#" for each mention, whether it's replaced or queued.
fn hidden(reviewer: Reviewer, text: Str) -> Text {
  drafted(reviewer, text).replace("[W1]", "#").replace("[?]", "#")
}

const marks: List<Text> = [" ", "'", "’", "\"", ".", ",", "-", "/", "7", "\n", "\r\n", "\u{c}"]

test "a registered variant is hidden, whatever marks and word are beside it" {
  variant: Name = each("Maggie", "Big Red", "A.J", "AJ", "Peggy O")
  reviewer = protecting("Margaret Okafor", [variant])
  for gap in marks + marks.flat_map(first => marks.map(second => first + second)) {
    for word in ["t", "T", "d", "ll", "I", "a", "and", "Neill"] {
      expect hidden(reviewer, "{word}{gap}{variant}") == "{word}{gap}#"

      // An initial may take its stop with it.
      rest = "{gap}{word}"
      expect ["#{rest}", "#{rest.trim_prefix(".")}"].has(hidden(reviewer, "{variant}{rest}"))
    }
  }
}

test "wrapping a line after an apostrophe changes nothing else in the draft" {
  reviewer = protecting("Don Jones", ["Don", "Jones"])
  start = each("saw Jones'", "saw 'Jones'", "saw 'Don'", "said 'no'", "the boys'")
  end = each("car", "t-shirt", "T. Wu", "in Jones' car")
  wrapped = drafted(reviewer, "{start}\n{end}")
  expect wrapped.replace("\n", " ") == drafted(reviewer, "{start} {end}")
}

test "only the whole of a description gets a pseudonym without counsel" {
  description: Name = each(
    "the headmaster's wife",
    "Peter's Mother",
    "school nurse",
    "The Head Prefect",
    "Peg of Ballarat",
    "Smithy Jr",
  )

  reviewer = protecting("Margaret Okafor", [description])
  pieces = description.words().list().flat_map(word => {
    [copy word, word.upper_ascii(), "{word[..1].upper_ascii()}."]
  })

  for phrase in pieces + pieces.flat_map(first => pieces.map(second => "{first} {second}")) {
    if not phrase.equals_no_case_ascii(description) {
      expect not drafted(reviewer, "saw {phrase} there").contains("[W1]")
    }
  }
}

test "a variant that's a name is shortened without counsel" {
  reviewer = protecting("Margaret Okafor", ["Peggy van der Berg", "Aunty Marg"])
  expect drafted(reviewer, each("Miss van der Berg", "P. van der Berg", "Marg Okafor")) == "[W1]"
}

const surnames: List<Text> = [
  "Okafor", "O'Brien", "d'Souza", "Papali'i", "Su'a", "To'o", "Fa'a'ala", "McDonald", "al-Hassan",
  "Smith-Jones", "Min-a", "Đặng",
]

test "a surname is treated alike however it's built" {
  surname = each(surnames)
  reviewer = protecting("Tom {surname}")
  for written in ["Tom {surname}", "T. {surname}", "{surname}, Tom", "Mr T {surname}"] {
    for rest in [" there", "'s car", "'ll come", ". then left"] {
      expect drafted(reviewer, "saw {written}{rest}") == "saw [W1]{rest}"
    }
  }

  for written in [surname, "Mr {surname}", unicode.lower(surname), unicode.upper(surname)] {
    expect hidden(reviewer, "saw {written} there") == "saw # there"
  }
}

test "a plural keeps its s, whatever the person's initials are" {
  (surname, given) = (each(surnames + ["Lee", "Jones"]), each("Tom", "Sean", "Eve Sue", "Sam Eric"))
  reviewer = protecting("{given} {surname}", each([], [Name("{surname}, {given[..1]}.")]))
  for name in [surname[..], given.cut(' ').0] {
    plural = if name.ends_with("s") { "{name}es" } else { "{name}s" }
    for written in [plural, unicode.upper(plural)] {
      expect hidden(reviewer, "the {written} came, in the {written}' car")
        == "the #s came, in the #s' car"
    }
  }
}

fn respellings(name: Str) -> List<Text> {
  punctuated = [copy name, name.replace("'", ""), name.replace("'", "’"), name.replace("-", "")]
  punctuated.flat_map(it => [copy it, unicode.lower(it), unicode.upper(it), unicode.nfkd(it)])
}

test "any spelling of a surname finds any other, whatever its case, apostrophes or hyphens" {
  spellings = respellings(each(surnames))
  for registered in spellings {
    reviewer = protecting("Tom {registered}")
    for written in spellings {
      expect hidden(reviewer, "saw {written}'s car") == "saw #'s car"
    }
  }
}

test "a contraction or a possessive isn't a name with an apostrophe added" {
  reviewer = protecting("Bo Williams", ["Shell", "Im", "Ive", "Dont"])
  text = "She'll say I'm sure I've William's, so don't"
  expect drafted(reviewer, text) == text
}

// What may come between the end of a line and the next line of the same sentence.
const line_ends: List<Text> = [
  "\n",
  " \r\n12  ",
  "   10\n",
  "\t10 \r\n11 ",
  " 47\nExhibit 4\u{c}Royal Commission 2\n",
  "\n\u{c}",
  "\nExhibit 4, page 1\n\u{c}Royal Commission\n1 ",
  "\rExhibit 4\u{c}Royal Commission\r",
  "\nExhibit 4\u{c}Left blank\u{c}",
  "\nSee the earlier report.".repeat(40) + "\u{c}",
]

test "no letter of a surname is left, wherever and however it's hyphenated" {
  (surname, line_end) = (each(surnames), each(line_ends))
  reviewer = protecting("Tom {surname}")
  for hyphen in ["-", " -", "\u{ad}", "\u{1f}", "\u{2}", "‐", "—", "－", "="] {
    for (at, c) in unicode.char_indices(surname) {
      if at == 0 or not unicode.is_letter(c) or surname[at - 1] == '\'' { continue }
      for plural in ["", "s"] {
        broken = "{surname[..at].trim_suffix("-")}{hyphen}{line_end}{surname[at..]}{plural}"
        expect words.letters_of(hidden(reviewer, "saw {broken} there"))
          == words.letters_of("saw {line_end} {plural} there")
      }
    }
  }
}

// Two relatives, of whom the first is the one that's named.
fn relatives(name: Name, variants: Variants, other: Name, protected: [Bool]) -> Reviewer {
  reviewer_of([
    person(name, variants, protected: protected[0]),
    person(other, protected: protected[1]),
  ])
}

const line_starts: List<Text> = ["", "Who?\n", "so\r\n13  ", "so\u{c}", "so.\n> ("]

test "a surname that may stand alone is queued just when a relative is protected" {
  (surname, given) = (each(surnames + ["van der Berg", "Bishop"]), each("Ann", "Quentin"))
  (name, letter) = ("{given} {surname}", given[..1])
  written =
    each("{letter}. {surname}", "{letter}\t{surname}", "{surname}, {given}", "{surname},{given}")

  // It makes no difference how the name was registered.
  ways: List<(Name, Variants)> = [(name, []), (name, [written]), ("{surname}, {given}", [])]
  for (registered, variants) in ways {
    for protected in protections {
      reviewer = relatives(registered, variants, "Tom {surname}", protected)
      alone = relatives(registered, variants, "Tom Wu", protected)
      for start in line_starts {
        text = "{start}{written} did."
        expected = if protected[1] { "{start}[?] did." } else { drafted(alone, text) }
        expect drafted(reviewer, text) == expected
      }
    }
  }
}

test "an answer's letter may come after a title or a given name, and before more names" {
  variants: Variants = ["A. Mary Okafor", "A. Okafor Jr", "Jo Ann Okafor"]
  reviewer = relatives("Ann Okafor", variants, "Tom Okafor", [each(false, true), true])
  text = each("Judge\nA. Okafor", "Jo\nA. Okafor", "\nA. Mary Okafor", "\nA. Okafor Jr")
  expect drafted(reviewer, text) == "\n[?]"
}

test "any other clear name gets its pseudonym, though a relative is protected" {
  variants: Variants = ["Bea Okafor", "Ann Okafor, Jr"]
  reviewer = relatives("Ann Mary Okafor", variants, "Tom Okafor", [true, true])
  name = each("Ann Okafor", "Ms B. Okafor", "A. M. Okafor", "Dr A. Okafor", "Ann Okafor, Jr")
  expect drafted(reviewer, "{name} wrote to A. Okafor") == "[W1] wrote to [?]"
}

test "a reversed name isn't queued for someone who only shares its given name" {
  reviewer = relatives("Peter Okafor", [], "Peter Tran", [true, true])
  expect drafted(reviewer, "Okafor, Peter") == "[W1]"
}

const protections: List<List<Bool>> = [[false, true], [true, true], [true, false], [false, false]]

// Each mention's words, its candidates, and whether it's queued.
fn readings(reviewer: Reviewer, text: Str) -> List<(Text, List<register.PersonId>, Bool)> {
  reviewer.findings(papers.bundle_title, text, []).map(it => {
    (copy text[it.mention.start..it.mention.end], it.mention.candidates, it.outcome is :queued(_))
  })
}

const blank_gaps: List<Text> = [" ", "\t\u{a0}", "\n", " \r\n12  ", "  10\n", "\n– 7 –\n\u{c}[1] "]

test "a relative's name that may be the rest of someone's own is queued if either is protected" {
  surname = each(surnames + ["van der Berg"])
  given = each("Tom", "JOHN", "Tommy", "Dr Tom John", "Uncle Jack", "Jack")
  variants: Variants = ["Tommy", "Uncle Jack"]
  for protected in protections {
    reviewer = relatives("Tom John {surname}", variants, "Karl Ian {surname} Jr", protected)
    for rest in ["Karl {surname}", "K. I. {surname}", "Karl Ian {surname} Jr"] {
      for gap in blank_gaps {
        found = readings(reviewer, "saw {given}{gap}{rest}'s car")
        expect (gap, found.last()) == (gap, some((rest, [1, 2], protected.has(true))))
      }
    }
  }
}

test "a relative's name is their own after anything but a given name that goes with its surname" {
  reviewer = relatives("Tom Okafor", ["Mr Okafor"], "Peter Okafor", each(protections))
  for gap in [
    ". ", ", ", " (", "' ", "'s ", " - ", ".\n", "\n(", "\n12 “", "\n*\n", " 12 ", " or ",
  ] {
    expect (gap, readings(reviewer, "Tom{gap}Peter Okafor")[1])
      == (gap, ("Peter Okafor", [2], false))
  }

  for start in ["Tom Okafor\n", "Okafor\n", "Toms "] {
    expect readings(reviewer, "{start}Peter Okafor")[1] == ("Peter Okafor", [2], false)
  }

  expect drafted(relatives("Tom Wu", [], "Peter Okafor", [true, true]), "Tom Peter Okafor")
    == "[?] [W2]"
}

// Whatever a letter may be, a reader can take the surname after it by itself.
test "no lone letter before a surname hides it from counsel or from an order" {
  (surname, letter) = (each(surnames + ["van der Berg"]), each("A", "I", "V", "É"))
  name: Name = "{letter}vy {surname}"
  variants: Variants = each([], [Name("{letter}. {surname}")], [Name("{letter} {surname} Jr")])
  then = relatives(name, variants, "Tom {surname}", [false, false])
  now = relatives(name, variants, "Tom {surname}", [each(false, true), true])
  for start in line_starts + ["so did ", "saw the judge\n", "Yes, Doctor. "] {
    for gap in [". ", " ", ".", ".\n7 "] {
      original = Bundle { title: "{start}{letter}{gap}{surname} Jr stayed.", documents: [] }
      expect readings(now, original.title).map(it => (it.1, it.2)) == [([1, 2], true)]
      listed = exposure.find(now, original, [], draft_of(then, original).export)
      expect listed is [line] and line.people.has(2)
    }
  }
}

test "a title shows that a letter is an initial, unless it ends someone else's name" {
  reviewer = relatives("Ivy Okafor", ["Ivy Bishop"], "Tom Okafor", [true, true])
  expect drafted(reviewer, each("Mrs I. Okafor", "Rev. Dr I Okafor")) == "[W1]"
  expect drafted(reviewer, "Ivy Bishop\nI. Okafor") == "[W1]\n[?]"
}

test "a surname's own first letter isn't a lone one" {
  written = each("O'Brien", "OBrien")
  expect readings(relatives("Sean O'Brien", [], "Tom Brien", [false, true]), written)
    == [(written, [1], false)]
}

test "a surname alone gets no pseudonym without counsel, whatever is around it" {
  surname = each(surnames + ["Jones", "van der Berg", "Van der Berg", "De Souza"])
  ways: List<(Name, Variants)> = [
    ("Tom {surname}", []),
    ("{unicode.upper(surname)}, Dr Tom", []),
    ("Mr {surname}", []),
    ("Tom {surname}", [Name("Mr {surname}"), "Jone"]),
    ("Tom Wu", [Name("Tom {surname} Jr")]),
    ("Tom Wu", [Name("Brother {surname}")]),
  ]

  for (name, variants) in ways {
    reviewer = protecting(name, variants)
    for before in line_starts + ["Mrs A ", "Peter \"Pete\" ", "my father "] {
      for after in ["", " left", ", Peter", "'s car", "’ car", "\n7 and"] {
        text = "{before}{surname}{after}"
        expect (name, text, readings(reviewer, text).map(it => (it.1, it.2)))
          == (name, text, [([1], true)])
      }
    }
  }
}

test "all that was registered before a comma is a surname" {
  expect drafted(protecting("Lloyd Jones, Tom"), "Lloyd Jones; Mr Lloyd Jones") == "[?]; [W1]"
}

test "a surname that's registered by itself needs no decision" {
  surname = each("Okafor", "O'Brien", "Smith-Jones", "Van der Berg")
  registered = Name(each(copy surname, surname.upper_ascii()))
  for reviewer in [protecting(registered), protecting("Tom {surname}", [registered])] {
    expect drafted(reviewer, "{surname} took {surname}'s car") == "[W1] took [W1]'s car"
  }
}

test "a surname alone isn't queued for someone who only has a part of it" {
  reviewer = relatives("Ann Smith-Jones", [], "Tom Jones", [true, true])
  expect readings(reviewer, "Smith-Jones") == [("Smith-Jones", [1], true)]
}
