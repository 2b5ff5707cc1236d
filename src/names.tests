import ./fixtures { person, register_of }

// Shows each mention as <text|likely|candidates>.
fn marked(people: [register.Person], text: Str) -> Text {
  index = Index(register_of(people))
  var out = "", at = 0
  for mention in find(text, index, papers.bundle_title, []) {
    likely = mention.likely.map(id => "{id}") else "?"
    candidates = mention.candidates.map(id => "{id}").join(",")
    out.add("{text[at..mention.start]}<{text[mention.start..mention.end]}|{likely}|{candidates}>")
    out.add(mention.ending)
    at = mention.end
  }

  out + text[at..]
}

fn okafors(text: Str) -> Text {
  marked([person("Margaret Okafor"), person("Peter Okafor")], text)
}

expect okafors("Margaret Okafor, Peter Okafor") == "<Margaret Okafor|1|1>, <Peter Okafor|2|2>"
expect okafors("P. Okafor told Mrs Okafor.") == "<P. Okafor|?|1,2> told <Mrs Okafor|?|1,2>."
expect okafors("Mr P. Okafor") == "<Mr P. Okafor|2|2>"
expect okafors("ask Okafor, Peter") == "ask <Okafor, Peter|?|1,2>"
expect okafors("ask Okafor Peter") == "ask <Okafor Peter|?|1,2>"
expect okafors("Mrs Okafor, Peter and I") == "<Mrs Okafor|?|1,2>, <Peter|?|2> and I"
expect okafors("Okafor, Peter Okafor") == "<Okafor|?|1,2>, <Peter Okafor|2|2>"
expect okafors("the Okafors' house") == "the <Okafors|?|1,2>s' house"
expect okafors("told Peter —\nOkafor left") == "told <Peter|?|2> —\n<Okafor|?|1,2> left"

// Titles go with the name.
expect okafors("Rev. Dr\nPeter Okafor") == "<Rev. Dr\nPeter Okafor|2|2>"
expect okafors("my brother Peter Okafor") == "my brother <Peter Okafor|2|2>"
expect okafors("Yes, Doctor. Peter Okafor") == "Yes, Doctor. <Peter Okafor|2|2>"

// A sentence keeps its full stop.
expect okafors("M.O. saw P.O.'s car") == "<M.O.|1|1> saw <P.O.|?|2>'s car"
expect okafors("M.O.txt") == "<M.O|1|1>.txt"
expect okafors("It was M.O. Then") == "It was <M.O|1|1>. Then"

test "a bare apostrophe is a possessive, unless it closes a quotation" {
  people = [person("Ann Jones", ["Jones"])]
  expect marked(people, "Jones’ car") == "<Jones’|1|1>’s car"
  expect marked(people, "Jones's car") == "<Jones|1|1>'s car"
  expect marked(people, "'It was Jones' he said") == "'It was <Jones|1|1>' he said"
}

test "a registered variant counts inside someone else's name" {
  people = [person("Margaret Okafor", ["Okafor"]), person("Peter Okafor")]
  expect marked(people, "Peter Okafor") == "<Peter Okafor|2|1,2>"
}

test "names that overlap are both in doubt" {
  people = [person("Ann Lee"), person("Lee Wong")]
  expect marked(people, "Ann Lee Wong") == "<Ann Lee|?|1,2> <Wong|?|2>"
}

expect marked([person("Ann Lee"), person("Ann Lee")], "Ann Lee") == "<Ann Lee|?|1,2>"
expect marked([person("Ann Lee")], "") == "" and marked([], "Ann Lee") == "Ann Lee"

test "both halves of a name are found when a page's footer and header come between them" {
  furniture = "\nExhibit 4, page 1\n\u{c}Royal Commission\n1 "
  expect okafors("saw Oka-{furniture}for there") == "saw <Oka|?|1,2>-{furniture}<for|?|1,2> there"
  expect okafors("saw Oka-\npi\nfor hours") == "saw Oka-\npi\nfor hours"
}

test "a name is found before a closing quotation mark or a contraction" {
  people = [person("Margaret Okafor", ["Maggie", "A.J."])]
  expect marked(people, "called 'Maggie'\nT. Jones") == "called '<Maggie|1|1>'\nT. Jones"
  expect marked(people, "called 'A.J'\nat school") == "called '<A.J|?|1>'\nat school"
  expect marked(people, "A.J'll come, as M.O'd said") == "<A.J|1|1>'ll come, as <M.O|1|1>'d said"
}

test "an apostrophe at the end of a line is a possessive, or closes a quotation" {
  people = [person("Ann Jones", ["Jones"])]
  expect marked(people, "Jones'\ncar") == "<Jones'|1|1>'s\ncar"
  expect marked(people, "'no'\nin Jones' car") == "'no'\nin <Jones'|1|1>'s car"
}

test "a part of a description may be anybody" {
  people = [person("Margaret Okafor", ["the headmaster's wife", "Peg of Ballarat"])]
  expect marked(people, "the wife of the gardener") == "<the wife|?|1> of the gardener"
  expect marked(people, "the Bishop of Ballarat") == "the <Bishop of Ballarat|?|1>"
}

test "a broken name is found whatever its build, its hyphen or the length of a footnote" {
  footer = "\nExhibit 4\n\u{c}"
  expect marked([person("Ian McDonald")], "McDon-{footer}ald") == "<McDon|?|1>-{footer}<ald|?|1>"
  expect marked([person("Sean O'Brien")], "O'Bri-{footer}en") == "<O'Bri|?|1>-{footer}<en|?|1>"

  footnote = "\nSee the earlier report.".repeat(20) + footer
  expect okafors("Oka-{footnote}for") == "<Oka|?|1,2>-{footnote}<for|?|1,2>"

  // The last is Word's optional hyphen, which is invisible.
  for hyphen in [" -\n", "=\n", "\u{1f}"] {
    expect okafors("Oka{hyphen}for") == "<Oka{hyphen}for|?|1,2>"
  }
}
