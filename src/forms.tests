import ./fixtures { person, register_of }

fn origin(name: register.Name, spelling: Str) -> Origin? {
  spellings_of(person(name)).get(spelling)
}

test "a full name is shortened and turned round" {
  name = each("Margaret Jane Okafor", "Okafor, Margaret Jane", "Dr Margaret Jane Okafor Jr")
  expect origin(name, name) == :registered
  for spelling in [
    "Margaret Okafor", "Margaret J. Okafor", "Jane Okafor", "M. Okafor", "M. J. Okafor",
    "Okafor, Margaret", "Okafor, M.", "Okafor", "Margaret O.", "M. O.", "M. J. O.",
  ] {
    expect origin(name, spelling) == :derived
  }

  expect origin(name, "Margaret") == :fragment and origin(name, "Dr") is none
}

expect origin("Piet van der Berg", each("van der Berg", "Berg", "P. van der Berg")) == :derived
expect origin("Piet van der Berg", "van") is none
expect origin("Mary-Anne Smith-Jones", each("M. A. Smith-Jones", "M. A. S. J.")) == :derived
expect origin("Mary-Anne Smith-Jones", each("Mary-Anne", "Anne", "Jones")) == :fragment
expect origin("Sean O'Brien", "O'Brien") == :derived and origin("Sean O'Brien", "Brien") is none

test "a nickname takes the surname" {
  spellings = spellings_of(person("Margaret Okafor", ["Maggie", "Aunty Marg"]))
  for spelling in ["Maggie Okafor", "Aunty Marg Okafor", "Marg Okafor", "Marg"] {
    expect spellings.get(spelling) == :derived
  }
}

test "forms are found by their letters" {
  index = Index(register_of([person("Margaret Okafor"), person("Peter Okafor")]))
  expect index.look_up("okafor")?.map(form => form.person) == [1, 2]
  expect index.look_up("oka")?.size == 0 and index.look_up("o")?.size == 0
  expect index.look_up("okay") is none
}

test "every name that can be registered is in the index" (text: Text) {
  name = register.Name.of(text) else return
  index = Index(register_of([person(name)]))
  expect index.look_up(words.letters_of(name)) is some(found)
    and found.any(form => form.origin is :registered)
}

expect origin("My Tran", "My") == :fragment and origin("Ann of Ballarat", "of") is none
