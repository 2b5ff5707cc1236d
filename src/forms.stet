// The ways in which a person's name may be written: those that were registered, and those that
// follow from them, such as initials.
import unicode
import ./english
import ./register { Person, PersonId }
import ./words { Gap, Word }

pub type Origin =
  | registered
  | derived   // "M. Okafor", "Okafor"
  | fragment  // a given name, half a surname or a part of a description, which could be anybody's

// One of a form's words starts `at` this offset in its letters.
pub data Joint { at: Size, gap: Gap, follows_initial: Bool }

// Where the surname is, as offsets in a form's letters.
pub data Surname { start: Size, end: Size, comes_first: Bool }

// `is_full` says that it has two names that are spelled out, apart from titles. The lone letters
// of "d'Souza" and "Su'a" aren't initials. `is_given_name` and `is_surname` say that it's nothing
// more than that.
pub data Form {
  person: PersonId,
  is_protected: Bool,
  origin: Origin,
  letters: Text,
  joints: List<Joint>,
  surname: Surname,
  is_full: Bool,
  is_given_name: Bool,
  is_surname: Bool,
  has_initials: Bool,
  is_initials: Bool,
  ends_in_initial: Bool,
}

// Whether an initial ends at this offset in its letters.
pub fn Form.has_initial_before(self, offset: Size) -> Bool {
  if offset == @letters.size { return @ends_in_initial }
  @joints.any(joint => joint.at == offset and joint.follows_initial)
}

// Whether it was derived by putting the surname first.
pub fn Form.is_reversed(self) -> Bool {
  @origin is not :registered and @joints.any(joint => joint.gap is :comma)
}

// A given name or a surname, such as "Smith-Jones", whose `halves` are "Smith" and "Jones".
// `is_initials` is true of "M", "J-P" and "O'B".
data Part { text: Text, key: Text, halves: List<Text>, is_initials: Bool, follows_comma: Bool }

fn Part.is_possessive(self) -> Bool {
  words.split(@text).last() is some(word) and word.gap is :apostrophe and word.key == "s"
}

fn Part.is_ordinary_word(self) -> Bool {
  not english.particles.has(@key) and words.split(@text).all(word => not word.is_capitalised)
}

fn parts_of(name: Str, name_words: [Word]) -> List<Part> {
  var parts = List<Part>(), start = 0, half_start = 0
  for word in name_words {
    if word.is_attached() {
      edit part = parts[parts.size - 1]
      if word.gap is :hyphen { half_start = word.start } else { _ = part.halves.pop() }
      part.halves.push(name[half_start..word.end])
      part.text = name[start..word.end]
      part.key.add(word.key)
      part.is_initials = part.is_initials and word.is_initial()
    } else {
      start = word.start
      half_start = start
      text = name[start..word.end]
      parts.push(Part {
        text,
        key: word.key,
        halves: [text],
        is_initials: word.is_initial(),
        follows_comma: word.gap is :comma,
      })
    }
  }

  parts
}

fn without_suffix(parts: [Part]) -> [Part] {
  has_suffix = parts.size > 2 and english.suffixes.has(parts[parts.size - 1].key)
  if has_suffix { parts[..parts.size - 1] } else { parts }
}

// The given names and then the surname, without titles, even if it's written "Okafor, Dr Margaret".
fn bare_parts(name: Str) -> List<Part> {
  written = parts_of(name, words.split(name))
  var parts = copy without_suffix(written)
  if parts.find_where(part => part.follows_comma) is some(at) { parts = parts[at..] + parts[..at] }
  while parts.size > 1 and english.is_title(parts[0].key) { _ = parts.remove(0) }
  parts
}

// The same for "Margaret Okafor" and "Okafor, Dr Margaret". A title only counts before a single
// name, so that Mr and Mrs Okafor differ.
pub fn bare_letters(name: Str) -> Text {
  parts = bare_parts(name)
  if parts.size > 1 { letters_of(parts) } else { words.letters_of(name) }
}

fn letters_of(parts: [Part]) -> Text { parts.map(part => part.key).join("") }

fn joined(parts: [Part]) -> Text { parts.map(part => part.text).join(" ") }

fn initial(name: Str) -> Text {
  (first, _) = name.decode_char(0) else panic("a part of a name has a letter")
  "{unicode.upper_char(first)}."
}

fn initials(parts: [Part]) -> Text { parts.map(part => initial(part.text)).join(" ") }

fn initials_of_halves(parts: [Part]) -> Text {
  parts.flat_map(part => part.halves.map(half => initial(half))).join(" ")
}

// Where the surname starts, so that "van der Berg" is one.
fn surname_start(parts: [Part]) -> Size {
  var at = parts.size - 1
  while at > 1 and english.particles.has(parts[at - 1].key) { at -= 1 }
  at
}

fn surname_of(parts: [Part]) -> Surname {
  comma = parts.find_where(part => part.follows_comma)
  (first, end) = match comma {
    some(at) => (parts[..at].find_where(part => not english.is_title(part.key)) else (at - 1), at)
    none => (surname_start(parts), parts.size)
  }

  Surname {
    start: parts[..first].sum(part => part.key.size),
    end: parts[..end].sum(part => part.key.size),
    comes_first: comma is not none,
  }
}

fn shortened(parts: [Part]) -> List<Text> {
  last = parts[parts.size - 1..]
  if parts.size == 1 { return [joined(last)] }

  at = surname_start(parts)
  (given, surname) = (parts[..at], joined(parts[at..]))
  (first, middle) = (given[..1], given[1..])
  var spellings: List<Text> = [
    surname,
    joined(last),
    "{joined(first)} {initials(last)}",
    "{initials(first)} {initials(last)}",
    "{initials(given)} {initials(last)}",
    initials_of_halves(parts),
  ]

  // O'Brien is shortened to O'B.
  if words.split(joined(last)) is [prefix, rest, ..] and rest.gap is :apostrophe {
    short = "{initial(prefix.key).trim_suffix(".")}'{initial(rest.key)}"
    spellings.extend(["{joined(first)} {short}", "{initials(first)} {short}"])
  }

  openings: List<Text> = [
    joined(given),
    "{joined(first)} {initials(middle)}",
    initials(first),
    initials(given),
    initials_of_halves(given),
  ]

  for opening in openings + given.map(part => part.text) {
    spellings.push("{opening.trim()} {surname}")
    spellings.push("{surname}, {opening.trim()}")
  }

  spellings
}

// The "of" in "Ann of Ballarat" isn't one, but the "My" in "My Tran" is.
fn fragments(parts: [Part]) -> List<Text> {
  at = surname_start(parts)
  names = parts[..at] + parts[parts.size - 1..]
  names
    .filter(part => not english.function_words.has(part.text) and not part.is_possessive())
    .flat_map(part => part.halves + [part.text])
}

// Whether a variant, such as "the headmaster's wife" or "Smithy Jr", may not end in a surname.
fn is_description(parts: [Part]) -> Bool {
  [first, .., last] = parts else return false
  first.key == "the"
    or english.suffixes.has(last.key)
    or parts.any(part => part.is_possessive() or part.is_ordinary_word())
}

// Each spelling once, under the strongest of its origins.
fn spellings_of(person: Person) -> Map<Text, Origin> {
  names = [person.name] + person.variants
  var spellings = Map<Text, Origin>.of(names, name => (name, :registered))
  main = bare_parts(person.name)
  surname = joined(main[surname_start(main)..])
  for name in names {
    parts = bare_parts(name)
    var derived = shortened(parts)

    // "Maggie" and "Aunty Marg" may be followed by the surname.
    if parts.size == 1 and main.size > 1 {
      derived.extend(["{name} {surname}", "{joined(parts)} {surname}"])
    }

    origin: Origin = if name != person.name and is_description(parts) {
      :fragment
    } else {
      :derived
    }

    for text in derived {
      if spellings.get(text) is none | some(:fragment) { spellings[text] = origin }
    }

    for text in fragments(parts) {
      if not spellings.has(text) { spellings[text] = :fragment }
    }
  }

  spellings
}

// The letters of each way to read a name's surname. `parts` is its bare parts.
fn surnames_in(name: Str, parts: [Part]) -> List<Text> {
  last = parts.size - 1
  var surnames: List<Text> = [parts[last].key, letters_of(parts[surname_start(parts)..])]

  // Neither "Mrs De Souza" nor "Lloyd Jones, Ann" need start with a given name.
  if parts[..last].all(part => english.particles.has(part.key)) { surnames.push(letters_of(parts)) }
  written = parts_of(name, words.split(name))
  if without_suffix(written).find_where(part => part.follows_comma) is some(at) {
    surnames.push(letters_of(written[..at]))
  }

  surnames
}

// The letters of each of one person's given names and surnames.
data OwnNames { given: List<Text> = [], surnames: List<Text> = [] }

fn own_names(person: Person) -> OwnNames {
  var own = OwnNames {}, singles = List<Text>()
  for name in [person.name] + person.variants {
    parts = bare_parts(name)
    if name != person.name and parts is [single] {
      singles.push(single.key)
    } else if name == person.name or not is_description(parts) {
      for part in parts[..surname_start(parts)] {
        own.given.extend([part.key] + part.halves.map(half => words.letters_of(half)))
      }

      own.surnames.append(surnames_in(name, parts))
    }
  }

  // Nothing says whether "Bluey" or "Sister Ryan" has a given name or another surname.
  singles.retain(key => not own.given.has(key) and not own.surnames.has(key))
  OwnNames { given: own.given + singles, surnames: own.surnames + singles }
}

// Returns none for a lone initial.
fn form_of(
  person: PersonId,
  is_protected: Bool,
  own: OwnNames,
  spelling: Str,
  origin: Origin,
) -> Form? {
  form_words = words.split(spelling)
  parts = parts_of(spelling, form_words)
  var letters = "", joints = List<Joint>(), part_count = 0, is_initial = false
  for word in form_words {
    if not letters.is_empty() {
      joints.push(Joint { at: letters.size, gap: word.gap, follows_initial: is_initial })
    }

    letters.add(word.key)
    if not word.is_attached() { part_count += 1 }
    is_initial = parts[part_count - 1].is_initials
  }

  if letters.char_count() < 2 { return none }
  has_initials = parts.any(part => part.is_initials)
  is_given_name = not has_initials and own.given.has(letters)
  is_surname = not has_initials and own.surnames.has(letters)
  Form {
    person,
    is_protected,
    origin,
    letters,
    joints,
    surname: surname_of(without_suffix(parts)),
    is_full: parts.count(part => not part.is_initials and not english.is_title(part.key)) >= 2,
    is_given_name,
    is_surname,
    has_initials,
    is_initials: parts.all(part => part.is_initials),
    ends_in_initial: is_initial,
  }
}

// Everyone's forms, in the order of their letters.
pub type Index { forms: List<Form> }

pub fn Index.new(people: Map<PersonId, Person>) -> Index {
  var forms = List<Form>()
  for id, person in people {
    own = own_names(person)
    for spelling, origin in spellings_of(person) {
      if form_of(id, person.is_protected, own, spelling, origin) is some(form) { forms.push(form) }
    }
  }

  forms.sort_by(form => form.letters[..])
  Index { forms }
}

// Returns the forms that have just these letters, or none if no form even starts with them.
pub fn Index.look_up(self, letters: Str) -> [Form]? {
  start = @forms.partition_point(form => form.letters < letters)
  if start == @forms.size or not @forms[start].letters.starts_with(letters) { return none }
  var end = start
  while end < @forms.size and @forms[end].letters == letters { end += 1 }
  @forms[start..end]
}
