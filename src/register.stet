// The people whose names and details the service looks for, their pseudonyms and their orders.
import unicode
import ./layout
import ./words

// People are numbered in the order they were registered, and a number is never used again.
pub type PersonId = Int where it >= 1

pub type Name = Text
  where it.size <= 200 and is_name(it),
    "must have at least two letters, no digits or line breaks, and at most 200 bytes"

pub type Variants = List<Name> where it.size <= 50

// Something other than a name that identifies a person, such as an address or a file number.
pub type Detail = Text
  where it.size <= 200 and is_detail(it),
    "must have at least four letters or digits, no line breaks, and at most 200 bytes"

pub type Details = List<Detail> where it.size <= 20
pub type Note = Text where it.size <= 1_000

// `note` tells namesakes apart. Someone who isn't protected is registered so that their name isn't
// mistaken for a protected one.
pub data Person {
  name: Name,
  variants: Variants,
  note: Note,
  is_protected: Bool,
  details: Details = [],
}

pub data Order { reference: Text, people: List<PersonId>, by: Text, at: Moment }

pub fn Person.word_count(self) -> Int {
  words.split(@name).size + @variants.sum(variant => words.split(variant).size)
}

fn is_name(text: Str) -> Bool {
  words.letters_of(text).char_count() >= 2
    and not text.char_list().any(c => unicode.is_digit(c) or layout.is_break(c))
}

fn is_detail(text: Str) -> Bool {
  chars = text.char_list()
  chars.count(c => words.is_letter(c) or unicode.is_digit(c)) >= 4
    and not chars.any(c => layout.is_break(c))
}

// A pseudonym has only one letter, so it can never be, or contain, a Name.
pub fn pseudonym(id: PersonId) -> Text { "[W{id}]" }

pub fn person_with(label: Str) -> PersonId? {
  digits = try (try label.strip_prefix("[W")).strip_suffix("]")
  PersonId.of(try digits.to_int())
}

const digit = ascii_set("0123456789")

// Where a text first has what reads as a pseudonym, whether or not anyone has that number.
pub fn find_pseudonym(text: Str) -> Size? {
  for at, byte in text.bytes {
    if byte != '[' or text.get(at + 1) != 'W' { continue }
    end = text.bytes.skip(at + 2, digit)
    if end > at + 2 and text.get(end) == ']' { return at }
  }

  none
}

pub proof fn pseudonym_reads_back(id: PersonId) { claim person_with(pseudonym(id)) == id }

pub proof fn no_pseudonym_is_shared(a: PersonId, b: PersonId) {
  claim if pseudonym(a) == pseudonym(b) { a == b }
}
