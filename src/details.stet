// Finds the registered details in a text.
//
// A number that starts a line belongs to a match if it can, which depends on what follows it. So
// the text is read backwards, and a reading that takes the number replaces one that passes over it.
import ./lexicon { Lexicon, Tail }
import ./register { Person, PersonId }
import ./tokens { Token }

// Everyone's details. `people` has those who have each of the keys.
pub type Index { keys: Lexicon, people: List<List<PersonId>> }

pub fn Index.new(registered: Map<PersonId, Person>) -> Index {
  var all = List<(Text, PersonId)>()
  for id, person in registered {
    for detail in person.details {
      all.push((tokens.split(detail).map(it => it.key).join(""), id))
    }
  }

  keys = Lexicon(all.map(it => it.0[..]))
  var people = List.filled(keys.size(), List<PersonId>())
  for (key, id) in all { people[keys.position(key)].push(id) }
  Index { keys, people }
}

// The tokens `start..end` spell `tail`, apart from the ranges of them that are `passed_over`.
data Reading { tail: Tail, start: Size, end: Size, passed_over: List<(Size, Size)> = [] }

// Takes in the token `at`, with which it spells `tail`.
fn Reading.extend(edit self, at: Size, tail: Tail) {
  if at + 1 < @start { @passed_over.push((at + 1, @start)) }
  @start = at
  @tail = tail
}

// Calls `visit` on each match, with its key's position. Those that start later come first.
fn each_match(all: [Token], keys: Lexicon, visit: fn(Size, Reading)) {
  var readings = List<Reading>()
  for at, token in reverse all {
    earlier = (copy readings) + [Reading { tail: keys.empty_tail(), start: at + 1, end: at + 1 }]
    if not token.may_be_passed_over { readings.clear() }
    for shorter in earlier {
      var reading = copy shorter
      reading.extend(at, keys.prepend(token.key, shorter.tail) else continue)
      if keys.whole(reading.tail) is some(key) { visit(key, reading) }
      readings.retain(it => it.tail != reading.tail)
      readings.push(reading)
    }
  }
}

// Moves a match's start back over a "(" that closes inside it, as in "(03) 5331 0000".
fn start_with_bracket(text: Str, start: Size, end: Size) -> Size {
  if text.get(start - 1) != '(' { return start }
  var depth = 1
  for byte in text.bytes[start..end] {
    if byte == '(' { depth += 1 }
    if byte == ')' { depth -= 1 }
    if depth == 0 { return start - 1 }
  }

  start
}

// `start` and `end` are byte offsets.
pub data Match { start: Size, end: Size, people: List<PersonId> }

// The matches may overlap. `own_numbers` has the offset of each number that starts a line and
// belongs to one of them, in order.
pub data Found { matches: List<Match> = [], own_numbers: List<Size> = [] }

pub fn find(text: Str, index: Index) -> Found {
  var found = Found {}
  if index.keys.size() == 0 { return found }
  all = tokens.split(text)

  // How many more matches each token belongs to than the one before it does.
  var changes = List.filled(all.size + 1, 0)
  each_match(all, index.keys, (key, reading) => {
    changes[reading.start] += 1
    changes[reading.end] -= 1
    for (start, end) in reading.passed_over {
      changes[start] -= 1
      changes[end] += 1
    }

    end = all[reading.end - 1].end
    start = start_with_bracket(text, all[reading.start].start, end)
    found.matches.push(Match { start, end, people: index.people[key] })
  })

  var match_count = 0
  for at, token in all {
    match_count += changes[at]
    if match_count > 0 and token.may_be_passed_over { found.own_numbers.push(token.start) }
  }

  found
}
