// Finds the registered details in a text.
//
// A number in either margin belongs to a match if it can, which depends on what follows it. So
// the text is read backwards, and a reading that takes the number replaces one that passes over it.
import ./lexicon { Lexicon, Tail }
import ./margins { Numbers }
import ./numbering { Runs }
import ./register { Person, PersonId }
import ./tokens { Token }

// Everyone's details. `people` has those who have each of the keys.
pub type Index { keys: Lexicon, people: List<List<PersonId>> }

pub fn Index.new(registered: Map<PersonId, Person>) -> Index {
  var all = List<(Text, PersonId)>()
  for id, person in registered {
    for detail in person.details {
      all.push((tokens.split(detail).map(it => it.key).join(""), id))
    }
  }

  keys = Lexicon(all.map(it => it.0[..]))
  var people = List.filled(keys.size(), List<PersonId>())
  for (key, id) in all { people[keys.position(key)].push(id) }
  Index { keys, people }
}

// The tokens `start..end` spell `tail`, apart from the ranges of them that are `passed_over`.
data Reading { tail: Tail, start: Size, end: Size, passed_over: List<(Size, Size)> = [] }

// Takes in the token `at`, with which it spells `tail`.
fn Reading.extend(edit self, at: Size, tail: Tail) {
  if at + 1 < @start { @passed_over.push((at + 1, @start)) }
  @start = at
  @tail = tail
}

fn Reading.empty(keys: Lexicon, at: Size) -> Reading {
  Reading { tail: keys.empty_tail(), start: at, end: at }
}

// The readings in a run of numbers that are all in margins. Any of those may be passed over, so no
// reading ends here. To save trying them all on each number, `waiting` has the ones that can take
// it, by their positions in `readings`, and the tails that they'd then spell.
data Column {
  numbers: Lexicon,
  waiting: List<List<(Size, Tail)>>,
  readings: List<Reading> = [],
  positions: Map<Tail, Size> = Map(),
}

// Replaces any reading that has the same tail.
fn Column.put(edit self, keys: Lexicon, take reading: Reading) {
  position = @positions.get_or_insert(reading.tail, @readings.size)
  if position < @readings.size {
    @readings[position] = reading
    return
  }

  var extensions = List<(Size, Tail)>()
  keys.add_extensions(edit extensions, reading.tail, @numbers, @numbers.empty_tail())
  for (number, tail) in extensions { @waiting[number].push((position, tail)) }
  @readings.push(reading)
}

// One match of each key is much less work in a column whose numbers repeat.
type Wanted = every_match | some_match_of_each_key

// Reads back through the column `start..end`, and returns the readings that go on from there.
fn read_column(
  all: [Token],
  start: Size,
  end: Size,
  keys: Lexicon,
  take readings: List<Reading>,
  wanted: Wanted,
  visit: fn(Size, Reading),
) -> List<Reading> {
  numbers = Lexicon(all[start..end].map(it => it.key[..]))
  var column = Column { waiting: List.filled(numbers.size(), List<(Size, Tail)>()), numbers }
  column.put(keys, Reading.empty(keys, end))
  for reading in take readings { column.put(keys, reading) }

  var longer = List<Reading>()
  for at in reverse start..end {
    column.readings[0] = Reading.empty(keys, at + 1)
    number = column.numbers.position(all[at].key)
    for (position, tail) in column.waiting[number] {
      var reading = copy column.readings[position]
      reading.extend(at, tail)
      if keys.whole(tail) is some(key) { visit(key, reading) }
      longer.push(reading)
    }

    if wanted is :some_match_of_each_key { column.waiting[number].clear() }
    while longer.pop() is some(reading) { column.put(keys, reading) }
  }

  column.readings.split_off(1)
}

// Calls `visit` on the matches, with their keys' positions. Those that start later come first.
fn each_match(all: [Token], keys: Lexicon, wanted: Wanted, visit: fn(Size, Reading)) {
  var readings = List<Reading>(), end = all.size
  for at, token in reverse all {
    if token.may_be_passed_over() and at > 0 { continue }
    if at + 1 < end {
      readings = read_column(all, at + 1, end, keys, readings, wanted, visit)
    }

    end = at

    readings.push(Reading.empty(keys, at + 1))
    for edit reading in readings {
      reading.extend(at, keys.prepend(token.key, reading.tail) else continue)
      if keys.whole(reading.tail) is some(key) { visit(key, reading) }
    }

    readings.retain(it => it.start == at)
  }
}

// The part of the index that's spelled somewhere among these tokens. Runs of line numbers have to
// count here, since the one reading that's tried may be in a run when another isn't.
fn Index.narrowed(self, all: [Token]) -> Index {
  var matched = Set<Size>()
  each_match(all, @keys, :some_match_of_each_key, (key, _) => { matched.add(key) })
  positions = matched.keys().sorted()
  Index { keys: @keys.only(positions), people: positions.map(key => @people[key]) }
}

// Moves a match's start back over a "(" that closes inside it, as in "(03) 5331 0000".
fn start_with_bracket(text: Str, start: Size, end: Size) -> Size {
  if text.get(start - 1) != '(' { return start }
  var depth = 1
  for byte in text.bytes[start..end] {
    if byte == '(' { depth += 1 }
    if byte == ')' { depth -= 1 }
    if depth == 0 { return start - 1 }
  }

  start
}

// `start` and `end` are byte offsets. Matches of one detail that overlap are given as one.
pub data Match { start: Size, end: Size, people: List<PersonId> } where start < end

// The matches may overlap. `numbers` covers the whole text, but is only worked out if there's a
// match.
pub data Found { matches: List<Match> = [], numbers: Numbers = Numbers {} }

pub fn find(text: Str, index: Index) -> Found {
  var found = Found {}
  if index.keys.size() == 0 { return found }
  all = tokens.split(text)
  Index { keys, people } = index.narrowed(all)
  if keys.size() == 0 { return found }

  // How many more matches each token belongs to than the one before it does.
  var changes = List.filled(all.size + 1, 0)
  var last_found: List<Size?> = List.filled(keys.size(), none)
  runs = Runs(text, all)
  each_match(all, keys, :every_match, (key, reading) => {
    if runs.covers(reading.start, reading.end) { return }

    changes[reading.start] += 1
    changes[reading.end] -= 1
    for (start, end) in reading.passed_over {
      changes[start] -= 1
      changes[end] += 1
    }

    end = all[reading.end - 1].end
    start = start_with_bracket(text, all[reading.start].start, end)
    if last_found[key] is some(at) and found.matches[at].start < end {
      edit next = found.matches[at]
      next.start = start
      next.end = max(next.end, end)
    } else {
      last_found[key] = found.matches.size
      found.matches.push(Match { start, end, people: people[key] })
    }
  })

  if found.matches.is_empty() { return found }

  var match_count = 0
  for at, token in all {
    match_count += changes[at]
    found.numbers.add(text, token, is_own: match_count > 0)
  }

  found
}
