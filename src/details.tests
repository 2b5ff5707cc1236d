import random
import ./fixtures { person, register_of }

// Each of the details is a different person's.
fn index_with(details: [Text]) -> Index {
  Index(register_of(details.map(it => person("Ann Lee", details: [register.Detail(it)]))))
}

fn matched(detail: Str, text: Str) -> Text {
  found = find(text, index_with([copy detail])).matches.sorted_by(it => it.start)
  found.map(it => text[it.start..it.end]).join("|")
}

test matched {
  "14 Wattle St", "at 14 WATTLE ST. or 14_wat-tle—st"    => "14 WATTLE ST|14_wat-tle—st"
  "14 Wattle St", "114 Wattle St, 14 Wattle Street"      => ""
  "14 Wattle St", "No14WattleSt2 14WattleStEast"         => "14WattleSt"
  "14 Wattle St", "14 Wattle 12 St, 14 Wattle\n12 13 St" => ""
  "14 Wattle St", "14 Wattle\n– 7 –\n\u{c} 1 St"         => "14 Wattle\n– 7 –\n\u{c} 1 St"
  "Café Straße", "CAFE STRASSE"                          => "CAFE STRASSE"
  "Cafe", "cafe\u{301}, cafe\u{301}s"                    => "cafe\u{301}"
  "3/5/71", "３.５.７１, 3 May 1971"                     => "３.５.７１"
  "03 5331", "(03) 5331, (03 5331), (03 (5)331)"         => "(03) 5331|03 5331|03 (5)331"
  "0412 345 678", "0412\n3 345\n678 678"                 => "0412\n3 345\n678"
}

test "a run of line numbers goes by their values, in any script and of any length" {
  nines = "9".repeat(30)
  expect matched("09/10", "09\n10") == "" and matched("00/01", "00\n01") == ""
  expect matched("4/3/46", "４３\n44\u{2028}４５\r４６") == ""
  expect matched("1{nines}2{"0".repeat(30)}", "1{nines}\n2{"0".repeat(30)}") == ""
  expect matched("1{nines}2{nines}", "1{nines}\n2{nines}") == "1{nines}\n2{nines}"
}

test "a run ends at a mark, or at a number that's out of turn or in neither margin" {
  text = each("43\n45\n46", "43\n44\n44\n45\n46", "43\n44.\n45\n46", "43\u{c}46")
  expect matched("4/3/46", text) == text
  expect matched("43/45/46", "43\n44 45 46\n47") == "43\n44 45 46"
}

test "a run may be in either margin, but has more than one line" {
  expect matched("43/45/46", "43\n44 45\n46") == "" and matched("84/85", "File 84\n85") == ""
  expect matched("84/85", "83\n84 85\n86") == "84 85"
}

test "a detail is found in the same column as a run that spells it" {
  expect matched("4/3/46", "43\n46\n43\n44\n45\n46") == "43\n46"
  expect matched("4/3/46", "43\n44\n45\n46\n43\n46") == "43\n46"
}

test "a long column of numbers isn't read again for each place where a match may start" {
  text = "1\n".repeat(20_000) + "Wattle St"
  expect matched("1 Wattle St", text) == text
  expect matched("Unit {"1".repeat(150)} Wattle St", text) == ""
}

// The rest compares the search with a slow, plain reading of the rules.

fn is_sign(text: Str, at: Int) -> Bool {
  text.get(at) is some(byte) and (byte.is_letter() or byte.is_digit())
}

fn is_inside_run(text: Str, at: Int) -> Bool {
  is_sign(text, at - 1) and is_sign(text, at) and text[at - 1].is_digit() == text[at].is_digit()
}

fn end_of_run(text: Str, at: Size) -> Size {
  var end = at + 1
  while is_inside_run(text, end) { end += 1 }
  end
}

fn starts_line(text: Str, at: Size) -> Bool {
  line = text.bytes[..at].find_last_where(byte => byte is '\n' | '\u{c}') else 0
  not text.bytes[line..at].any(byte => byte.is_letter() or byte.is_digit())
}

fn ends_line_after_space(text: Str, at: Size) -> Bool {
  next = text.bytes[end_of_run(text, at)..].first_where(byte => byte is not ' ' | '\t')
  text.get(at - 1) is some(' ' | '\t') and next is none | some('\n' | '\r' | '\u{c}')
}

fn is_line_number(text: Str, at: Size) -> Bool {
  text[at].is_digit() and (starts_line(text, at) or ends_line_after_space(text, at))
}

// The offsets of the letters and digits that spell `rest`, from `at` on.
fn spelled(text: Str, at: Size, rest: Str) -> List<Size>? {
  if rest.is_empty() {
    return if is_inside_run(text, at) { none } else { List<Size>() }
  }

  if at == text.size { return none }
  if not is_sign(text, at) { return spelled(text, at + 1, rest) }
  if text[at] == rest[0] and spelled(text, at + 1, rest[1..]) is some(later) { return [at] + later }
  if not is_line_number(text, at) { return none }
  spelled(text, end_of_run(text, at), rest)
}

// Whether `start..end` is several lines of nothing but white space and line numbers that count up.
fn only_counts_up(text: Str, start: Size, end: Size) -> Bool {
  var numbers = List<(Size, Int)>()
  for at in start..end {
    if text[at].is_space() or is_inside_run(text, at) { continue }
    if not is_line_number(text, at) { return false }
    numbers.push((at, text[at..end_of_run(text, at)].to_int() else panic("it's a short number")))
  }

  for i in 1..numbers.size {
    ((from, before), (to, number)) = (numbers[i - 1], numbers[i])
    if number != before + 1 and not (number == 1 and text[from..to].has('\u{c}')) { return false }
  }

  text[start..end].has('\n') or text[start..end].has('\u{c}')
}

fn expect_plain_answer(details: [Text], text: Str) {
  var expected = Set<(Int, Int)>(), own_numbers = Set<Size>()
  for i, detail in details {
    for at, byte in text.bytes {
      if byte != detail[0] or is_inside_run(text, at) { continue }
      offsets = [at] + (spelled(text, at + 1, detail[1..]) else continue)
      end = offsets[offsets.size - 1] + 1
      if only_counts_up(text, at, end) { continue }
      for covered in at..end { expected.add((covered, i + 1)) }
      own_numbers.extend(offsets.filter(it => is_line_number(text, it)))
    }
  }

  found = find(text, index_with(details))
  var actual = Set<(Int, Int)>()
  for it in found.matches {
    for at in it.start..it.end {
      for id in it.people { actual.add((at, id)) }
    }
  }

  expect (details, text, actual) == (details, text, expected)
  on_left = own_numbers.keys().filter(it => starts_line(text, it)).sorted()
  expect (details, text, found.numbers.own_on_left) == (details, text, on_left)

  var passed_on_right = List<Size>()
  for at in 0..text.size {
    if is_line_number(text, at) and not starts_line(text, at) and not own_numbers.has(at) {
      passed_on_right.push(text[..at].trim_end().size)
    }
  }

  numbers = if found.matches.is_empty() { Numbers.all_passed_over(text) } else { found.numbers }

  expect (details, text, numbers.passed_on_right) == (details, text, passed_on_right)
}

fn drawn(edit rng: random.Rng, pieces: [Str], count: Size) -> Text {
  List.filled_by(count, _ => pieces[rng.below(pieces.size)]).join("")
}

test "the search agrees with a plain one, on texts that are full of line numbers" (seed: u32) {
  var rng = random.new(seed)
  for _ in 0..20 {
    details = List.filled_by(4, i => drawn(edit rng, ["1", "1", "1", "2", "a"], 4 + i / 2))
    expect_plain_answer(details, drawn(edit rng, ["1", "1", "2", "a", " ", "\n", "\n1", "-"], 30))
  }
}

test "the search agrees with a plain one, on numbers that mostly count up" (seed: u32) {
  gaps = [
    "\n",
    "\n",
    "\n",
    "\n",
    " \r\n\t",
    "\n\n0",
    "\u{c}",
    "\n\u{c}",
    " ",
    "-\n",
    "\n-",
    " a\n",
    "\na\t",
  ]
  var rng = random.new(seed)
  for _ in 0..20 {
    var text = "", number = rng.below(12), details: List<Text> = List.filled(4, "")
    for _ in 0..12 {
      gap = drawn(edit rng, gaps, 1)
      text.add("{number}{gap}")
      for edit detail in details {
        if detail.size < 4 and rng.chance(0.6) { detail.add_int(number) }
      }

      is_next = rng.chance(if gap.has('\u{c}') { 0.3 } else { 0.9 })
      number = if is_next { number + 1 } else { [1, 1, 2, number, number + 2][rng.below(5)] }
    }

    expect_plain_answer(details.filter(it => it.size >= 4), text)
  }
}
