// Puts a text's details together with its names, as mentions that don't overlap.
import ./details { Found, Match }
import ./editing
import ./margins { Numbers }
import ./mentions { Mention }
import ./register { PersonId }
import ./words

fn has_letter(text: Str) -> Bool { text.chars.any(c => words.is_letter(c)) }

// A name has no digits, and those in its margins stay when it's replaced.
fn is_inside_longer_name(text: Str, found: Match, all: Found, name: Mention) -> Bool {
  Match { start, end, .. } = found
  name.start <= start
    and end <= name.end
    and (has_letter(text[name.start..start]) or has_letter(text[end..name.end]))
    and editing.removed_digits(text, start, end, :detail(all.numbers.within(start, end))).is_empty()
}

fn count_as_variant(edit name: Mention, text: Str, found: Match) {
  claim identical(name, Mention { ..old name, candidates: name.candidates, likely: name.likely })
  claim every person in (old name).candidates + found.people { name.candidates.has(person) }

  name.candidates = mentions.distinct(name.candidates + found.people)

  // "Mr Young" would fit anyone who had the variant "Young" just as well.
  is_whole = found.start == name.after_titles and not has_letter(text[found.end..name.end])
  if is_whole and found.people.any(person => person != name.likely) { name.likely = none }
}

// Whether all of `start..end` is inside one mention, which has this person as a candidate.
pub spec fn covers(all: [Mention], start: Size, end: Size, person: PersonId) -> Bool {
  any it in all { it.holds(start, end, person) }
}

pub spec fn covers_mentions(all: [Mention], parts: [Mention]) -> Bool {
  every part in parts {
    every person in part.candidates { covers(all, part.start, part.end, person) }
  }
}

pub spec fn covers_matches(all: [Mention], found: [Match]) -> Bool {
  every it in found {
    every person in it.people { covers(all, it.start, it.end, person) }
  }
}

spec fn are_well_formed(all: [Mention]) -> Bool {
  every it in all { it.start < it.end and mentions.is_ending(it.ending) }
}

// Makes one detail mention of each group that overlaps.
fn joined(take parts: List<Mention>) -> List<Mention> {
  proved require are_well_formed(parts)
  claim mentions.in_order(result) and are_well_formed(result) and covers_mentions(result, old parts)

  parts.sort_by_int(it => it.start)
  var all = List<Mention>()
  for done, part in parts {
    invariant every i in 0..done {
      every person in parts[i].candidates { covers(all, parts[i].start, parts[i].end, person) }
    }

    invariant every it in all {
      every i in done..parts.size { it.start <= parts[i].start }
    }

    if all.is_empty() or all[all.size - 1].end <= part.start {
      all.push(part)
    } else {
      edit last = all[all.size - 1]
      last.end = max(last.end, part.end)
      last.candidates.extend(part.candidates)
      last.kind = :detail(Numbers {})
    }
  }

  all
}

pub fn combine(text: Str, take names: List<Mention>, found: Found) -> List<Mention> {
  proved require mentions.in_order(names) and are_well_formed(names)
  claim mentions.in_order(result) and are_well_formed(result)

  // No name or detail is lost to another that overlaps it.
  claim covers_mentions(result, old names) and covers_matches(result, found.matches)
  claim if found.matches.is_empty() { result == old names }

  if found.matches.is_empty() { return names }

  var others = List<Mention>()
  for done, it in found.matches {
    invariant covers_mentions(names, old names)
    invariant every earlier in found.matches[..done] {
      every person in earlier.people {
        covers(names, earlier.start, earlier.end, person)
          or covers(others, earlier.start, earlier.end, person)
      }
    }

    at = names.partition_point(name => name.end <= it.start)
    if at < names.size and is_inside_longer_name(text, it, found, names[at]) {
      count_as_variant(edit names[at], text, it)
    } else {
      others.push(Mention {
        start: it.start,
        end: it.end,
        candidates: it.people,
        likely: none,
        kind: :detail(Numbers {}),
      })
    }
  }

  joined(names + others).map(it => {
    if it.kind is :name { return it }
    Mention {
      start: it.start,
      end: it.end,
      candidates: mentions.distinct(it.candidates),
      likely: none,
      kind: :detail(found.numbers.within(it.start, it.end)),
    }
  })
}
