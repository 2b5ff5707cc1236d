// Puts a text's details together with its names, as mentions that don't overlap.
import ./details { Found, Match }
import ./editing
import ./mentions { Kind, Mention }
import ./words

fn kind_of(own_numbers: [Size], start: Size, end: Size) -> Kind {
  rest = own_numbers[own_numbers.partition_point(at => at < start)..]
  :detail(rest[..rest.partition_point(at => at < end)])
}

fn has_letter(text: Str) -> Bool { text.chars.any(c => words.is_letter(c)) }

// A name has no digits, and those in its margins stay when it's replaced.
fn is_inside_longer_name(text: Str, found: Match, own_numbers: [Size], name: Mention) -> Bool {
  Match { start, end, .. } = found
  name.start <= start
    and end <= name.end
    and (has_letter(text[name.start..start]) or has_letter(text[end..name.end]))
    and editing.removed_digits(text, start, end, kind_of(own_numbers, start, end)).is_empty()
}

fn count_as_variant(edit name: Mention, text: Str, found: Match) {
  name.candidates = mentions.distinct(name.candidates + found.people)

  // "Mr Young" would fit anyone who had the variant "Young" just as well.
  is_whole = found.start == name.after_titles and not has_letter(text[found.end..name.end])
  if is_whole and found.people.any(person => person != name.likely) { name.likely = none }
}

// Makes one detail mention of each group that overlaps.
fn joined(take parts: List<Mention>) -> List<Mention> {
  parts.sort_by_int(it => it.start)
  var all = List<Mention>()
  for part in take parts {
    if all.is_empty() or all[all.size - 1].end <= part.start {
      all.push(part)
    } else {
      edit last = all[all.size - 1]
      last.end = max(last.end, part.end)
      last.candidates.extend(part.candidates)
      last.kind = :detail([])
    }
  }

  all
}

// `names` has to be in order, and so is the result.
pub fn combine(text: Str, take names: List<Mention>, found: Found) -> List<Mention> {
  if found.matches.is_empty() { return names }

  var others = List<Mention>()
  for it in found.matches {
    at = names.partition_point(name => name.end <= it.start)
    if at < names.size and is_inside_longer_name(text, it, found.own_numbers, names[at]) {
      count_as_variant(edit names[at], text, it)
    } else {
      others.push(Mention {
        start: it.start,
        end: it.end,
        candidates: it.people,
        likely: none,
        kind: :detail([]),
      })
    }
  }

  joined(names + others).map(it => {
    if it.kind is :name { return it }
    Mention {
      start: it.start,
      end: it.end,
      candidates: mentions.distinct(it.candidates),
      likely: none,
      kind: kind_of(found.own_numbers, it.start, it.end),
    }
  })
}
