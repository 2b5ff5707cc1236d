// Finds the names in a text. Overlapping matches and counsel's assignments become mentions, which
// don't overlap.
import ./assignments { Assignment, Assignments }
import ./candidates { WrittenName }
import ./decisions { Decision }
import ./english
import ./forms { Index }
import ./matches { Match }
import ./mentions { Mention }
import ./papers { Passage }
import ./register { PersonId }
import ./split_words { Halves }
import ./surnames
import ./words { Word }

// A text that's being searched. `all` is its words.
data Search { text: Str, all: [Word], index: read Index, halves: Halves, assigned: Assignments }

// A mention's words, from `first` to `last`. Its name starts with the word `name`, which is later
// than `first` if counsel assigned it along with its titles.
data Extent { first: Size, name: Size, last: Size }

// The people whose given name is among the `earlier` matches, straight before the word `first`.
fn named_before(text: Str, all: [Word], earlier: [Match], first: Size) -> Set<PersonId> {
  given = earlier.filter(it => it.is_given_name and not it.is_plural and it.last + 1 == first)
  if given.is_empty() or not words.follows_straight_on(text, all, first) { return Set() }
  Set.of(given.map(it => it.person))
}

// Whether the word `at` follows a title that belongs to it.
fn follows_title(all: [Word], at: Size) -> Bool {
  (title, gap) = (all[at - 1], all[at].gap)
  is_joined =
    gap is :space | :line_break or (gap is :dot | :link and english.short_titles.has(title.key))

  title.is_capitalised and is_joined and english.is_title(title.key)
}

// Where the titles before the word `first` start. `floor` is where the last mention ended.
fn start_with_titles(all: [Word], first: Size, floor: Size) -> Size {
  claim if first < all.size and floor <= all[first].start {
    floor <= result and any i in 0..=first { result == all[i].start }
  }

  var at = first
  while at > 0 and floor <= all[at - 1].start and follows_title(all, at) { at -= 1 }
  all[at].start
}

// Whether the word `at` is like the first of "James' car".
fn is_bare_possessive(text: Str, all: [Word], at: Size) -> Bool {
  text.decode_char(all[at].end) is some((next, _))
    and words.is_apostrophe(next)
    and all[at].key.ends_with("s")
    and not all[at].is_quoted
    and all.get(at + 1)?.gap != :apostrophe
}

// Where a mention ends, and what to put after the pseudonym. `decided_end` is where it ended when
// counsel assigned it.
fn end_and_ending(
  text: Str,
  all: [Word],
  last: Size,
  is_plural: Bool,
  decided_end: Size?,
) -> (Size, Text) {
  claim last < all.size and all[last].end <= result.0 and mentions.is_ending(result.1)

  // It never reaches into the next word.
  claim every at: Size {
    if all[last].end <= at < result.0 { not words.is_letter_at(text, at) }
  }

  word = all[last]
  (next, size) = text.decode_char(word.end) else (' ', 0)

  // The last stop of "M.O." goes too, unless it may also end a sentence or start ".txt".
  if word.is_initial() and (word.is_capitalised or not word.is_attached()) and next == '.' {
    goes_on = all.get(last + 1) is some(after)
      and after.gap is not :link
      and (not after.is_capitalised or after.gap is :comma)
    return (if goes_on { word.end + size } else { word.end }, "")
  }

  // "James' car" becomes "[W1]'s car", which doesn't show that the name ends in an s.
  if is_bare_possessive(text, all, last) {
    if not is_plural { return (word.end + size, "{next}s") }
    if decided_end == word.end + size { return (word.end + size, "s{next}") }
  }

  (word.end, if is_plural { "s" } else { "" })
}

// Whether words that have these `whole` matches are a plural. "Lees" is if counsel says that it
// means Ann Lee, even though there's a Bo Lees.
fn is_plural(whole: [Match], assignment: Assignment?) -> Bool {
  if assignment is some(decided) {
    own = whole.filter(it => it.person == decided.person)
    if not own.is_empty() { return own.all(it => it.is_plural) }
    if decided.is_plural is some(was_plural) { return was_plural }
  }

  not whole.is_empty() and whole.all(it => it.is_plural)
}

// Whether a name or variant that was registered for this person matches from the word `first` on.
spec fn has_variant_at(
  text: Str,
  all: [Word],
  index: Index,
  first: Size,
  person: PersonId,
) -> Bool {
  opaque

  matches.starting_at(text, all, index, first) returns _
    and any it in matches.starting_at(text, all, index, first) {
      it.is_registered and it.person == person
    }
}

// The matches that start with the word `first`, less a reversed name whose end belongs with what
// follows it, as in the list "Okafor, Peter Tran".
fn Search.matches_at(self, first: Size) -> List<Match> {
  claim every it in result { it.first == first and first <= it.last }
  claim every person: PersonId {
    if has_variant_at(@text, @all, @index, first, person) {
      any it in result { it.is_registered and it.person == person }
    }
  }

  var found = split_words.halves_at(@halves, @index, first)
  found.append(matches.starting_at(@text, @all, @index, first))
  furthest = found.last_where(it => it.is_reversed)?.last else return found
  for inner in first + 1..=furthest {
    invariant every person: PersonId {
      if has_variant_at(@text, @all, @index, first, person) {
        any it in found {
          it.is_registered and not it.is_reversed and it.person == person
        }
      }
    }

    reach = matches.starting_at(@text, @all, @index, inner).last()?.last else continue
    found.retain(it => not (it.is_reversed and inner <= it.last < reach))
  }

  found
}

// Moves a mention's last word, if it would divide words that were assigned together.
fn undivided_last(assigned: Assignments, first: Size, last: Size) -> Size {
  claim if first <= last { first <= result }

  following = assigned.get(last + 1) else return last
  if following.first > first { min(last, following.first - 1) } else { max(last, following.last) }
}

// The words of the mention that starts with the word `first`, if one does. `found` is the matches
// that start there.
fn Search.extent_at(self, first: Size, found: [Match]) -> Extent? {
  claim (result is none) == (found.is_empty() and not @assigned.has(first))
  claim if result is some(extent) and found.all(it => first <= it.last) {
    extent.first == first and first <= extent.last
  }

  var name = first, longest = found.max_by(it => it.last)?.last
  if @assigned.get(first) is some(assignment) {
    // Assigned words have their titles with them, and a longer name may now start after those.
    while (longest else name) < assignment.last and follows_title(@all, name + 1) {
      name += 1
      longest = @matches_at(name).max_by(it => it.last)?.last
    }

    longest = max(longest else name, assignment.last)
  }

  Extent { first, name, last: undivided_last(@assigned, first, try longest) }
}

// Stands in for the variant that once matched assigned words. Their name starts at `first`.
fn former_match(text: Str, all: [Word], assignment: Assignment, first: Size) -> Match {
  Assignment { last, person, end, is_plural, .. } = assignment
  Match {
    first,
    last,
    person,
    is_registered: true,
    is_certain: not surnames.may_mark_speaker(text, all, first),
    is_reversed: false,
    // Only a plural's mention leaves out the apostrophe that follows it.
    is_plural: is_plural else (end == all[last].end and is_bare_possessive(text, all, last)),
  }
}

// `touching` is the matches that overlap these words, and `floor` is where the last mention ended.
// `just_named` is the people whose given name comes straight before them.
fn Search.mention_of(
  self,
  extent: Extent,
  edit touching: List<Match>,
  floor: Size,
  take just_named: Set<PersonId>,
) -> Mention {
  claim extent.last < @all.size
    and @all[extent.last].end <= result.end
    and mentions.is_ending(result.ending)
  claim every at: Size {
    if @all[extent.last].end <= at < result.end { not words.is_letter_at(@text, at) }
  }

  claim if extent.first < @all.size and floor <= @all[extent.first].start {
    floor <= result.start and any i in 0..=extent.first { result.start == @all[i].start }
  }

  claim every it in old touching {
    if it.is_registered { result.candidates.has(it.person) }
  }

  claim every at in extent.first..=extent.last {
    if @assigned.get(at) is some(it) { result.candidates.has(it.person) }
  }

  Extent { first, name, last } = extent
  exact = assignments.exactly(@assigned, first, last)
  if exact is some(assignment) and not touching.any(it => it.is_exactly(name, last)) {
    touching.push(former_match(@text, @all, assignment, name))
  }

  start = if exact is none { start_with_titles(@all, first, floor) } else { @all[first].start }
  written = WrittenName { first: name, last, has_title: start < @all[name].start, just_named }
  (named, likely) = candidates.identify(touching, @all, written)

  // A title among assigned words, such as "Bishop", may be someone's name by now.
  var others = touching.filter(it => first <= it.first < name).map(it => it.person)
  for at in first..last + 1 {
    invariant every i in first..at {
      if @assigned.get(i) is some(it) { others.has(it.person) }
    }

    if @assigned.get(at) is some(it) { others.push(it.person) }
  }

  whole = touching.filter(it => it.is_exactly(name, last))
  (end, ending) = end_and_ending(@text, @all, last, is_plural(whole, exact), exact?.end)
  people = if others.is_empty() { named } else { mentions.distinct(named + others) }
  Mention { start, end, candidates: people, likely, ending, after_titles: @all[name].start }
}

spec fn covers(names: [Mention], word: Word, person: PersonId) -> Bool {
  any it in names { it.covers(word, person) }
}

// Each variant that matches from one of the first `count` words starts inside a mention, and its
// person is a candidate there.
spec fn covers_variants(
  names: [Mention],
  text: Str,
  all: [Word],
  index: Index,
  count: Size,
) -> Bool {
  every at in 0..min(count, all.size) {
    every person: PersonId {
      if has_variant_at(text, all, index, at, person) { covers(names, all[at], person) }
    }
  }
}

// Returns the mentions in order. Where matches overlap, the earliest and then the longest wins.
// Only the matches near one mention are held, since a common name has one for each namesake.
pub fn find(text: Str, index: Index, passage: Passage, decided: [Decision]) -> List<Mention> {
  claim mentions.in_order(result)
  claim every mention in result { mentions.is_ending(mention.ending) }

  // No registered variant is lost to another name that overlaps it.
  claim covers_variants(result, text, words.split(text), index, words.split(text).size)

  // Nor is a word that counsel last assigned to someone, whatever the register has.
  claim every word in words.split(text) {
    if assignments.assignee(word, passage, decided) is some(person) { covers(result, word, person) }
  }

  all = words.split(text)
  search = Search {
    text,
    all,
    index,
    halves: split_words.find(text, all, index),
    assigned: assignments.find(all, passage, decided),
  }

  var names = List<Mention>(), touching = List<Match>(), next: Size = 0
  for first in 0..all.size {
    invariant mentions.in_order(names)
    invariant covers_variants(names, text, all, index, max(first, next))
    invariant every at in 0..min(max(first, next), all.size) {
      if search.assigned.get(at) is some(it) { covers(names, all[at], it.person) }
    }

    invariant every mention in names {
      every i in next..all.size { mention.end <= all[i].start }
    }

    if first < next { continue }
    found = search.matches_at(first)
    extent = search.extent_at(first, found) else continue
    next = extent.last + 1

    just_named = named_before(text, all, touching, extent.name)
    touching.retain(it => it.last >= first)
    touching.append(found)
    for inner in first + 1..next {
      invariant every at in first..inner {
        every person: PersonId {
          if has_variant_at(text, all, index, at, person) {
            any it in touching { it.is_registered and it.person == person }
          }
        }
      }

      touching.append(search.matches_at(inner))
    }

    floor = names.last()?.end else 0
    names.push(search.mention_of(extent, edit touching, floor, just_named))
  }

  names
}
