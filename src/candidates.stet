// Decides whom a name may mean, and whether it's clear which of them it does.
import ./matches { Match }
import ./mentions
import ./register { PersonId }
import ./surnames
import ./words { Word }

// The words from `first` to `last`, which leave out any title. `just_named` is the people whose
// given name comes straight before them.
pub data WrittenName { first: Size, last: Size, has_title: Bool, just_named: Set<PersonId> }

// What a match makes of its person. Unless counsel decides, a name gets a pseudonym only if it has
// one contender, who is protected. Otherwise it's queued if any candidate is protected.
type Standing =
  | ruled_out
  | candidate  // Leaving the name may give them away, though it's unlikely to be theirs.
  | contender  // They're a candidate, and it may well be theirs.

fn standing_of(
  found: Match,
  all: [Word],
  name: WrittenName,
  lone_surnames: [(Size, Size)],
) -> Standing {
  if found.is_exactly(name.first, name.last) { return :contender }

  // In "Margaret Jane Okafor", Jane may be Margaret's middle name.
  if surnames.is_final(found, all, name.last) and name.just_named.has(found.person) {
    return :contender
  }

  // In "Ann Lee Wong", it isn't clear whose "Lee" is.
  if found.is_registered and (found.first < name.first or name.last < found.last) {
    return :contender
  }

  // Only counsel chooses between a name and a protected person who has its lone surname.
  if lone_surnames.has((found.first, found.last)) {
    return if found.is_protected { :contender } else { :candidate }
  }

  // A variant that was registered counts even inside someone else's name.
  if found.is_registered { return :candidate }

  // "Okafor, Peter" may be two people.
  if all[name.first + 1..=name.last].any(word => word.gap is :comma) { return :candidate }

  // "Peter Okafor" isn't Margaret Okafor just because she may be called "Okafor".
  :ruled_out
}

// A surname alone may be that of a relative or a stranger who isn't in the register, unless it was
// registered by itself. `whole` is the matches of all of the name.
fn is_mere_surname(name: WrittenName, whole: [Match]) -> Bool {
  not name.has_title
    and whole.any(it => it.is_surname)
    and not whole.any(it => it.is_registered and not it.is_plural)
}

// Returns a name's candidates, and the one whom it means if that's clear. `touching` is the matches
// that overlap it.
pub fn identify(touching: [Match], all: [Word], name: WrittenName) -> (List<PersonId>, PersonId?) {
  claim every it in touching {
    if it.is_registered { result.0.has(it.person) }
  }

  // A doubtful name rules nobody out.
  whole = touching.filter(it => it.is_exactly(name.first, name.last))
  if not whole.any(it => it.is_certain) {
    return (mentions.distinct(touching.map(it => it.person)), none)
  }

  lone_surnames = surnames.alone_in(touching, all, name.first, name.last, name.has_title)
  var people = List<PersonId>(), contenders = List<PersonId>()
  for done, found in touching {
    invariant every it in touching[..done] {
      if it.is_registered { people.has(it.person) }
    }

    standing = standing_of(found, all, name, lone_surnames)
    if standing is not :ruled_out { people.push(found.person) }
    if standing is :contender { contenders.push(found.person) }
  }

  is_clear = contenders.all(it => it == contenders[0]) and not is_mere_surname(name, whole)
  (mentions.distinct(people), if is_clear { contenders[0] } else { none })
}
