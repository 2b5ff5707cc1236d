// What becomes of a mention, given who is protected and what counsel has said.
import ./mentions { Kind, Mention }
import ./papers { Passage }
import ./register { PersonId }

// Counsel's word that a mention means `person`, or if that's none, someone who isn't registered.
// `considered` is the candidates whom that settles. `is_plural` is none if it was saved without
// one.
pub data Decision {
  passage: Passage,
  start: Size,
  end: Size,
  person: PersonId?,
  considered: List<PersonId>,
  by: Text,
  at: Moment,
  is_plural: Bool? = none,
  kind: Kind = :name,
}

// Counsel's decisions on the references of orders, by each order's id, oldest first.
pub data OnReferences { by_order: Map<Int, List<Decision>> = Map() }

pub fn OnReferences.of(self, order: Int) -> [Decision] { @by_order.get(order) else return [] }

pub fn Decision.assigns_detail(self) -> Bool { @kind is :detail(_) and @person is not none }

// "Someone else" only rules out those who are protected now. It may well be one of the others, so
// counsel is asked again if they're protected later.
pub fn considered(mention: Mention, person: PersonId?, protected: Set<PersonId>) -> List<PersonId> {
  claim every id in result { mention.candidates.has(id) }
  claim if person is none {
    every id in result { protected.has(id) }
  }

  mention.candidates.filter(id => person is not none or protected.has(id))
}

// Counsel may name someone who wasn't a candidate.
pub fn Decision.had_in_mind(self, id: PersonId) -> Bool { @person == id or @considered.has(id) }

// A decision lapses if the register changes so that the mention is longer, or may mean a protected
// person whom counsel didn't consider.
pub fn Decision.settles(self, mention: Mention, protected: Set<PersonId>) -> Bool {
  @start == mention.start
    and @end == mention.end
    and mention.candidates.all(id => not protected.has(id) or @had_in_mind(id))
}

// The decisions about any part of this stretch of a passage, oldest first.
pub spec fn touching(decided: [Decision], passage: Passage, start: Int, end: Int) -> [Decision] {
  decided.filter(it => it.passage == passage and it.start < end and start < it.end)
}

pub spec fn in_order(places: [(Size, Size)]) -> Bool {
  every j in 0..places.size {
    places[j].0 <= places[j].1 and every i in 0..j { places[i].1 <= places[j].0 }
  }
}

// The decisions that touch each of a passage's `places`, oldest first. A place is a start and an
// end. They have to be in order, and not overlap.
pub fn histories(
  decided: [Decision],
  passage: Passage,
  places: [(Size, Size)],
) -> List<List<Decision>> {
  claim result.size == places.size
  claim if in_order(places) {
    every at, place in places { result[at] == touching(decided, passage, place.0, place.1) }
  }

  var all = List.filled(places.size, List<Decision>())
  for done, decision in decided {
    invariant if in_order(places) {
      every i, place in places {
        all[i] == touching(decided[..done], passage, place.0, place.1)
      }
    }

    if decision.passage != passage { continue }
    first = places.partition_point(((_, end)) => end <= decision.start)
    for at in first..places.partition_point(((start, _)) => start < decision.end) {
      all[at].push(decision)
    }
  }

  all
}

// Whom counsel last said each part of a place means, whether or not those decisions have lapsed.
pub fn assignees(history: [Decision]) -> List<PersonId?> {
  claim if history.last() is some(last) { result.has(last.person) } else { result.is_empty() }

  // A decision overrules every earlier one that it touches.
  claim if history.last() is some(last)
      and history.all(it => last.start < it.end and it.start < last.end) {
    every person in result { person == last.person }
  }

  var people = List<PersonId?>()
  for at, decision in history {
    is_overruled =
      history[at + 1..].any(later => later.start < decision.end and decision.start < later.end)
    if not is_overruled { people.push(decision.person) }
  }

  people
}

// A name is replaced, and a detail is redacted. A mention that's redacted or queued holds the
// protected people whom it may mean.
pub type Outcome = kept | replaced(PersonId) | redacted(List<PersonId>) | queued(List<PersonId>)

// `history` is the decisions that were made about this place, oldest first.
pub fn outcome(mention: Mention, history: [Decision], protected: Set<PersonId>) -> Outcome {
  // What may be a protected person's name only stays if counsel, with that person in mind, last
  // assigned this very mention to someone who isn't protected.
  claim if result is :kept {
    every id in mention.candidates {
      if protected.has(id) {
        history.last() is some(last)
          and last.start == mention.start
          and last.end == mention.end
          and last.considered.has(id)
          and (last.person is not some(other) or not protected.has(other))
      }
    }
  }

  // Nor does it stay if counsel last said that it's a protected person, whoever it looks like.
  claim if history.last()?.person is some(id) and protected.has(id) { result is not :kept }

  // A pseudonym is never a guess, and only a protected person gets one.
  claim if result is :replaced(id) {
    mention.kind is :name
      and protected.has(id)
      and if history.last() is some(last) { last.person == id } else { mention.likely == id }
  }

  // A detail is only redacted for protected people, and for the one whom counsel named if they did.
  claim if result is :redacted(people) {
    mention.kind is :detail(_) and not people.is_empty() and every id in people {
      protected.has(id) and (history.is_empty() or history.last()?.person == id)
    }
  }

  // Without counsel, it's left if no candidate is protected, and otherwise hidden if they all are.
  claim if history.is_empty() and mention.kind is :detail(_) {
    if not mention.candidates.any(id => protected.has(id)) {
      result is :kept
    } else if mention.candidates.all(id => protected.has(id)) {
      result is :redacted(people) and every id in mention.candidates { people.has(id) }
    } else {
      result is :queued(_)
    }
  }

  // A queued mention is on the list of each protected person whom it may mean.
  claim if result is :queued(people) {
    every id in mention.candidates { people.has(id) == protected.has(id) }
  }

  // Counsel isn't asked about a name that's clear, or asked twice.
  claim if history.is_empty()
      and mention.kind is :name
      and mention.likely is some(id)
      and protected.has(id) {
    result == :replaced(id)
  }

  claim if history.last() is some(last) and last.settles(mention, protected) {
    result is not :queued(_)
  }

  if history.last() is some(last) and last.settles(mention, protected) {
    id = last.person else return :kept
    if not protected.has(id) { return :kept }
    return if mention.kind is :name { :replaced(id) } else { :redacted([id]) }
  }

  if history.is_empty()
      and mention.kind is :name
      and mention.likely is some(id)
      and protected.has(id) {
    return :replaced(id)
  }

  named = history.filter_map(decision => decision.person)
  possible = mention.candidates + named.filter(id => not mention.candidates.has(id))
  at_risk = possible.filter(id => protected.has(id))
  if at_risk.is_empty() { return :kept }

  is_clear = history.is_empty() and mention.candidates.all(id => protected.has(id))
  if mention.kind is :detail(_) and is_clear { :redacted(at_risk) } else { :queued(at_risk) }
}
