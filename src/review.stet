// Goes through a bundle's texts with the register and counsel's decisions.
import ./assignments
import ./decisions { Decision, Outcome }
import ./details
import ./forms { Index }
import ./layout { Location }
import ./mentions { Mention }
import ./names
import ./overlaps
import ./papers { Passage }
import ./register { Person, PersonId }
import ./words

// The register as it was at one moment, ready for searching.
pub type Reviewer { index: Index, details: details.Index, pub readonly protected: Set<PersonId> }

pub fn Reviewer.new(people: Map<PersonId, Person>) -> Reviewer {
  claim every id: PersonId {
    result.protected.has(id) == (people.get(id)?.is_protected == true)
  }

  var protected = Set<PersonId>()
  for id, person in people {
    if person.is_protected { protected.add(id) }
  }

  Reviewer { index: Index(people), details: details.Index(people), protected }
}

// `location` is where the mention starts, and `decision` is the one that settles it.
pub data Finding { mention: Mention, location: Location, outcome: Outcome, decision: Decision? }

pub spec fn in_order(findings: [Finding]) -> Bool {
  every j, it in findings {
    it.mention.start < it.mention.end
      and every i in 0..j { findings[i].mention.end <= it.mention.start }
  }
}

pub fn Reviewer.mentions(self, passage: Passage, text: Str, decided: [Decision]) -> List<Mention> {
  claim mentions.in_order(result) and every it in result { mentions.is_ending(it.ending) }

  // Each name, each match of a detail and each detail that counsel last assigned is inside one
  // mention, with its people as candidates.
  claim overlaps.covers_mentions(result, names.find(text, @index, passage, decided))
  claim overlaps.covers_matches(result, details.find(text, @details).matches)
  claim every at, it in decided {
    if assignments.detail_assignee(passage, decided, at) is some(person) {
      overlaps.covers(result, it.start, it.end, person)
    }
  }

  var found = details.find(text, @details)
  assignments.add_details(edit found, text, passage, decided)
  overlaps.combine(text, names.find(text, @index, passage, decided), found)
}

// `decided` is all of the bundle's decisions, oldest first.
pub fn Reviewer.findings(self, passage: Passage, text: Str, decided: [Decision]) -> List<Finding> {
  claim result.map(it => it.mention) == @mentions(passage, text, decided) and in_order(result)
  claim every it in result { it.location.is_at(text, it.mention.start) }
  claim every it in result {
    touching = decisions.touching(decided, passage, it.mention.start, it.mention.end)
    decisions.outcome(it.mention, touching, @protected) returns _
      and it.outcome == decisions.outcome(it.mention, touching, @protected)
  }

  claim every word in words.split(text) {
    if assignments.assignee(word, passage, decided) is some(person) {
      any it in result { it.mention.covers(word, person) }
    }
  }

  claim every at, decision in decided {
    if assignments.detail_assignee(passage, decided, at) is some(person) {
      any it in result { it.mention.holds(decision.start, decision.end, person) }
    }
  }

  found = @mentions(passage, text, decided)
  histories = decisions.histories(decided, passage, found.map(it => (it.start, it.end)))
  var findings = List<Finding>(), location = Location {}, located_to: Size = 0
  for at, mention in take found {
    invariant location.is_at(text, located_to)

    location = location.moved(text, located_to, mention.start)
    located_to = mention.start
    history = histories[at]
    outcome = decisions.outcome(mention, history, @protected)
    is_settled = history.last() is some(last) and last.settles(mention, @protected)
    findings.push(Finding {
      mention,
      location,
      outcome,
      decision: if is_settled { history.last() } else { none },
    })
  }

  findings
}
