// The values that tests build when they run no server. Everyone in those tests is invented.
import ./decisions { Decision, OnReferences }
import ./exports { Draft }
import ./mentions { Mention }
import ./papers { Bundle, Passage }
import ./register { Details, Name, Person, PersonId, Variants }
import ./review { Reviewer }

pub fn person(
  name: Name,
  variants: Variants = [],
  details: Details = [],
  protected: Bool = true,
) -> Person {
  Person { name, variants, note: "", is_protected: protected, details }
}

// A register of these people, whose ids count from 1.
pub fn register_of(people: [Person]) -> Map<PersonId, Person> {
  Map.of_pairs(List.filled_by(people.size, i => (i + 1, people[i])))
}

pub fn reviewer_of(people: [Person]) -> Reviewer { Reviewer(register_of(people)) }

// A draft from a commission that has no orders to cite.
pub fn draft_of(reviewer: Reviewer, original: Bundle, decided: [Decision] = []) -> Draft {
  Draft(reviewer, original, decided, [], OnReferences {})
}

// What becomes of `text` when it's a bundle's title.
pub fn drafted(reviewer: Reviewer, text: Str, decided: [Decision] = []) -> Text {
  draft_of(reviewer, Bundle { title: text, documents: [] }, decided).export.bundle.title
}

// The decision that `queue.decide` saves today. The models use this, so it mustn't call that.
pub fn decision_on(
  reviewer: Reviewer,
  passage: Passage,
  mention: Mention,
  assignee: PersonId?,
) -> Decision {
  Decision {
    passage,
    start: mention.start,
    end: mention.end,
    person: assignee,
    considered: decisions.considered(mention, assignee, reviewer.protected),
    by: "cass",
    at: Moment.epoch(),
    is_plural: mention.is_plural(),
    kind: mention.kind,
  }
}

// Counsel's decision on the first mention in `text`, when it's a bundle's title.
pub fn assign_first(reviewer: Reviewer, text: Str, assignee: PersonId?) -> Decision {
  passage = papers.bundle_title
  decision_on(reviewer, passage, reviewer.mentions(passage, text, [])[0], assignee)
}

// The same decision as an old build saved it, before one recorded whether a name is a plural.
pub fn as_old(decision: Decision) -> Decision { Decision { ..decision, is_plural: none } }

// An old build's decision on a name in a bundle's title, which today may not be one mention.
pub fn old_decision(
  start: Size,
  end: Size,
  assignee: PersonId?,
  considered: List<PersonId> = [1],
) -> Decision {
  passage = papers.bundle_title
  Decision { passage, start, end, person: assignee, considered, by: "cass", at: Moment.epoch() }
}
