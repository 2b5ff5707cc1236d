// The values that tests build when they run no server. Everyone in those tests is invented.
import ./decisions { Decision, OnReferences }
import ./exports { Draft }
import ./papers { Bundle }
import ./register { Details, Name, Person, PersonId, Variants }
import ./review { Reviewer }

pub fn person(
  name: Name,
  variants: Variants = [],
  details: Details = [],
  protected: Bool = true,
) -> Person {
  Person { name, variants, note: "", is_protected: protected, details }
}

// A register of these people, whose ids count from 1.
pub fn register_of(people: [Person]) -> Map<PersonId, Person> {
  Map.of_pairs(List.filled_by(people.size, i => (i + 1, people[i])))
}

pub fn reviewer_of(people: [Person]) -> Reviewer { Reviewer(register_of(people)) }

// A draft from a commission that has no orders to cite.
pub fn draft_of(reviewer: Reviewer, original: Bundle, decided: [Decision] = []) -> Draft {
  Draft(reviewer, original, decided, [], OnReferences {})
}

// What becomes of `text` when it's a bundle's title.
pub fn drafted(reviewer: Reviewer, text: Str, decided: [Decision] = []) -> Text {
  draft_of(reviewer, Bundle { title: text, documents: [] }, decided).export.bundle.title
}
