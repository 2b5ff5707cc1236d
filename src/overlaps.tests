import ./decisions { Decision }
import ./exports { Draft }
import ./papers { Bundle }
import ./register { Details, Name, Person }
import ./review { Reviewer }

fn person(name: Name, details: Details = [], is_protected: Bool = true) -> Person {
  Person { name, variants: [], note: "", is_protected, details }
}

fn reviewer(people: [Person]) -> Reviewer {
  Reviewer(Map.of_pairs(List.filled_by(people.size, i => (i + 1, people[i]))))
}

fn drafted(people: [Person], text: Str, decided: [Decision] = []) -> Text {
  Draft(reviewer(people), Bundle { title: text, documents: [] }, decided).export.bundle.title
}

test "a detail in a name is like a variant, unless it's all of the name" {
  people = [person("Daniel Kowalski", ["Young", "Youngs"]), person("Noel Young")]
  expect drafted(people, "N. Young; Mr Young; Young; the Youngs")
    == "[W2]; [?]; [REDACTED]; the [REDACTED]"
  expect drafted([person("Noel Young", ["Young"])], "Mr Young") == "[W1]"
}

test "details that only touch aren't joined, and those that a name links are" {
  people = [person("Daniel Kowalski", ["3/5/71", "Young", "84 Daniel", "Kowalski Lane"])]
  expect drafted(people, "Young3/5/71") == "[REDACTED][REDACTED]"
  expect drafted(people, "84 Daniel\n7 Kowalski Lane") == "\n7 [REDACTED]"
}

test "a detail between the lines of a name isn't kept as a margin" {
  people = [person("Daniel Kowalski", ["84/1172"])]
  expect drafted(people, "Daniel\n2 84/1172\n3 Kowalski") == "\n2 \n3 [REDACTED]"
}

test "a number that one match passes over is hidden if it belongs to another" {
  people = [person("Daniel Kowalski", ["14 Wattle St", "3350"])]
  expect drafted(people, "14 Wattle\n3350\n3351 St") == "\n\n3351 [REDACTED]"
}
