import ./decisions { Decision }
import ./fixtures { decision_on, drafted, old_decision, person, reviewer_of }
import ./papers
import ./register { Name, Variants }
import ./review { Reviewer }
import ./words

// Daniel Kowalski is person 1, and everyone is protected.
fn with_daniel(variants: Variants, others: [Name] = []) -> Reviewer {
  reviewer_of([person("Daniel Kowalski", variants)] + others.map(name => person(name)))
}

fn assign_all_to_daniel(reviewer: Reviewer, text: Str) -> List<Decision> {
  passage = papers.bundle_title
  reviewer.mentions(passage, text, []).map(it => decision_on(reviewer, passage, it, 1))
}

test "removing a variant changes nothing in a draft whose mentions were all assigned" {
  variant: Name = each(
    "Bluey",
    "Chips",
    "Matron",
    "B.J",
    "Snow Kowalski",
    "Daniel Snow",
    "Kowalski, Snow",
    "Uncle Snow",
    "Daniel Snow Kowalski",
  )

  (then, now) = (with_daniel([variant]), with_daniel([]))
  for before in ["", "saw Dr ", "Daniel ", "Kowalski, ", "D. "] {
    for after in [
      "", "s came", "s' car", "' car", ". so", " Kowalski", ", Daniel", "\nD. Kowalski",
    ] {
      for written in [copy variant[..], variant.replace(" ", "\n7 ")] {
        text = "{before}{written}{after}"
        decided = assign_all_to_daniel(then, text)
        expect not drafted(then, text, decided).contains("[?]")
        expect (text, drafted(now, text, decided)) == (text, drafted(then, text, decided))
      }
    }
  }
}

test "assigned words aren't a relative's just because their variant is gone" {
  (text, irena) = ("Dr Snow Kowalski", [Name("Irena Kowalski")])
  decided = assign_all_to_daniel(with_daniel(["Snow Kowalski"], irena), text)
  expect drafted(with_daniel([], irena), text, decided) == "[W1]"
}

test "assigned words are queued again, whole, once they may be another protected person" {
  (text, other) = each(
    ("Mrs Kowalski", "Irena Kowalski"),
    ("Dr Bluey", "Bluey Tran"),
    ("Dr Bluey Tran", "Bluey Tran"),
    ("Noel Bluey", "Noel Bluey"),
    ("Bishop Kowalski", "Noel Bishop"),
    ("A. Snow", "Irena Snow"),
    ("V. Snow", "Irena Snow"),
  )

  decided = assign_all_to_daniel(with_daniel(["Bluey", "A. Snow", "V. Snow"]), text)
  expect drafted(with_daniel([], [Name(other)]), text, decided) == "[?]"
}

test "a name that overlaps assigned words doesn't divide them" {
  text = "Noel Snow Kowalski"
  decided = assign_all_to_daniel(with_daniel(["Snow Kowalski"]), text)
  expect drafted(with_daniel([], ["Noel Snow"]), text, decided) == "[?] [?]"
  found = with_daniel([], ["Noel Snow"]).findings(papers.bundle_title, text, decided)
  expect found.map(it => text[it.mention.start..it.mention.end]) == ["Noel", "Snow Kowalski"]
}

test "a saved decision on one of the words doesn't overrule an earlier one on the rest" {
  (start, end) = each((0, 6), (7, 11), (12, 20))
  decided = [old_decision(0, 20, 1), old_decision(start, end, each(none, some(1)))]
  expect drafted(with_daniel([]), "Daniel Snow Kowalski", decided).ends_with("[?]")
  expect words.letters_of(drafted(with_daniel([]), "Daniel Snow Kowalski", decided)) == ""
}

test "a word that's one person's name and another's plural ends as its assignee's does" {
  (reviewer, text) = (with_daniel([], ["Bo Kowalskis"]), "Kowalskis in Kowalskis' car")
  to_daniel = assign_all_to_daniel(reviewer, text)
  expect drafted(reviewer, text, to_daniel) == "[W1]s in [W1]s' car"
  to_bo = to_daniel.map(it => Decision { ..it, person: 2 })
  expect drafted(reviewer, text, to_bo) == "[W2] in [W2]'s car"
}

test "a saved decision on a family holds, whether or not it took in the apostrophe" {
  expect drafted(with_daniel([]), "Kowalskis' car", [old_decision(0, each(9, 10), 1)])
    == "[W1]s' car"
  expect drafted(with_daniel([]), "Blueys' car", [old_decision(0, 6, 1)]) == "[W1]s' car"
}
