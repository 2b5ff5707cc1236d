import ./decisions { Decision }
import ./fixtures { assign_first, drafted, old_decision, person, reviewer_of }
import ./papers
import ./register { Details }
import ./review { Reviewer }

fn with_daniel(details: Details) -> Reviewer {
  reviewer_of([person("Daniel Kowalski", details: details)])
}

test "a detail in a name is like a variant, unless it's all of the name" {
  reviewer =
    reviewer_of([person("Daniel Kowalski", details: ["Young", "Youngs"]), person("Noel Young")])
  expect drafted(reviewer, "N. Young; Mr Young; Young; the Youngs")
    == "[W2]; [?]; [REDACTED]; the [REDACTED]"
  expect drafted(reviewer_of([person("Noel Young", details: ["Young"])]), "Mr Young") == "[W1]"
}

test "details that only touch aren't joined, and those that a name links are" {
  reviewer = with_daniel(["3/5/71", "Young", "84 Daniel", "Kowalski Lane"])
  expect drafted(reviewer, "Young3/5/71") == "[REDACTED][REDACTED]"
  expect drafted(reviewer, "84 Daniel\n7 Kowalski Lane") == "\n7 [REDACTED]"
}

test "a detail between the lines of a name isn't kept as a margin" {
  reviewer = with_daniel(["84/1172"])
  expect drafted(reviewer, "Daniel\n2 84/1172\n3 Kowalski") == "\n2 \n3 [REDACTED]"
  expect drafted(reviewer, "Mr 2\nDaniel 841172\nKowalski") == " 2\n\n[REDACTED]"
}

test "a number that one match passes over is hidden if it belongs to another" {
  reviewer = with_daniel(["14 Wattle St", "3350"])
  expect drafted(reviewer, "14 Wattle\n3350\n3351 St") == "\n\n3351 [REDACTED]"
}

test "what counsel assigned is hidden in just the same way once its detail is removed" {
  (detail, text, hidden) = each(
    ("03 5331 0000", "(03)\n5331\n7 0000.", "\n\n7 [REDACTED]."),
    ("03 5331 0000", "03 7\n53 31\n0000.", " 7\n\n[REDACTED]."),
    ("dkowalski77", "Mr DKowalski77", "[REDACTED]"),
    ("14 Adams", "14 Adams' gate", "[REDACTED]' gate"),
    ("Flat 14 B", "Flat 14 B. and", "[REDACTED]. and"),
  )

  then = with_daniel([register.Detail(detail)])
  decided = [assign_first(then, text, 1)]
  expect drafted(then, text, decided) == hidden
  expect drafted(with_daniel([]), text, decided) == hidden
}

// What an old build saved when counsel gave Daniel a detail mention that starts its text. It knew
// no right margins, and may have taken a run of line numbers for a detail.
fn old_detail_decision(end: Size, own_on_left: List<Size>) -> Decision {
  Decision { ..old_decision(0, end, 1), kind: :detail(Numbers { own_on_left }) }
}

test "a number that ends a line is still hidden by a decision that records no right margin" {
  text = "0412 345\n678"
  saved = old_detail_decision(text.size, own_on_left: [9])
  now = with_daniel(each([], [register.Detail("0412 678")]))
  expect drafted(now, text, [saved]) == "\n[REDACTED]"
}

test "a saved decision that gave line numbers to a person keeps them a mention" {
  (reviewer, text) = (with_daniel(["4/3/46"]), "43\n44\n45\n46\n47")
  saved = old_detail_decision(11, own_on_left: [9])
  expect drafted(reviewer, text, [saved]) == "\n44\n45\n[REDACTED]\n47"
  expect drafted(reviewer, text, [saved, Decision { ..saved, person: none }]) == text
}

test "line numbers that a saved decision hid inside a mention come back once it's overruled" {
  (text, hidden) = each(
    ("14 Wattle\n43\n44\n45\n46 St", "\n43\n44\n45\n46 [REDACTED]"),
    ("Mr Daniel\n43\n44\n45\n46 Kowalski", "\n43\n44\n45\n46 [W1]"),
  )

  reviewer = with_daniel(["14 Wattle St", "4/3/46"])
  saved = old_detail_decision(text.size, own_on_left: [10, 19])
  expect drafted(reviewer, text, [saved]) == "\n\n44\n45\n[REDACTED]"
  again = [saved, Decision { ..saved, person: none }, assign_first(reviewer, text, 1)]
  expect drafted(reviewer, text, again) == hidden
}

test "a detail mention that was last assigned to nobody goes with its detail" {
  (then, text) = (with_daniel(["14 Wattle St"]), "14 Wattle St")
  decided = [assign_first(then, text, 1), assign_first(then, text, none)]
  expect drafted(then, text, decided) == text
  expect with_daniel([]).mentions(papers.bundle_title, text, decided) == []
}

test "a decision on a detail lapses once it's longer, or may be another protected person's" {
  (then, text) = (with_daniel(["Wattle St"]), "14 Wattle St")
  decided = [assign_first(then, text, each(none, some(1)))]
  with_bo = reviewer_of([
    person("Daniel Kowalski", details: ["Wattle St"]),
    person("Bo Tran", details: ["Wattle St"]),
  ])

  expect drafted(with_bo, text, decided) == "14 [?]"
  expect drafted(with_daniel(["14 Wattle St"]), text, decided) == "[?]"
}
