import random
import ./exposure
import ./fixtures { draft_of, person, reviewer_of }
import ./papers { Bundle, Document }
import ./register { Detail, Details }
import ./review { Reviewer }

// The numbers of some blank lines of a transcript, and those lines as they're printed.
fn blank_lines(edit rng: random.Rng) -> (List<Text>, Text) {
  width = rng.between(1, 3)
  var number = [1, 7, 28, 43, 97, 198][rng.below(6)]
  var numbers: List<Text> = [number.zero_pad(width)], text = number.zero_pad(width)
  for _ in 0..rng.between(3, 12) {
    gap = ["\n", "\n", "\n\n", " \r\n  ", "\t\n\u{a0}", "\u{c}", "\n\u{c}\n"][rng.below(7)]
    number = if gap.has('\u{c}') and rng.chance(0.5) { 1 } else { number + 1 }
    numbers.push(number.zero_pad(width))
    text.add("{gap}{number.zero_pad(width)}")
  }

  (numbers, text)
}

fn with_noel(details: Details, is_protected: Bool = true) -> Reviewer {
  reviewer_of([
    person("Daniel Kowalski", details: ["14 Wattle St"]),
    person("Noel Tran", details: details, protected: is_protected),
  ])
}

fn bundle_of(text: Str) -> Bundle {
  Bundle { title: text, documents: [Document { title: "Day 1", text }] }
}

table Setting | before: Str       | after: Str {
  alone       | ""                | ""
  in_evidence | "Yes.\n"          | " Go on."
  in_brackets | "Yes.\n("         | ")"
  in_name     | "I met Daniel\n"  | " Kowalski."
  in_detail   | "At 14 Wattle\n " | " St."
}

test "no detail that line numbers spell changes a mention, a draft or a list" (
  seed: u32,
  setting: Setting,
  is_protected: Bool,
) {
  var rng = random.new(seed)
  (numbers, lines) = blank_lines(edit rng)
  spelled = List.filled_by(20, _ => numbers.filter(_ => rng.chance(0.5)).join("/"))
  (then, now) = (with_noel([]), with_noel(spelled.filter_map(it => Detail.of(it)), is_protected))

  text = "{setting.before}{lines}{setting.after}"
  expect (text, now.findings(papers.bundle_title, text, []))
    == (text, then.findings(papers.bundle_title, text, []))

  released = draft_of(then, bundle_of(text)).export
  expect draft_of(now, bundle_of(text)).export == released
  expect exposure.find(now, bundle_of(text), [], released) == []
}

test "a detail is hidden and listed if it has anything more than line numbers" (seed: u32) {
  var rng = random.new(seed)
  (_, lines) = blank_lines(edit rng)
  for text in ["No\n{lines}", "{lines} B", "500\n{lines}", "{lines}\n500", "{lines}\n1"] {
    (now, original) = (with_noel([Detail(text.words().list().join(" "))]), bundle_of(text))
    expect (text, draft_of(now, original).export.bundle.title.replace("\u{a0}", "").trim())
      == (text, "[REDACTED]")
    expect exposure.find(now, original, [], draft_of(with_noel([]), original).export).size == 2
  }
}
