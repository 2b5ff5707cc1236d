import server/scenarios
import ./scenes { approve, bundle_of, counsel, quoting, submit_json, with_server }

test "a bundle with a pseudonym of its own is refused, unless it's said to quote ours"
    with scenarios {
  with_server(() => {
    (cass, text) = (counsel(), "Nothing here.\u{c}Nor here.\nThey called him [W12].")
    bundle = bundle_of(["Nothing at all.", text])
    refusal = cass.post("/bundles", bundle)
    expect refusal.status() == 400 and refusal.text_at("error") == "bad_request"
    expect refusal.text_at("message").contains("document 2, page 2, line 2")
    expect cass.post("/bundles", bundle_of([""]).replace("Exhibit 1", "Letter from [W1]")).status()
      == 400
    expect cass.get("/bundles").int_at("bundles.size") == 0

    path = submit_json(cass, quoting(bundle))
    _ = approve(cass, path)
    expect cass.get("{path}/export").text_at("documents.1.text") == text
    expect cass.post("/bundles", bundle_of(["London W1", "[Wife]"])).status() == 201
  })
}

test "a document's text has at most 2,000,000 bytes" with scenarios {
  (size, status) = each((2_000_000, 201), (2_000_001, 400))
  with_server(() => {
    expect counsel().post("/bundles", bundle_of(["a".repeat(size)])).status() == status
  })
}

table Piece | text: Str {
  opening   | "[W"
  bracket   | "["
  letter    | "W"
  zero      | "0"
  huge      | "99999999999999999999"
  ending    | "1]"
  closing   | "]"
  sign      | "-"
  accent    | "é"
  line      | "\n"
  page      | "\u{c}"
}

// The page and line of each "[W", digits and "]", by trying every stretch of every line.
fn places_of_labels(text: Str) -> List<Text> {
  var places = List<Text>()
  for page, sheet in text.split('\u{c}').list() {
    for line, row in sheet.split('\n').list() {
      for start in 0..row.size {
        for end in start + 4..row.size + 1 {
          it = row.bytes[start..end]
          if it.starts_with("[W")
              and it.ends_with("]")
              and it[2..it.size - 1].all(c => c.is_digit()) {
            places.push("page {page + 1}, line {line + 1}")
          }
        }
      }
    }
  }

  places
}

type Pieces = List<Piece> where 1 <= it.size <= 20

test "a bundle is refused just if a title or a text has a pseudonym, and the first is cited" (
  drawn: [Pieces; 5],
) with scenarios {
  texts = drawn.map(pieces => pieces.map(piece => piece.text).join(""))
  documents = [1, 3].map(at => Document { title: texts[at], text: texts[at + 1] })
  with_server(() => {
    cass = counsel()
    reply = cass.post("/bundles", json.encode(Bundle { title: texts[0], documents }))
    first = texts.find_where(text => not places_of_labels(text).is_empty())
    expect reply.status() == if first is none { 201 } else { 400 }
    expect cass.get("/bundles").int_at("bundles.size") == if first is none { 1 } else { 0 }
    if first is some(at) {
      expect reply.contains("document {(at + 1) / 2}, {places_of_labels(texts[at])[0]}.")
    }
  })
}
