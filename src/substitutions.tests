import ./fixtures { draft_of, person, reviewer_of }
import ./papers { Bundle }

test "pseudonyms are read back, whatever brackets the original has" {
  noise = each("", "[", "]", "[W2]", "[?]", "[[W1", "é] [W9]s")
  text = "{noise} Margaret\n[7] Okafor {noise} (Jones’ {noise} (Margaret) {noise} [Maggie]{noise}"
  reviewer = reviewer_of([person("Margaret Okafor", ["Maggie"]), person("Bo Jones", ["Jones"])])
  export = draft_of(reviewer, Bundle { title: text, documents: [] }).export
  found = read_back(text, export.bundle.title, export.hidden[papers.bundle_title])
  expect found.map(it => "{it.person} {text[it.span.start..it.span.end]}")
    == ["1 Margaret\n[7] Okafor", "2 Jones’", "1 Maggie"]
}
