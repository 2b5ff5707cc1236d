import server/scenarios
import ./scenes { approve, bundle_of, counsel, quoting, with_server }

test "a bundle with a pseudonym of its own is refused, unless it's said to quote ours"
    with scenarios {
  with_server(() => {
    (cass, text) = (counsel(), "Nothing here.\u{c}Nor here.\nThey called him [W12].")
    bundle = bundle_of(["Nothing at all.", text])
    refusal = cass.post("/bundles", bundle)
    expect refusal.status() == 400 and refusal.text_at("error") == "bad_request"
    expect refusal.text_at("message").contains("document 2, page 2, line 2")
    expect cass.post("/bundles", bundle_of([""]).replace("Exhibit 1", "Letter from [W1]")).status()
      == 400
    expect cass.get("/bundles").int_at("bundles.size") == 0

    path = "/bundles/{cass.post("/bundles", quoting(bundle)).text_at("id")}"
    _ = approve(cass, path)
    expect cass.get("{path}/export").text_at("documents.1.text") == text
    expect cass.post("/bundles", bundle_of(["London W1", "[Wife]"])).status() == 201
  })
}
