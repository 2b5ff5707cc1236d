// Counsel's decisions on the mentions in a bundle, through the server's routes.
import json
import server/scenarios
import ./scenes {
  approve, assign, assign_each, counsel, drafted, expect_withheld, first_queued, lines_on,
  mentions_on, officer, order, register, restart, submit, with_server,
}

test "counsel resolves a mention that could mean several people" with scenarios {
  with_server(() => {
    (olive, cass) = (officer(), counsel())
    _ = register(olive, "Margaret Okafor")
    _ = register(olive, "Peter Okafor", protected: false)
    path = submit(olive, ["M. Okafor wrote.\n\u{c}\nThen Dr Okafor rang."])
    waiting = olive.get("{path}/queue")
    expect waiting.int_at("total") == 1 and waiting.text_at("mentions.0.text") == "Dr Okafor"
    expect waiting.int_at("mentions.0.page") == 2 and waiting.int_at("mentions.0.line") == 2
    expect waiting.text_at("mentions.0.candidates.1.name") == "Peter Okafor"

    mention = waiting.text_at("mentions.0.id")
    expect assign(olive, path, mention, 1).status() == 403
    expect assign(cass, path, mention, 3).text_at("error") == "unknown_person"
    expect cass.post("{path}/decisions", "\{\"mentions\":[\"{mention}\"]}").status() == 400
    expect assign(cass, path, mention, 1).status() == 204
    expect olive.get("{path}/queue").int_at("total") == 0
    expect olive.get("{path}/mentions?skip=1").text_at("mentions.0.pseudonym") == "[W1]"

    // Counsel may think again.
    expect assign(cass, path, mention, none).status() == 204
    expect olive.get("{path}/mentions").text_at("mentions.1.status") == "kept"
  })
}

test "counsel can't rule out someone they weren't shown" with scenarios {
  with_server(() => {
    cass = counsel()
    _ = register(cass, "Margaret Okafor")
    path = submit(cass, ["I saw Margaret."])
    mention = first_queued(cass, path)
    _ = register(cass, "Margaret Tran")
    expect assign(cass, path, mention, none).text_at("error") == "unknown_mention"
  })
}

test "counsel's decision outlasts the variant that found its mention" with scenarios {
  with_server(() => {
    (cass, text) = (counsel(), "We saw Bluey there.\nBluey barked.")
    _ = cass.post("/people", `{"name":"Daniel Kowalski","variants":["Bluey"],"protected":true}`)
    path = submit(cass, [text])
    assign_each(cass, path, [0], 1)
    _ = approve(cass, path)
    _ = cass.patch("/people/1", `{"remove_variants":["Bluey"]}`)
    if each(false, true) { restart() }

    expect drafted(cass, path) == "We saw [W1] there.\nBluey barked."
    expect mentions_on(cass, "{path}/queue").is_empty()
    expect_withheld(cass, path, "1 text 1:2 [1]")
    expect mentions_on(cass, "{path}/mentions") == ["1 Bluey [1]"]

    assign_each(cass, path, [0], none)
    expect drafted(cass, path) == text
    expect lines_on(cass, "/replacements") == ["1 text 1:1 [1]", "1 text 1:2 [1]"]
  })
}

test "an order lists the words that counsel assigned, though their variants are gone"
    with scenarios {
  with_server(() => {
    cass = counsel()
    _ = register(cass, "Daniel Kowalski", protected: false)
    _ = cass.patch("/people/1", `{"add_variants":["Bluey","Snow Kowalski"]}`)
    path = submit(cass, ["We saw Bluey there.\nWe saw Snow Kowalski too."])
    assign_each(cass, path, [0, 1], 1)
    _ = approve(cass, path)
    _ = cass.patch("/people/1", `{"remove_variants":["Bluey","Snow Kowalski"]}`)
    expect lines_on(cass, order(cass, [1]).text_at("replacements"))
      == ["1 text 1:1 [1]", "1 text 1:2 [1]"]
    expect drafted(cass, path) == "We saw [W1] there.\nWe saw [W1] too."
    expect mentions_on(cass, "{path}/queue").is_empty()
  })
}

test "a plural or a possessive that counsel assigned keeps its ending without its variant"
    with scenarios {
  with_server(() => {
    cass = counsel()
    _ = register(cass, "Daniel Kowalski")
    _ = cass.patch("/people/1", `{"add_variants":["Bluey","Chips"]}`)
    path = submit(cass, ["the Blueys met Chips in Chips' car"])
    assign_each(cass, path, [0, 1, 2], 1)
    _ = cass.patch("/people/1", `{"remove_variants":["Bluey","Chips"]}`)
    expect drafted(cass, path) == "the [W1]s met [W1] in [W1]'s car"
  })
}

test "counsel may name someone who wasn't a candidate, and correct that by the same id"
    with scenarios {
  with_server(() => {
    cass = counsel()
    for name in ["Margaret Okafor", "Bo Tran"] { _ = register(cass, name) }
    path = submit(cass, ["I saw Margaret."])
    mention = first_queued(cass, path)
    _ = assign(cass, path, mention, 2)
    expect mentions_on(cass, "{path}/mentions") == ["1 Margaret [1, 2]"]
    expect drafted(cass, path) == "I saw [W2]."
    expect assign(cass, path, mention, 1).status() == 204
    expect drafted(cass, path) == "I saw [W1]."
  })
}

test "a family keeps its plural, though that also spells a surname and an initial" with scenarios {
  with_server(() => {
    cass = counsel()
    _ = register(cass, "Sean O'Brien")
    path = submit(cass, ["the O'Briens came, in the O'Briens' car"])
    assign_each(cass, path, [0, 1], 1)
    expect drafted(cass, path) == "the [W1]s came, in the [W1]s' car"
  })
}

test "a decision that has one unknown mention decides none" with scenarios {
  with_server(() => {
    cass = counsel()
    _ = register(cass, "Daniel Kowalski")
    path = submit(cass, ["Daniel left."])
    ids: List<Text> = [first_queued(cass, path), "x"]
    body = json.object().put("mentions", ids).put("person", 1).finish()
    reply = cass.post("{path}/decisions", body)
    expect reply.status() == 409 and reply.text_at("error") == "unknown_mention"
    expect mentions_on(cass, "{path}/queue") == ["1 Daniel [1]"]
  })
}
