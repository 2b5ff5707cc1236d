// The releases that are listed for replacement and withheld, through the server's routes.
import json
import server/scenarios { TestClient }
import ./scenes {
  add_detail, approve, assign, assign_each, bundle_of, counsel, expect_served, expect_withheld,
  exported, first_queued, lines_on, officer, order, register, restart, submit, submit_json,
  try_order, with_server,
}

test "a release is withheld once it names a protected person, until it's replaced" with scenarios {
  with_server(() => {
    cass = counsel()
    path = submit(cass, ["Ann Lee wrote."])
    _ = approve(cass, path)
    _ = register(cass, "Bo Tran")
    expect exported(cass, path) == "Ann Lee wrote."

    _ = register(cass, "Ann Lee")
    expect cass.get("{path}/export").text_at("error") == "needs_replacement"
    expect approve(cass, path).int_at("release") == 2
    expect exported(cass, path) == "[W2] wrote."
  })
}

test "an order lists the released documents that name the person, until they're replaced"
    with scenarios {
  with_server(() => {
    (olive, cass) = (officer(), counsel())
    _ = register(olive, "Margaret Okafor")
    for name in ["Peter Okafor", "Bo Tran"] { _ = register(olive, name, protected: false) }
    path = submit(olive, ["Margaret Okafor wrote.", "No.\nMr Okafor rang.", "Bo Tran left."])
    _ = assign(cass, path, first_queued(cass, path), 2)
    _ = approve(cass, path)
    _ = submit(olive, ["Peter Okafor is in a bundle that wasn't released."])
    expect olive.get("/replacements").int_at("replacements.size") == 0

    for_peter = order(olive, [2]).text_at("replacements")
    _ = order(olive, [3])
    listed = olive.get(for_peter)
    expect listed.int_at("replacements.size") == 1
    expect "/bundles/{listed.text_at("replacements.0.bundle")}" == path
    expect listed.int_at("replacements.0.document") == 2
    expect listed.int_at("replacements.0.lines.0.line") == 2
    expect olive.get("/replacements").int_at("replacements.size") == 2

    _ = approve(cass, path)
    expect cass.get("{path}/export").text_at("documents.1.text") == "No.\n[W2] rang."
    expect olive.get("/replacements").int_at("replacements.size") == 0
    expect try_order(olive, [4]).text_at("error") == "unknown_person"
    expect olive.get("/orders").int_at("orders.size") == 2
  })
}

test "a new variant reaches back to earlier releases, and only counsel can take it away"
    with scenarios {
  with_server(() => {
    (olive, cass) = (officer(), counsel())
    _ = register(olive, "Margaret Okafor")
    path = submit(olive, ["I saw Peggy."])
    _ = approve(cass, path)
    expect olive.patch("/people/1", `{"add_variants":["Peggy"]}`).text_at("pseudonym") == "[W1]"
    expect olive.get("/replacements").int_at("replacements.size") == 1

    removal = `{"remove_variants":["Peggy"]}`
    expect olive.patch("/people/1", removal).status() == 403
    expect cass.patch("/people/1", removal).int_at("variants.size") == 0
    expect cass.patch("/people/1", removal).text_at("error") == "unknown_variant"
    expect exported(olive, path) == "I saw Peggy."

    fifty = List.filled_by(50, i => "Peg" + "g".repeat(i))
    expect olive.patch("/people/1", json.object().put("add_variants", fifty).finish()).status()
      == 200
    expect olive.patch("/people/1", `{"add_variants":["Meg"]}`).text_at("error")
      == "too_many_variants"
  })
}

const both_as_daniel = "[W1] was nine.\n[W1], his mother, rang."

// Daniel's mother is registered only after she's been released under his pseudonym.
fn release_and_register_irena(cass: TestClient) -> Text {
  _ = register(cass, "Daniel Kowalski")
  path = submit(cass, ["Daniel Kowalski was nine.\nMrs Kowalski, his mother, rang."])
  _ = approve(cass, path)
  if each(false, true) { restart() }

  expect_served(cass, path, 1, both_as_daniel)
  _ = register(cass, "Irena Kowalski", protected: false)
  path
}

test "an order lists its person under another's pseudonym, until there's a new release"
    with scenarios {
  with_server(() => {
    cass = counsel()
    path = release_and_register_irena(cass)
    for_irena = order(cass, [2]).text_at("replacements")
    expect lines_on(cass, for_irena) == ["1 text 1:2 [1, 2]"]
    expect_withheld(cass, path, "1 text 1:2 [1, 2]")
    expect lines_on(cass, order(cass, [1]).text_at("replacements")) == ["1 text 1:2 [1, 2]"]

    assign_each(cass, path, [1], 2)
    expect lines_on(cass, for_irena) == ["1 text 1:2 [1, 2]"]
    expect_withheld(cass, path, "1 text 1:2 [1, 2]")

    _ = approve(cass, path)
    expect lines_on(cass, for_irena).is_empty()
    expect_served(cass, path, 2, "[W1] was nine.\n[W2], his mother, rang.")
  })
}

test "a release is served again once counsel confirms the person shown" with scenarios {
  with_server(() => {
    cass = counsel()
    path = release_and_register_irena(cass)
    for_irena = order(cass, [2]).text_at("replacements")
    expect_withheld(cass, path, "1 text 1:2 [1, 2]")
    assign_each(cass, path, [1], 1)
    expect lines_on(cass, for_irena).is_empty()
    expect_served(cass, path, 1, both_as_daniel)
  })
}

test "an unprotected namesake lists nothing, until counsel assigns the mention to someone else"
    with scenarios {
  with_server(() => {
    cass = counsel()
    path = release_and_register_irena(cass)
    expect_served(cass, path, 1, both_as_daniel)
    assign_each(cass, path, [1], each(some(2), none))
    expect_withheld(cass, path, "1 text 1:2 [1]")
  })
}

test "an order lists a title that may have the wrong pseudonym" with scenarios {
  with_server(() => {
    cass = counsel()
    _ = register(cass, "Daniel Kowalski")
    bundle = bundle_of(["Nothing here."]).replace("Exhibit 1", "Letter from Mrs Kowalski")
    path = submit_json(cass, bundle)
    _ = approve(cass, path)
    _ = register(cass, "Irena Kowalski", protected: false)
    expect lines_on(cass, order(cass, [2]).text_at("replacements")) == ["0 title 1:1 [1, 2]"]
    expect_withheld(cass, path, "0 title 1:1 [1, 2]")
  })
}

test "a pseudonym is listed once its variant is removed, or becomes someone else's" with scenarios {
  with_server(() => {
    cass = counsel()
    _ = cass.post("/people", `{"name":"Daniel Kowalski","variants":["Bluey"],"protected":true}`)
    path = submit(cass, ["We saw Bluey there."])
    _ = approve(cass, path)
    expect_served(cass, path, 1, "We saw [W1] there.")
    _ = cass.patch("/people/1", `{"remove_variants":["Bluey"]}`)
    expect_withheld(cass, path, "1 text 1:1 [1]")
    _ = cass.post("/people", `{"name":"Noel Tran","variants":["Bluey"],"protected":true}`)
    expect_withheld(cass, path, "1 text 1:1 [1, 2]")
  })
}

test "a mention that counsel gave to someone else is withheld even if it's queued again"
    with scenarios {
  with_server(() => {
    cass = counsel()
    _ = cass.post("/people", `{"name":"Daniel Kowalski","variants":["Bluey"],"protected":true}`)
    path = submit(cass, ["We saw Bluey Kowalski there."])
    _ = approve(cass, path)
    assign_each(cass, path, [0], none)

    // The mention shrinks to "Kowalski", whose only candidate is Daniel.
    _ = cass.patch("/people/1", `{"remove_variants":["Bluey"]}`)
    expect_withheld(cass, path, "1 text 1:1 [1]")
    _ = assign(cass, path, first_queued(cass, path), 1)
    expect_served(cass, path, 1, "We saw [W1] there.")
  })
}

test "a new detail reaches back to an earlier release, though it has no letters" with scenarios {
  with_server(() => {
    (olive, cass, restarts) = (officer(), counsel(), each(false, true))
    _ = register(olive, "Daniel Kowalski")
    path = submit(olive, ["Daniel Kowalski was a ward.\u{c}His file was\nno. 84/1172."])
    _ = approve(cass, path)
    _ = add_detail(olive, 1, "84/1172")
    if restarts { restart() }
    expect_withheld(cass, path, "1 text 2:2 [1]")
    _ = approve(cass, path)
    if restarts { restart() }
    expect_served(cass, path, 2, "[W1] was a ward.\u{c}His file was\nno. [REDACTED].")
  })
}
