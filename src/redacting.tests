// Hiding details, and keeping the line numbers among them, through the server's routes.
import server/scenarios { TestClient }
import ./scenes {
  add_detail, approve, assign_each, bundle_of, counsel, drafted, expect_served, expect_withheld,
  lines_on, mentions_on, officer, order, register, register_with, remove_detail, restart, submit,
  submit_json, with_server,
}

fn register_daniel_with_details(cass: TestClient) {
  details: List<Text> = ["14 Wattle St", "0412 345 678", "03 5331 0000", "3/5/71"]
  expect register_with(cass, "Daniel Kowalski", details).status() == 201
}

test "a protected person's details are hidden in titles and text, however they're punctuated"
    with scenarios {
  with_server(() => {
    cass = counsel()
    register_daniel_with_details(cass)
    others = "Not 114 Wattle St, 14 Wattle Street or [REDACTED]."
    bundle = bundle_of(["I lived at 14 WATTLE ST. Ring 0412345678 or (03) 5331-0000.\n{others}"])
      .replace("Statement", "D Kowalski, born 3.5.71")
    path = submit_json(cass, bundle)
    expect approve(cass, path).status() == 201
    expect_served(cass, path, 1, "I lived at [REDACTED]. Ring [REDACTED] or [REDACTED].\n{others}")
    expect cass.get("{path}/export").text_at("documents.0.title") == "[W1], born [REDACTED]"

    all = cass.get("{path}/mentions")
    expect all.int_at("total") == 5 and all.text_at("mentions.0.kind") == "name"
    for at in 1..5 {
      expect all.text_at("mentions.{at}.kind") == "detail"
      expect all.text_at("mentions.{at}.status") == "replaced"
      expect not all.json_at("mentions.{at}").contains("pseudonym")
    }
  })
}

test "a detail that's broken across lines leaves their breaks and printed numbers" with scenarios {
  with_server(() => {
    cass = counsel()
    register_daniel_with_details(cass)
    path = submit(cass, [
      "11 I lived at 14 Wattle\n12 St and rang 0412 345\n678 or 0412\n\u{c}1 345 678 daily.",
    ])
    _ = approve(cass, path)
    expect_served(
      cass,
      path,
      1,
      "11 I lived at \n12 [REDACTED] and rang \n[REDACTED] or \n\u{c}1 [REDACTED] daily.",
    )
  })
}

test "a detail that an unprotected person shares is queued, until they're protected too"
    with scenarios {
  with_server(() => {
    (cass, text) = (counsel(), "We went to 14 Wattle St.\nShe sold 14 Wattle St.")
    _ = register_with(cass, "Daniel Kowalski", ["14 Wattle St"])
    _ = register_with(cass, "Irena Kowalski", ["14 Wattle St"], protected: false)
    path = submit(cass, [text])
    expect mentions_on(cass, "{path}/queue") == ["1 14 Wattle St [1, 2]", "2 14 Wattle St [1, 2]"]
    expect drafted(cass, path) == "We went to [?].\nShe sold [?]."
    assign_each(cass, path, [0], 1)
    assign_each(cass, path, [1], 2)
    _ = approve(cass, path)
    expect_served(cass, path, 1, "We went to [REDACTED].\nShe sold 14 Wattle St.")

    expect lines_on(cass, order(cass, [2]).text_at("replacements")) == ["1 text 1:2 [2]"]
    expect_withheld(cass, path, "1 text 1:2 [2]")
    expect drafted(cass, submit(cass, [text])) == "We went to [REDACTED].\nShe sold [REDACTED]."
  })
}

test "a detail takes in a name that it overlaps, unless the name is longer" with scenarios {
  with_server(() => {
    cass = counsel()
    _ = register_with(cass, "Daniel Kowalski", ["dkowalski77@example.org", "Young"])
    _ = register(cass, "Noel Young")
    _ = register(cass, "Peter Young", protected: false)
    path = submit(cass, [
      "Write to dkowalski77@example.org today.\nWe met Noel Young there.\nWe met Peter Young there.",
    ])
    expect drafted(cass, path)
      == "Write to [REDACTED] today.\nWe met [W2] there.\nWe met [?] there."
    expect mentions_on(cass, "{path}/queue") == ["3 Peter Young [1, 3]"]
    expect cass.get("{path}/queue").text_at("mentions.0.kind") == "name"
  })
}

test "details that overlap are one mention, which an order lists where it starts" with scenarios {
  with_server(() => {
    (cass, text) = (counsel(), "He lived at 14 Wattle St,\nBallarat then.")
    _ = register_with(
      cass,
      "Daniel Kowalski",
      ["14 Wattle St", "Wattle St, Ballarat"],
      protected: false,
    )
    path = submit(cass, [text])
    expect mentions_on(cass, "{path}/mentions") == ["1 14 Wattle St,\nBallarat [1]"]
    _ = approve(cass, path)
    expect_served(cass, path, 1, text)
    expect lines_on(cass, order(cass, [1]).text_at("replacements")) == ["1 text 1:1 [1]"]
    expect drafted(cass, path) == "He lived at \n[REDACTED] then."
  })
}

test "an assigned detail outlasts its removal, and a released [REDACTED] isn't listed"
    with scenarios {
  with_server(() => {
    (cass, hidden) = (counsel(), "File [REDACTED].\nInvoice [REDACTED].")
    _ = register_with(cass, "Daniel Kowalski", ["84/1172"])
    path = submit(cass, ["File 84/1172.\nInvoice 84-1172."])
    expect drafted(cass, path) == hidden
    assign_each(cass, path, [0], 1)
    _ = approve(cass, path)
    _ = remove_detail(cass, 1, "84/1172")
    if each(false, true) { restart() }
    expect drafted(cass, path) == "File [REDACTED].\nInvoice 84-1172."
    expect mentions_on(cass, "{path}/queue").is_empty()
    expect_served(cass, path, 1, hidden)
  })
}

// The end of a day's transcript, whose last lines are numbered but blank.
const adjourned = "42 HEARING ADJOURNED\n43\n44\n45\n46\n47"

test "line numbers that only count up aren't a birth date" with scenarios {
  (date, text): (Text, Text) = each(
    ("4/3/46", adjourned),
    ("4/3/46", adjourned.replace("\n", " \r\n  ")),
    ("3/5/71", "2 Yes.\n3\n4\n5\n6\n7\n\u{c}1 Go on."),
  )

  with_server(() => {
    cass = counsel()
    _ = register_with(cass, "Daniel Kowalski", [date])
    path = submit(cass, [text])
    expect mentions_on(cass, "{path}/mentions") == []
    _ = approve(cass, path)
    expect_served(cass, path, 1, text)
  })
}

test "a birth date lists no release for its line numbers" with scenarios {
  with_server(() => {
    (olive, cass) = (officer(), counsel())
    _ = register(olive, "Daniel Kowalski", protected: false)
    path = submit(olive, [adjourned])
    _ = approve(cass, path)
    expect add_detail(olive, 1, "4/3/46").status() == 200
    expect lines_on(olive, order(olive, [1]).text_at("replacements")) == []
    expect_served(olive, path, 1, adjourned)
  })
}

test "a detail is hidden across lines if it's more than line numbers that count up" with scenarios {
  with_server(() => {
    cass = counsel()
    _ = register_with(cass, "Daniel Kowalski", ["4/3/46", "0412 345 678", "84/85"])
    expect drafted(cass, submit(cass, ["Phone\n0412\n345\n678"])) == "Phone\n\n\n[REDACTED]"
    expect drafted(cass, submit(cass, ["Born\n4346\nin Perth"])) == "Born\n[REDACTED]\nin Perth"
    expect drafted(cass, submit(cass, ["File\n84/\n85"])) == "File\n\n[REDACTED]"
    expect drafted(cass, submit(cass, ["File:84\n85"])) == "File:\n[REDACTED]"
    expect drafted(cass, submit(cass, ["10 Born 4/3/\n11\n12\n13 46 in Perth.\u{c}{adjourned}"]))
      == "10 Born \n11\n12\n13 [REDACTED] in Perth.\u{c}{adjourned}"
  })
}

test "line numbers inside a detail or a name stay, and add no candidate to it" with scenarios {
  (text, hidden) = each(
    ("42 At 14 Wattle\n43\n44\n45\n46 St.", "42 At \n43\n44\n45\n46 [REDACTED]."),
    ("42 I met Daniel\n43\n44\n45\n46 Kowalski.", "42 I met \n43\n44\n45\n46 [W1]."),
  )

  with_server(() => {
    cass = counsel()
    _ = register_with(cass, "Daniel Kowalski", ["14 Wattle St"])
    _ = register_with(cass, "Noel Tran", ["4/3/46"], protected: false)
    path = submit(cass, [text])
    expect drafted(cass, path) == hidden
    expect mentions_on(cass, "{path}/queue") == []
    expect mentions_on(cass, "{path}/mentions") is [only] and only.ends_with(" [1]")
  })
}

test "names and details are found across line numbers in the right margin" with scenarios {
  with_server(() => {
    cass = counsel()
    _ = register_with(cass, "Daniel Kowalski", ["0412 345 678", "4/3/46"])
    path = submit(cass, ["I met Daniel Kowal- 10\nski. Ring 0412 345\t11\n678."])
    expect drafted(cass, path) == "I met  10\n[W1]. Ring \t11\n[REDACTED]."
    _ = approve(cass, path)
    restart()
    expect_served(cass, path, 1, "I met  10\n[W1]. Ring \t11\n[REDACTED].")

    blank_lines = submit(cass, ["He left.   43\n   44\n   45\n   46"])
    expect mentions_on(cass, "{blank_lines}/mentions") == []
  })
}

test "lines with the same number in both margins aren't a run, and a run isn't a detail"
    with scenarios {
  with_server(() => {
    (cass, blank_lines) = (counsel(), "43 43\n44 44\n45 45\n46 46")
    _ = register_with(cass, "Daniel Kowalski", ["4/3/46", "12/14"])
    path = submit(cass, [blank_lines])
    expect drafted(cass, path) == "\n44 44\n45 45\n[REDACTED] 46"
    assign_each(cass, path, [0], none)
    expect drafted(cass, path) == blank_lines

    unit = submit(cass, ["Unit 12\n13 14"])
    expect mentions_on(cass, "{unit}/mentions") == []
  })
}
