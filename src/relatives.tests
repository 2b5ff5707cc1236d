// Surnames that may be a relative's or a stranger's, through the server's routes.
import server/scenarios
import ./scenes {
  approve, assign, assign_each, counsel, drafted, expect_served, first_queued, lines_on,
  mentions_on, order, register, submit, with_server,
}

const transcript = "12 Q. Who locked it?\n13 A. Okafor did.\n14 I wrote to Ms A. Okafor."

test "a transcript's answer is queued if its surname may be a protected person's" with scenarios {
  with_server(() => {
    cass = counsel()
    _ = register(cass, "Margaret Okafor")
    _ = register(cass, "Ann Okafor", protected: false)
    path = submit(cass, [transcript])
    expect mentions_on(cass, "{path}/queue") == ["2 A. Okafor [1, 2]"]
    mention = first_queued(cass, path)
    _ = assign(cass, path, mention, 2)
    expect drafted(cass, path) == transcript
    _ = assign(cass, path, mention, 1)
    expect drafted(cass, path) == "12 Q. Who locked it?\n13 [W1] did.\n14 I wrote to Ms A. Okafor."
  })
}

test "an order lists a transcript's answer that may have its person's surname" with scenarios {
  with_server(() => {
    cass = counsel()
    for name in ["Margaret Okafor", "Ann Okafor"] { _ = register(cass, name, protected: false) }
    path = submit(cass, [transcript])
    expect approve(cass, path).status() == 201
    expect lines_on(cass, order(cass, [1]).text_at("replacements")) == ["1 text 1:2 [1]"]
  })
}

test "an order lists a surname after a letter that may not be an initial" with scenarios {
  with_server(() => {
    cass = counsel()
    for given in ["Daniel", "Irena", "Ben"] { _ = register(cass, "{given} Kowalski", false) }
    text = "Tom ran and so did I. Kowalski stayed.\nB. Kowalski had the key.\nMrs I. Kowalski rang."
    path = submit(cass, [text])
    _ = approve(cass, path)
    expect_served(cass, path, 1, text)
    expect lines_on(cass, order(cass, [1]).text_at("replacements"))
      == ["1 text 1:1 [1]", "1 text 1:2 [1]"]

    assign_each(cass, path, [0], 2)
    assign_each(cass, path, [1], 3)
    expect_served(cass, path, 1, text)
  })
}

test "a name that's written surname first is queued if that may be a relative" with scenarios {
  with_server(() => {
    cass = counsel()
    for name in ["Margaret Okafor", "Peter Okafor"] { _ = register(cass, name) }
    path = submit(cass, ["I saw Okafor, Peter and John."])
    expect mentions_on(cass, "{path}/queue") == ["1 Okafor, Peter [1, 2]"]
  })
}

test "an answer or a reversed name isn't queued if nobody shares the surname" with scenarios {
  with_server(() => {
    cass = counsel()
    _ = register(cass, "Ann Lee")
    expect drafted(cass, submit(cass, ["A. Lee did."])) == "[W1] did."
    expect drafted(cass, submit(cass, ["Lee, Ann"])) == "[W1]"
  })
}

test "a surname is queued after a middle name that's a relative's given name" with scenarios {
  with_server(() => {
    cass = counsel()
    _ = register(cass, "Daniel Kowalski")
    _ = register(cass, "Peter Kowalski", protected: false)
    path = submit(cass, ["My full name is Daniel Peter Kowalski."])
    expect drafted(cass, path) == "My full name is [?] [?]."
    expect mentions_on(cass, "{path}/queue") == ["1 Daniel [1]", "1 Peter Kowalski [1, 2]"]
    assign_each(cass, path, [0, 1], 1)
    expect drafted(cass, path) == "My full name is [W1] [W1]."
    assign_each(cass, path, [1], 2)
    expect drafted(cass, path) == "My full name is [W1] Peter Kowalski."

    expect drafted(cass, submit(cass, ["It was Peter Daniel Kowalski."])) == "It was Peter [?]."
    apart = submit(cass, ["I told Daniel. Peter Kowalski left."])
    expect mentions_on(cass, "{apart}/queue") == ["1 Daniel [1]"]
  })
}

test "a title keeps a given name apart from the relative's name after it" with scenarios {
  with_server(() => {
    cass = counsel()
    _ = register(cass, "Daniel Kowalski")
    _ = register(cass, "Peter Kowalski", protected: false)
    path = submit(cass, ["I told Daniel Mr Peter Kowalski rang."])
    expect drafted(cass, path) == "I told [?] Mr Peter Kowalski rang."
  })
}

test "a surname alone is queued, though only one person has it" with scenarios {
  with_server(() => {
    cass = counsel()
    _ = register(cass, "Daniel Kowalski")
    for (text, line) in [
      ("KOWALSKI, Peter was convicted.", "1 KOWALSKI [1]"),
      ("Mrs A Kowalski was convicted.", "1 Kowalski [1]"),
      ("I was hit by Peter\n\u{c}Page 2\nKowalski in 1984.", "2 Kowalski [1]"),
      ("I took Kowalski's car.", "1 Kowalski [1]"),
    ] {
      expect mentions_on(cass, "{submit(cass, [text])}/queue") == [line]
    }

    path = submit(cass, ["I took Kowalski's car."])
    assign_each(cass, path, [0], 1)
    expect drafted(cass, path) == "I took [W1]'s car."
    expect drafted(cass, submit(cass, ["Mr Kowalski rang. D. Kowalski wrote. D.K. signed."]))
      == "[W1] rang. [W1] wrote. [W1] signed."

    _ = cass.patch("/people/1", `{"add_variants":["Kowalski"]}`)
    expect drafted(cass, submit(cass, ["I took Kowalski's car."])) == "I took [W1]'s car."
  })
}
