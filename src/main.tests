// These tests run the real server on a simulated network, disk and clock. Everyone in them is
// invented.
import json
import tasks
import server/access_test { Customer }
import server/request_search
import server/scenarios { Reply, TestClient, anonymous, as_user }
import ./scenes {
  add_detail, approval, approve, assign, assign_each, bundle_of, counsel, drafted, expect_served,
  expect_withheld, exported, first_queued, hire, lines_on, log_in, mentions_on, new_account,
  officer, order, register, register_with, remove_detail, restart, submit, submit_json, try_order,
  with_server,
}

test "nobody is registered twice, even after a crash" with scenarios {
  with_server(() => {
    olive = officer()
    expect register(olive, "Margaret Okafor").text_at("pseudonym") == "[W1]"
    restart()
    expect register(olive, "margaret  okáfor").text_at("error") == "already_registered"
    namesake =
      olive.post("/people", `{"name":"Margaret Okafor","note":"the aunt","protected":true}`)
    expect namesake.text_at("pseudonym") == "[W2]"
  })
}

test "nobody gets a second pseudonym by a title, or by their surname coming first" with scenarios {
  with_server(() => {
    olive = officer()
    expect register(olive, "Margaret Okafor").status() == 201
    expect register(olive, each("Okafor, Margaret", "Dr Margaret Okafor")).status() == 409
  })
}

test "two officers who register one name in any two styles make one person" with scenarios {
  styles: List<Text> = ["Ann Lee", "LEE, Ann", "Mrs Ann Lee", "Lee, Rev. Dr Ann"]
  with_server(() => {
    both = [officer(), counsel()]
    for i, first in styles {
      for j, second in styles {
        names = [first, second].map(it => it.replace("Ann", "A{"n".repeat(i * styles.size + j)}a"))
        statuses = tasks.map_index(2, at => register(both[at], names[at]).status())
        expect statuses.sorted() == [201, 409]
      }
    }

    // These are all different people.
    for name in ["Ann Lee", "Lee Ann", "Ann Jo Lee", "Mr Lee", "Mrs Lee"] {
      expect register(both[0], name).status() == 201
    }

    expect both[0].post("/people", `{"name":"Lee, Ann","note":"aunt","protected":true}`).status()
      == 201
  })
}

test "people who are registered at the same time get different pseudonyms" with scenarios {
  with_server(() => {
    olive = officer()
    names = ["Ann Lee", "Bo Tran", "Ann Lee"]
    replies = simulate(only: [], () => tasks.map_index(3, i => register(olive, names[i])))
    pseudonyms = replies.filter(r => r.status() == 201).map(r => r.text_at("pseudonym"))
    expect pseudonyms.sorted() == ["[W1]", "[W2]"]
  })
}

test "a person needs a name that can be searched for, and a choice about protection"
    with scenarios {
  with_server(() => {
    olive = officer()
    for name in ["", "M.", "--", "Witness 12", "Ann\nLee"] {
      expect register(olive, name).status() == 400
    }

    expect olive.post("/people", `{"name":"Ann Lee"}`).status() == 400
  })
}

test "only an admin manages accounts, and an admin can't use the register" with scenarios {
  with_server(() => {
    for client in [officer(), counsel()] {
      expect client.post("/staff", new_account("eve", "counsel")).status() == 403
      expect register(client, "{client.name} Lee").status() == 201
    }

    expect register(log_in("ada"), "Bo Tran").status() == 403
    expect register(anonymous(), "Bo Tran").status() == 401
  })
}

test "someone who has left is shut out at once" with scenarios {
  with_server(() => {
    ada = log_in("ada")
    id = ada.post("/staff", new_account("olive", "officer")).text_at("id")
    olive = log_in("olive")
    expect ada.delete("/staff/{id}").status() == 204
    expect register(olive, "Ann Lee").status() == 401
  })
}

test "a new password ends the old sessions" with scenarios {
  with_server(() => {
    olive = officer()
    reply =
      olive.post("/password", `{"old_password":"olive password","new_password":"a better one"}`)

    expect register(olive, "Ann Lee").status() == 401
    expect register(as_user("olive").with_login(reply), "Ann Lee").status() == 201
  })
}

test "people and bundles are read back, a page at a time" with scenarios {
  with_server(() => {
    olive = officer()
    for name in ["Ann Lee", "Bo Tran"] { _ = register(olive, name) }
    first = olive.get("/people?limit=1")
    expect first.text_at("people.0.name") == "Ann Lee"
    expect olive.get("/people?from={first.text_at("next")}").text_at("people.0.name") == "Bo Tran"
    expect olive.get("/people/2").text_at("pseudonym") == "[W2]"

    path = submit(olive, ["One\r\n\u{c}Two", ""])
    expect olive.get(path).body == bundle_of(["One\r\n\u{c}Two", ""])
    expect olive.get("/bundles").int_at("bundles.0.documents") == 2
    expect olive.get(each("/people/3", "/people/0", "/bundles/x")).status() == 404
    expect olive.post("/bundles", bundle_of([])).status() == 400
  })
}

test "counsel resolves a mention that could mean several people" with scenarios {
  with_server(() => {
    (olive, cass) = (officer(), counsel())
    _ = register(olive, "Margaret Okafor")
    _ = register(olive, "Peter Okafor", protected: false)
    path = submit(olive, ["M. Okafor wrote.\n\u{c}\nThen Dr Okafor rang."])
    waiting = olive.get("{path}/queue")
    expect waiting.int_at("total") == 1 and waiting.text_at("mentions.0.text") == "Dr Okafor"
    expect waiting.int_at("mentions.0.page") == 2 and waiting.int_at("mentions.0.line") == 2
    expect waiting.text_at("mentions.0.candidates.1.name") == "Peter Okafor"

    mention = waiting.text_at("mentions.0.id")
    expect assign(olive, path, mention, 1).status() == 403
    expect assign(cass, path, mention, 3).text_at("error") == "unknown_person"
    expect cass.post("{path}/decisions", "\{\"mentions\":[\"{mention}\"]}").status() == 400
    expect assign(cass, path, mention, 1).status() == 204
    expect olive.get("{path}/queue").int_at("total") == 0
    expect olive.get("{path}/mentions?skip=1").text_at("mentions.0.pseudonym") == "[W1]"

    // Counsel may think again.
    expect assign(cass, path, mention, none).status() == 204
    expect olive.get("{path}/mentions").text_at("mentions.1.status") == "kept"
  })
}

test "counsel can't rule out someone they weren't shown" with scenarios {
  with_server(() => {
    cass = counsel()
    _ = register(cass, "Margaret Okafor")
    path = submit(cass, ["I saw Margaret."])
    mention = first_queued(cass, path)
    _ = register(cass, "Margaret Tran")
    expect assign(cass, path, mention, none).text_at("error") == "unknown_mention"
  })
}

test "an export waits for counsel to resolve the queue and approve it" with scenarios {
  with_server(() => {
    (olive, cass) = (officer(), counsel())
    for name in ["Margaret Okafor", "Peter Okafor"] { _ = register(olive, name) }
    path = submit(olive, ["Margaret\nOkafor's letter named Okafor."])
    expect approve(cass, path).text_at("error") == "unresolved"
    _ = assign(cass, path, first_queued(cass, path), 2)
    expect approve(olive, path).status() == 403
    expect olive.get("{path}/export").text_at("error") == "not_approved"

    expect approve(cass, path).int_at("release") == 1
    expect exported(olive, path) == "\n[W1]'s letter named [W2]."
    expect approve(cass, path).text_at("error") == "already_released"
    expect olive.get("{path}/releases").int_at("releases.size") == 1

    // The pseudonyms are the same in the next bundle.
    second = submit(olive, ["Mr P. Okafor and Ms M. Okafor"])
    _ = approve(cass, second)
    expect exported(olive, second) == "[W2] and [W1]"
  })
}

test "a draft that has changed since counsel read it isn't released" with scenarios {
  with_server(() => {
    cass = counsel()
    path = submit(cass, ["Ann Lee wrote."])
    stale = approval(cass, path)
    _ = register(cass, "Ann Lee")
    expect cass.post("{path}/releases", stale).text_at("error") == "draft_changed"
  })
}

test "two counsel who approve at once make one release" with scenarios {
  with_server(() => {
    both = [counsel(), hire("carl", "counsel")]
    path = submit(both[0], ["Nothing to hide."])
    body = approval(both[0], path)
    statuses = simulate(
      only: [],
      () => tasks.map_index(2, i => both[i].post("{path}/releases", body).status()),
    )
    expect statuses.sorted() == [201, 409]
  })
}

test "a release is withheld once it names a protected person, until it's replaced" with scenarios {
  with_server(() => {
    cass = counsel()
    path = submit(cass, ["Ann Lee wrote."])
    _ = approve(cass, path)
    _ = register(cass, "Bo Tran")
    expect exported(cass, path) == "Ann Lee wrote."

    _ = register(cass, "Ann Lee")
    expect cass.get("{path}/export").text_at("error") == "needs_replacement"
    expect approve(cass, path).int_at("release") == 2
    expect exported(cass, path) == "[W2] wrote."
  })
}

test "an order lists the released documents that name the person, until they're replaced"
    with scenarios {
  with_server(() => {
    (olive, cass) = (officer(), counsel())
    _ = register(olive, "Margaret Okafor")
    for name in ["Peter Okafor", "Bo Tran"] { _ = register(olive, name, protected: false) }
    path = submit(olive, ["Margaret Okafor wrote.", "No.\nMr Okafor rang.", "Bo Tran left."])
    _ = assign(cass, path, first_queued(cass, path), 2)
    _ = approve(cass, path)
    _ = submit(olive, ["Peter Okafor is in a bundle that wasn't released."])
    expect olive.get("/replacements").int_at("replacements.size") == 0

    for_peter = order(olive, [2]).text_at("replacements")
    _ = order(olive, [3])
    listed = olive.get(for_peter)
    expect listed.int_at("replacements.size") == 1
    expect "/bundles/{listed.text_at("replacements.0.bundle")}" == path
    expect listed.int_at("replacements.0.document") == 2
    expect listed.int_at("replacements.0.lines.0.line") == 2
    expect olive.get("/replacements").int_at("replacements.size") == 2

    _ = approve(cass, path)
    expect cass.get("{path}/export").text_at("documents.1.text") == "No.\n[W2] rang."
    expect olive.get("/replacements").int_at("replacements.size") == 0
    expect try_order(olive, [4]).text_at("error") == "unknown_person"
    expect olive.get("/orders").int_at("orders.size") == 2
  })
}

test "a release that races with an order is either refused or on the order's list" with scenarios {
  with_server(() => {
    (olive, cass) = (officer(), counsel())
    _ = register(olive, "Ann Lee", protected: false)
    path = submit(olive, ["Ann Lee wrote."])
    body = approval(cass, path)
    replies = simulate(only: [], () => tasks.map_index(2, i => {
      if i == 0 { return cass.post("{path}/releases", body) }
      olive.get(order(olive, [1]).text_at("replacements"))
    }))

    expect replies[0].status() is 201 | 409
    expect (replies[0].status() == 201) == (replies[1].int_at("replacements.size") == 1)
    expect cass.get("{path}/export").status() == 409
  })
}

test "a draft isn't released once other counsel's decision has changed it" with scenarios {
  with_server(() => {
    (cass, carl) = (counsel(), hire("carl", "counsel"))
    for name in ["Margaret Okafor", "Peter Okafor"] { _ = register(cass, name) }
    path = submit(cass, ["Dr Okafor wrote."])
    mention = first_queued(cass, path)
    _ = assign(cass, path, mention, 1)
    body = approval(cass, path)
    replies = simulate(only: [], () => tasks.map_index(2, i => {
      if i == 0 { return cass.post("{path}/releases", body) }
      expect assign(carl, path, mention, 2).status() == 204
      carl.get("{path}/releases")
    }))

    expect replies[0].status() is 201 | 409
    expect (replies[0].status() == 201) == (replies[1].int_at("releases.size") == 1)
    expect cass.get("{path}/export").status() == 409
  })
}

test "a new variant reaches back to earlier releases, and only counsel can take it away"
    with scenarios {
  with_server(() => {
    (olive, cass) = (officer(), counsel())
    _ = register(olive, "Margaret Okafor")
    path = submit(olive, ["I saw Peggy."])
    _ = approve(cass, path)
    expect olive.patch("/people/1", `{"add_variants":["Peggy"]}`).text_at("pseudonym") == "[W1]"
    expect olive.get("/replacements").int_at("replacements.size") == 1

    removal = `{"remove_variants":["Peggy"]}`
    expect olive.patch("/people/1", removal).status() == 403
    expect cass.patch("/people/1", removal).int_at("variants.size") == 0
    expect cass.patch("/people/1", removal).text_at("error") == "unknown_variant"
    expect exported(olive, path) == "I saw Peggy."

    fifty = List.filled_by(50, i => "Peg" + "g".repeat(i))
    expect olive.patch("/people/1", json.object().put("add_variants", fifty).finish()).status()
      == 200
    expect olive.patch("/people/1", `{"add_variants":["Meg"]}`).text_at("error")
      == "too_many_variants"
  })
}

const both_as_daniel = "[W1] was nine.\n[W1], his mother, rang."

// Daniel's mother is registered only after she's been released under his pseudonym.
fn release_and_register_irena(cass: TestClient) -> Text {
  _ = register(cass, "Daniel Kowalski")
  path = submit(cass, ["Daniel Kowalski was nine.\nMrs Kowalski, his mother, rang."])
  _ = approve(cass, path)
  if each(false, true) { restart() }

  expect_served(cass, path, 1, both_as_daniel)
  _ = register(cass, "Irena Kowalski", protected: false)
  path
}

test "an order lists its person under another's pseudonym, until there's a new release"
    with scenarios {
  with_server(() => {
    cass = counsel()
    path = release_and_register_irena(cass)
    for_irena = order(cass, [2]).text_at("replacements")
    expect lines_on(cass, for_irena) == ["1 text 1:2 [1, 2]"]
    expect_withheld(cass, path, "1 text 1:2 [1, 2]")
    expect lines_on(cass, order(cass, [1]).text_at("replacements")) == ["1 text 1:2 [1, 2]"]

    assign_each(cass, path, [1], 2)
    expect lines_on(cass, for_irena) == ["1 text 1:2 [1, 2]"]
    expect_withheld(cass, path, "1 text 1:2 [1, 2]")

    _ = approve(cass, path)
    expect lines_on(cass, for_irena).is_empty()
    expect_served(cass, path, 2, "[W1] was nine.\n[W2], his mother, rang.")
  })
}

test "a release is served again once counsel confirms the person shown" with scenarios {
  with_server(() => {
    cass = counsel()
    path = release_and_register_irena(cass)
    for_irena = order(cass, [2]).text_at("replacements")
    expect_withheld(cass, path, "1 text 1:2 [1, 2]")
    assign_each(cass, path, [1], 1)
    expect lines_on(cass, for_irena).is_empty()
    expect_served(cass, path, 1, both_as_daniel)
  })
}

test "an unprotected namesake lists nothing, until counsel assigns the mention to someone else"
    with scenarios {
  with_server(() => {
    cass = counsel()
    path = release_and_register_irena(cass)
    expect_served(cass, path, 1, both_as_daniel)
    assign_each(cass, path, [1], each(some(2), none))
    expect_withheld(cass, path, "1 text 1:2 [1]")
  })
}

test "an order lists a title that may have the wrong pseudonym" with scenarios {
  with_server(() => {
    cass = counsel()
    _ = register(cass, "Daniel Kowalski")
    bundle = bundle_of(["Nothing here."]).replace("Exhibit 1", "Letter from Mrs Kowalski")
    path = submit_json(cass, bundle)
    _ = approve(cass, path)
    _ = register(cass, "Irena Kowalski", protected: false)
    expect lines_on(cass, order(cass, [2]).text_at("replacements")) == ["0 title 1:1 [1, 2]"]
    expect_withheld(cass, path, "0 title 1:1 [1, 2]")
  })
}

test "a pseudonym is listed once its variant is removed, or becomes someone else's" with scenarios {
  with_server(() => {
    cass = counsel()
    _ = cass.post("/people", `{"name":"Daniel Kowalski","variants":["Bluey"],"protected":true}`)
    path = submit(cass, ["We saw Bluey there."])
    _ = approve(cass, path)
    expect_served(cass, path, 1, "We saw [W1] there.")
    _ = cass.patch("/people/1", `{"remove_variants":["Bluey"]}`)
    expect_withheld(cass, path, "1 text 1:1 [1]")
    _ = cass.post("/people", `{"name":"Noel Tran","variants":["Bluey"],"protected":true}`)
    expect_withheld(cass, path, "1 text 1:1 [1, 2]")
  })
}

test "a mention that counsel gave to someone else is withheld even if it's queued again"
    with scenarios {
  with_server(() => {
    cass = counsel()
    _ = cass.post("/people", `{"name":"Daniel Kowalski","variants":["Bluey"],"protected":true}`)
    path = submit(cass, ["We saw Bluey Kowalski there."])
    _ = approve(cass, path)
    assign_each(cass, path, [0], none)

    // The mention shrinks to "Kowalski", whose only candidate is Daniel.
    _ = cass.patch("/people/1", `{"remove_variants":["Bluey"]}`)
    expect_withheld(cass, path, "1 text 1:1 [1]")
    _ = assign(cass, path, first_queued(cass, path), 1)
    expect_served(cass, path, 1, "We saw [W1] there.")
  })
}

const transcript = "12 Q. Who locked it?\n13 A. Okafor did.\n14 I wrote to Ms A. Okafor."

test "a transcript's answer is queued if its surname may be a protected person's" with scenarios {
  with_server(() => {
    cass = counsel()
    _ = register(cass, "Margaret Okafor")
    _ = register(cass, "Ann Okafor", protected: false)
    path = submit(cass, [transcript])
    expect mentions_on(cass, "{path}/queue") == ["2 A. Okafor [1, 2]"]
    mention = first_queued(cass, path)
    _ = assign(cass, path, mention, 2)
    expect drafted(cass, path) == transcript
    _ = assign(cass, path, mention, 1)
    expect drafted(cass, path) == "12 Q. Who locked it?\n13 [W1] did.\n14 I wrote to Ms A. Okafor."
  })
}

test "an order lists a transcript's answer that may have its person's surname" with scenarios {
  with_server(() => {
    cass = counsel()
    for name in ["Margaret Okafor", "Ann Okafor"] { _ = register(cass, name, protected: false) }
    path = submit(cass, [transcript])
    expect approve(cass, path).status() == 201
    expect lines_on(cass, order(cass, [1]).text_at("replacements")) == ["1 text 1:2 [1]"]
  })
}

test "an order lists a surname after a letter that may not be an initial" with scenarios {
  with_server(() => {
    cass = counsel()
    for given in ["Daniel", "Irena", "Ben"] { _ = register(cass, "{given} Kowalski", false) }
    text = "Tom ran and so did I. Kowalski stayed.\nB. Kowalski had the key.\nMrs I. Kowalski rang."
    path = submit(cass, [text])
    _ = approve(cass, path)
    expect_served(cass, path, 1, text)
    expect lines_on(cass, order(cass, [1]).text_at("replacements"))
      == ["1 text 1:1 [1]", "1 text 1:2 [1]"]

    assign_each(cass, path, [0], 2)
    assign_each(cass, path, [1], 3)
    expect_served(cass, path, 1, text)
  })
}

test "a name that's written surname first is queued if that may be a relative" with scenarios {
  with_server(() => {
    cass = counsel()
    for name in ["Margaret Okafor", "Peter Okafor"] { _ = register(cass, name) }
    path = submit(cass, ["I saw Okafor, Peter and John."])
    expect mentions_on(cass, "{path}/queue") == ["1 Okafor, Peter [1, 2]"]
  })
}

test "an answer or a reversed name isn't queued if nobody shares the surname" with scenarios {
  with_server(() => {
    cass = counsel()
    _ = register(cass, "Ann Lee")
    expect drafted(cass, submit(cass, ["A. Lee did."])) == "[W1] did."
    expect drafted(cass, submit(cass, ["Lee, Ann"])) == "[W1]"
  })
}

test "a surname is queued after a middle name that's a relative's given name" with scenarios {
  with_server(() => {
    cass = counsel()
    _ = register(cass, "Daniel Kowalski")
    _ = register(cass, "Peter Kowalski", protected: false)
    path = submit(cass, ["My full name is Daniel Peter Kowalski."])
    expect drafted(cass, path) == "My full name is [?] [?]."
    expect mentions_on(cass, "{path}/queue") == ["1 Daniel [1]", "1 Peter Kowalski [1, 2]"]
    assign_each(cass, path, [0, 1], 1)
    expect drafted(cass, path) == "My full name is [W1] [W1]."
    assign_each(cass, path, [1], 2)
    expect drafted(cass, path) == "My full name is [W1] Peter Kowalski."

    expect drafted(cass, submit(cass, ["It was Peter Daniel Kowalski."])) == "It was Peter [?]."
    apart = submit(cass, ["I told Daniel. Peter Kowalski left."])
    expect mentions_on(cass, "{apart}/queue") == ["1 Daniel [1]"]
  })
}

test "a surname alone is queued, though only one person has it" with scenarios {
  with_server(() => {
    cass = counsel()
    _ = register(cass, "Daniel Kowalski")
    for (text, line) in [
      ("KOWALSKI, Peter was convicted.", "1 KOWALSKI [1]"),
      ("Mrs A Kowalski was convicted.", "1 Kowalski [1]"),
      ("I was hit by Peter\n\u{c}Page 2\nKowalski in 1984.", "2 Kowalski [1]"),
      ("I took Kowalski's car.", "1 Kowalski [1]"),
    ] {
      expect mentions_on(cass, "{submit(cass, [text])}/queue") == [line]
    }

    path = submit(cass, ["I took Kowalski's car."])
    assign_each(cass, path, [0], 1)
    expect drafted(cass, path) == "I took [W1]'s car."
    expect drafted(cass, submit(cass, ["Mr Kowalski rang. D. Kowalski wrote. D.K. signed."]))
      == "[W1] rang. [W1] wrote. [W1] signed."

    _ = cass.patch("/people/1", `{"add_variants":["Kowalski"]}`)
    expect drafted(cass, submit(cass, ["I took Kowalski's car."])) == "I took [W1]'s car."
  })
}

test "counsel's decision outlasts the variant that found its mention" with scenarios {
  with_server(() => {
    (cass, text) = (counsel(), "We saw Bluey there.\nBluey barked.")
    _ = cass.post("/people", `{"name":"Daniel Kowalski","variants":["Bluey"],"protected":true}`)
    path = submit(cass, [text])
    assign_each(cass, path, [0], 1)
    _ = approve(cass, path)
    _ = cass.patch("/people/1", `{"remove_variants":["Bluey"]}`)
    if each(false, true) { restart() }

    expect drafted(cass, path) == "We saw [W1] there.\nBluey barked."
    expect mentions_on(cass, "{path}/queue").is_empty()
    expect_withheld(cass, path, "1 text 1:2 [1]")
    expect mentions_on(cass, "{path}/mentions") == ["1 Bluey [1]"]

    assign_each(cass, path, [0], none)
    expect drafted(cass, path) == text
    expect lines_on(cass, "/replacements") == ["1 text 1:1 [1]", "1 text 1:2 [1]"]
  })
}

test "an order lists the words that counsel assigned, though their variants are gone"
    with scenarios {
  with_server(() => {
    cass = counsel()
    _ = register(cass, "Daniel Kowalski", protected: false)
    _ = cass.patch("/people/1", `{"add_variants":["Bluey","Snow Kowalski"]}`)
    path = submit(cass, ["We saw Bluey there.\nWe saw Snow Kowalski too."])
    assign_each(cass, path, [0, 1], 1)
    _ = approve(cass, path)
    _ = cass.patch("/people/1", `{"remove_variants":["Bluey","Snow Kowalski"]}`)
    expect lines_on(cass, order(cass, [1]).text_at("replacements"))
      == ["1 text 1:1 [1]", "1 text 1:2 [1]"]
    expect drafted(cass, path) == "We saw [W1] there.\nWe saw [W1] too."
    expect mentions_on(cass, "{path}/queue").is_empty()
  })
}

test "a plural or a possessive that counsel assigned keeps its ending without its variant"
    with scenarios {
  with_server(() => {
    cass = counsel()
    _ = register(cass, "Daniel Kowalski")
    _ = cass.patch("/people/1", `{"add_variants":["Bluey","Chips"]}`)
    path = submit(cass, ["the Blueys met Chips in Chips' car"])
    assign_each(cass, path, [0, 1, 2], 1)
    _ = cass.patch("/people/1", `{"remove_variants":["Bluey","Chips"]}`)
    expect drafted(cass, path) == "the [W1]s met [W1] in [W1]'s car"
  })
}

test "counsel may name someone who wasn't a candidate, and correct that by the same id"
    with scenarios {
  with_server(() => {
    cass = counsel()
    for name in ["Margaret Okafor", "Bo Tran"] { _ = register(cass, name) }
    path = submit(cass, ["I saw Margaret."])
    mention = first_queued(cass, path)
    _ = assign(cass, path, mention, 2)
    expect mentions_on(cass, "{path}/mentions") == ["1 Margaret [1, 2]"]
    expect drafted(cass, path) == "I saw [W2]."
    expect assign(cass, path, mention, 1).status() == 204
    expect drafted(cass, path) == "I saw [W1]."
  })
}

test "a family keeps its plural, though that also spells a surname and an initial" with scenarios {
  with_server(() => {
    cass = counsel()
    _ = register(cass, "Sean O'Brien")
    path = submit(cass, ["the O'Briens came, in the O'Briens' car"])
    assign_each(cass, path, [0, 1], 1)
    expect drafted(cass, path) == "the [W1]s came, in the [W1]s' car"
  })
}

test "details are added and removed, and a mistake changes nothing" with scenarios {
  with_server(() => {
    (olive, cass) = (officer(), counsel())
    twenty = List.filled_by(20, i => "84/{1_100 + i}")
    daniel = register_with(olive, "Daniel Kowalski", twenty)
    expect daniel.json_at("details") == json.encode(twenty)
    for detail in ["1/2/3", "14 Wattle\nSt", "14 Wattle\u{c}St", "ßß", "1".repeat(201)] {
      reply = add_detail(olive, 1, detail)
      expect reply.status() == 400 and reply.text_at("error") == "bad_request"
      expect register_with(olive, "Bo Tran", [detail]).status() == 400
    }

    (extra, unknown) = (add_detail(olive, 1, "3/5/71"), remove_detail(cass, 1, "3/5/71"))
    expect extra.status() == 409 and extra.text_at("error") == "too_many_details"
    expect unknown.status() == 409 and unknown.text_at("error") == "unknown_detail"
    expect register_with(olive, "Bo Tran", twenty + ["3/5/71"]).status() == 400
    expect remove_detail(olive, 1, "84/1100").status() == 403
    expect add_detail(olive, 1, "84/1100").status() == 200
    expect olive.get("/people/1").body == daniel.body

    expect remove_detail(cass, 1, "84/1100").int_at("details.size") == 19
    expect add_detail(olive, 1, "3/5/71").text_at("details.19") == "3/5/71"
    expect register(olive, "Bo Tran").json_at("details") == "[]"
  })
}

fn register_daniel_with_details(cass: TestClient) {
  details: List<Text> = ["14 Wattle St", "0412 345 678", "03 5331 0000", "3/5/71"]
  expect register_with(cass, "Daniel Kowalski", details).status() == 201
}

test "a protected person's details are hidden in titles and text, however they're punctuated"
    with scenarios {
  with_server(() => {
    cass = counsel()
    register_daniel_with_details(cass)
    others = "Not 114 Wattle St, 14 Wattle Street or [REDACTED]."
    bundle = bundle_of(["I lived at 14 WATTLE ST. Ring 0412345678 or (03) 5331-0000.\n{others}"])
      .replace("Statement", "D Kowalski, born 3.5.71")
    path = submit_json(cass, bundle)
    expect approve(cass, path).status() == 201
    expect_served(cass, path, 1, "I lived at [REDACTED]. Ring [REDACTED] or [REDACTED].\n{others}")
    expect cass.get("{path}/export").text_at("documents.0.title") == "[W1], born [REDACTED]"

    all = cass.get("{path}/mentions")
    expect all.int_at("total") == 5 and all.text_at("mentions.0.kind") == "name"
    for at in 1..5 {
      expect all.text_at("mentions.{at}.kind") == "detail"
      expect all.text_at("mentions.{at}.status") == "replaced"
      expect not all.json_at("mentions.{at}").contains("pseudonym")
    }
  })
}

test "a detail that's broken across lines leaves their breaks and printed numbers" with scenarios {
  with_server(() => {
    cass = counsel()
    register_daniel_with_details(cass)
    path = submit(cass, [
      "11 I lived at 14 Wattle\n12 St and rang 0412 345\n678 or 0412\n\u{c}1 345 678 daily.",
    ])
    _ = approve(cass, path)
    expect_served(
      cass,
      path,
      1,
      "11 I lived at \n12 [REDACTED] and rang \n[REDACTED] or \n\u{c}1 [REDACTED] daily.",
    )
  })
}

test "a detail that an unprotected person shares is queued, until they're protected too"
    with scenarios {
  with_server(() => {
    (cass, text) = (counsel(), "We went to 14 Wattle St.\nShe sold 14 Wattle St.")
    _ = register_with(cass, "Daniel Kowalski", ["14 Wattle St"])
    _ = register_with(cass, "Irena Kowalski", ["14 Wattle St"], protected: false)
    path = submit(cass, [text])
    expect mentions_on(cass, "{path}/queue") == ["1 14 Wattle St [1, 2]", "2 14 Wattle St [1, 2]"]
    expect drafted(cass, path) == "We went to [?].\nShe sold [?]."
    assign_each(cass, path, [0], 1)
    assign_each(cass, path, [1], 2)
    _ = approve(cass, path)
    expect_served(cass, path, 1, "We went to [REDACTED].\nShe sold 14 Wattle St.")

    expect lines_on(cass, order(cass, [2]).text_at("replacements")) == ["1 text 1:2 [2]"]
    expect_withheld(cass, path, "1 text 1:2 [2]")
    expect drafted(cass, submit(cass, [text])) == "We went to [REDACTED].\nShe sold [REDACTED]."
  })
}

test "a detail takes in a name that it overlaps, unless the name is longer" with scenarios {
  with_server(() => {
    cass = counsel()
    _ = register_with(cass, "Daniel Kowalski", ["dkowalski77@example.org", "Young"])
    _ = register(cass, "Noel Young")
    _ = register(cass, "Peter Young", protected: false)
    path = submit(cass, [
      "Write to dkowalski77@example.org today.\nWe met Noel Young there.\nWe met Peter Young there.",
    ])
    expect drafted(cass, path)
      == "Write to [REDACTED] today.\nWe met [W2] there.\nWe met [?] there."
    expect mentions_on(cass, "{path}/queue") == ["3 Peter Young [1, 3]"]
    expect cass.get("{path}/queue").text_at("mentions.0.kind") == "name"
  })
}

test "details that overlap are one mention, which an order lists where it starts" with scenarios {
  with_server(() => {
    (cass, text) = (counsel(), "He lived at 14 Wattle St,\nBallarat then.")
    _ = register_with(
      cass,
      "Daniel Kowalski",
      ["14 Wattle St", "Wattle St, Ballarat"],
      protected: false,
    )
    path = submit(cass, [text])
    expect mentions_on(cass, "{path}/mentions") == ["1 14 Wattle St,\nBallarat [1]"]
    _ = approve(cass, path)
    expect_served(cass, path, 1, text)
    expect lines_on(cass, order(cass, [1]).text_at("replacements")) == ["1 text 1:1 [1]"]
    expect drafted(cass, path) == "He lived at \n[REDACTED] then."
  })
}

test "an assigned detail outlasts its removal, and a released [REDACTED] isn't listed"
    with scenarios {
  with_server(() => {
    (cass, hidden) = (counsel(), "File [REDACTED].\nInvoice [REDACTED].")
    _ = register_with(cass, "Daniel Kowalski", ["84/1172"])
    path = submit(cass, ["File 84/1172.\nInvoice 84-1172."])
    expect drafted(cass, path) == hidden
    assign_each(cass, path, [0], 1)
    _ = approve(cass, path)
    _ = remove_detail(cass, 1, "84/1172")
    if each(false, true) { restart() }
    expect drafted(cass, path) == "File [REDACTED].\nInvoice 84-1172."
    expect mentions_on(cass, "{path}/queue").is_empty()
    expect_served(cass, path, 1, hidden)
  })
}

test "a new detail reaches back to an earlier release, though it has no letters" with scenarios {
  with_server(() => {
    (olive, cass, restarts) = (officer(), counsel(), each(false, true))
    _ = register(olive, "Daniel Kowalski")
    path = submit(olive, ["Daniel Kowalski was a ward.\u{c}His file was\nno. 84/1172."])
    _ = approve(cass, path)
    _ = add_detail(olive, 1, "84/1172")
    if restarts { restart() }
    expect_withheld(cass, path, "1 text 2:2 [1]")
    _ = approve(cass, path)
    if restarts { restart() }
    expect_served(cass, path, 2, "[W1] was a ward.\u{c}His file was\nno. [REDACTED].")
  })
}

test "a release that races with a new detail is never served" with scenarios {
  with_server(() => {
    (olive, cass) = (officer(), counsel())
    _ = register(olive, "Daniel Kowalski")
    path = submit(olive, ["File 84/1172."])
    body = approval(cass, path)
    replies = simulate(only: [], () => tasks.map_index(2, i => {
      if i == 0 { return cass.post("{path}/releases", body) }
      expect add_detail(olive, 1, "84/1172").status() == 200
      olive.get("/replacements")
    }))

    expect replies[0].status() is 201 | 409
    expect (replies[0].status() == 201) == (replies[1].int_at("replacements.size") == 1)
    expect cass.get("{path}/export").status() == 409
  })
}

// The end of a day's transcript, whose last lines are numbered but blank.
const adjourned = "42 HEARING ADJOURNED\n43\n44\n45\n46\n47"

test "line numbers that only count up aren't a birth date" with scenarios {
  (date, text): (Text, Text) = each(
    ("4/3/46", adjourned),
    ("4/3/46", adjourned.replace("\n", " \r\n  ")),
    ("3/5/71", "2 Yes.\n3\n4\n5\n6\n7\n\u{c}1 Go on."),
  )

  with_server(() => {
    cass = counsel()
    _ = register_with(cass, "Daniel Kowalski", [date])
    path = submit(cass, [text])
    expect mentions_on(cass, "{path}/mentions") == []
    _ = approve(cass, path)
    expect_served(cass, path, 1, text)
  })
}

test "a birth date lists no release for its line numbers" with scenarios {
  with_server(() => {
    (olive, cass) = (officer(), counsel())
    _ = register(olive, "Daniel Kowalski", protected: false)
    path = submit(olive, [adjourned])
    _ = approve(cass, path)
    expect add_detail(olive, 1, "4/3/46").status() == 200
    expect lines_on(olive, order(olive, [1]).text_at("replacements")) == []
    expect_served(olive, path, 1, adjourned)
  })
}

test "a detail is hidden across lines if it's more than line numbers that count up" with scenarios {
  with_server(() => {
    cass = counsel()
    _ = register_with(cass, "Daniel Kowalski", ["4/3/46", "0412 345 678", "84/85"])
    expect drafted(cass, submit(cass, ["Phone\n0412\n345\n678"])) == "Phone\n\n\n[REDACTED]"
    expect drafted(cass, submit(cass, ["Born\n4346\nin Perth"])) == "Born\n[REDACTED]\nin Perth"
    expect drafted(cass, submit(cass, ["File\n84/\n85"])) == "File\n\n[REDACTED]"
    expect drafted(cass, submit(cass, ["File:84\n85"])) == "File:\n[REDACTED]"
    expect drafted(cass, submit(cass, ["10 Born 4/3/\n11\n12\n13 46 in Perth.\u{c}{adjourned}"]))
      == "10 Born \n11\n12\n13 [REDACTED] in Perth.\u{c}{adjourned}"
  })
}

test "line numbers inside a detail or a name stay, and add no candidate to it" with scenarios {
  (text, hidden) = each(
    ("42 At 14 Wattle\n43\n44\n45\n46 St.", "42 At \n43\n44\n45\n46 [REDACTED]."),
    ("42 I met Daniel\n43\n44\n45\n46 Kowalski.", "42 I met \n43\n44\n45\n46 [W1]."),
  )

  with_server(() => {
    cass = counsel()
    _ = register_with(cass, "Daniel Kowalski", ["14 Wattle St"])
    _ = register_with(cass, "Noel Tran", ["4/3/46"], protected: false)
    path = submit(cass, [text])
    expect drafted(cass, path) == hidden
    expect mentions_on(cass, "{path}/queue") == []
    expect mentions_on(cass, "{path}/mentions") is [only] and only.ends_with(" [1]")
  })
}

test "names and details are found across line numbers in the right margin" with scenarios {
  with_server(() => {
    cass = counsel()
    _ = register_with(cass, "Daniel Kowalski", ["0412 345 678", "4/3/46"])
    path = submit(cass, ["I met Daniel Kowal- 10\nski. Ring 0412 345\t11\n678."])
    expect drafted(cass, path) == "I met  10\n[W1]. Ring \t11\n[REDACTED]."
    _ = approve(cass, path)
    restart()
    expect_served(cass, path, 1, "I met  10\n[W1]. Ring \t11\n[REDACTED].")

    blank_lines = submit(cass, ["He left.   43\n   44\n   45\n   46"])
    expect mentions_on(cass, "{blank_lines}/mentions") == []
  })
}

test "whatever fails, an acknowledged order or release is kept, and a retry doesn't repeat it"
    with scenarios {
  with_server(() => {
    cass = counsel()
    _ = register(cass, "Margaret Okafor")
    _ = register(cass, "Bo Tran", protected: false)
    path = submit(cass, ["Margaret Okafor wrote."])
    body = approval(cass, path)
    (approver, recorder) =
      (cass.with_header("idempotency-key", "a"), cass.with_header("idempotency-key", "b"))

    (approved, ordered) =
      simulate(() => (approver.post("{path}/releases", body), try_order(recorder, [2])))

    if approved.end is :status(201) { expect exported(cass, path) == "[W1] wrote." }
    if ordered.end is :status(201) { expect cass.get("/people/2").json_at("protected") == "true" }
    expect approver.post("{path}/releases", body).int_at("release") == 1
    expect order(recorder, [2]).int_at("id") == 1
    expect cass.get("/orders").int_at("orders.size") == 1
  })
}

// The whole commission shares its data, so a "customer" here is a team that uses each route once.
fn set_up_team(name: Str) -> Customer {
  (olive, cass, ada) = (hire("{name}-o", "officer"), hire("{name}-c", "counsel"), log_in("ada"))
  person = register(olive, "{name} Lee").int_at("id")
  ordered = "/orders/{order(olive, [person], "Re {name} Lee").int_at("id")}"
  mention = olive.get("{ordered}/mentions").text_at("mentions.0.id")
  expect assign(cass, ordered, mention, person).status() == 204
  _ = olive.patch("/people/{person}", `{"add_variants":["Red"]}`)
  path = submit(olive, ["{name} Lee wrote to {name} about {name}."])
  waiting = cass.get("{path}/queue")
  both = [waiting.text_at("mentions.0.id"), waiting.text_at("mentions.1.id")]
  decision = json.object().put("mentions", both).put("person", person).finish()
  expect cass.post("{path}/decisions", decision).status() == 204
  _ = approve(cass, path)
  _ = hire("{name}-p", "officer").post(
    "/password",
    "\{\"old_password\":\"{name}-p password\",\"new_password\":\"a better one\"}",
  )

  Customer {
    people: [cass, olive, ada],
    refused: [
      (ada, "/* except /staff/* /login /logout /password /healthz"),
      (olive, "POST /bundles/:id/decisions /bundles/:id/releases /orders/:id/decisions"),
      (olive, "/staff/*"),
      (cass, "/staff/*"),
    ],
  }
}

test "each route refuses strangers, and roles that it isn't for" with scenarios {
  set_time_limit(5m)
  access_test.run(with_server, set_up_team, [:shared("/*")])
}

test "no sequence of requests breaks a rule or panics" (seed: request_search.Seed) with scenarios {
  set_time_limit(5m)
  request_search.run(with_server, seed, set_up_team)
}
