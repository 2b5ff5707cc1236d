// Registering people and their details, through the server's routes.
import json
import tasks
import server/scenarios
import ./scenes {
  add_detail, counsel, officer, register, register_with, remove_detail, restart, try_order,
  with_server,
}

test "nobody is registered twice, even after a crash" with scenarios {
  with_server(() => {
    olive = officer()
    expect register(olive, "Margaret Okafor").text_at("pseudonym") == "[W1]"
    restart()
    expect register(olive, "margaret  okáfor").text_at("error") == "already_registered"
    namesake =
      olive.post("/people", `{"name":"Margaret Okafor","note":"the aunt","protected":true}`)
    expect namesake.text_at("pseudonym") == "[W2]"
  })
}

test "nobody gets a second pseudonym by a title, or by their surname coming first" with scenarios {
  with_server(() => {
    olive = officer()
    expect register(olive, "Margaret Okafor").status() == 201
    expect register(olive, each("Okafor, Margaret", "Dr Margaret Okafor")).status() == 409
  })
}

test "two officers who register one name in any two styles make one person" with scenarios {
  styles: List<Text> = ["Ann Lee", "LEE, Ann", "Mrs Ann Lee", "Lee, Rev. Dr Ann"]
  with_server(() => {
    both = [officer(), counsel()]
    for i, first in styles {
      for j, second in styles {
        names = [first, second].map(it => it.replace("Ann", "A{"n".repeat(i * styles.size + j)}a"))
        statuses = tasks.map_index(2, at => register(both[at], names[at]).status())
        expect statuses.sorted() == [201, 409]
      }
    }

    // These are all different people.
    for name in ["Ann Lee", "Lee Ann", "Ann Jo Lee", "Mr Lee", "Mrs Lee"] {
      expect register(both[0], name).status() == 201
    }

    expect both[0].post("/people", `{"name":"Lee, Ann","note":"aunt","protected":true}`).status()
      == 201
  })
}

test "people who are registered at the same time get different pseudonyms" with scenarios {
  with_server(() => {
    olive = officer()
    names = ["Ann Lee", "Bo Tran", "Ann Lee"]
    replies = simulate(only: [], () => tasks.map_index(3, i => register(olive, names[i])))
    pseudonyms = replies.filter(r => r.status() == 201).map(r => r.text_at("pseudonym"))
    expect pseudonyms.sorted() == ["[W1]", "[W2]"]
  })
}

test "a person needs a name that can be searched for, and a choice about protection"
    with scenarios {
  with_server(() => {
    olive = officer()
    for name in ["", "M.", "--", "Witness 12", "Ann\nLee"] {
      expect register(olive, name).status() == 400
    }

    expect olive.post("/people", `{"name":"Ann Lee"}`).status() == 400
  })
}

test "details are added and removed, and a mistake changes nothing" with scenarios {
  with_server(() => {
    (olive, cass) = (officer(), counsel())
    twenty = List.filled_by(20, i => "84/{1_100 + i}")
    daniel = register_with(olive, "Daniel Kowalski", twenty)
    expect daniel.json_at("details") == json.encode(twenty)
    for detail in ["1/2/3", "14 Wattle\nSt", "14 Wattle\u{c}St", "ßß", "1".repeat(201)] {
      reply = add_detail(olive, 1, detail)
      expect reply.status() == 400 and reply.text_at("error") == "bad_request"
      expect register_with(olive, "Bo Tran", [detail]).status() == 400
    }

    (extra, unknown) = (add_detail(olive, 1, "3/5/71"), remove_detail(cass, 1, "3/5/71"))
    expect extra.status() == 409 and extra.text_at("error") == "too_many_details"
    expect unknown.status() == 409 and unknown.text_at("error") == "unknown_detail"
    expect register_with(olive, "Bo Tran", twenty + ["3/5/71"]).status() == 400
    expect remove_detail(olive, 1, "84/1100").status() == 403
    expect add_detail(olive, 1, "84/1100").status() == 200
    expect olive.get("/people/1").body == daniel.body

    expect remove_detail(cass, 1, "84/1100").int_at("details.size") == 19
    expect add_detail(olive, 1, "3/5/71").text_at("details.19") == "3/5/71"
    expect register(olive, "Bo Tran").json_at("details") == "[]"
  })
}

test "an order or a change that's partly wrong saves nothing" with scenarios {
  with_server(() => {
    cass = counsel()
    _ = register(cass, "Daniel Kowalski")
    _ = register(cass, "Bo Tran", protected: false)
    ordered = try_order(cass, [2, 3])
    expect ordered.status() == 400 and ordered.text_at("error") == "unknown_person"
    expect cass.get("/people/2").json_at("protected") == "false"
    expect cass.get("/orders").json_at("orders") == "[]"

    changed = cass.patch("/people/1", `{"add_variants":["Danny"],"remove_details":["84/1172"]}`)
    expect changed.status() == 409 and changed.text_at("error") == "unknown_detail"
    expect cass.get("/people/1").json_at("variants") == "[]"
  })
}
