// These tests run the real server on a simulated network, disk and clock. Everyone in them is
// invented.
import json
import tasks
import server/scenarios { Reply, TestClient, anonymous, as_user, kill, start }

fn with_server(scene: fn()) { scenarios.run(main, scene) }

fn officer() -> TestClient {
  as_user("olive")
    .with_login(anonymous().post("/join", "name=olive&password=olive+password", :form))
}

fn register(client: TestClient, name: Str, protected: Bool = true) -> Reply {
  client.post("/people", json.object().put("name", name).put("protected", protected).finish())
}

test "nobody is registered twice, even after a crash" with scenarios {
  with_server(() => {
    olive = officer()
    expect register(olive, "Margaret Okafor").text_at("pseudonym") == "[W1]"
    kill()
    start([])
    expect register(olive, "margaret okafor").text_at("error") == "already_registered"
    namesake =
      olive.post("/people", `{"name":"Margaret Okafor","note":"the aunt","protected":true}`)
    expect namesake.text_at("pseudonym") == "[W2]"
  })
}

test "people who are registered at the same time get different pseudonyms" with scenarios {
  with_server(() => {
    olive = officer()
    names = ["Ann Lee", "Bo Tran", "Ann Lee"]
    replies = simulate(only: [], () => tasks.map_index(3, i => register(olive, names[i])))
    pseudonyms = replies.filter(r => r.status() == 201).map(r => r.text_at("pseudonym"))
    expect pseudonyms.sorted() == ["[W1]", "[W2]"]
  })
}

test "a person needs a name that can be searched for, and a choice about protection"
    with scenarios {
  with_server(() => {
    olive = officer()
    for name in ["", "M.", "--", "Witness 12", "Ann\nLee"] {
      expect register(olive, name).status() == 400
    }

    expect olive.post("/people", `{"name":"Ann Lee"}`).status() == 400
  })
}
