// Only officers and counsel may learn anything of the register or of an original. These tests look
// at everything else that the server gives out: its log, and its replies to an admin or a stranger.
import codec
import json
import sha256
import server/scenarios {
  Checkpoint, Reply, TestClient, anonymous, checkpoint, kill, served_routes, set_disk_fault, start,
}
import server/two_worlds
import ./papers { Bundle, Document }
import ./scenes {
  add_detail, approve, assign, assign_each, counsel, first_queued, log_in, new_account, officer,
  order, register, remove_detail, with_server,
}

fn bundle_about(surname: Str) -> Text {
  document = Document {
    title: "Ann {surname}",
    text: "Bo {surname} wrote.\nDr {surname} rang 14 {surname} St.",
  }

  json.encode(Bundle { title: "Re Ann {surname}", documents: [document] })
}

// Puts the surname in every field that staff can write, and takes a bundle through two releases.
fn handle_case(cass: TestClient, surname: Str) -> Reply {
  person = json.object()
    .put("name", "Ann {surname}")
    .put("variants", ["Annie {surname}"])
    .put("details", ["14 {surname} St", "{surname} Lane"])
    .put("note", "{surname}'s daughter")
    .put("protected", true)

  ann = cass.post("/people", person.finish()).int_at("id")
  bo = register(cass, "Bo {surname}", protected: false).int_at("id")
  variant = json.object().put("add_variants", ["Red {surname}"]).finish()
  expect cass.patch("/people/{ann}", variant).status() == 200
  expect add_detail(cass, ann, "{surname}77@example.org").status() == 200
  expect remove_detail(cass, ann, "{surname} Lane").status() == 200

  submitted = cass.post("/bundles", bundle_about(surname))
  path = "/bundles/{submitted.text_at("id")}"
  expect approve(cass, path).text_at("error") == "unresolved"
  expect assign(cass, path, first_queued(cass, path), bo).status() == 204
  expect assign(cass, path, first_queued(cass, path), ann).status() == 204
  expect approve(cass, path).int_at("release") == 1

  list = order(cass, [bo], "Re {surname}").text_at("replacements")
  expect cass.get(list).int_at("replacements.size") == 1
  expect cass.get("{path}/export").text_at("error") == "needs_replacement"
  assign_each(cass, list.trim_suffix("/replacements"), [0], bo)
  expect approve(cass, path).int_at("release") == 2
  submitted
}

// An admin, a stranger, and an officer who has been shut out.
fn outsiders() -> List<TestClient> {
  ada = log_in("ada")
  id = ada.post("/staff", new_account("lex", "officer")).text_at("id")
  lex = log_in("lex")
  expect ada.delete("/staff/{id}").status() == 204
  [ada, anonymous(), lex]
}

// Only replies are compared, so this puts a hash of the log in one, as a new account's name.
fn show_the_log_to(admin: TestClient, since: Checkpoint) {
  expect since.was_logged("POST /people")
  hash = codec.hex(sha256.sha256(since.log_lines().join("\n"))[..8])
  expect admin.post("/staff", new_account("log-{hash}", "officer")).contains(hash)
}

test "neither the log nor a reply to an outsider depends on the names" with scenarios {
  set_time_limit(5m)
  two_worlds.run(with_server, worlds => {
    (cass, others, since) = (counsel(), outsiders(), checkpoint())
    _ = worlds.secretly_either(
      owner: cass,
      outsiders: others,
      () => handle_case(cass, "Okafor"),
      () => handle_case(cass, "Papadopoulos"),
    )

    show_the_log_to(others[0], since)
  })
}

test "an outsider can't tell whether there's any evidence at all" with scenarios {
  set_time_limit(5m)
  two_worlds.run(with_server, worlds => {
    cass = counsel()
    _ = worlds.secretly(owner: cass, outsiders: outsiders(), () => handle_case(cass, "Okafor"))
  })
}

test "an admin can't have an officer's reply repeated" with scenarios {
  with_server(() => {
    (olive, ada) = (officer(), log_in("ada"))
    expect register(olive.with_header("idempotency-key", "a"), "Ann Okafor").status() == 201
    expect register(ada.with_header("idempotency-key", "a"), "Ann Okafor").status() == 403
  })
}

// The register's index has names in lower case.
fn expect_no_name_is_logged(scene: fn(TestClient)) {
  with_server(() => {
    (cass, since) = (counsel(), checkpoint())
    scene(cass)
    expect since.places_reached("POST /people").has(:log)
    for name in ["Okafor", "okafor"] { expect since.places_reached(name) == [] }
  })
}

test "no name is logged by a case, a refusal, a failing disk or a restart" with scenarios {
  expect_no_name_is_logged(cass => {
    path = "/bundles/{handle_case(cass, "Okafor").text_at("id")}"
    for part in ["", "/queue", "/mentions", "/draft", "/releases", "/export"] {
      expect cass.get("{path}{part}").status() == 200
    }

    for list in ["/people", "/people/1", "/bundles", "/orders", "/replacements"] {
      expect cass.get(list).status() == 200
    }

    expect register(cass, "Bo Okafor").text_at("error") == "already_registered"
    expect register(cass, "Okafor 2").status() == 400
    expect cass.patch("/people/1", `{"remove_variants":["Okafor"]}`).status() == 409
    expect add_detail(cass, 1, "14 Okafor\nSt").status() == 400
    expect remove_detail(cass, 1, "15 Okafor St").status() == 409
    expect assign(cass, path, "Okafor", 1).text_at("error") == "unknown_mention"

    set_disk_fault(each(:full, :error))
    expect register(cass, "Cy Okafor").end is not :status(201)
    kill()
    set_disk_fault(:ok)
    start([])
    expect cass.get("/people/1").contains("Okafor")
  })
}

test "no name is logged when it's sent to any route by mistake" with scenarios {
  expect_no_name_is_logged(cass => {
    ada = log_in("ada")
    for client in [cass, officer(), ada, anonymous()] {
      for (method, pattern) in served_routes() {
        if pattern == "/logout" { continue }

        // The log is meant to have the account that an admin shuts out, and an admin knows no
        // names.
        if pattern == "/staff/:id" and client.name == ada.name { continue }
        for id in ["1", "Okafor"] {
          path = "{pattern.replace(":id", id)}?from=Okafor&Okafor=1"
          for body in [`{"Okafor":1}`, `{"name":"Okafor","password":"Okafor"}`, "Okafor"] {
            reply = client.with_header("idempotency-key", "Okafor")
              .call(method, path, if method == "GET" { "" } else { body })
            expect reply.status() < 500
          }
        }
      }
    }
  })
}

test "the log has the id of a person, a bundle or an order that was changed" with scenarios {
  with_server(() => {
    (cass, since) = (counsel(), checkpoint())
    id = handle_case(cass, "Okafor").text_at("id")
    expect since.was_logged("changed the variants of person 1")
    expect since.was_logged("changed the details of person 1")
    expect since.was_logged("decided mentions in order 1")
    for action in ["decided mentions", "approved a release"] {
      expect since.log_lines().any(line => line.contains(action) and line.contains(id))
    }
  })
}

test "a change to a person is logged by what it has, and an empty one as a change of variants"
    with scenarios {
  (body, as_variants, as_details) = each(
    (`{"add_variants":["Red"]}`, true, false),
    (`{"add_details":["84/1172"]}`, false, true),
    (`{"add_variants":["Red"],"add_details":["84/1172"]}`, true, true),
    (`{}`, true, false),
  )

  with_server(() => {
    (olive, since) = (officer(), checkpoint())
    _ = register(olive, "Ann Lee")
    expect olive.patch("/people/1", body).status() == 200
    expect since.was_logged("changed the variants of person 1") == as_variants
    expect since.was_logged("changed the details of person 1") == as_details
  })
}
