// Tests that range over the whole server, on a simulated network, disk and clock. Each subject has
// a file of its own, and scenes.tests has the steps that they share.
import json
import server/access_test { Customer }
import server/request_search
import server/scenarios
import ./scenes {
  approval, approve, assign, bundle_of, counsel, exported, hire, log_in, officer, order, register,
  submit, try_order, with_server,
}

test "people and bundles are read back, a page at a time" with scenarios {
  with_server(() => {
    olive = officer()
    for name in ["Ann Lee", "Bo Tran"] { _ = register(olive, name) }
    first = olive.get("/people?limit=1")
    expect first.text_at("people.0.name") == "Ann Lee"
    expect olive.get("/people?from={first.text_at("next")}").text_at("people.0.name") == "Bo Tran"
    expect olive.get("/people/2").text_at("pseudonym") == "[W2]"

    path = submit(olive, ["One\r\n\u{c}Two", ""])
    expect olive.get(path).body == bundle_of(["One\r\n\u{c}Two", ""])
    expect olive.get("/bundles").int_at("bundles.0.documents") == 2
    expect olive.get(each("/people/3", "/people/0", "/bundles/x")).status() == 404
    expect olive.post("/bundles", bundle_of([])).status() == 400
  })
}

test "whatever fails, an acknowledged order or release is kept, and a retry doesn't repeat it"
    with scenarios {
  with_server(() => {
    cass = counsel()
    _ = register(cass, "Margaret Okafor")
    _ = register(cass, "Bo Tran", protected: false)
    path = submit(cass, ["Margaret Okafor wrote."])
    body = approval(cass, path)
    (approver, recorder) =
      (cass.with_header("idempotency-key", "a"), cass.with_header("idempotency-key", "b"))

    (approved, ordered) =
      simulate(() => (approver.post("{path}/releases", body), try_order(recorder, [2])))

    if approved.end is :status(201) { expect exported(cass, path) == "[W1] wrote." }
    if ordered.end is :status(201) { expect cass.get("/people/2").json_at("protected") == "true" }
    expect approver.post("{path}/releases", body).int_at("release") == 1
    expect order(recorder, [2]).int_at("id") == 1
    expect cass.get("/orders").int_at("orders.size") == 1
  })
}

// The whole commission shares its data, so a "customer" here is a team that uses each route once.
fn set_up_team(name: Str) -> Customer {
  (olive, cass, ada) = (hire("{name}-o", "officer"), hire("{name}-c", "counsel"), log_in("ada"))
  person = register(olive, "{name} Lee").int_at("id")
  ordered = "/orders/{order(olive, [person], "Re {name} Lee").int_at("id")}"
  mention = olive.get("{ordered}/mentions").text_at("mentions.0.id")
  expect assign(cass, ordered, mention, person).status() == 204
  _ = olive.patch("/people/{person}", `{"add_variants":["Red"]}`)
  path = submit(olive, ["{name} Lee wrote to {name} about {name}."])
  waiting = cass.get("{path}/queue")
  both = [waiting.text_at("mentions.0.id"), waiting.text_at("mentions.1.id")]
  decision = json.object().put("mentions", both).put("person", person).finish()
  expect cass.post("{path}/decisions", decision).status() == 204
  _ = approve(cass, path)
  _ = hire("{name}-p", "officer").post(
    "/password",
    "\{\"old_password\":\"{name}-p password\",\"new_password\":\"a better one\"}",
  )

  Customer {
    people: [cass, olive, ada],
    refused: [
      (ada, "/* except /staff/* /login /logout /password /healthz"),
      (olive, "POST /bundles/:id/decisions /bundles/:id/releases /orders/:id/decisions"),
      (olive, "/staff/*"),
      (cass, "/staff/*"),
    ],
  }
}

test "each route refuses strangers, and roles that it isn't for" with scenarios {
  set_time_limit(5m)
  access_test.run(with_server, set_up_team, [:shared("/*")])
}

test "no sequence of requests breaks a rule or panics" (seed: request_search.Seed) with scenarios {
  set_time_limit(5m)
  request_search.run(with_server, seed, set_up_team)
}
