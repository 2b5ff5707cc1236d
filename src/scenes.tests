// The steps that the tests of the whole server share. Everyone in those tests is invented.
import json
import server/scenarios { Reply, TestClient, anonymous, as_user, kill, start }
import ./exposure
import ./main
import ./papers

pub fn with_server(scene: fn()) {
  scenarios.run(main.main, settings: ["ADMIN_NAME=ada", "ADMIN_PASSWORD=ada password"], scene)
}

// Kills the server, and starts it again on the same disk.
pub fn restart(settings: [Text] = []) {
  kill()
  start(settings)
}

pub fn log_in(name: Str) -> TestClient {
  as_user(name)
    .with_login(anonymous().post("/login", "name={name}&password={name}+password", :form))
}

pub fn new_account(name: Str, role: Str) -> Text {
  json.object().put("name", name).put("password", "{name} password").put("role", role).finish()
}

pub fn hire(name: Str, role: Str) -> TestClient {
  expect log_in("ada").post("/staff", new_account(name, role)).status() == 201
  log_in(name)
}

pub fn officer() -> TestClient { hire("olive", "officer") }

pub fn counsel() -> TestClient { hire("cass", "counsel") }

pub fn register(client: TestClient, name: Str, protected: Bool = true) -> Reply {
  client.post("/people", json.object().put("name", name).put("protected", protected).finish())
}

pub fn register_with(
  client: TestClient,
  name: Str,
  details: List<Text>,
  protected: Bool = true,
) -> Reply {
  person = json.object().put("name", name).put("details", details).put("protected", protected)
  client.post("/people", person.finish())
}

pub fn add_detail(client: TestClient, person: Int, detail: Text) -> Reply {
  client.patch("/people/{person}", json.object().put("add_details", [detail]).finish())
}

pub fn remove_detail(client: TestClient, person: Int, detail: Text) -> Reply {
  client.patch("/people/{person}", json.object().put("remove_details", [detail]).finish())
}

pub fn bundle_of(texts: [Str]) -> Text {
  documents = texts.map(text => papers.Document { title: "Statement", text })
  json.encode(papers.Bundle { title: "Exhibit 1", documents })
}

// Adds an officer's word that the pseudonyms in a bundle's JSON are this commission's.
pub fn quoting(bundle: Str) -> Text { bundle.trim_suffix("}") + `,"quotes_pseudonyms":true}` }

// Returns the bundle's path.
pub fn submit_json(client: TestClient, bundle: Str) -> Text {
  "/bundles/{client.post("/bundles", bundle).text_at("id")}"
}

pub fn submit(client: TestClient, texts: [Str]) -> Text { submit_json(client, bundle_of(texts)) }

// Each mention on a bundle's queue or among its mentions, as in "2 A. Okafor [1, 2]".
pub fn mentions_on(client: TestClient, list: Str) -> List<Text> {
  reply = json.parse(client.get(list).body)
  var found = List<Text>()
  for it in reply.at("mentions").items() {
    candidates = it.at("candidates").items().map(candidate => candidate.at("id").int())
    found.push("{it.at("line").int()} {it.at("text").text()} {candidates}")
  }

  found
}

// `path` is a bundle's or an order's.
pub fn assign(client: TestClient, path: Str, mention: Str, person: Int?) -> Reply {
  client.post(
    "{path}/decisions",
    "\{\"mentions\":[\"{mention}\"],\"person\":{json.encode(person)}}",
  )
}

// Assigns the mentions at these positions, whether or not they're queued.
pub fn assign_each(cass: TestClient, path: Str, positions: [Int], person: Int?) {
  for at in positions {
    mention = cass.get("{path}/mentions").text_at("mentions.{at}.id")
    expect assign(cass, path, mention, person).status() == 204
  }
}

pub fn first_queued(client: TestClient, path: Str) -> Text {
  client.get("{path}/queue").text_at("mentions.0.id")
}

// The body that approves the bundle's draft as it is now.
pub fn approval(client: TestClient, path: Str) -> Text {
  json.object().put("fingerprint", client.get("{path}/draft").text_at("fingerprint")).finish()
}

pub fn approve(client: TestClient, path: Str) -> Reply {
  client.post("{path}/releases", approval(client, path))
}

pub fn drafted(client: TestClient, path: Str) -> Text {
  client.get("{path}/draft").text_at("draft.documents.0.text")
}

pub fn exported(client: TestClient, path: Str) -> Text {
  client.get("{path}/export").text_at("documents.0.text")
}

pub fn try_order(client: TestClient, people: List<Int>, reference: Str = "Direction 7") -> Reply {
  client.post("/orders", json.object().put("reference", reference).put("people", people).finish())
}

pub fn order(client: TestClient, people: List<Int>, reference: Str = "Direction 7") -> Reply {
  reply = try_order(client, people, reference)
  expect reply.status() == 201
  reply
}

// Each line of a list of replacements, as in "1 text 1:2 [1, 2]".
pub fn lines_on(client: TestClient, list: Str) -> List<Text> {
  reply = json.parse(client.get(list).body)
  var lines = List<Text>()
  for document in reply.at("replacements").items() {
    for it in document.at("lines").decode<List<exposure.Exposure>>() {
      lines.push("{it.document} {it.field.name} {it.page}:{it.line} {it.people.sorted()}")
    }
  }

  lines
}

pub fn expect_served(client: TestClient, path: Str, release: Int, text: Str) {
  reply = client.get("{path}/export")
  expect reply.int_at("release") == release and reply.text_at("documents.0.text") == text
  expect lines_on(client, "/replacements").is_empty()
}

pub fn expect_withheld(client: TestClient, path: Str, line: Str) {
  reply = client.get("{path}/export")
  expect reply.status() == 409 and reply.text_at("error") == "needs_replacement"
  expect lines_on(client, "/replacements") == [line]
}
