// The steps that the tests of the whole server share.
import json
import server/scenarios { Reply, TestClient, anonymous, as_user }
import ./main
import ./papers

pub fn with_server(scene: fn()) {
  scenarios.run(main.main, settings: ["ADMIN_NAME=ada", "ADMIN_PASSWORD=ada password"], scene)
}

pub fn log_in(name: Str) -> TestClient {
  as_user(name)
    .with_login(anonymous().post("/login", "name={name}&password={name}+password", :form))
}

pub fn new_account(name: Str, role: Str) -> Text {
  json.object().put("name", name).put("password", "{name} password").put("role", role).finish()
}

pub fn hire(name: Str, role: Str) -> TestClient {
  expect log_in("ada").post("/staff", new_account(name, role)).status() == 201
  log_in(name)
}

pub fn officer() -> TestClient { hire("olive", "officer") }

pub fn counsel() -> TestClient { hire("cass", "counsel") }

pub fn register(client: TestClient, name: Str, protected: Bool = true) -> Reply {
  client.post("/people", json.object().put("name", name).put("protected", protected).finish())
}

pub fn register_with(
  client: TestClient,
  name: Str,
  details: List<Text>,
  protected: Bool = true,
) -> Reply {
  person = json.object().put("name", name).put("details", details).put("protected", protected)
  client.post("/people", person.finish())
}

pub fn add_detail(client: TestClient, person: Int, detail: Text) -> Reply {
  client.patch("/people/{person}", json.object().put("add_details", [detail]).finish())
}

pub fn remove_detail(client: TestClient, person: Int, detail: Text) -> Reply {
  client.patch("/people/{person}", json.object().put("remove_details", [detail]).finish())
}

pub fn bundle_of(texts: [Str]) -> Text {
  documents = texts.map(text => papers.Document { title: "Statement", text })
  json.encode(papers.Bundle { title: "Exhibit 1", documents })
}

// Adds an officer's word that the pseudonyms in a bundle's JSON are this commission's.
pub fn quoting(bundle: Str) -> Text { bundle.trim_suffix("}") + `,"quotes_pseudonyms":true}` }

// Returns the bundle's path.
pub fn submit(client: TestClient, texts: [Str]) -> Text {
  "/bundles/{client.post("/bundles", bundle_of(texts)).text_at("id")}"
}

pub fn assign(client: TestClient, path: Str, mention: Str, person: Str) -> Reply {
  client.post("{path}/decisions", "\{\"mentions\":[\"{mention}\"],\"person\":{person}}")
}

pub fn first_queued(client: TestClient, path: Str) -> Text {
  client.get("{path}/queue").text_at("mentions.0.id")
}

// The body that approves the bundle's draft as it is now.
pub fn approval(client: TestClient, path: Str) -> Text {
  json.object().put("fingerprint", client.get("{path}/draft").text_at("fingerprint")).finish()
}

pub fn approve(client: TestClient, path: Str) -> Reply {
  client.post("{path}/releases", approval(client, path))
}

pub fn drafted(client: TestClient, path: Str) -> Text {
  client.get("{path}/draft").text_at("draft.documents.0.text")
}

pub fn exported(client: TestClient, path: Str) -> Text {
  client.get("{path}/export").text_at("documents.0.text")
}

pub fn order(client: TestClient, person: Int) -> Reply {
  client.post(
    "/orders",
    json.object().put("reference", "Direction 7").put("people", [person]).finish(),
  )
}
