// Checks the built server, with real sockets and files. It runs in an empty folder, with the
// program's path in PROGRAM, a free port in PORT, and its address in URL.
import exec
import json { Json }
import settings
import web

data Login is Json { name: Text, password: Text }
data NewAccount is Json { name: Text, password: Text, role: Text }
data Account is Json { id: Text }
data Session is Json { token: Text }
data NewPerson is Json { name: Text, protected: Bool, details: List<Text> = [] }
data Registered is Json { id: Int }
data Document is Json { title: Text, text: Text }
data Bundle is Json { title: Text, documents: List<Document> }
data Submitted is Json { id: Text }
data Approval is Json { fingerprint: Text }
data Released is Json { release: Int }
data NewOrder is Json { reference: Text, people: List<Int> }
data Order is Json { id: Int }
data Cited is Json { id: Int, reference: Text }
data Citations is Json { orders: List<Cited> }
data Line is Json { page: Int, line: Int, people: List<Int> }
data Affected is Json { document: Int, lines: List<Line> }
data Replacements is Json { replacements: List<Affected> }

const password = "a long password"

// Starts the server, and waits until it says that it's ready.
fn start() -> exec.Child {
  program = settings.program("PROGRAM") else panic("PROGRAM isn't set")
  admin = [
    exec.EnvVar { name: "ADMIN_NAME", value: "ada" },
    exec.EnvVar { name: "ADMIN_PASSWORD", value: password },
  ]
  options = exec.Start {
    output: :pipe,
    error: :inherit,
    settings: admin,
    overrides: exec.any_environment(),
  }

  :started(server) = exec.start(program, options) else panic("the server didn't start")
  if Exec.stream(server, :output)?.next() is none { panic("the server didn't start") }
  server
}

fn log_in(edit api: web.Client, url: Url, name: Str) {
  token = api.post_json<Session>("/login", json.encode(Login { name, password })).token
  api.auth = web.bearer_from_secret(copy token, url)
}

// A bundle of nearly the largest size, in which each page names these two people.
fn largest_bundle(first: Str, second: Str) -> Bundle {
  page = "1 I told {first} what had happened at the school, and\n2 {second}'s reply came later.\n"
    + "3 Nothing more was said about it, so far as I can recall, until the following year.\n".repeat(
      20
    )
    + "\u{c}"

  Bundle {
    title: "Re {first}",
    documents: List.filled(4, Document { title: "Statement", text: page.repeat(1_080) }),
  }
}

fn release(api: web.Client, id: Str) {
  _ = api.post_json<Released>(
    "/bundles/{id}/releases",
    json.encode(api.get_json<Approval>("/bundles/{id}/draft")),
  )
}

// One reply covers two bundles that are nothing but names, and lists all of their 3 million lines.
fn check_longest_list(api: web.Client) {
  _ = api.post_json<Registered>("/people", `{"name":"Di Wu","variants":["Wu"],"protected":true}`)
  document = Document { title: "Roll", text: "Wu;\n".repeat(399_000) }
  bundle = json.encode(Bundle { title: "Rolls", documents: List.filled(4, document) })
  ids = List.filled_by(2, _ => api.post_json<Submitted>("/bundles", bundle).id)
  for id in ids { release(api, id) }

  _ = api.post_json<Registered>("/people", `{"name":"Ed Wu","protected":true}`)

  // It waits for as long as the server allows a request, which is longer than a client's default.
  request = web.Request { max_body: 1 << 30, timeout: 30s }
  reply = api.request("/replacements?from={ids[0]}", request)
  listed = json.decode<Replacements>(reply.body).replacements
  if listed.map(it => it.lines.size) != List.filled(8, 399_000) {
    panic("the longest list is wrong")
  }
}

// The largest bundle is released, listed and released again while the register fills with details.
fn check_most_details(api: web.Client) {
  bundle = largest_bundle("9998 Wattle St", "(08) 5331 9999")
  id = api.post_json<Submitted>("/bundles", json.encode(bundle)).id
  release(api, id)
  for person in 0..1_000 {
    details = List.filled_by(10, i => "{10 * person + i} Wattle St")
      + List.filled_by(10, i => "08 5331 {(10 * person + i).zero_pad(4)}")
    name = "Z{"o".repeat(person / 30 + 1)} Q{"u".repeat(person % 30 + 1)}"
    _ = api.post_json<Registered>("/people", json.encode(NewPerson {
      name,
      protected: true,
      details,
    }))
  }

  listed = api.get_json<Replacements>("/replacements?from={id}").replacements
  if listed.map(it => it.lines.size) != [1, 2_160, 2_160, 2_160, 2_160] {
    panic("the list of visible details is wrong")
  }

  release(api, id)
  if api.get_json<Bundle>("/bundles/{id}/export") != largest_bundle("[REDACTED]", "[REDACTED]") {
    panic("the export without details is wrong")
  }
}

// The largest bundle cites 1,000 orders with the longest reference, and ten name 1,000 people.
fn check_many_orders(api: web.Client) {
  (rest, most) = (" of today".repeat(110), List.filled_by(1_000, i => Int(i) + 1))
  expected = List.filled_by(1_000, i => {
    people = if i < 10 { most[..] } else { most[..1] }
    order = json.encode(NewOrder { reference: "Re Ann Lee{rest}", people })
    Cited { id: api.post_json<Order>("/orders", order).id, reference: "Re [REDACTED]{rest}" }
  })

  id = api.post_json<Submitted>("/bundles", json.encode(largest_bundle("Ann Lee", "nobody"))).id
  release(api, id)
  if api.get_json<Citations>("/bundles/{id}/export").orders != expected {
    panic("the cited orders are wrong")
  }
}

fn main() {
  url = settings.url("URL") else panic("URL isn't set")
  var api = web.Client { site: web.site(url) }, server = start()
  log_in(edit api, url, "ada")
  _ = api.post_json<Account>("/staff", json.encode(NewAccount {
    name: "cass",
    password,
    role: "counsel",
  }))

  log_in(edit api, url, "cass")
  _ = api.post_json<Registered>("/people", json.encode(NewPerson {
    name: "Ann Lee",
    protected: true,
  }))

  _ = api.post_json<Registered>("/people", json.encode(NewPerson {
    name: "Bo Tran",
    protected: false,
  }))

  id = api.post_json<Submitted>("/bundles", json.encode(largest_bundle("Ann Lee", "B. Tran"))).id
  release(api, id)

  // It's really on the disk.
  _ = exec.stop(server, :kill, 0s)
  server = start()
  if api.get_json<Bundle>("/bundles/{id}/export") != largest_bundle("[W1]", "B. Tran") {
    panic("the export is wrong")
  }

  order = api.post_json<Order>("/orders", `{"reference":"Direction 7","people":[2]}`)
  affected = api.get_json<Replacements>("/orders/{order.id}/replacements").replacements
  if affected.map(it => it.document) != [1, 2, 3, 4] { panic("the order's list is wrong") }

  release(api, id)
  if api.get_json<Bundle>("/bundles/{id}/export") != largest_bundle("[W1]", "[W2]") {
    panic("the replacement is wrong")
  }

  // Now each "[W2]" may be someone else.
  _ = api.post_json<Registered>("/people", `{"name":"Bill Tran","protected":true}`)
  in_doubt = api.get_json<Replacements>("/replacements").replacements
  lines = List.filled_by(1_080, i => Line { page: i + 1, line: 2, people: [2, 3] })
  if in_doubt != List.filled_by(4, i => Affected { document: i + 1, lines }) {
    panic("the list of doubtful pseudonyms is wrong")
  }

  check_longest_list(api)
  check_most_details(api)
  check_many_orders(api)
  if exec.stop(server, :term, 10s) is not :exited(0) { panic("the server didn't stop cleanly") }
}
