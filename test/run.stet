// Checks the built server, with real sockets and files. It runs in an empty folder, with the
// program's path in PROGRAM, a free port in PORT, and its address in URL.
import exec
import json { Json }
import settings
import web

data Login is Json { name: Text, password: Text }
data NewAccount is Json { name: Text, password: Text, role: Text }
data Account is Json { id: Text }
data Session is Json { token: Text }
data Registered is Json { pseudonym: Text }

const password = "a long password"

// Starts the server, and waits until it says that it's ready.
fn start() -> exec.Child {
  program = settings.program("PROGRAM") else panic("PROGRAM isn't set")
  admin = [
    exec.EnvVar { name: "ADMIN_NAME", value: "ada" },
    exec.EnvVar { name: "ADMIN_PASSWORD", value: password },
  ]
  options = exec.Start {
    output: :pipe,
    error: :inherit,
    settings: admin,
    overrides: exec.any_environment(),
  }

  :started(server) = exec.start(program, options) else panic("the server didn't start")
  if Exec.stream(server, :output)?.next() is none { panic("the server didn't start") }
  server
}

fn log_in(edit api: web.Client, url: Url, name: Str) {
  token = api.post_json<Session>("/login", json.encode(Login { name, password })).token
  api.auth = web.bearer_from_secret(copy token, url)
}

fn main() {
  url = settings.url("URL") else panic("URL isn't set")
  var api = web.Client { site: web.site(url) }, server = start()
  log_in(edit api, url, "ada")
  _ = api.post_json<Account>("/staff", json.encode(NewAccount {
    name: "cass",
    password,
    role: "counsel",
  }))

  log_in(edit api, url, "cass")
  _ = api.post_json<Registered>("/people", `{"name":"Ann Lee","protected":true}`)

  _ = exec.stop(server, :kill, 0s)
  server = start()
  second = api.post_json<Registered>("/people", `{"name":"Bo Tran","protected":true}`)
  if second.pseudonym != "[W2]" { panic("the first person was lost") }
  if exec.stop(server, :term, 10s) is not :exited(0) { panic("the server didn't stop cleanly") }
}
