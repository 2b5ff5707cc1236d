import json { Json }
import tasks
import server/scenarios { TestClient, anonymous, as_user }
import ./access { Role }
import ./scenes { counsel, hire, log_in, new_account, officer, register, restart, with_server }

data Listed is Json { id: Text, name: Text, role: Text, shut_out: Bool }

fn staff(admin: TestClient, query: Str = "") -> List<Listed> {
  json.decode<List<Listed>>(admin.get("/staff{query}").json_at("staff"))
}

fn try_login(name: Str) -> scenarios.Reply {
  anonymous().post("/login", "name={name}&password={name}+password", :form)
}

fn path_of(name: Str) -> Text { "/staff/{try_login(name).text_at("id")}" }

test "an admin shuts out another, but not themselves" with scenarios {
  with_server(() => {
    (ada, bea, olive) = (log_in("ada"), hire("bea", "admin"), officer())
    expect bea.delete(path_of("ada")).status() == 204
    if each(false, true) { restart(["ADMIN_NAME=ada", "ADMIN_PASSWORD=ada password"]) }

    expect ada.post("/staff", new_account("eve", "counsel")).status() == 401
    expect try_login("ada").status() == 403
    expect bea.delete(path_of("bea")).status() == 403
    expect bea.delete("/staff/nobody").status() == 404
    expect olive.delete(path_of("bea")).status() == 403
    expect staff(bea).map(it => it.shut_out) == [true, false, false]
  })
}

test "only an admin sees the accounts, a page at a time" with scenarios {
  with_server(() => {
    (bea, olive) = (hire("bea", "admin"), officer())
    all = staff(bea)
    expect all.map(it => "{it.name} {it.role}") == ["ada admin", "bea admin", "olive officer"]
    expect all.all(it => path_of(it.name) == "/staff/{it.id}" and not it.shut_out)
    expect olive.get("/staff").status() == 403

    rest = "?from={bea.get("/staff?limit=2").text_at("next")}"
    expect staff(bea, "?limit=2") + staff(bea, rest) == all
    expect not bea.get("/staff{rest}").body.contains("next")
  })
}

test "someone who is shut out can use no route, whatever their role" with scenarios {
  with_server(() => {
    lex = hire("lex", each(Role.all).name)
    expect log_in("ada").delete(path_of("lex")).status() == 204
    expect try_login("lex").status() == 403
    for (method, pattern) in scenarios.served_routes() {
      if pattern is "/login" | "/healthz" { continue }
      body = if method == "GET" { "" } else { `{}` }
      expect lex.call(method, pattern.replace(":id", "1"), body).status() == 401
    }
  })
}

test "an admin remains when each shuts out the next at once" with scenarios {
  names = ["ada", "bea", "cy"][..each(1, 2, 3)]
  with_server(() => {
    admins = [log_in("ada")] + names[1..].map(name => hire(name, "admin"))
    paths = names.map(name => path_of(name))
    statuses = simulate(only: [], () => {
      tasks.map_index(names.size, i => admins[(i + 1) % names.size].delete(paths[i]).status())
    })

    expect statuses.all(status => status is 204 | 401 | 403)
    expect statuses.has(204) == (names.size > 1)
    remaining = admins.filter(admin => admin.get("/staff").status() == 200)
    expect not remaining.is_empty()
    expect staff(remaining[0]).map(it => it.shut_out) == statuses.map(status => status == 204)
  })
}

test "an admin adds no account after being shut out, even by a request that's under way"
    with scenarios {
  with_server(() => {
    (ada, bea, path) = (log_in("ada"), hire("bea", "admin"), path_of("ada"))
    replies = simulate(only: [], () => tasks.map_index(2, i => {
      if i == 0 { return ada.post("/staff", new_account("eve", "counsel")) }
      expect bea.delete(path).status() == 204
      bea.get("/staff")
    }))

    expect bea.get("/staff").body == replies[1].body
    expect (replies[0].status() == 201) == (staff(bea).size == 3)
  })
}

test "a new ADMIN_NAME takes the service back from a stolen account" with scenarios {
  with_server(() => {
    thief = hire("bea", "admin")
    expect thief.delete(path_of("ada")).status() == 204
    restart(["ADMIN_NAME=cy", "ADMIN_PASSWORD=cy password"])
    expect log_in("cy").delete(path_of("bea")).status() == 204
    expect thief.get("/staff").status() == 401
  })
}

test "only an admin manages accounts, and an admin can't use the register" with scenarios {
  with_server(() => {
    for client in [officer(), counsel()] {
      expect client.post("/staff", new_account("eve", "counsel")).status() == 403
      expect register(client, "{client.name} Lee").status() == 201
    }

    expect register(log_in("ada"), "Bo Tran").status() == 403
    expect register(anonymous(), "Bo Tran").status() == 401
  })
}

test "someone who has left is shut out at once" with scenarios {
  with_server(() => {
    ada = log_in("ada")
    id = ada.post("/staff", new_account("olive", "officer")).text_at("id")
    olive = log_in("olive")
    expect ada.delete("/staff/{id}").status() == 204
    expect register(olive, "Ann Lee").status() == 401
  })
}

test "a new password ends the old sessions" with scenarios {
  with_server(() => {
    olive = officer()
    reply =
      olive.post("/password", `{"old_password":"olive password","new_password":"a better one"}`)

    expect register(olive, "Ann Lee").status() == 401
    expect register(as_user("olive").with_login(reply), "Ann Lee").status() == 201
  })
}

test "logging out ends just that session" with scenarios {
  with_server(() => {
    (first, second) = (officer(), log_in("olive"))
    _ = register(first, "Daniel Kowalski")
    expect second.post("/logout", "").status() == 204
    expect second.get("/people").status() == 401 and first.get("/people").status() == 200
  })
}
