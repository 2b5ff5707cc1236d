import json { Json }
import server/scenarios { TestClient, anonymous, kill, start }
import ./scenes { hire, log_in, new_account, officer, with_server }

data Listed is Json { id: Text, name: Text, role: Text, shut_out: Bool }

fn staff(admin: TestClient, query: Str = "") -> List<Listed> {
  json.decode<List<Listed>>(admin.get("/staff{query}").json_at("staff"))
}

fn try_login(name: Str) -> scenarios.Reply {
  anonymous().post("/login", "name={name}&password={name}+password", :form)
}

fn path_of(name: Str) -> Text { "/staff/{try_login(name).text_at("id")}" }

test "an admin shuts out another, but not themselves" with scenarios {
  with_server(() => {
    (ada, bea, olive) = (log_in("ada"), hire("bea", "admin"), officer())
    expect bea.delete(path_of("ada")).status() == 204
    if each(false, true) {
      kill()
      start(["ADMIN_NAME=ada", "ADMIN_PASSWORD=ada password"])
    }

    expect ada.post("/staff", new_account("eve", "counsel")).status() == 401
    expect try_login("ada").status() == 403
    expect bea.delete(path_of("bea")).status() == 403
    expect bea.delete("/staff/nobody").status() == 404
    expect olive.delete(path_of("bea")).status() == 403
    expect staff(bea).map(it => it.shut_out) == [true, false, false]
  })
}

test "only an admin sees the accounts, a page at a time" with scenarios {
  with_server(() => {
    (bea, olive) = (hire("bea", "admin"), officer())
    all = staff(bea)
    expect all.map(it => "{it.name} {it.role}") == ["ada admin", "bea admin", "olive officer"]
    expect all.all(it => path_of(it.name) == "/staff/{it.id}" and not it.shut_out)
    expect olive.get("/staff").status() == 403

    rest = "?from={bea.get("/staff?limit=2").text_at("next")}"
    expect staff(bea, "?limit=2") + staff(bea, rest) == all
    expect not bea.get("/staff{rest}").body.contains("next")
  })
}
