// Staff accounts. Nobody signs up: an admin adds each officer and counsel.
import error
import json { Json }
import server/account { Password }
import server/http { Anyone, Created, NoLimit, Reply, Request, Response, SignedIn, Staff }
import server/members
import server/verbs { Verbs }
import ./access { Role }
import ./paging { PageQuery }
import ./state { database }

pub fn add_routes(edit router: http.Router<Text>) {
  router.read("GET /staff", list)
  router.write("POST /logout", log_out)

  // A path's id is logged before it's checked. So no other route logs one, in case an officer puts
  // a name there.
  router.with(http.Options { logged_params: ["id"] }, group => {
    group.write("DELETE /staff/:id", disable)
  })

  // These hash a password, so they get a longer time limit.
  router.with(members.slow, group => {
    group.write("POST /staff", add)
    group.write("POST /login", log_in)
    group.write("POST /password", change_password)
  })
}

data NewAccount is Json { name: Text, password: Text, role: Role }
data AccountView is Json { id: Text, name: Text, role: Role }

fn add(admin: Staff<Text>, request: Request, new: NewAccount) -> Response {
  password = members.hash_password(new.password, database)
  database.write(request, admin, (_, tx) => {
    member = members.add_account(edit tx, new.name, password, database)
    members.set_role(edit tx, member.id, new.role.rank, members.as_staff(admin), database)
    Created(AccountView { id: member.id, name: member.name, role: new.role }).respond()
  })
}

data ListedAccount is Json { id: Text, name: Text, role: Role, shut_out: Bool }
data Accounts is Json { staff: List<ListedAccount>, next: Text? }

fn list(_: Staff<Text>, query: PageQuery) -> Accounts {
  page = database.members().list(query.from, query.limit)
  staff = page.items.map(member => ListedAccount {
    id: member.id,
    name: member.name,
    role: Role.all.first_where(it => it.rank == member.role) else panic("an account has a role"),
    shut_out: member.disabled,
  })

  Accounts { staff, next: page.next }
}

// The account is kept, since the records of what they did refer to it.
fn disable(admin: Staff<Text>, request: Request, id: Str) -> Response {
  database.write(request, admin, (_, tx) => {
    members.disable(edit tx, id, members.allowed_by_app(), database)

    // Changes are made one at a time, so this caller is the admin who always remains.
    if tx.members.get(tx.user_id)?.disabled != false {
      fail error.forbidden("You can't shut yourself out.", code: "outranked")
    }

    http.empty(204)
  })
}

// server/members limits guesses itself.
fn log_in(_: Anyone<NoLimit>, request: Request) -> Response {
  members.log_in_by_name(request, database)
}

fn log_out(caller: SignedIn<Text>, request: Request) -> Response {
  members.log_out(request, caller, database)
}

data PasswordChange is Json { old_password: Password, new_password: Password }

fn change_password(caller: SignedIn<Text>, request: Request, change: PasswordChange) -> Response {
  PasswordChange { old_password, new_password } = change
  members.new_password(request, caller, old_password, new_password, database, (_, member) => {
    http.json_of(200, member)
  })
}
