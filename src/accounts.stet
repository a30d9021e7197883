// The accounts of staff and kiosks. Nobody signs up: a manager adds them.
import error
import json { Json }
import server/account { Password }
import server/http { Anyone, NoLimit, Request, Response, SignedIn }
import server/members { Member }
import server/verbs { Verbs }
import ./counters
import ./roles { Manager, Role }
import ./state { database }

pub fn add_routes(edit router: http.Router<Text>) {
  router.write("POST /logout", log_out)
  router.read("GET /accounts", list)
  router.write("DELETE /accounts/:id", remove)

  // These hash a password, so they get a longer time limit.
  router.with(members.slow, group => {
    group.write("POST /login", log_in)
    group.write("POST /password", change_password)
    group.write("POST /accounts", add)
  })
}

// Adds the admin that the settings name, if they're new. An account can only be removed from a
// higher rank, so theirs is above everyone's. Call it before serving.
pub fn add_admin() {
  highest = database.members().list().items.map(member => member.role).max() else 0
  rank = max(highest + 1, Role.admin.rank)
  members.add_admin_from_env("ADMIN_NAME", "ADMIN_PASSWORD", database, role: rank)
}

data AccountView is Json { id: Text, name: Text, role: Role }

fn view(member: Member) -> AccountView {
  AccountView { id: member.id, name: member.name, role: Role.at_rank(member.role) }
}

// server/members limits the rate of logins itself.
fn log_in(_: Anyone<NoLimit>, request: Request) -> Response {
  members.log_in(request, members.login_in(request, "name"), database, (_, member) => {
    http.json_of(200, view(member))
  })
}

fn log_out(caller: SignedIn<Text>, request: Request) -> Response {
  members.log_out(request, caller, database)
}

data PasswordChange is Json { old_password: Password, new_password: Password }

fn change_password(caller: SignedIn<Text>, request: Request, change: PasswordChange) -> Response {
  PasswordChange { old_password, new_password } = change
  members.new_password(request, caller, old_password, new_password, database, (_, member) => {
    http.json_of(200, view(member))
  })
}

data NewAccount is Json { name: Text, password: Text, role: Role }

fn add(manager: Manager, request: Request, new: NewAccount) -> Response {
  // Otherwise a manager could keep a second account, which outlives their own.
  if new.role.rank >= Role.at_rank(manager.role).rank {
    fail error.forbidden("You can only add a role below your own.", code: "outranked")
  }

  password = members.hash_password(new.password, database)
  permission = members.as_staff(manager)
  database.write(request, manager, (_, tx) => {
    member = members.add_account(edit tx, new.name, password, database)
    members.set_role(edit tx, member.id, new.role.rank, permission, database)
    http.json_of(201, AccountView { id: member.id, name: member.name, role: new.role })
  })
}

data Accounts is Json { accounts: List<AccountView> }

fn list(_: Manager) -> Accounts {
  Accounts { accounts: database.members().list().items.map(member => view(member)) }
}

fn remove(manager: Manager, request: Request, id: Str) -> Response {
  permission = members.as_staff(manager)
  database.write(request, manager, (state, tx) => {
    members.remove_account(edit tx, id, permission, database)

    // Otherwise estimates would go on counting on their counters.
    counters.close_free(edit state, counter => counter.clerk == id)
    http.empty(204)
  })
}
