// Staff accounts. Nobody signs up: an admin adds and removes each person.
import error
import json { Json }
import server/account { Password }
import server/http { Anyone, NoLimit, Request, Response, SignedIn }
import server/members { Member }
import server/verbs { Verbs }
import ./access { Admin, Role }
import ./names { BranchCode }
import ./paging { Page, Wanted }
import ./state { database, State }

pub fn add_routes(edit router: http.Router<Text>) {
  router.write("POST /logout", log_out)
  router.read("GET /users", list)
  router.write("DELETE /users/:id", remove)

  // These hash a password, so they get a longer time limit.
  router.with(members.slow, group => {
    group.write("POST /login", log_in)
    group.write("POST /password", change_password)
    group.write("POST /users", add)
  })
}

data UserReply is Json { id: Text, name: Text, role: Role, branch: Text? }

fn UserReply.new(state: State, member: Member) -> UserReply {
  role =
    Role.all.first_where(it => it.rank == member.role) else panic("every rank comes from a Role")
  UserReply { id: member.id, name: member.name, role, branch: state.agent_branches.get(member.id) }
}

// server/members limits this itself.
fn log_in(_: Anyone<NoLimit>, request: Request) -> Response {
  members.log_in(request, members.login_in(request, "name"), database, (change, member) => {
    http.json_of(200, UserReply(change.state, member))
  })
}

fn log_out(caller: SignedIn<Text>, request: Request) -> Response {
  members.log_out(request, caller, database)
}

data PasswordChange is Json { password: Password, new_password: Password }

fn change_password(caller: SignedIn<Text>, request: Request, form: PasswordChange) -> Response {
  members.new_password(
    request,
    caller,
    form.password,
    form.new_password,
    database,
    (change, member) => { http.json_of(200, UserReply(change.state, member)) },
  )
}

fn list(_: Admin, wanted: Wanted) -> Page<UserReply> {
  state = database.state()
  found = database.members().list(wanted.from, wanted.limit)
  Page { items: found.items.map(member => UserReply(state, member)), next: found.next }
}

data NewUser is Json { name: Text, password: Text, role: Role, branch: BranchCode? }

fn add(admin: Admin, request: Request, new: NewUser) -> Response {
  error.check(
    (new.role is :agent) == (new.branch is not none),
    "An agent has a branch, and nobody else does.",
  )
  password = members.hash_password(new.password, database)

  database.write(request, admin, (state, tx) => {
    access.check_role(tx, :admin)
    member = members.add_account(edit tx, new.name, password, database).to_member()
    members.set_role(edit tx, member.id, new.role.rank, members.as_staff(admin), database)
    if new.branch is some(code) {
      _ = error.check_field("branch", state.branches.get(code), "must be a branch's code")
      state.agent_branches.insert(member.id, code)
    }

    http.json_of(201, UserReply(state, Member { ..member, role: new.role.rank }))
  })
}

// An admin may remove anyone but themselves, so there's always one left. `members.as_staff`
// wouldn't cover another admin.
fn remove(admin: Admin, request: Request, id: Str) -> Response {
  database.write(request, admin, (state, tx) => {
    access.check_role(tx, :admin)
    if id == tx.user_id { fail error.forbidden("Only another admin can remove you.") }

    members.remove_account(edit tx, id, members.allowed_by_app(), database)
    state.agent_branches.remove(id)
    http.empty(204)
  })
}
