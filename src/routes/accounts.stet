// The staff's accounts. Nobody signs up by themselves, and clients need no account.
import json { Json }
import server/account { Password }
import server/http { Anyone, Created, NoLimit, Reply, Request, Response, SignedIn }
import server/members
import server/verbs { Verbs }
import /src/access { Manager, Role }
import /src/admins
import /src/state { database }

pub fn add_routes(edit router: http.Router<Text>) {
  router.write("POST /logout", log_out)
  router.read("GET /staff", list_staff)
  router.write("DELETE /staff/:id", disable_staff)

  // These hash a password, so they get a longer time limit.
  router.with(members.slow, group => {
    group.write("POST /login", log_in)
    group.write("POST /password", change_password)
    group.write("POST /staff", add_staff)
  })
}

// server/members limits this itself.
fn log_in(_: Anyone<NoLimit>, request: Request) -> Response {
  login = members.login_in(request, "name")
  members.log_in(
    request,
    login,
    database,
    (_, member) => admins.with_ordinary_rank(member).to_response(),
  )
}

fn log_out(caller: SignedIn<Text>, request: Request) -> Response {
  members.log_out(request, caller, database)
}

data PasswordChange is Json { old_password: Password, new_password: Password }

fn change_password(caller: SignedIn<Text>, request: Request, change: PasswordChange) -> Response {
  members.new_password(
    request,
    caller,
    change.old_password,
    change.new_password,
    database,
    (_, member) => { http.json_of(200, admins.with_ordinary_rank(member)) },
  )
}

data StaffView is Json { id: Text, name: Text, role: Role, disabled: Bool }
data StaffList is Json { items: List<StaffView> }

fn list_staff(caller: Manager) -> StaffList {
  access.check_is_admin(caller)
  items = database.members().list().items.map(member => {
    role = admins.role_of(member)
    StaffView { id: member.id, name: member.name, role, disabled: member.disabled }
  })

  StaffList { items }
}

// Only the operator adds an admin, who then outranks the others.
type GivenRole = Role where it is not :admin, "must be specialist or manager"

data NewStaff is Json { name: Text, password: Text, role: GivenRole }

fn add_staff(caller: Manager, request: Request, new: NewStaff) -> Response {
  access.check_is_admin(caller)
  hash = members.hash_password(new.password, database)
  database.write(request, caller, (_, tx) => {
    member = members.add_account(edit tx, new.name, hash, database)
    members.set_role(edit tx, member.id, new.role.rank, members.as_staff(caller), database)
    Created(StaffView { id: member.id, name: member.name, role: new.role, disabled: false })
      .respond()
  })
}

// The account is kept, so that the ids on approvals and releases still lead to a name.
fn disable_staff(caller: Manager, request: Request, id: Str) -> Response {
  access.check_is_admin(caller)
  database.write(request, caller, (_, tx) => {
    members.disable(edit tx, id, members.as_staff(caller), database)
    http.empty(204)
  })
}
