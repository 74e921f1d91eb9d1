// Signing up, logging in, passwords and roles. A new account can't see or do anything.
import error
import json { Json }
import unicode
import server/account
import server/http { Anyone, NoLimit, Request, Response, SignedIn }
import server/members
import server/verbs { Verbs }
import ./claiming
import ./paging
import ./refusals { refuse }
import ./roles { Planner, Role }
import ./state { database }

pub fn add_routes(edit router: http.Router<Text>) {
  router.write("POST /logout", log_out)
  router.read("GET /members", list_members)
  router.write("PUT /members/:name/role", set_role)

  // These hash a password, so they get a longer time limit.
  router.with(members.slow, group => {
    group.write("POST /join", join)
    group.write("POST /login", log_in)
    group.write("PUT /password", change_password)
  })
}

// server/members limits the rate of these two itself.
fn join(_: Anyone<NoLimit>, request: Request) -> Response {
  members.sign_up_by_name(request, database)
}

fn log_in(_: Anyone<NoLimit>, request: Request) -> Response {
  members.log_in_by_name(request, database)
}

fn log_out(caller: SignedIn<Text>, request: Request) -> Response {
  members.log_out(request, caller, database)
}

// The library ends all of the caller's tokens, and adds a new one to the reply.
fn change_password(caller: SignedIn<Text>, request: Request) -> Response {
  old_password = account.password_in(request, "old_password")
  new_password = account.password_in(request, "new_password")
  refuse_name_as_password(caller, request)
  members.new_password(
    request,
    caller,
    old_password,
    new_password,
    database,
    (_, member) => member.to_response(),
  )
}

// The library applies its other rules to every new password, but this one only on joining.
fn refuse_name_as_password(caller: SignedIn<Text>, request: Request) {
  // A Password can't be compared. One that can't be read as text has a NUL, which no name has.
  typed = account.text_in(request, "new_password") catch _ { return }
  member = database.members().get(caller.id) else panic("a caller is a member")
  if unicode.name_key(typed) == unicode.name_key(member.name) {
    fail refuse(400, "bad_password", "The password can't be the name that you sign in with.")
  }
}

data MemberView is Json { name: Text, role: Role }
data MemberPage is Json { members: List<MemberView>, next: Text? }

fn list_members(_: Planner, wanted: paging.Wanted) -> MemberPage {
  page = database.members().list(wanted.from, wanted.limit)
  views = page.items.map(member => {
    MemberView { name: member.name, role: Role.of_rank(member.role) }
  })

  MemberPage { members: views, next: page.next }
}

data NewRole is Json { role: Role }

fn set_role(planner: Planner, request: Request, name: Str, new: NewRole) -> Response {
  database.write(request, planner, (state, tx) => {
    // Nobody's name is verified here, so an email address is found like any other name.
    member = error.found(tx.members.any_by_name(name))

    // Staff give roles up to their own, to those below them. An admin may also give one to another
    // admin. That leaves the giver an admin, since the store refuses a write by anyone who was
    // lowered after sending it.
    permission = if tx.role == Role.admin.rank and member.id != tx.user_id {
      members.allowed_by_app()
    } else {
      members.as_staff(planner)
    }

    members.set_role(edit tx, member.id, new.role.rank, permission, database)
    if new.role is :newcomer { claiming.release_all(edit state, member.id) }
    if new.role.rank < member.role { tx.withhold_stored_responses(member.id) }
    http.json_of(200, MemberView { name: member.name, role: new.role })
  })
}
