// Accounts. A new one can do no more than a reader who has none, until a librarian gives it a role.
import error
import json { Json }
import server/account
import server/http { Anyone, NoLimit, Request, Response, SignedIn }
import server/members
import server/verbs { Verbs }
import ./access { Librarian, Role, head_librarian_rank }
import ./state { database }

pub fn add_routes(edit router: http.Router<Text>) {
  router.write("POST /logout", end_session)
  router.read("GET /roles", list_roles)
  router.write("PUT /roles", set_role)

  // These hash a password, so they get a longer time limit.
  router.with(members.slow, group => {
    group.write("POST /join", join)
    group.write("POST /login", start_session)
    group.write("POST /password", change_password)
  })
}

// Does nothing unless LIBRARIAN_NAME is a name that no account has. The earlier heads become
// readers, since a thief may have their passwords. That's in the change that adds the new one, so a
// crash can't leave the library with both, or with neither.
pub fn add_head_librarian() {
  members.add_admin_from_env_with(
    "LIBRARIAN_NAME",
    "LIBRARIAN_PASSWORD",
    database,
    role: head_librarian_rank,
    (draft, head) => {
      // One head doesn't outrank another. What allows this is being able to start the server.
      permission = members.allowed_by_app()
      for member in draft.tx.members.list().items {
        if member.role == head_librarian_rank and member.id != head.id {
          members.set_role(edit draft.tx, member.id, Role.reader.rank, permission, database)
        }
      }
    },
  )
}

// server/members limits the rate of these two itself.
fn join(_: Anyone<NoLimit>, request: Request) -> Response {
  members.sign_up_by_name(request, database)
}

fn start_session(_: Anyone<NoLimit>, request: Request) -> Response {
  members.log_in_by_name(request, database)
}

fn end_session(caller: SignedIn<Text>, request: Request) -> Response {
  members.log_out(request, caller, database)
}

// The library ends all of the caller's sessions, and adds a new one's token to the reply.
fn change_password(caller: SignedIn<Text>, request: Request) -> Response {
  old_password = account.password_in(request, "old_password")
  new_password = account.password_in(request, "new_password")
  members.new_password(request, caller, old_password, new_password, database, (_, _) => {
    http.json(200, json.object().finish())
  })
}

data MemberView is Json { name: Text, role: Text }
data MemberList is Json { members: List<MemberView> }

// This looks at every account, and anyone can sign up, so it lets other requests run meanwhile.
fn list_roles(_: Librarian, request: Request) -> MemberList {
  everyone = database.members()
  request.compute(() => {
    trusted = everyone.list().items.filter(member => member.role > Role.reader.rank)
    views = trusted.map(it => MemberView { name: it.name, role: access.role_name(it.role) })
    MemberList { members: views.sorted_by(view => view.name[..]) }
  })
}

data Appointment is Json { name: Text, role: Role }

// The library refuses this unless the caller outranks the member.
fn set_role(caller: Librarian, request: Request, appointment: Appointment) -> Response {
  claim before members.set_role(_, _, rank, _, _) { access.may_give_rank(_, rank) returned true }

  permission = members.as_staff(caller)
  database.write(request, caller, (_, tx) => {
    if not access.may_give_rank(tx, appointment.role.rank) {
      fail error.forbidden("only a head librarian appoints a librarian")
    }

    // The server sends no mail, so a name that looks like an address is never confirmed.
    member = error.found(tx.members.any_by_name(appointment.name))
    members.set_role(edit tx, member.id, appointment.role.rank, permission, database)
    http.empty(204)
  })
}
