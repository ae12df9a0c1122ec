// Signing up, logging in and passwords. An account has no access to a firm until it's made an
// administrator, unless it's the staff's.
import server/account
import server/http { Anyone, NoLimit, Request, Response, SignedIn }
import server/members
import server/saved_state { Tx }
import server/verbs { Verbs }
import ./state { database, staff_role }

pub fn add_routes(edit router: http.Router<Text>) {
  router.write("POST /logout", log_out)

  // These hash a password, so they get a longer time limit.
  router.with(members.slow, group => {
    group.write("POST /join", join)
    group.write("POST /login", log_in)
    group.write("POST /password", change_password)
  })
}

// server/members limits the rate of these two itself.
fn join(_: Anyone<NoLimit>, request: Request) -> Response {
  members.sign_up_by_name(request, database)
}

fn log_in(_: Anyone<NoLimit>, request: Request) -> Response {
  members.log_in_by_name(request, database)
}

fn log_out(caller: SignedIn<Text>, request: Request) -> Response {
  members.log_out(request, caller, database)
}

fn change_password(caller: SignedIn<Text>, request: Request) -> Response {
  old_password = account.password_in(request, "old_password")
  new_password = account.password_in(request, "new_password")
  members.new_password(request, caller, old_password, new_password, database, (_, member) => {
    member.to_response()
  })
}

// Creates the staff account that the settings name, if that name is new. The same change shuts out
// every earlier one, so a leaked password can be put out of use.
pub fn add_staff_from_env() {
  members.add_admin_from_env_with(
    "STAFF_NAME",
    "STAFF_PASSWORD",
    database,
    staff_role,
    (draft, added) => {
      for member in draft.tx.members.list().items {
        if member.role >= staff_role and member.id != added.id {
          shut_out(edit draft.tx, member.id)
        }
      }
    },
  )
}

// The account stays, so that nobody can take its name. Its password goes, so that a refused login
// doesn't say whether that was right.
fn shut_out(edit tx: Tx, id: Str) {
  members.set_password(edit tx, id, members.no_password(), members.allowed_by_app(), database)
  members.disable(edit tx, id, members.allowed_by_app(), database)
}
