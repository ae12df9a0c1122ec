// The routes that grant and withdraw feeds.
import error
import json { Json }
import time { Date }
import server/http { Created, Reply, Request, Response, SignedIn }
import server/verbs { Verbs }
import ./login { Grant, Login }
import ./names { Code }
import ./state { database }

pub fn add_routes(edit router: http.Router<Text>) {
  router.write("POST /firms/:firm/logins/:login/grants", add_grant)
  router.write("POST /firms/:firm/logins/:login/grants/:grant/withdrawal", withdraw)
  router.write("PUT /firms/:firm/logins/:login/grants/:grant", correct)
  router.write("DELETE /firms/:firm/logins/:login/grants/:grant", cancel)
}

data GrantDetails is Json { feed: Code, first_day: Date, last_day: Date?, term_ends: Date? }

fn grant_from(id: Str, details: GrantDetails) -> Grant {
  GrantDetails { feed, first_day, last_day, term_ends } = details
  check_days(first_day, last_day)
  Grant { id, feed, first_day, last_day, term_ends }
}

fn check_days(first_day: Date, last_day: Date?) {
  if last_day is some(last) and last < first_day {
    fail error.bad_request(
      "A grant can't end before it starts. To cancel one, delete it.",
      code: "ends_before_start",
    )
  }
}

fn position_of(login: Login, id: Str) -> Int {
  error.found(login.grants.find_where(grant => grant.id == id))
}

fn add_grant(
  caller: SignedIn<Text>,
  request: Request,
  firm: Str,
  login: Str,
  details: GrantDetails,
) -> Response {
  database.write(request, caller, (state, tx) => {
    editor = state.editor(tx, firm)
    var changed = state.login(editor.viewer, login)
    grant = grant_from(tx.new_id(), details)
    changed.grants.push(grant)
    state.save_login(editor, tx, login, changed)
    Created(grant).respond()
  })
}

data Withdrawal is Json { last_day: Date }

fn withdraw(
  caller: SignedIn<Text>,
  request: Request,
  firm: Str,
  login: Str,
  grant: Str,
  withdrawal: Withdrawal,
) -> Response {
  database.write(request, caller, (state, tx) => {
    editor = state.editor(tx, firm)
    var changed = state.login(editor.viewer, login)
    at = position_of(changed, grant)
    check_days(changed.grants[at].first_day, withdrawal.last_day)
    changed.grants[at].withdraw(withdrawal.last_day)
    state.save_login(editor, tx, login, changed)
    http.json_of(200, changed.grants[at])
  })
}

fn correct(
  caller: SignedIn<Text>,
  request: Request,
  firm: Str,
  login: Str,
  grant: Str,
  details: GrantDetails,
) -> Response {
  database.write(request, caller, (state, tx) => {
    editor = state.editor(tx, firm)
    var changed = state.login(editor.viewer, login)
    at = position_of(changed, grant)
    changed.grants[at] = grant_from(grant, details)
    state.save_login(editor, tx, login, changed)
    http.json_of(200, changed.grants[at])
  })
}

// This is for a grant that was entered by mistake, or is called off before it starts. It doesn't
// look at the grant's term.
fn cancel(caller: SignedIn<Text>, request: Request, firm: Str, login: Str, grant: Str) -> Response {
  database.write(request, caller, (state, tx) => {
    editor = state.editor(tx, firm)
    var changed = state.login(editor.viewer, login)
    at = position_of(changed, grant)
    _ = changed.grants.remove(at)
    state.save_login(editor, tx, login, changed)
    http.empty(204)
  })
}
