// The routes for a firm's logins at its vendors.
import error
import json { Json }
import time { Date }
import server/http { Created, Reply, Request, Response, SignedIn }
import server/verbs { Verbs }
import ./api { Page, page_of_match, Paging }
import ./login { Grant, Handover, Holder, Login }
import ./names { Code, Identifier, Name }
import ./state { database }

pub fn add_routes(edit router: http.Router<Text>) {
  router.write("POST /firms/:firm/logins", add_login)
  router.read("GET /firms/:firm/logins", list_logins)
  router.read("GET /firms/:firm/logins/:login", show_login)
  router.write("POST /firms/:firm/logins/:login/holders", set_holder)
  router.write("DELETE /firms/:firm/logins/:login/holders/:day", remove_handover)
}

data LoginView is Json {
  id: Text,
  vendor: Code,
  name: Name,
  first_holder: Holder,
  handovers: List<Handover>,
  grants: List<Grant>,
}

fn view(id: Str, login: Login) -> LoginView {
  Login { vendor, name, first_holder, handovers, grants } = login
  LoginView { id, vendor, name, first_holder, handovers, grants }
}

data NewLogin is Json { vendor: Code, name: Identifier, holder: Holder = :unlinked }

fn add_login(caller: SignedIn<Text>, request: Request, firm: Str, new: NewLogin) -> Response {
  database.write(request, caller, (state, tx) => {
    editor = state.editor(tx, firm)
    (id, login) = (tx.new_id(), Login(new.vendor, new.name, new.holder))
    state.save_login(editor, tx, id, login)
    Created(view(id, login)).respond()
  })
}

// An empty name finds no login, and not all of them.
data Search { vendor: Text?, name: Text? }
Search is http.Query { null_is_none = false }

fn list_logins(
  caller: SignedIn<Text>,
  request: Request,
  firm: Str,
  paging: Paging,
  search: Search,
) -> Page<LoginView> {
  database.read(request, state => {
    viewer = state.viewer(caller, firm)
    if search != Search { vendor: none, name: none } {
      (some(vendor), some(name)) = (search.vendor, search.name)
        else fail error.bad_request("Give both a vendor and a name, or neither.")

      found = state.find_login(viewer, vendor.lower_ascii(), name)
      return page_of_match(found.map(((id, login)) => view(id, login)))
    }

    page = state.logins_page(viewer, paging)
    Page { items: page.items.map(((id, login)) => view(id, login)), next: page.next }
  })
}

fn show_login(caller: SignedIn<Text>, request: Request, firm: Str, login: Str) -> LoginView {
  database.read(request, state => view(login, state.login(state.viewer(caller, firm), login)))
}

// Without a `first_day`, this corrects who has held the login from the start.
data NewHolder is Json { holder: Holder, first_day: Date? }

fn set_holder(
  caller: SignedIn<Text>,
  request: Request,
  firm: Str,
  login: Str,
  new: NewHolder,
) -> Response {
  database.write(request, caller, (state, tx) => {
    editor = state.editor(tx, firm)
    var changed = state.login(editor.viewer, login)
    match new.first_day {
      some(first_day) => changed.hand_over(Handover { first_day, holder: new.holder })
      none => changed.first_holder = new.holder
    }

    state.save_login(editor, tx, login, changed)
    http.json_of(200, view(login, changed))
  })
}

// This is for a change of holder that was entered by mistake.
fn remove_handover(
  caller: SignedIn<Text>,
  request: Request,
  firm: Str,
  login: Str,
  day: Date,
) -> Response {
  database.write(request, caller, (state, tx) => {
    editor = state.editor(tx, firm)
    var changed = state.login(editor.viewer, login)
    if not changed.remove_handover(day) { fail error.not_found() }
    state.save_login(editor, tx, login, changed)
    http.json_of(200, view(login, changed))
  })
}
