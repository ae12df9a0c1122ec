// The routes for a firm's people.
import json { Json }
import server/http { Created, Reply, Request, Response, SignedIn }
import server/verbs { Verbs }
import ./api { Page, page_of_match, Paging }
import ./names { Identifier, Name }
import ./state { database, Person, State, Viewer }

pub fn add_routes(edit router: http.Router<Text>) {
  router.write("POST /firms/:firm/people", add_person)
  router.read("GET /firms/:firm/people", list_people)
  router.read("GET /firms/:firm/people/:person", show_person)
  router.write("PUT /firms/:firm/people/:person", rename_person)
}

data Details is Json { reference: Identifier, name: Name }
data PersonView is Json { id: Text, reference: Name, name: Name, logins: List<Text> }

fn view(state: State, viewer: Viewer, id: Str) -> PersonView {
  Person { reference, name } = state.person(viewer, id)
  PersonView { id, reference, name, logins: state.logins_of(viewer, id) }
}

fn add_person(caller: SignedIn<Text>, request: Request, firm: Str, details: Details) -> Response {
  database.write(request, caller, (state, tx) => {
    editor = state.editor(tx, firm)
    id = tx.new_id()
    state.save_person(editor, id, Person { reference: details.reference, name: details.name })
    Created(view(state, editor.viewer, id)).respond()
  })
}

// An empty reference finds nobody, and not everybody.
data Search { reference: Text? }
Search is http.Query { null_is_none = false }

fn list_people(
  caller: SignedIn<Text>,
  request: Request,
  firm: Str,
  paging: Paging,
  search: Search,
) -> Page<PersonView> {
  database.read(request, state => {
    viewer = state.viewer(caller, firm)
    if search.reference is some(reference) {
      return page_of_match(state.find_person(viewer, reference).map(id => view(state, viewer, id)))
    }

    ids = state.person_ids(viewer, paging)
    Page { items: ids.items.map(id => view(state, viewer, id)), next: ids.next }
  })
}

fn show_person(caller: SignedIn<Text>, request: Request, firm: Str, person: Str) -> PersonView {
  database.read(request, state => view(state, state.viewer(caller, firm), person))
}

fn rename_person(
  caller: SignedIn<Text>,
  request: Request,
  firm: Str,
  person: Str,
  details: Details,
) -> Response {
  database.write(request, caller, (state, tx) => {
    editor = state.editor(tx, firm)
    _ = state.person(editor.viewer, person)  // This fails unless the firm has such a person.
    state.save_person(editor, person, Person { reference: details.reference, name: details.name })
    http.json_of(200, view(state, editor.viewer, person))
  })
}
