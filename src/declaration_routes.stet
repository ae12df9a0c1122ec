// The routes that close a month, and show what was declared and how it has been adjusted.
import json { Json }
import time { YearMonth }
import server/http { Created, Reply, Request, Response, SignedIn }
import server/verbs { Verbs }
import ./api { Page, Paging }
import ./state { Adjustment, database, Declaration, State, Viewer }
import ./tally { Heading, Summary }

pub fn add_routes(edit router: http.Router<Text>) {
  router.write("POST /firms/:firm/declarations", close_month)
  router.read("GET /firms/:firm/declarations", list_declarations)
  router.read("GET /firms/:firm/declarations/:month", show_declaration)
  router.read("GET /firms/:firm/declarations/:month/adjustments", list_adjustments)
}

data DeclarationView is Json {
  month: YearMonth,
  closed_at: Moment,
  closed_by: Text,
  declared: Summary,
  adjusted: Summary,
  corrected: Summary,
}

fn view(state: State, viewer: Viewer, month: YearMonth) -> DeclarationView {
  claim if succeeds {
    result.month == month and every heading: Heading {
      state.declared(viewer.firm, month, heading) == some(result.declared.of(heading))
        and result.declared.of(heading) + result.adjusted.of(heading)
          == result.corrected.of(heading)
        and if state.adds_up() {
          result.corrected.of(heading) == state.true_count(viewer.firm, month, heading)
        }
    }
  }

  Declaration { closed_at, closed_by, tally } = state.declaration(viewer, month)
  adjusted = state.adjusted(viewer, month)
  var corrected = copy tally
  corrected.add_all(adjusted)
  DeclarationView {
    month,
    closed_at,
    closed_by,
    declared: tally.summary(),
    adjusted: adjusted.summary(),
    corrected: corrected.summary(),
  }
}

data Closing is Json { month: YearMonth }

fn close_month(caller: SignedIn<Text>, request: Request, firm: Str, closing: Closing) -> Response {
  draft = database.read(request, state => state.draft(state.viewer(caller, firm), closing.month))
  database.write(request, caller, (state, tx) => {
    editor = state.editor(tx, firm)
    state.close(editor, tx, draft)
    Created(view(state, editor.viewer, closing.month)).respond()
  })
}

fn list_declarations(
  caller: SignedIn<Text>,
  request: Request,
  firm: Str,
  paging: Paging,
) -> Page<DeclarationView> {
  database.read(request, state => {
    viewer = state.viewer(caller, firm)
    months = state.closed_months(viewer, paging)
    Page { items: months.items.map(month => view(state, viewer, month)), next: months.next }
  })
}

fn show_declaration(
  caller: SignedIn<Text>,
  request: Request,
  firm: Str,
  month: YearMonth,
) -> DeclarationView {
  claim if succeeds {
    any view(_, viewer, when) returned reply {
      viewer.firm == firm and when == month and identical(reply, result)
    }
  }

  database.read(request, state => view(state, state.viewer(caller, firm), month))
}

data AdjustmentView is Json { made_at: Moment, made_by: Text, login: Text, change: Summary }

fn list_adjustments(
  caller: SignedIn<Text>,
  request: Request,
  firm: Str,
  month: YearMonth,
  paging: Paging,
) -> Page<AdjustmentView> {
  database.read(request, state => {
    viewer = state.viewer(caller, firm)
    _ = state.declaration(viewer, month)  // This fails unless the month is closed.
    page = state.adjustments_page(viewer, month, paging)
    items = page.items.map((Adjustment { made_at, made_by, login, tally }) => AdjustmentView {
      made_at,
      made_by,
      login,
      change: tally.summary(),
    })

    Page { items, next: page.next }
  })
}
