// The routes that count a month as the firm's records stand now, whether or not it's closed.
import error
import json { Json }
import time { YearMonth }
import server/http { Request, SignedIn }
import server/verbs { Verbs }
import ./api { Page, Paging }
import ./names { Code }
import ./rulebook { Product }
import ./savings { Adviser, GrantRef, Saving }
import ./state { database, Excerpt, max_grants, State, Viewer }
import ./tally { Heading, Summary }
import ./usage { Access, feeds_in, SharedAccess, User }

pub fn add_routes(edit router: http.Router<Text>) {
  router.read("GET /firms/:firm/months/:month", show_count)
  router.read("GET /firms/:firm/months/:month/access", list_access)
  router.read("GET /firms/:firm/months/:month/savings", list_savings)

  // A what-if may name all of a firm's grants. Each id takes 32 bytes, and the JSON around it more.
  router.with(http.Options { max_body: max_grants * 48 }, group => {
    group.read("POST /firms/:firm/months/:month/what-if", what_if)
  })
}

fn show_count(caller: SignedIn<Text>, request: Request, firm: Str, month: YearMonth) -> Summary {
  claim if succeeds {
    any count_reply(_, _, asked, when) returned reply {
      asked == firm and when == month and identical(reply, result)
    }
  }

  database.read(request, state => count_reply(state, caller, firm, month))
}

fn count_reply(state: State, caller: SignedIn<Text>, firm: Str, month: YearMonth) -> Summary {
  claim if succeeds {
    every heading: Heading { result.of(heading) == state.true_count(firm, month, heading) }
  }

  state.count(state.viewer(caller, firm), month).summary()
}

// `charged_as` is none if the user is charged for another feed that contains this one.
pub data AccessView { user: User, login: Text, grant: Text, feed: Code, charged_as: Product? }
AccessView is Json { writes_null = true }

fn list_access(
  caller: SignedIn<Text>,
  request: Request,
  firm: Str,
  month: YearMonth,
  paging: Paging,
) -> Page<AccessView> {
  database.read(request, state => access_page(state, state.viewer(caller, firm), month, paging))
}

pub fn access_page(
  state: State,
  viewer: Viewer,
  month: YearMonth,
  paging: Paging,
) -> Page<AccessView> {
  rules = state.rules_for(month)
  page_by_user(state, viewer, month, paging, (_, user, accesses) => {
    charges = rules.charges(feeds_in(accesses))
    accesses.map((Access { login, grant, feed, is_in_term: _ }) => AccessView {
      user,
      login,
      grant,
      feed,
      charged_as: charges.get(feed),
    })
  })
}

pub data SavingView is Json { user: User, withdraw: List<GrantRef>, change: Summary }

fn list_savings(
  caller: SignedIn<Text>,
  request: Request,
  firm: Str,
  month: YearMonth,
  paging: Paging,
) -> Page<SavingView> {
  now = Clock.now()
  database.read(request, state => {
    viewer = state.viewer(caller, firm)
    check_not_begun(month, now)
    savings_page(state, viewer, month, paging)
  })
}

pub fn savings_page(
  state: State,
  viewer: Viewer,
  month: YearMonth,
  paging: Paging,
) -> Page<SavingView> {
  rules = state.rules_for(month)
  page_by_user(state, viewer, month, paging, (excerpt, user, accesses) => {
    logins = Set.of(accesses.filter(access => not access.is_in_term).map(access => access.login))
    sharers = state.users_of(viewer, logins, month)
    for sharer in sharers { state.gather(viewer, edit excerpt, sharer) }
    adviser = Adviser { usage: excerpt.usage, rules }
    adviser.savings_for(user, sharers).map((Saving { grants, change }) => SavingView {
      user,
      withdraw: grants,
      change: change.summary(),
    })
  })
}

pub data Plan is Json { withdraw: List<Text> }
pub data Outcome is Json { before: Summary, after: Summary, change: Summary }

fn what_if(
  caller: SignedIn<Text>,
  request: Request,
  firm: Str,
  month: YearMonth,
  body: http.Later<Plan>,
) -> Outcome {
  // The body can be long, so a stranger's isn't parsed.
  _ = database.state().viewer(caller, firm)
  (plan, now) = (body.read(), Clock.now())
  database.read(request, state => {
    viewer = state.viewer(caller, firm)
    check_not_begun(month, now)
    outcome_of(state, viewer, month, plan)
  })
}

pub fn outcome_of(state: State, viewer: Viewer, month: YearMonth, plan: Plan) -> Outcome {
  var usage = state.usage(viewer, month)
  rules = state.rules_for(month)
  before = usage.count(rules)
  grants = Set.of(plan.withdraw)
  error.check(
    usage.withdraw(grants) == grants,
    "One of those grants doesn't run in that month.",
    code: "unknown_grant",
  )
  after = usage.count(rules)
  Outcome {
    before: before.summary(),
    after: after.summary(),
    change: before.adjustment_to(after).summary(),
  }
}

// One day's access is charged as a whole month's, so it's too late to save on the current month.
fn check_not_begun(month: YearMonth, now: Moment) {
  if month <= time.date(now).year_month() {
    fail error.conflict("A withdrawal can only lower a month that hasn't begun.", code: "begun")
  }
}

// One saving can list all of a user's grants, so a page also ends once its users have this many.
const page_grants = 10_000

// One user's items are never split between pages, so a page can run over its limit.
fn page_by_user<Item: Owned>(
  state: State,
  viewer: Viewer,
  month: YearMonth,
  paging: Paging,
  items_for: fn(edit Excerpt, User, [SharedAccess]) -> List<Item>,
) -> Page<Item> {
  var page = Page<Item> { items: [], next: none }, excerpt = Excerpt(month), grants = 0
  state.scan_users(viewer, month, paging.from, user => {
    state.gather(viewer, edit excerpt, user)
    accesses = excerpt.usage.accesses_of(user)
    if accesses.is_empty() { return true }
    if page.items.size >= paging.limit or grants >= page_grants {
      page.next = user.sort_key()
      return false
    }

    page.items.append(items_for(edit excerpt, user, accesses))
    grants += accesses.size
    true
  })

  page
}
