// Helpers for the tests that call the server.
import json
import server/scenarios { Reply, TestClient, anonymous, as_user, power_loss, start }
import ./login { Grant, Holder }
import ./model { label_of }
import ./tally { Line }

// Returns the new account's client and its id.
pub fn join(name: Str) -> (TestClient, Text) {
  reply = anonymous().post("/join", "name={name}&password={name}+password", :form)
  (as_user(name).with_login(reply), reply.text_at("id"))
}

pub fn sign_up(name: Str) -> TestClient { join(name).0 }

pub fn log_in(name: Str) -> TestClient {
  as_user(name)
    .with_login(anonymous().post("/login", "name={name}&password={name}+password", :form))
}

pub fn staff() -> TestClient { log_in("exchange") }

pub fn try_password(name: Str, password: Str) -> Reply {
  anonymous().post("/login", json.object().put("name", name).put("password", password).finish())
}

pub fn restart_with_staff(name: Str, password: Str) {
  power_loss()
  start(["STAFF_NAME={name}", "STAFF_PASSWORD={password}"])
}

pub fn change_password(client: TestClient, old_password: Str, new_password: Str) -> Reply {
  body = json.object().put("old_password", old_password).put("new_password", new_password)
  client.post("/password", body.finish())
}

// The id of what a request has just created.
pub fn created(reply: Reply) -> Text {
  expect reply.status() == 201
  reply.text_at("id")
}

// The id at the end of a path.
pub fn id_in(path: Str) -> Text { path.cut_last('/').1 else path }

// The lines of a count's JSON, such as "1 person feed top".
pub fn lines(count: Str) -> List<Text> {
  json.parse(count)
    .at("lines").decode<List<Line>>()
    .map(line => "{line.count} {line.kind} {label_of(line.product)}")
}

// A firm, as its first administrator sees it.
pub data TestFirm { admin: TestClient, path: Text }

pub fn new_firm(name: Str, first_month: Str = "2027-01") -> TestFirm {
  (admin, id) = join(name)
  body = json.object().put("name", name).put("first_month", first_month).put("admin", id)
  TestFirm { admin, path: "/firms/{created(staff().post("/firms", body.finish()))}" }
}

pub fn TestFirm.get(self, rest: Str) -> Reply { @admin.get("{@path}{rest}") }

pub fn TestFirm.totals(self, months: [Text]) -> List<Int> {
  months.map(month => @get("/months/{month}").int_at("total"))
}

// The login's path.
pub fn TestFirm.find(self, vendor: Str, name: Str) -> Text {
  "{@path}/logins/{@get("/logins?vendor={vendor}&name={name}").text_at("items.0.id")}"
}

// The path of the login's first grant.
pub fn TestFirm.first_grant(self, vendor: Str, name: Str) -> Text {
  login = @find(vendor, name)
  "{login}/grants/{@admin.get(login).text_at("grants.0.id")}"
}

// Each of the login's grants, such as "top 2026-09-01 2026-09-30" or, with no last day but a term,
// "top 2026-09-01 on, term 2027-08-31".
pub fn TestFirm.grants(self, vendor: Str, name: Str) -> List<Text> {
  json.decode<List<Grant>>(@admin.get(@find(vendor, name)).json_at("grants")).map(grant => {
    last_day = grant.last_day.map(day => "{day}") else "on"
    "{grant.feed} {grant.first_day} {last_day}{grant.term_ends.map(day => ", term {day}") else ""}"
  })
}

// Checks that the closed month's corrected count is its count now, which comes to `total`.
pub fn TestFirm.expect_to_add_up(self, month: Str, total: Int) {
  counted = @get("/months/{month}")
  expect @get("/declarations/{month}").json_at("corrected") == counted.body
  expect counted.int_at("total") == total
}

// Returns the holder that stands for the new person.
pub fn TestFirm.add_person(self, name: Str) -> Holder {
  :person(created(@admin.post("{@path}/people", person(name, name))))
}

pub fn TestFirm.post_login(self, vendor: Str, name: Str, holder: Holder) -> Reply {
  body = json.object().put("vendor", vendor).put("name", name).put("holder", holder)
  @admin.post("{@path}/logins", body.finish())
}

// Returns the new login's path.
pub fn TestFirm.add_login(self, vendor: Str, name: Str, holder: Holder) -> Text {
  "{@path}/logins/{created(@post_login(vendor, name, holder))}"
}

pub fn TestFirm.set_holder(self, login: Str, holder: Holder, first_day: Str? = none) -> Reply {
  var body = json.object().put("holder", holder)
  if first_day is some(day) { body = body.put("first_day", day) }
  @admin.post("{login}/holders", body.finish())
}

pub fn grant_body(
  feed: Str,
  first_day: Str,
  last_day: Str? = none,
  term_ends: Str? = none,
) -> Text {
  var body = json.object().put("feed", feed).put("first_day", first_day)
  if last_day is some(day) { body = body.put("last_day", day) }
  if term_ends is some(day) { body = body.put("term_ends", day) }
  body.finish()
}

// Returns the new grant's path.
pub fn TestFirm.grant(
  self,
  login: Str,
  feed: Str,
  first_day: Str = "2027-01-01",
  last_day: Str? = none,
  term_ends: Str? = none,
) -> Text {
  body = grant_body(feed, first_day, last_day, term_ends)
  "{login}/grants/{created(@admin.post("{login}/grants", body))}"
}

pub fn TestFirm.withdraw(self, grant: Str, last_day: Str) -> Reply {
  @admin.post("{grant}/withdrawal", json.object().put("last_day", last_day).finish())
}

// Gives Ann a login at each of three vendors, all with the top feed. Returns the logins' paths.
pub fn TestFirm.add_ann(self) -> List<Text> {
  ann = @add_person("ann")
  logins = ["wire", "tape", "beam"].map(vendor => @add_login(vendor, "ann", ann))
  for login in logins { _ = @grant(login, "top") }
  logins
}

pub fn TestFirm.close(self, month: Str) -> Reply {
  @admin.post("{@path}/declarations", json.object().put("month", month).finish())
}

// An entry in a vendor's list. `holder` is JSON.
pub fn entry(name: Str, feeds: [Text], holder: Str? = none) -> Text {
  rest = if holder is some(text) { `,"holder":` + text } else { "" }
  `{"name":` + json.quote(name) + `,"feeds":` + json.encode(copy feeds) + rest + "}"
}

pub fn person(reference: Str, name: Str) -> Text {
  json.object().put("reference", reference).put("name", name).finish()
}

pub fn list_body(entries: [Text]) -> Text { `{"logins":[` + entries.join(",") + "]}" }

// `list` is a vendor and a month, such as "wire/2027-01".
pub fn TestFirm.load(self, list: Str, entries: [Text]) -> Reply {
  @admin.put("{@path}/lists/{list}", list_body(entries))
}

pub fn TestFirm.preview(self, list: Str, entries: [Text]) -> Reply {
  @admin.post("{@path}/lists/{list}/preview", list_body(entries))
}

// Takes the grants' paths.
pub fn TestFirm.what_if(self, month: Str, grants: [Text]) -> Reply {
  ids = grants.map(path => id_in(path))
  @admin.post("{@path}/months/{month}/what-if", json.object().put("withdraw", ids).finish())
}
