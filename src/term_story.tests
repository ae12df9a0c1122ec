// One story of Acme's grants and their minimum terms. Each test goes on from the one before, by
// playing the earlier chapters again.
import server/scenarios { power_loss, start }
import ./scenes { with_acme }
import ./clients { created, entry, grant_body, TestFirm }

with scenarios

const autumn: List<Text> = ["2026-09", "2026-10", "2026-11"]

// Withdraws the grant, and returns the day that it then ends on.
fn TestFirm.end(self, grant: Str, last_day: Str) -> Text {
  reply = @withdraw(grant, last_day)
  expect reply.status() == 200
  reply.text_at("last_day")
}

fn TestFirm.corrected(self) -> List<Int> {
  autumn.map(month => @get("/declarations/{month}").int_at("corrected.total"))
}

fn TestFirm.adjustment_counts(self) -> List<Int> {
  autumn.map(month => @get("/declarations/{month}/adjustments").int_at("items.size"))
}

fn withdraw_early(acme: TestFirm) {
  login = acme.add_login("wire", "ann", acme.add_person("Ann"))
  added =
    acme.admin.post("{login}/grants", grant_body("top", "2026-09-01", term_ends: "2026-11-15"))
  expect added.text_at("term_ends") == "2026-11-15" and added.json_at("last_day") == "null"
  expect acme.grants("wire", "ann") == ["top 2026-09-01 on, term 2026-11-15"]
  expect acme.totals(["2099-01"]) == [1]
  for _ in 0..2 {
    expect acme.end("{login}/grants/{created(added)}", "2026-09-30") == "2026-11-15"
    expect acme.grants("wire", "ann") == ["top 2026-09-01 2026-11-15, term 2026-11-15"]
    expect acme.totals(autumn + ["2026-12"]) == [1, 1, 1, 0]
  }
}

test "an early withdrawal ends a grant with its term" { with_acme(acme => withdraw_early(acme)) }

fn withdraw_around_the_term(acme: TestFirm) {
  withdraw_early(acme)
  login = acme.add_login("wire", "bob", acme.add_person("Bob"))
  grant = acme.grant(login, "depth", "2026-09-01", term_ends: "2026-09-30")
  expect acme.end(grant, "2026-10-20") == "2026-10-20"
  refusal = acme.withdraw(grant, "2026-08-31")
  expect refusal.status() == 400 and refusal.text_at("error") == "ends_before_start"
  expect acme.grants("wire", "bob") == ["depth 2026-09-01 2026-10-20, term 2026-09-30"]
  expect acme.end(grant, "2026-09-05") == "2026-09-30"
  expect acme.totals(["2026-09", "2026-10"]) == [2, 1]
}

test "a term doesn't move a withdrawal that's after it, or excuse one before the grant" {
  with_acme(acme => withdraw_around_the_term(acme))
}

fn withdraw_a_short_grant(acme: TestFirm) {
  withdraw_around_the_term(acme)
  desk = acme.add_login("tape", "desk", :terminal)
  grant = acme.grant(desk, "bonds", "2026-09-01", "2026-10-31", "2027-08-31")
  expect acme.end(grant, "2026-09-30") == "2026-10-31"
  expect acme.totals(autumn + ["2026-12"]) == [3, 2, 1, 0]
}

test "a grant that ends before its term stays as it is" {
  with_acme(acme => withdraw_a_short_grant(acme))
}

fn correct_the_term(acme: TestFirm) {
  withdraw_a_short_grant(acme)
  for month in autumn { expect acme.close(month).status() == 201 }
  grant = acme.first_grant("wire", "ann")
  shorter = grant_body("top", "2026-09-01", "2026-11-15", "2026-10-01")
  expect acme.admin.put(grant, shorter).text_at("term_ends") == "2026-10-01"
  expect acme.adjustment_counts() == [0, 0, 0]

  expect acme.end(grant, "2026-09-30") == "2026-10-01"
  expect acme.adjustment_counts() == [0, 0, 1]
  expect acme.get("/declarations/2026-11/adjustments").json_at("items.0.change")
    == `{"total":-1,"lines":[{"product":{"feed":"top"},"kind":"person","count":-1}]}`

  without = grant_body("top", "2026-09-01", "2026-10-01")
  expect acme.admin.put(grant, without).json_at("term_ends") == "null"
  expect acme.end(grant, "2026-09-30") == "2026-09-30"
  expect acme.corrected() == [3, 1, 0]
}

test "a corrected term lets a withdrawal reach closed months" {
  with_acme(acme => correct_the_term(acme))
}

fn split_by_a_list(acme: TestFirm) {
  correct_the_term(acme)
  cy = acme.add_login("tape", "cy", acme.add_person("Cy"))
  _ = acme.grant(cy, "top", "2026-09-01", term_ends: "2027-08-31")
  was = acme.get("/logins").body
  expect acme.load("tape/2026-12", [entry("cy", ["top"])]).status() == 200
  expect acme.get("/logins").body == was

  expect acme.load("tape/2026-10", [entry("cy", ["depth"]), entry("desk", ["bonds"])]).status()
    == 200
  expect acme.grants("tape", "cy") == [
    "top 2026-09-01 2026-09-30, term 2027-08-31",
    "top 2026-12-01 on, term 2027-08-31",
    "depth 2026-10-01 2026-11-30",
  ]
  expect acme.admin.get(cy).json_at("grants.2.term_ends") == "null"
  expect acme.corrected() == [4, 2, 1]
}

test "a list splits a grant inside its term" { with_acme(acme => split_by_a_list(acme)) }

test "a term doesn't stop a deletion, and outlasts a restart" {
  with_acme(acme => {
    split_by_a_list(acme)
    (desk, was) = (acme.find("tape", "desk"), acme.get("/logins").body)
    impossible = grant_body("top", "2026-09-01", term_ends: "2026-02-30")
    expect acme.admin.post("{desk}/grants", impossible).status() == 400
    expect acme.get("/logins").body == was

    expect acme.admin.delete(acme.first_grant("tape", "desk")).status() == 204
    expect acme.corrected() == [3, 1, 1]

    saved = acme.get("/logins").body
    power_loss()
    start([])
    expect acme.get("/logins").body == saved
  })
}
