// One story of a mistaken change of holder at Acme. Each test goes on from the one before, by
// playing the earlier chapters again.
import server/scenarios
import ./clients { new_firm, staff, TestFirm }
import ./scenes { with_acme }

with scenarios

// Returns the path of Ann's second login.
fn take_back_a_mistake(acme: TestFirm) -> Text {
  ann = acme.add_person("E7")
  (first, second) = (acme.add_login("wire", "ann", ann), acme.add_login("tape", "ann", :unlinked))
  for login in [first, second] { _ = acme.grant(login, "top", "2026-10-01") }
  expect acme.set_holder(second, :terminal, "2026-10-16").status() == 200
  expect acme.set_holder(second, :unlinked, "2026-10-16").status() == 200
  expect acme.set_holder(second, ann).status() == 200
  for month in ["2026-10", "2026-11"] { expect acme.close(month).int_at("declared.total") == 2 }

  removed = acme.admin.delete("{second}/holders/2026-10-16")
  expect removed.status() == 200
  expect removed.json_at("handovers") == "[]" and removed.body == acme.admin.get(second).body
  expect_one_adjustment_each(acme, second)
  second
}

fn expect_one_adjustment_each(acme: TestFirm, login: Str) {
  for month in ["2026-10", "2026-11"] {
    path = "{acme.path}/declarations/{month}"
    (shown, adjustments) = (acme.admin.get(path), acme.admin.get("{path}/adjustments"))
    expect ["declared", "adjusted", "corrected"].map(it => shown.int_at("{it}.total")) == [2, -1, 1]
    expect adjustments.int_at("items.size") == 1
    expect "{acme.path}/logins/{adjustments.text_at("items.0.login")}" == login
  }
}

test "removing a mistaken change of holder adjusts the closed months" {
  with_acme(first_month: "2026-10", acme => _ = take_back_a_mistake(acme))
}

// The kind of user on each line of a month's count.
fn kinds_in(firm: TestFirm, month: Str) -> List<Text> {
  count = firm.get("/months/{month}")
  List.filled_by(count.int_at("lines.size"), at => count.text_at("lines.{at}.kind"))
}

fn take_back_one_of_two(acme: TestFirm) {
  login = take_back_a_mistake(acme)
  for day in ["2026-10-16", "2026-10-17"] {
    expect acme.admin.delete("{login}/holders/{day}").status() == 404
  }

  expect acme.set_holder(login, :terminal, "2026-12-10").status() == 200
  expect acme.set_holder(login, :program, "2026-12-20").status() == 200
  expect acme.totals(["2026-12"]) == [3]
  expect kinds_in(acme, "2026-12").sorted() == ["person", "program", "terminal"]

  expect staff().delete("{login}/holders/2026-12-20").status() == 403
  expect new_firm("cole").admin.delete("{login}/holders/2026-12-20").status() == 404
  expect acme.admin.delete("{login}/holders/2026-12-10").status() == 200
  expect acme.totals(["2026-12"]) == [2] and kinds_in(acme, "2026-12") == ["person", "program"]
  expect_one_adjustment_each(acme, login)
}

test "only that day's change of holder is removed, and only by the firm" {
  with_acme(first_month: "2026-10", acme => take_back_one_of_two(acme))
}
