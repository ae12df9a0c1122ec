// One story of Bolt, a firm that declares from before the exchange's first rules in June 2026. Each
// test goes on from the one before, by playing the earlier chapters again.
import server/scenarios
import ./clients { new_firm, staff, TestFirm }
import ./scenes { with_acme }

with scenarios

const depth_contains_top = `{"contains":{"depth":["top"]}}`

fn expect_rules_refused(month: Str) {
  reply = staff().put("/rules/{month}", depth_contains_top)
  expect reply.status() == 409 and reply.text_at("error") == "closed"
}

// Acme closes October and November, and then corrects both.
fn close_and_adjust(acme: TestFirm) {
  login = acme.add_login("wire", "ann", :unlinked)
  _ = acme.grant(login, "top", "2026-10-01")
  for month in ["2026-10", "2026-11"] { expect acme.close(month).status() == 201 }
  expect acme.set_holder(login, :terminal, "2026-10-16").status() == 200
}

// Returns Bolt.
fn join_from_before_the_rules(acme: TestFirm) -> TestFirm {
  close_and_adjust(acme)
  declarations = acme.admin.get("{acme.path}/declarations").body
  bolt = new_firm("bolt", "2026-03")
  login = bolt.add_login("wire", "bo", :unlinked)
  for feed in ["top", "depth"] { _ = bolt.grant(login, feed, "2026-03-01") }
  expect bolt.totals(["2026-03"]) == [2]

  expect staff().put("/rules/2026-03", depth_contains_top).status() == 200
  expect bolt.totals(["2026-03"]) == [1]
  expect acme.admin.get("{acme.path}/declarations").body == declarations
  for month in ["2026-06", "2026-08", "2026-11"] { expect_rules_refused(month) }
  expect staff().put("/rules/2026-12", depth_contains_top).status() == 200
  bolt
}

test "a firm that declares from before the first rules can be given some" {
  with_acme(first_month: "2026-10", acme => _ = join_from_before_the_rules(acme))
}

// Returns Bolt.
fn publish_around_a_closed_month(acme: TestFirm) -> TestFirm {
  bolt = join_from_before_the_rules(acme)
  expect bolt.close("2026-03").int_at("declared.total") == 1
  expect_rules_refused("2026-03")
  for month in ["2026-01", "2026-04"] { expect staff().put("/rules/{month}", `{}`).status() == 200 }
  expect bolt.totals(["2026-03", "2026-04", "2026-05", "2026-06"]) == [1, 2, 2, 1]
  bolt
}

test "rules can be published on either side of a closed month" {
  with_acme(first_month: "2026-10", acme => _ = publish_around_a_closed_month(acme))
}
