// One story of an exchange and two firms, Acme and Bolt. Each test goes on from the one before, by
// playing the earlier chapters again.
import json
import server/scenarios { anonymous, as_user, power_loss, start, wait }
import ./clients { join, new_firm, person, staff, TestFirm }
import ./scenes { with_acme }

with scenarios

const depth_contains_top = `{"contains":{"depth":["top"]}}`

// ## A mistaken change of holder

// Returns the path of Ann's second login.
fn take_back_a_mistake(acme: TestFirm) -> Text {
  ann = acme.add_person("E7")
  (first, second) = (acme.add_login("wire", "ann", ann), acme.add_login("tape", "ann", :unlinked))
  for login in [first, second] { _ = acme.grant(login, "top", "2026-10-01") }
  expect acme.set_holder(second, :terminal, "2026-10-16").status() == 200
  expect acme.set_holder(second, :unlinked, "2026-10-16").status() == 200
  expect acme.set_holder(second, ann).status() == 200
  for month in ["2026-10", "2026-11"] { expect acme.close(month).int_at("declared.total") == 2 }

  removed = acme.admin.delete("{second}/holders/2026-10-16")
  expect removed.status() == 200
  expect removed.json_at("handovers") == "[]" and removed.body == acme.admin.get(second).body
  expect_one_adjustment_each(acme, second)
  second
}

fn expect_one_adjustment_each(acme: TestFirm, login: Str) {
  for month in ["2026-10", "2026-11"] {
    path = "{acme.path}/declarations/{month}"
    (shown, adjustments) = (acme.admin.get(path), acme.admin.get("{path}/adjustments"))
    expect ["declared", "adjusted", "corrected"].map(it => shown.int_at("{it}.total")) == [2, -1, 1]
    expect adjustments.int_at("items.size") == 1
    expect "{acme.path}/logins/{adjustments.text_at("items.0.login")}" == login
  }
}

test "removing a mistaken change of holder adjusts the closed months" {
  with_acme(first_month: "2026-10", acme => _ = take_back_a_mistake(acme))
}

// The kind of user on each line of a month's count.
fn kinds_in(firm: TestFirm, month: Str) -> List<Text> {
  count = firm.admin.get("{firm.path}/months/{month}")
  List.filled_by(count.int_at("lines.size"), at => count.text_at("lines.{at}.kind"))
}

fn take_back_one_of_two(acme: TestFirm) {
  login = take_back_a_mistake(acme)
  for day in ["2026-10-16", "2026-10-17"] {
    expect acme.admin.delete("{login}/holders/{day}").status() == 404
  }

  expect acme.set_holder(login, :terminal, "2026-12-10").status() == 200
  expect acme.set_holder(login, :program, "2026-12-20").status() == 200
  expect acme.totals(["2026-12"]) == [3]
  expect kinds_in(acme, "2026-12").sorted() == ["person", "program", "terminal"]

  expect staff().delete("{login}/holders/2026-12-20").status() == 403
  expect new_firm("cole").admin.delete("{login}/holders/2026-12-20").status() == 404
  expect acme.admin.delete("{login}/holders/2026-12-10").status() == 200
  expect acme.totals(["2026-12"]) == [2] and kinds_in(acme, "2026-12") == ["person", "program"]
  expect_one_adjustment_each(acme, login)
}

test "only that day's change of holder is removed, and only by the firm" {
  with_acme(first_month: "2026-10", acme => take_back_one_of_two(acme))
}

// ## Hidden characters

fn paste_hidden_characters(acme: TestFirm) {
  take_back_one_of_two(acme)
  people = "{acme.path}/people"
  for reference in ["\u{feff}E7", "E7\u{200b}", "E7\u{0}", "E\n7"] {
    expect acme.admin.post(people, person(reference, "Ann")).status() == 400
  }

  ann = "{people}/{acme.admin.get(people).text_at("items.0.id")}"
  expect acme.admin.put(ann, person("\u{feff}E7", "Ann")).status() == 400
  expect acme.post_login("wire", "\u{feff}ann", :unlinked).status() == 400
  expect acme.admin.post(people, person("e7", "Ann")).status() == 409
  expect acme.admin.post(people, person("Zoë 8", "Zo\u{200c}ë")).status() == 201
}

test "a hidden character doesn't make a second person or login" {
  with_acme(first_month: "2026-10", acme => paste_hidden_characters(acme))
}

// ## Rules for earlier months

fn expect_rules_refused(month: Str) {
  reply = staff().put("/rules/{month}", depth_contains_top)
  expect reply.status() == 409 and reply.text_at("error") == "closed"
}

// Returns Bolt.
fn join_from_before_the_rules(acme: TestFirm) -> TestFirm {
  paste_hidden_characters(acme)
  declarations = acme.admin.get("{acme.path}/declarations").body
  bolt = new_firm("bolt", "2026-03")
  login = bolt.add_login("wire", "bo", :unlinked)
  for feed in ["top", "depth"] { _ = bolt.grant(login, feed, "2026-03-01") }
  expect bolt.totals(["2026-03"]) == [2]

  expect staff().put("/rules/2026-03", depth_contains_top).status() == 200
  expect bolt.totals(["2026-03"]) == [1]
  expect acme.admin.get("{acme.path}/declarations").body == declarations
  for month in ["2026-06", "2026-08", "2026-11"] { expect_rules_refused(month) }
  expect staff().put("/rules/2026-12", depth_contains_top).status() == 200
  bolt
}

test "a firm that declares from before the first rules can be given some" {
  with_acme(first_month: "2026-10", acme => _ = join_from_before_the_rules(acme))
}

// Returns Bolt.
fn publish_around_a_closed_month(acme: TestFirm) -> TestFirm {
  bolt = join_from_before_the_rules(acme)
  expect bolt.close("2026-03").int_at("declared.total") == 1
  expect_rules_refused("2026-03")
  for month in ["2026-01", "2026-04"] { expect staff().put("/rules/{month}", `{}`).status() == 200 }
  expect bolt.totals(["2026-03", "2026-04", "2026-05", "2026-06"]) == [1, 2, 2, 1]
  bolt
}

test "rules can be published on either side of a closed month" {
  with_acme(first_month: "2026-10", acme => _ = publish_around_a_closed_month(acme))
}

// ## Appointments

test "a firm sees everyone who has been its administrator" {
  with_acme(first_month: "2026-10", acme => {
    bolt = publish_around_a_closed_month(acme)
    first = acme.admin.get(acme.path).text_at("admins.0")
    session = anonymous().post("/login", "name=exchange&password=exchange+password", :form)
    (exchange, staff_id) = (as_user("exchange").with_login(session), session.text_at("id"))
    for _ in 0..2 {
      expect exchange.put("{acme.path}/admins/{staff_id}", "").status() == 204
    }

    expect exchange.delete("{acme.path}/admins/{staff_id}").status() == 204
    expect exchange.delete("{acme.path}/admins/{staff_id}").status() == 404
    wait(24h)
    (_, colleague) = join("cy")
    expect acme.admin.put("{acme.path}/admins/{colleague}", "").status() == 204

    path = "{acme.path}/appointments"
    list = acme.admin.get(path)
    expect list.int_at("items.size") == 4 and list.json_at("next") == "null"
    for at, (day, made_by, by_staff, member, change) in [
      ("2027-03-01", staff_id, true, first, "appointed"),
      ("2027-03-01", staff_id, true, staff_id, "appointed"),
      ("2027-03-01", staff_id, true, staff_id, "dismissed"),
      ("2027-03-02", first, false, colleague, "appointed"),
    ] {
      made_at = list.text_at("items.{at}.made_at")
      expect made_at.starts_with(day)
      expect list.json_at("items.{at}")
        == json.object()
          .put("made_at", made_at)
          .put("made_by", made_by)
          .put("by_staff", by_staff)
          .put("member", member)
          .put("change", change)
          .finish()
    }

    power_loss()
    start([])
    expect acme.admin.get(path).body == list.body and staff().get(path).body == list.body
    rest = acme.admin.get("{path}?from={acme.admin.get("{path}?limit=3").text_at("next")}")
    expect rest.int_at("items.size") == 1 and rest.json_at("items.0") == list.json_at("items.3")
    expect bolt.admin.get(path).status() == 404
    expect bolt.admin.get("{bolt.path}/appointments").int_at("items.size") == 1
  })
}
