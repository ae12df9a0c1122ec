// These tests run the real server on a simulated network, disk and clock. It starts on 2027-03-01.
import json
import tasks
import server/access_test { Customer }
import server/request_search
import server/scenarios { anonymous, as_user, power_loss, Reply, start, wait }
import ./clients {
  change_password, entry, grant_body, join, new_firm, person, sign_up, staff, TestFirm,
}
import ./scenes { with_exchange }

with scenarios

test "only staff list a feed" {
  with_exchange(() => {
    naming = `{"name":"Best prices"}`
    expect anonymous().put("/feeds/top", naming).status() == 401
    expect sign_up("ann").put("/feeds/top", naming).status() == 403
    expect staff().put("/feeds/top", naming).body == `{"code":"top","name":"Best prices"}`
    expect staff().put("/feeds/TOP", naming).status() == 404
  })
}

test "anyone who's signed in can read the catalog" {
  with_exchange(() => {
    ann = sign_up("ann")
    expect ann.get("/feeds").int_at("items.size") == 4
    expect ann.get("/vendors").text_at("items.0.code") == "beam"
    expect anonymous().get("/feeds").status() == 401
  })
}

test "rules apply from their month until the next ones do" {
  with_exchange(() => {
    exchange = staff()
    expect exchange.put("/rules/2027-06", `{"contains":{"swaps":["bonds"]}}`).status() == 200
    expect exchange.get("/rules/2026-05").body == `{"contains":{},"bundles":[]}`
    expect exchange.get("/rules/2027-05").text_at("bundles.0.code") == "rates"
    expect exchange.get("/rules/2027-06").body == `{"contains":{"swaps":["bonds"]},"bundles":[]}`
  })
}

test "rules that can't be applied are refused" {
  with_exchange(() => {
    exchange = staff()
    for (rules, code) in [
      (`{"contains":{"gold":["top"]}}`, "unknown_feed"),
      (`{"contains":{"top":["gold"]}}`, "unknown_feed"),
      (`{"bundles":[{"code":"b","feeds":["top","gold"]}]}`, "unknown_feed"),
      (`{"contains":{"top":["depth"],"depth":["top"]}}`, "feed_contains_itself"),
    ] {
      reply = exchange.put("/rules/2027-06", rules)
      expect reply.status() == 400 and reply.text_at("error") == code
    }
  })
}

// ## Firms

test "a firm is seen by its administrators and by staff" {
  with_exchange(() => {
    (acme, bell) = (new_firm("acme"), new_firm("bell"))
    expect acme.admin.get(acme.path).text_at("first_month") == "2027-01"
    expect staff().get(acme.path).text_at("name") == "acme"
    expect bell.admin.get(acme.path).status() == 404
    expect acme.admin.get("/firms").int_at("items.size") == 1

    first = staff().get("/firms?limit=1")
    second = staff().get("/firms?limit=1&from={first.text_at("next")}")
    expect first.text_at("items.0.name") == "acme" and second.text_at("items.0.name") == "bell"
    expect second.json_at("next") == "null"
  })
}

test "another firm's records look like ones that don't exist" {
  with_exchange(() => {
    (acme, bell) = (new_firm("acme"), new_firm("bell"))
    logins = acme.add_ann()
    login = logins[0].trim_prefix(acme.path)
    expect acme.close("2027-01").status() == 201
    for path in [
      "",
      login,
      "/appointments",
      "/people",
      "/lists",
      "/months/2027-01/savings",
      "/declarations/2027-01/adjustments",
    ] {
      (real, made_up) = (bell.admin.get("{acme.path}{path}"), bell.admin.get("/firms/none{path}"))
      expect real.status() == 404 and real.body == made_up.body
    }
  })
}

test "an administrator has access from their appointment to their dismissal" {
  with_exchange(() => {
    acme = new_firm("acme")
    (bo, id) = join("bo")
    expect bo.put("{acme.path}/admins/{id}", "").status() == 404
    expect acme.admin.put("{acme.path}/admins/nobody", "").status() == 400
    expect acme.admin.put("{acme.path}/admins/{id}", "").status() == 204
    expect bo.get(acme.path).int_at("admins.size") == 2
    expect staff().delete("{acme.path}/admins/{id}").status() == 204
    expect bo.get(acme.path).status() == 404
  })
}

test "a firm sees everyone who has been its administrator" {
  with_exchange(() => {
    (acme, bolt) = (new_firm("acme"), new_firm("bolt"))
    first = acme.admin.get(acme.path).text_at("admins.0")
    session = anonymous().post("/login", "name=exchange&password=exchange+password", :form)
    (exchange, staff_id) = (as_user("exchange").with_login(session), session.text_at("id"))
    for _ in 0..2 {
      expect exchange.put("{acme.path}/admins/{staff_id}", "").status() == 204
    }

    expect exchange.delete("{acme.path}/admins/{staff_id}").status() == 204
    expect exchange.delete("{acme.path}/admins/{staff_id}").status() == 404
    wait(24h)
    (_, colleague) = join("cy")
    expect acme.admin.put("{acme.path}/admins/{colleague}", "").status() == 204

    path = "{acme.path}/appointments"
    list = acme.admin.get(path)
    expect list.int_at("items.size") == 4 and list.json_at("next") == "null"
    for at, (day, made_by, by_staff, member, change) in [
      ("2027-03-01", staff_id, true, first, "appointed"),
      ("2027-03-01", staff_id, true, staff_id, "appointed"),
      ("2027-03-01", staff_id, true, staff_id, "dismissed"),
      ("2027-03-02", first, false, colleague, "appointed"),
    ] {
      made_at = list.text_at("items.{at}.made_at")
      expect made_at.starts_with(day)
      expect list.json_at("items.{at}")
        == json.object()
          .put("made_at", made_at)
          .put("made_by", made_by)
          .put("by_staff", by_staff)
          .put("member", member)
          .put("change", change)
          .finish()
    }

    power_loss()
    start([])
    expect acme.admin.get(path).body == list.body and staff().get(path).body == list.body
    rest = acme.admin.get("{path}?from={acme.admin.get("{path}?limit=3").text_at("next")}")
    expect rest.int_at("items.size") == 1 and rest.json_at("items.0") == list.json_at("items.3")
    expect bolt.admin.get(path).status() == 404
    expect bolt.admin.get("{bolt.path}/appointments").int_at("items.size") == 1
  })
}

test "appointments and dismissals that race are each listed once, in the order they were made" {
  with_exchange(() => {
    (acme, exchange) = (new_firm("acme"), staff())
    (_, id) = join("bo")
    path = "{acme.path}/admins/{id}"
    replies = simulate(only: [], () => tasks.map_index(4, at => match at {
      0 => acme.admin.put(path, "")
      1 => exchange.put(path, "")
      2 => acme.admin.delete(path)
      else => exchange.delete(path)
    }))

    // After the first administrator, Bo comes and goes in turn.
    list = acme.admin.get("{acme.path}/appointments")
    dismissals = replies[2..].count(reply => reply.status() == 204)
    remaining = acme.admin.get(acme.path).int_at("admins.size")
    expect list.int_at("items.size") == 2 * dismissals + remaining
    for at in 1..list.int_at("items.size") {
      expect list.text_at("items.{at}.change") == ["dismissed", "appointed"][at % 2]
    }
  })
}

// ## People and logins

test "a person or a login can't be entered twice, however it's spelled" {
  with_exchange(() => {
    (acme, bell) = (new_firm("acme"), new_firm("bell"))
    for firm in [acme, bell] { _ = firm.add_login("wire", "ann1", firm.add_person("E7")) }
    expect acme.admin.post("{acme.path}/people", `{"reference":"e7","name":"Ann"}`).status() == 409
    expect acme.post_login("wire", "ANN1", :unlinked).status() == 409
    expect acme.post_login("tape", "ann1", :unlinked).status() == 201
    expect acme.admin.get("{acme.path}/logins").int_at("items.size") == 2
  })
}

test "a hidden character doesn't make a second person or login" {
  with_exchange(() => {
    acme = new_firm("acme")
    _ = acme.add_login("wire", "ann", acme.add_person("E7"))
    people = "{acme.path}/people"
    for reference in ["\u{feff}E7", "E7\u{200b}", "E7\u{0}", "E\n7"] {
      expect acme.admin.post(people, person(reference, "Ann")).status() == 400
    }

    ann = "{people}/{acme.admin.get(people).text_at("items.0.id")}"
    expect acme.admin.put(ann, person("\u{feff}E7", "Ann")).status() == 400
    expect acme.post_login("wire", "\u{feff}ann", :unlinked).status() == 400
    expect acme.admin.post(people, person("e7", "Ann")).status() == 409
    expect acme.admin.post(people, person("Zoë 8", "Zo\u{200c}ë")).status() == 201
  })
}

test "a person is found by their reference, and a login by its vendor and name" {
  with_exchange(() => {
    (acme, bell) = (new_firm("acme"), new_firm("bell"))
    for name in ["Zoë", "Zoë 2"] { _ = acme.add_login("wire", name, acme.add_person(name)) }
    _ = bell.add_login("wire", "bo", bell.add_person("bo"))
    for search in ["people?reference=", "logins?vendor=wire&name=", "logins?vendor=WIRE&name="] {
      for reader in [acme.admin, staff()] {
        found = reader.get("{acme.path}/{search}ZO%C3%8B")
        expect found.int_at("items.size") == 1 and found.text_at("items.0.name") == "Zoë"
        expect found.json_at("next") == "null"
      }

      for text in ["", "Zo", "bo", "x".repeat(30_000)] {
        expect acme.admin.get("{acme.path}/{search}{text}").body == `{"items":[],"next":null}`
      }

      expect bell.admin.get("{acme.path}/{search}bo").status() == 404
    }

    expect acme.admin.get("{acme.path}/logins?vendor=post&name=Zo%C3%AB").int_at("items.size") == 0
    for half in ["vendor=wire", "name=bo", "name="] {
      expect acme.admin.get("{acme.path}/logins?{half}").status() == 400
    }
  })
}

test "a login needs a listed vendor, and a person of the same firm" {
  with_exchange(() => {
    (acme, bell) = (new_firm("acme"), new_firm("bell"))
    login = acme.add_login("wire", "ann1", :unlinked)
    expect acme.post_login("post", "ann1", :unlinked).text_at("error") == "unknown_vendor"
    expect acme.set_holder(login, bell.add_person("bo")).text_at("error") == "unknown_person"
  })
}

test "a login is linked to a person, and later marked as a terminal" {
  with_exchange(() => {
    acme = new_firm("acme")
    login = acme.add_login("wire", "ann1", :unlinked)
    expect acme.set_holder(login, acme.add_person("ann")).status() == 200
    expect acme.set_holder(login, :terminal, "2027-04-01").status() == 200
    shown = acme.admin.get(login)
    expect shown.json_at("handovers") == `[{"first_day":"2027-04-01","holder":"terminal"}]`

    ann = "{acme.path}/people/{shown.text_at("first_holder.person")}"
    expect acme.admin.put(ann, `{"reference":"ann","name":"Ann Lee"}`).status() == 200
    expect acme.admin.get(ann).text_at("name") == "Ann Lee"
    expect acme.admin.get(ann).text_at("logins.0") == shown.text_at("id")
  })
}

test "staff can read a firm's records, but not change them" {
  with_exchange(() => {
    login = new_firm("acme").add_login("wire", "ann1", :unlinked)
    expect staff().get(login).status() == 200
    expect staff().post("{login}/holders", `{"holder":"program"}`).status() == 403
  })
}

// ## Grants

test "a grant is withdrawn, corrected and canceled" {
  with_exchange(() => {
    acme = new_firm("acme")
    login = acme.add_login("wire", "ann1", :unlinked)
    grant = acme.grant(login, "top")
    expect acme.admin.get(login).json_at("grants.0.last_day") == "null"
    expect acme.withdraw(grant, "2027-03-15").text_at("last_day") == "2027-03-15"
    expect acme.withdraw(grant, "2027-04-15").text_at("last_day") == "2027-03-15"

    expect acme.admin.put(grant, grant_body("depth", "2027-02-01", "2027-04-15")).status() == 200
    expect acme.admin.get(login).text_at("grants.0.feed") == "depth"
    expect acme.admin.get(login).text_at("grants.0.last_day") == "2027-04-15"

    expect acme.admin.delete(grant).status() == 204
    expect acme.admin.delete(grant).status() == 404
    expect acme.admin.get(login).int_at("grants.size") == 0
  })
}

test "a grant needs a listed feed, and at least one day" {
  with_exchange(() => {
    acme = new_firm("acme")
    login = acme.add_login("wire", "ann1", :unlinked)
    grant = acme.grant(login, "top", "2027-03-10")
    expect acme.withdraw(grant, "2027-03-09").text_at("error") == "ends_before_start"
    expect acme.withdraw(grant, "2027-03-10").status() == 200
    for body in [
      grant_body("gold", "2027-03-10"),
      grant_body("rates", "2027-03-10"),
      grant_body("top", "2027-02-30"),
      grant_body("top", "2027-03-10", "2027-03-09"),
    ] {
      expect acme.admin.post("{login}/grants", body).status() == 400
      expect acme.admin.put(grant, body).status() == 400
    }
  })
}

test "a grant's term may end on any day, and a correction that leaves it out removes it" {
  with_exchange(() => {
    acme = new_firm("acme")
    login = acme.add_login("wire", "ann1", :unlinked)
    grant = acme.grant(login, "top", term_ends: "2027-06-30")
    expect acme.admin.get("{acme.path}/logins").text_at("items.0.grants.0.term_ends")
      == "2027-06-30"
    expect acme.withdraw(grant, "2027-07-31").text_at("term_ends") == "2027-06-30"
    for day in ["0000-01-01", "2027-02-10", "9999-12-31"] {
      body = grant_body("top", "2027-02-01", "2027-03-31", day)
      expect acme.admin.put(grant, body).text_at("term_ends") == day
      expect ["01", "02", "03", "04"].map(month => {
        acme.admin.get("{acme.path}/months/2027-{month}").int_at("total")
      }) == [0, 1, 1, 0]
    }

    expect acme.admin.put(grant, grant_body("top", "2027-02-01")).json_at("term_ends") == "null"
    expect acme.admin.get(login).json_at("grants.0.term_ends") == "null"
  })
}

test "a term has to be a day or null" {
  with_exchange(() => {
    acme = new_firm("acme")
    login = acme.add_login("wire", "ann1", :unlinked)
    grant = acme.grant(login, "top", term_ends: "2027-06-30")
    (was, opening) =
      (acme.admin.get(login).body, `{"feed":"top","first_day":"2027-01-01","term_ends":`)
    for term in [
      `"2027-02-30"`,
      `"2027-06"`,
      `"2027-06-30T00:00:00Z"`,
      `""`,
      "20270630",
      "false",
      "[]",
    ] {
      expect acme.admin.post("{login}/grants", opening + term + "}").status() == 400
      expect acme.admin.put(grant, opening + term + "}").status() == 400
    }

    expect acme.admin.get(login).body == was
    expect acme.admin.post("{login}/grants", opening + "null}").json_at("term_ends") == "null"
    expect acme.admin.put(grant, opening + "null}").json_at("term_ends") == "null"
  })
}

// ## Counts

test "a month's count merges a person's vendors, and keeps programs apart" {
  with_exchange(() => {
    acme = new_firm("acme")
    _ = acme.add_ann()
    _ = acme.grant(acme.add_login("wire", "robot", :program), "top", "2027-02-28")
    expect acme.admin.get("{acme.path}/months/2026-12").body == `{"total":0,"lines":[]}`
    expect acme.admin.get("{acme.path}/months/2027-01").int_at("total") == 1
    expect acme.admin.get("{acme.path}/months/2027-02").body
      == `{"total":2,"lines":[`
        + `{"product":{"feed":"top"},"kind":"person","count":1},`
        + `{"product":{"feed":"top"},"kind":"program","count":1}]}`
  })
}

test "each grant shows what it's charged as, a user at a time" {
  with_exchange(() => {
    acme = new_firm("acme")
    _ = acme.grant(acme.add_ann()[2], "depth")
    terminal = acme.add_login("wire", "desk", :terminal)
    for feed in ["bonds", "swaps"] { _ = acme.grant(terminal, feed) }

    ann = acme.admin.get("{acme.path}/months/2027-01/access?limit=1")
    expect ann.int_at("items.size") == 4
    expect ann.json_at("items.0.charged_as") == "null"
    expect ann.json_at("items.3.charged_as") == `{"feed":"depth"}`

    rest = acme.admin.get("{acme.path}/months/2027-01/access?from={ann.text_at("next")}")
    expect rest.int_at("items.size") == 2 and rest.json_at("next") == "null"
    expect rest.json_at("items.1.charged_as") == `{"bundle":"rates"}`
  })
}

// ## Declarations

test "months close once each, in order, after they end" {
  with_exchange(() => {
    acme = new_firm("acme")
    _ = acme.add_ann()
    expect acme.close("2026-12").text_at("error") == "out_of_order"
    expect acme.close("2027-02").text_at("error") == "out_of_order"
    expect staff().post("{acme.path}/declarations", `{"month":"2027-01"}`).status() == 403
    expect acme.close("2027-01").int_at("declared.total") == 1
    expect acme.close("2027-01").text_at("error") == "closed"
    expect acme.close("2027-02").status() == 201
    expect acme.close("2027-03").text_at("error") == "not_ended"
    expect acme.admin.get(acme.path).text_at("open_month") == "2027-03"
    expect staff().get("{acme.path}/declarations").int_at("items.size") == 2
    expect staff().get("{acme.path}/declarations/2027-03").status() == 404
  })
}

test "rules are refused if any firm has closed a month that they would apply to" {
  with_exchange(() => {
    (acme, bell) = (new_firm("acme"), new_firm("bell"))
    for reply in [acme.close("2027-01"), acme.close("2027-02"), bell.close("2027-01")] {
      expect reply.status() == 201
    }

    for month in ["2026-12", "2027-02"] {
      expect staff().put("/rules/{month}", `{}`).status() == 409
    }

    expect staff().put("/rules/2027-03", `{}`).status() == 200
  })
}

// ## Adjustments

test "a late link leaves the declaration as it was, and adjusts each closed month" {
  with_exchange(() => {
    acme = new_firm("acme")
    ann = acme.add_person("ann")
    _ = acme.grant(acme.add_login("wire", "ann", ann), "depth")
    stray = acme.add_login("tape", "alee", :unlinked)
    _ = acme.grant(stray, "top")
    closed = ["2027-01", "2027-02"].map(month => acme.close(month))

    expect acme.set_holder(stray, ann).status() == 200
    for reply in closed {
      path = "{acme.path}/declarations/{reply.text_at("month")}"
      shown = acme.admin.get(path)
      expect shown.json_at("declared") == reply.json_at("declared")
      expect shown.int_at("declared.total") == 2 and shown.int_at("corrected.total") == 1
      expect acme.admin.get("{path}/adjustments").json_at("items.0.change")
        == `{"total":-1,"lines":[{"product":{"feed":"top"},"kind":"person","count":-1}]}`
    }
  })
}

test "an adjustment says who caused it and on which login, and a grant whose it is" {
  with_exchange(() => {
    acme = new_firm("acme")
    (bo, bo_id) = join("bo")
    expect acme.admin.put("{acme.path}/admins/{bo_id}", "").status() == 204
    ann = acme.add_person("ann")
    logins = ["wire", "tape"].map(vendor => acme.add_login(vendor, "ann", ann))
    expect acme.close("2027-01").status() == 201
    expect bo.post("{logins[1]}/grants", grant_body("top", "2027-01-01")).status() == 201

    login = acme.admin.get(logins[1])
    adjustments = acme.admin.get("{acme.path}/declarations/2027-01/adjustments")
    expect adjustments.text_at("items.0.made_by") == bo_id
    expect adjustments.text_at("items.0.login") == login.text_at("id")
    access = acme.admin.get("{acme.path}/months/2027-01/access")
    expect access.json_at("items.0.user") == login.json_at("first_holder")
    expect access.text_at("items.0.login") == login.text_at("id")
  })
}

test "a correction makes an adjustment only if it changes the count" {
  with_exchange(() => {
    acme = new_firm("acme")
    ann = acme.add_person("ann")
    grants = ["wire", "tape"].map(vendor => acme.grant(acme.add_login(vendor, "ann", ann), "top"))
    expect acme.close("2027-01").status() == 201
    adjustments = "{acme.path}/declarations/2027-01/adjustments"

    expect acme.admin.delete(grants[0]).status() == 204
    expect acme.withdraw(grants[1], "2027-01-01").status() == 200
    expect acme.admin.get(adjustments).int_at("items.size") == 0

    // Moving to another feed leaves the total as it was, but not the lines.
    expect acme.admin.put(grants[1], grant_body("bonds", "2027-01-01")).status() == 200
    expect acme.admin.get(adjustments).int_at("items.0.change.lines.size") == 2
    expect acme.admin.get("{acme.path}/declarations/2027-02/adjustments").status() == 404
  })
}

test "a month is adjusted under its own rules, and not later ones" {
  with_exchange(() => {
    acme = new_firm("acme")
    logins = acme.add_ann()
    expect staff().put("/rules/2027-02", `{}`).status() == 200
    for month in ["2027-01", "2027-02"] { expect acme.close(month).status() == 201 }
    _ = acme.grant(logins[0], "depth")
    declarations = acme.admin.get("{acme.path}/declarations")
    expect declarations.int_at("items.0.corrected.total") == 1
    expect declarations.int_at("items.1.corrected.total") == 2
  })
}

// ## Savings

test "a saving is offered for next month, and lowers its count once it's all withdrawn" {
  with_exchange(() => {
    acme = new_firm("acme")
    _ = acme.add_ann()
    expect acme.admin.get("{acme.path}/months/2027-03/savings").text_at("error") == "begun"

    savings = acme.admin.get("{acme.path}/months/2027-04/savings")
    expect savings.int_at("items.size") == 1 and savings.int_at("items.0.change.total") == -1
    for at in 0..3 {
      expect acme.admin.get("{acme.path}/months/2027-04").int_at("total") == 1
      login = savings.text_at("items.0.withdraw.{at}.login")
      grant = savings.text_at("items.0.withdraw.{at}.grant")
      expect acme.withdraw("{acme.path}/logins/{login}/grants/{grant}", "2027-03-31").status()
        == 200
    }

    expect acme.admin.get("{acme.path}/months/2027-04").int_at("total") == 0
  })
}

test "any set of withdrawals can be tried, without making them" {
  with_exchange(() => {
    acme = new_firm("acme")
    login = acme.add_login("wire", "desk", :terminal)
    (top, depth) = (acme.grant(login, "top"), acme.grant(login, "depth"))
    expect acme.what_if("2027-04", [top]).json_at("change") == `{"total":0,"lines":[]}`
    expect acme.what_if("2027-04", [depth]).text_at("after.lines.0.product.feed") == "top"
    expect acme.what_if("2027-04", [top, depth, top]).int_at("change.total") == -1
    expect acme.what_if("2027-04", [top, "other"]).text_at("error") == "unknown_grant"
    expect acme.what_if("2027-03", [top]).text_at("error") == "begun"
    expect acme.admin.get("{acme.path}/months/2027-04").int_at("total") == 1
  })
}

test "a saving and a what-if show just what withdrawals would do, once terms are allowed for" {
  with_exchange(() => {
    acme = new_firm("acme")
    login = acme.add_login("wire", "desk", :terminal)
    expect acme.set_holder(login, :program, "2027-04-16").status() == 200
    top = acme.grant(login, "top", term_ends: "2027-04-15")
    bonds = acme.grant(login, "bonds", term_ends: "2027-04-16")
    expect acme.what_if("2027-04", [bonds]).json_at("change") == `{"total":0,"lines":[]}`
    expect acme.get("/months/2027-05/savings").int_at("items.size") == 2

    savings = acme.get("/months/2027-04/savings")
    expect savings.int_at("items.size") == 1
    (login_id, top_id) =
      (acme.admin.get(login).text_at("id"), acme.admin.get(login).text_at("grants.0.id"))
    offered = json.object().put("login", login_id).put("grant", top_id).put("feed", "top").finish()
    expect savings.json_at("items.0.withdraw") == "[{offered}]"
    expect savings.json_at("items.0.change")
      == `{"total":-1,"lines":[{"product":{"feed":"top"},"kind":"program","count":-1}]}`

    shown = acme.what_if("2027-04", [top, bonds])
    expect shown.json_at("change") == savings.json_at("items.0.change")
    for grant in [top, bonds] { expect acme.withdraw(grant, "2027-03-31").status() == 200 }
    expect acme.get("/months/2027-04").body == shown.json_at("after")
  })
}

// ## Races and failures

test "corrections that race with the close are declared or adjusted, and never both" {
  with_exchange(() => {
    acme = new_firm("acme")
    logins = acme.add_ann()
    replies = simulate(only: [], () => tasks.map_index(4, at => match at {
      0 | 1 => acme.close("2027-01")
      2 => acme.admin.post("{logins[0]}/grants", grant_body("bonds", "2027-01-01"))
      else => acme.admin.post("{logins[1]}/grants", grant_body("swaps", "2027-01-01"))
    }))

    closes = [replies[0], replies[1], acme.close("2027-01")]
    expect closes.map(reply => reply.status()).sorted() == [201, 409, 409]
    acme.expect_to_add_up("2027-01", 2)
  })
}

// This is short, so that the simulation has time for many orders.
test "a close and one correction add up, whichever comes first" {
  with_exchange(() => {
    acme = new_firm("acme")
    login = acme.add_login("wire", "desk", :terminal)
    replies = simulate(only: [], () => tasks.map_index(2, at => if at == 0 {
      acme.close("2027-01")
    } else {
      acme.admin.post("{login}/grants", grant_body("top", "2027-01-01"))
    }))

    expect replies[1].status() == 201
    if replies[0].status() != 201 {
      expect replies[0].text_at("error") == "changed"
      expect acme.close("2027-01").int_at("declared.total") == 1
    }

    acme.expect_to_add_up("2027-01", 1)
  })
}

test "a withdrawal that races with a correction goes by the term that it finds" {
  with_exchange(() => {
    acme = new_firm("acme")
    login = acme.add_login("wire", "desk", :terminal)
    grant = acme.grant(login, "top")
    replies = simulate(only: [], () => tasks.map_index(2, at => if at == 0 {
      acme.withdraw(grant, "2027-01-31")
    } else {
      acme.admin.put(grant, grant_body("top", "2027-01-01", term_ends: "2027-06-30"))
    }))

    saved = acme.admin.get(login).json_at("grants.0")
    if replies[0].json_at("term_ends") == "null" {
      expect replies[0].text_at("last_day") == "2027-01-31" and saved == replies[1].body
    } else {
      expect replies[0].text_at("last_day") == "2027-06-30" and saved == replies[0].body
    }
  })
}

fn grant_late(firm: TestFirm, login: Str, at: Int) -> Reply {
  body = grant_body(["depth", "bonds"][at], "2027-01-01")
  firm.admin.with_header("idempotency-key", "key-{at}").post("{login}/grants", body)
}

test "whatever fails, a correction is saved with its adjustment, and only once" {
  set_time_limit(120s)
  with_exchange(() => {
    acme = new_firm("acme")
    login = acme.add_ann()[0]
    declared = acme.close("2027-01").json_at("declared")
    replies = simulate(() => tasks.map_index(2, at => grant_late(acme, login, at)))

    saved = acme.admin.get(login)
    for reply in replies {
      if reply.end is :status(201) { expect saved.contains(reply.text_at("id")) }
    }

    acme.expect_to_add_up("2027-01", if saved.contains("bonds") { 2 } else { 1 })
    for at in 0..2 { expect grant_late(acme, login, at).status() == 201 }
    power_loss()
    start([])
    acme.expect_to_add_up("2027-01", 2)
    expect acme.admin.get(login).int_at("grants.size") == 3
    expect acme.admin.get("{acme.path}/declarations/2027-01").json_at("declared") == declared
    expect acme.admin.get("{acme.path}/declarations/2027-01/adjustments").int_at("items.size") == 2
  })
}

// ## Every route

// The tests below find each route by themselves, and copy the requests that are sent here.
fn set_up_customer(name: Str) -> Customer {
  firm = new_firm(name)
  (joined, spare_id) = join("spare-{name}")
  spare = joined.with_login(change_password(joined, "spare-{name} password", "a later password"))
  expect firm.admin.put("{firm.path}/admins/{spare_id}", "").status() == 204
  login = firm.add_login("wire", name, firm.add_person(name))
  for search in ["people?reference={name}", "logins?vendor=wire&name={name}"] {
    expect firm.admin.get("{firm.path}/{search}").int_at("items.size") == 1
  }

  expect firm.set_holder(login, :terminal, "2027-06-01").status() == 200
  expect firm.set_holder(login, :program, "2027-07-01").status() == 200
  expect firm.admin.delete("{login}/holders/2027-07-01").status() == 200
  grant = firm.grant(login, "top")
  expect firm.admin.put(grant, grant_body("depth", "2027-01-05")).status() == 200
  expect firm.withdraw(grant, "2027-09-30").status() == 200
  expect firm.admin.get("{firm.path}/months/2027-01/access").int_at("items.size") == 1
  expect firm.close("2027-01").status() == 201
  _ = firm.grant(login, "bonds")
  expect staff().put("/rules/2030-01", `{}`).status() == 200
  expect firm.admin.get("{firm.path}/months/2027-05/savings").int_at("items.size") == 2
  expect firm.what_if("2027-05", [grant]).status() == 200
  listed = [entry("{name} 2", ["top"], person("{name} 2", name))]
  expect firm.preview("tape/2027-01", listed).int_at("new_logins") == 1
  expect firm.load("tape/2027-01", listed).int_at("new_logins") == 1
  Customer {
    people: [firm.admin],
    staff: [staff()],
    staff_only: ["POST /firms"],
    leavers: [(spare, firm.admin.new_request("DELETE", "{firm.path}/admins/{spare_id}", ""))],
  }
}

test "each route keeps firms apart" {
  set_time_limit(5m)
  access_test.run(with_exchange, set_up_customer, [
    :shared("/feeds/*"),
    :shared("/vendors/*"),
    :shared("/rules/*"),
    // A firm may appoint anyone who gives it their id, even if they also work for another firm.
    :shared_input("PUT /firms/:firm/admins/:member", "member"),
    // The search makes a reference look like an id, but two firms may each have a person with it.
    :shared_input("POST /firms/:firm/people", "reference"),
  ])
}

test "no sequence of requests breaks a rule" (seed: request_search.Seed) {
  set_time_limit(120s)
  request_search.run(with_exchange, seed, set_up_customer, except: [
    "POST /firms/:firm/lists/:vendor/:month/preview",  // It's meant to save nothing.
  ])
}
