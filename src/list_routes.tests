// The server's clock starts on 2027-03-01.
import tasks
import server/scenarios { power_loss, Reply, start, wait }
import ./clients { entry, join, list_body, person, staff, TestFirm }
import ./scenes { with_acme }

with scenarios

test "a list adds its unknown logins, and their holders as they were first given" {
  with_acme(first_month: "2027-01", acme => {
    _ = acme.add_login("wire", "old", :unlinked)
    _ = acme.add_login("wire", "older", :unlinked)
    reply = acme.load("wire/2027-03", [
      entry("OLD", [], person("e7", "Ann lee")),
      entry("older", [], person("E9", "Nobody")),
      entry("ann", ["top"], person("E7", "Ann Lee")),
      entry("ann2", [], person("E7", "ANN LEE")),
      entry("robot", [], `"program"`),
      entry("spare", [], "null"),
    ])

    expect reply.int_at("new_logins") == 4 and reply.int_at("new_people") == 1
    (people, logins) = (acme.get("/people"), acme.get("/logins"))
    expect people.int_at("items.size") == 1 and people.int_at("items.0.logins.size") == 2
    expect people.text_at("items.0.reference") == "e7"
      and people.text_at("items.0.name") == "Ann lee"
    expect [0, 1, 4, 5].map(at => logins.text_at("items.{at}.first_holder"))
      == ["unlinked", "unlinked", "program", "unlinked"]
  })
}

test "a refusal says which entry it's about" {
  with_acme(first_month: "2027-01", acme => {
    for (bad, field, code) in [
      (entry("ANN", []), "name", "repeated_login"),
      (entry("bo", ["top", "gold"]), "feeds[1]", "unknown_feed"),
      (entry("bo", ["TOP"]), "feeds[0]", "bad_request"),
      (entry("bo ", []), "name", "bad_request"),
      (entry("b\u{200b}o", []), "name", "bad_request"),
      (entry("bo", [], person("E\u{0}8", "Bo")), "holder.reference", "bad_request"),
      (entry("bo", [], person("E8", "")), "holder.name", "bad_request"),
      (entry("bo", [], person("e7", "Bo")), "holder.name", "two_names"),
      (entry("bo", [], `"unlinked"`), "holder", "bad_request"),
    ] {
      reply = acme.load("wire/2027-01", [entry("ann", ["top"], person("E7", "Ann")), bad])
      expect reply.status() == 400 and reply.text_at("error") == code
      expect reply.text_at("field") == "logins[1].{field}"
      expect reply.text_at("message").contains("logins[1]")
    }

    expect acme.load("wire/2027-04", []).text_at("error") == "not_begun"
    expect acme.admin.put("{acme.path}/lists/wire/2027-01", "\{}").status() == 400
    for rest in ["/people", "/logins"] { expect acme.get(rest).int_at("items.size") == 0 }
  })
}

test "changes are listed once each, by the bytes of the saved name and then the feed" {
  with_acme(first_month: "2027-01", acme => {
    login = acme.add_login("wire", "Zed", :unlinked)
    for feed in ["top", "swaps", "top"] { _ = acme.grant(login, feed) }
    reply = acme.load("wire/2027-02", [
      entry("émile", ["top"]),
      entry("zed", ["depth", "bonds", "depth"]),
      entry("ann", ["top"]),
    ])

    expect reply.json_at("granted")
      == `[{"name":"Zed","feed":"bonds"},{"name":"Zed","feed":"depth"},`
        + `{"name":"ann","feed":"top"},{"name":"émile","feed":"top"}]`
    expect reply.json_at("withdrawn")
      == `[{"name":"Zed","feed":"swaps"},{"name":"Zed","feed":"top"}]`
  })
}

test "a mismatch is a listed holder who has the login on no day of the month" {
  with_acme(first_month: "2027-01", acme => {
    (ann, _) = (acme.add_person("E7"), acme.add_person("E8"))
    login = acme.add_login("wire", "Desk", :terminal)
    expect acme.set_holder(login, ann, "2027-01-31").status() == 200
    expect acme.set_holder(login, :program, "2027-03-01").status() == 200
    holders = acme.admin.get(login).body
    for (holder, months) in [
      (`"terminal"`, "01"),
      (person("e7", "Ann"), "01 02"),
      (`"program"`, "03"),
      (person("E8", "Bo"), ""),
      (person("E9", "Cy"), ""),
      ("null", "01 02 03"),
    ] {
      for month in ["01", "02", "03"] {
        expect acme.load("wire/2027-{month}", [entry("desk", [], holder)]).json_at("mismatches")
          == if months.contains(month) { "[]" } else { `["Desk"]` }
      }
    }

    expect acme.admin.get(login).body == holders
  })
}

test "a closed month isn't shown as adjusted if a feed only moves between logins" {
  with_acme(first_month: "2027-01", acme => {
    _ = acme.load("wire/2027-01", [entry("old", ["top"])])
    for month in ["2027-01", "2027-02"] { expect acme.close(month).status() == 201 }
    _ = acme.grant(acme.add_login("wire", "new", :unlinked), "top", "2027-02-01")
    reply = acme.load("wire/2027-01", [entry("new", ["top"])])
    expect reply.json_at("change") == `{"total":0,"lines":[]}`
    expect reply.json_at("adjusted")
      == `[{"month":"2027-02","change":{"total":-1,"lines":[`
        + `{"product":{"feed":"top"},"kind":"person","count":-1}]}}]`
  })
}

test "a preview saves nothing, and doesn't use up an idempotency key" {
  with_acme(first_month: "2027-01", acme => {
    keyed = TestFirm { ..acme, admin: acme.admin.with_header("idempotency-key", "one") }
    list = [entry("ann", ["top"], person("E7", "Ann"))]
    expect acme.close("2027-01").status() == 201
    previewed = keyed.preview("wire/2027-01", list)
    for rest in ["/people", "/logins", "/lists", "/declarations/2027-01/adjustments"] {
      expect acme.get(rest).int_at("items.size") == 0
    }

    for _ in 0..2 {
      expect keyed.load("wire/2027-01", list).body == previewed.body
    }

    expect keyed.preview("wire/2027-01", list).json_at("granted") == "[]"
  })
}

test "each pair's latest load is shown, even one that changed nothing" {
  with_acme(first_month: "2027-01", acme => {
    (bo, id) = join("bo")
    expect acme.admin.put("{acme.path}/admins/{id}", "").status() == 204
    for list in ["wire/2027-02", "tape/2027-02", "wire/2026-01"] { _ = acme.load(list, []) }
    wait(24h)
    expect bo.put("{acme.path}/lists/wire/2027-02", list_body([])).status() == 200

    first = staff().get("{acme.path}/lists?limit=2")
    expect first.text_at("items.0.month") == "2026-01" and first.text_at("items.1.vendor") == "tape"
    rest = acme.get("/lists?from={first.text_at("next")}")
    loaded_at = rest.text_at("items.0.loaded_at")
    expect loaded_at.starts_with("2027-03-02")
    expect rest.body
      == `{"items":[{"vendor":"wire","month":"2027-02","loaded_at":"`
        + loaded_at
        + `","loaded_by":"`
        + id
        + `"}],"next":null}`
  })
}

// ## Races and failures

test "loads that race with a preview and the close take effect one at a time" {
  set_time_limit(120s)
  with_acme(first_month: "2027-01", acme => {
    ann = person("E7", "Ann")
    replies = simulate(only: [], () => tasks.map_index(4, at => match at {
      0 => acme.load("wire/2027-01", [entry("ann", ["top"], ann)])
      1 => acme.load("wire/2027-01", [entry("ANN", ["depth", "bonds"], ann)])
      2 => acme.preview("wire/2027-01", [entry("bo", ["top"], ann)])
      else => acme.close("2027-01")
    }))

    expect replies[2].status() == 200
    expect replies[..2].map(reply => reply.int_at("new_logins")).sorted() == [0, 1]
    if replies[3].status() != 201 {
      expect replies[3].text_at("error") == "changed" and acme.close("2027-01").status() == 201
    }

    // The load that found Ann already there came last.
    acme.expect_to_add_up("2027-01", if replies[0].int_at("new_logins") == 0 { 1 } else { 2 })
    for rest in ["/people", "/logins"] { expect acme.get(rest).int_at("items.size") == 1 }
  })
}

test "whatever fails, a load is saved whole or not at all" {
  set_time_limit(120s)
  with_acme(first_month: "2027-01", acme => {
    _ = acme.grant(acme.add_login("wire", "old", :terminal), "top")
    expect acme.close("2027-01").status() == 201
    list = [entry("ann", ["top"], person("E7", "Ann")), entry("robot", ["bonds"], `"program"`)]
    reply = simulate(() => acme.load("wire/2027-01", list))
    power_loss()
    start([])

    sizes = ["/lists", "/people", "/logins", "/declarations/2027-01/adjustments"].map(
      rest => acme.get(rest).int_at("items.size")
    )
    is_saved = reply.end is :status(200) or sizes[0] == 1
    expect sizes == if is_saved { [1, 1, 3, 3] } else { [0, 0, 1, 0] }
    acme.expect_to_add_up("2027-01", if is_saved { 2 } else { 1 })
  })
}
