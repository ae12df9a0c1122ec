// One story of Acme and its vendors' lists. Each test goes on from the one before, by playing the
// earlier chapters again. test/largest_list.py has the last chapter.
import server/scenarios { power_loss, Reply, start }
import ./scenes { with_acme }
import ./clients { created, entry, grant_body, lines, new_firm, person, staff, TestFirm }

with scenarios

// A reply's `granted` or `withdrawn`.
fn pairs(reply: Reply, field: Str) -> List<Text> {
  List.filled_by(reply.int_at("{field}.size"), at => {
    "{reply.text_at("{field}.{at}.name")} {reply.text_at("{field}.{at}.feed")}"
  })
}

fn load_september(acme: TestFirm) {
  ann = created(acme.admin.post("{acme.path}/people", person("E7", "Ann Lee")))
  _ = acme.grant(acme.add_login("tape", "alee", :person(ann)), "top", "2026-09-01")
  list = [
    entry("ann", ["top", "depth"], person("e7", "A. Lee")),
    entry("bob", ["top"], person("E8", "Bob")),
    entry("desk", ["top"], `"terminal"`),
    entry("x1", ["bonds"]),
  ]

  shown = acme.preview("wire/2026-09", list)
  expect shown.status() == 200
  expect shown.int_at("new_logins") == 4 and shown.int_at("new_people") == 1
  expect pairs(shown, "granted") == ["ann depth", "ann top", "bob top", "desk top", "x1 bonds"]
  expect shown.int_at("change.total") == 3
  expect lines(shown.json_at("change"))
    == ["1 person feed bonds", "1 person feed depth", "1 terminal feed top"]
  expect acme.totals(["2026-09"]) == [1] and acme.get("/lists").int_at("items.size") == 0

  expect acme.load("wire/2026-09", list).body == shown.body
  expect acme.totals(["2026-09", "2099-01"]) == [4, 4]
  expect acme.get("/people/{ann}").text_at("name") == "Ann Lee"
  expect acme.load("wire/2026-09", list).body
    == `{"new_logins":0,"new_people":0,"granted":[],"withdrawn":[],"cut":[],"mismatches":[],`
      + `"change":{"total":0,"lines":[]},"adjusted":[]}`
}

test "a first list adds logins, people and grants, as its preview showed" {
  with_acme(acme => load_september(acme))
}

fn load_october(acme: TestFirm) {
  load_september(acme)
  bob = acme.find("wire", "bob")
  expect acme.withdraw(acme.first_grant("wire", "bob"), "2026-10-10").status() == 200
  was = acme.admin.get(bob).body

  reply = acme.load("wire/2026-10", [
    entry("ANN", ["top"]),
    entry("bob", ["top"], person("E7", "Ann Lee")),
    entry("desk", ["top"]),
  ])

  expect pairs(reply, "granted") == [] and pairs(reply, "withdrawn") == ["ann depth", "x1 bonds"]
  expect acme.grants("wire", "ann") == ["top 2026-09-01 on", "depth 2026-09-01 2026-09-30"]
  expect acme.grants("wire", "x1") == ["bonds 2026-09-01 2026-09-30"]
  expect reply.json_at("mismatches") == `["bob"]` and acme.admin.get(bob).body == was
  expect reply.int_at("change.total") == -1
  expect acme.totals(["2026-09", "2026-10", "2026-11"]) == [4, 3, 2]
}

test "the next list withdraws what it leaves out, and changes no holder" {
  with_acme(acme => load_october(acme))
}

fn correct_september(acme: TestFirm) {
  load_october(acme)
  for month in ["2026-09", "2026-10", "2026-11"] { expect acme.close(month).status() == 201 }
  reply = acme.load("wire/2026-09", [
    entry("ann", ["top", "depth"]),
    entry("bob", ["top", "bonds"]),
    entry("x1", ["bonds"]),
  ])

  expect pairs(reply, "granted") == ["bob bonds"] and pairs(reply, "withdrawn") == ["desk top"]
  expect acme.grants("wire", "bob") == ["top 2026-09-01 2026-10-10", "bonds 2026-09-01 2026-09-30"]
  expect acme.grants("wire", "desk") == ["top 2026-10-01 on"]
  expect reply.int_at("adjusted.size") == 1 and reply.text_at("adjusted.0.month") == "2026-09"
  expect reply.int_at("adjusted.0.change.total") == 0
  expect lines(reply.json_at("adjusted.0.change"))
    == ["1 person feed bonds", "-1 terminal feed top"]

  made = acme.get("/declarations/2026-09/adjustments")
  expect made.int_at("items.size") == 2
  expect [0, 1].map(at => "{acme.path}/logins/{made.text_at("items.{at}.login")}").sorted()
    == [acme.find("wire", "bob"), acme.find("wire", "desk")]
  for month in ["2026-10", "2026-11"] {
    expect acme.get("/declarations/{month}/adjustments").int_at("items.size") == 0
  }
}

test "a corrected list only reaches as far as the next one" {
  with_acme(acme => correct_september(acme))
}

fn split_a_grant(acme: TestFirm) {
  correct_september(acme)
  alee = acme.find("tape", "alee")
  was = acme.admin.get(alee)
  expect acme.load("tape/2026-12", [entry("alee", ["top"])]).status() == 200
  expect acme.admin.get(alee).body == was.body

  reply = acme.load("tape/2026-10", [entry("alee", ["bonds"])])
  expect acme.grants("tape", "alee")
    == ["top 2026-09-01 2026-09-30", "top 2026-12-01 on", "bonds 2026-10-01 2026-11-30"]
  ids = [0, 1, 2].map(at => acme.admin.get(alee).text_at("grants.{at}.id"))
  expect ids[0] == was.text_at("grants.0.id") and Set.of(ids).size == 3
  expect reply.int_at("adjusted.size") == 2
  for at, (month, corrected) in [("2026-10", 4), ("2026-11", 3)] {
    expect reply.text_at("adjusted.{at}.month") == month
    expect lines(reply.json_at("adjusted.{at}.change")) == ["1 person feed bonds"]
    expect acme.get("/declarations/{month}").int_at("corrected.total") == corrected
  }

  expect acme.totals(["2026-12"]) == [2]
}

test "an earlier list splits a grant" { with_acme(acme => split_a_grant(acme)) }

fn load_december(acme: TestFirm) {
  split_a_grant(acme)
  _ = acme.grant(acme.find("wire", "x1"), "depth", "2099-01-01")
  _ = acme.grant(acme.find("wire", "bob"), "bonds", "2099-01-01")
  reply = acme.load("wire/2026-12", [
    entry("ann", ["top"]),
    entry("desk", ["top"]),
    entry("x1", ["depth", "depth"]),
  ])

  expect pairs(reply, "granted") == ["x1 depth"] and pairs(reply, "withdrawn") == []
  expect acme.grants("wire", "x1")[1..] == ["depth 2099-01-01 on", "depth 2026-12-01 2098-12-31"]
  expect acme.grants("wire", "bob").has("bonds 2099-01-01 on")
  expect acme.totals(["2026-12"]) == [3]
}

test "a list leaves later grants alone, and its record outlasts a restart" {
  with_acme(acme => {
    load_december(acme)
    lists = acme.get("/lists")
    expect List.filled_by(lists.int_at("items.size"), at => {
      "{lists.text_at("items.{at}.month")} {lists.text_at("items.{at}.vendor")}"
    }) == ["2026-09 wire", "2026-10 tape", "2026-10 wire", "2026-12 tape", "2026-12 wire"]

    power_loss()
    start([])
    expect acme.get("/lists").body == lists.body
  })
}

// Returns the refusal, which the preview has to match.
fn refusal_of(firm: TestFirm, list: Str, entries: [Text]) -> Reply {
  (previewed, loaded) = (firm.preview(list, entries), firm.load(list, entries))
  expect previewed.status() == loaded.status() and previewed.body == loaded.body
  loaded
}

fn TestFirm.records(self) -> List<Text> {
  ["/people", "/logins", "/lists", "/declarations", "/declarations/2026-11/adjustments"].map(
    rest => @get(rest).body
  )
}

test "a refused list leaves nothing behind" {
  set_time_limit(5m)
  with_acme(acme => {
    load_december(acme)
    (good, before) = (entry("amy", ["top"], person("E9", "Amy")), acme.records())
    bad_ends: List<List<Text>> = [
      [entry("ann", []), entry("Ann", [])],
      [entry("ann", ["gold"])],
      [entry("\u{feff}zed", [])],
    ]
    for bad in bad_ends {
      expect refusal_of(acme, "wire/2026-11", [good][..] + bad).status() == 400
    }

    expect acme.records() == before

    full = acme.add_login("wire", "full", :unlinked)
    for _ in 0..1_000 {
      _ = created(acme.admin.post("{full}/grants", grant_body("top", "2025-01-01", "2025-12-31")))
    }

    filled = acme.records()
    refusal = refusal_of(acme, "wire/2026-11", [good, entry("full", ["bonds"])])
    expect refusal.status() == 409 and refusal.text_at("error") == "quota"
    expect refusal_of(acme, "wire/2099-01", [good]).status() == 400
    expect refusal_of(acme, "post/2026-11", [good]).status() == 404
    expect refusal_of(TestFirm { ..acme, admin: staff() }, "wire/2026-11", [good]).status() == 403
    stranger = TestFirm { ..acme, admin: new_firm("bell").admin }
    expect refusal_of(stranger, "wire/2026-11", [good]).status() == 404
    expect stranger.get("/lists").status() == 404
    expect acme.records() == filled
  })
}

test "what a list added can be found" {
  with_acme(acme => {
    load_december(acme)
    (bob, desk) = (acme.get("/people?reference=e8"), acme.get("/logins?vendor=wire&name=DESK"))
    expect bob.int_at("items.size") == 1 and bob.text_at("items.0.name") == "Bob"
    expect desk.int_at("items.size") == 1 and desk.text_at("items.0.first_holder") == "terminal"
    expect acme.get("/logins?vendor=tape&name=desk").body == `{"items":[],"next":null}`
    expect acme.get("/logins?name=desk").status() == 400
  })
}
