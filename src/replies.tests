// Sends random changes to the server, and compares each reply that has a count with the model's.
import json { Json }
import random { Rng }
import time { Date, YearMonth }
import server/scenarios
import ./clients { created, grant_body, new_firm, staff, TestFirm }
import ./login { Grant, Handover, Holder, Login }
import ./model {
  Counts, model_count, model_feeds, model_products, model_users, pick, plus, model_rules_for,
}
import ./rulebook { Product, WrittenRules }
import ./savings { GrantRef }
import ./scenes { Catalog, with_exchange }
import ./tally { Line }

with scenarios

const model_catalog = Catalog { feeds: model.feeds, vendors: ["wire", "tape"] }

// A firm on the server, and the model's copy of its records under the server's ids.
data Mirror {
  firm: TestFirm,
  holders: List<Holder>,
  logins: Map<Text, Login> = Map(),
  declared: List<Counts> = [],
}

fn new_mirror(name: Str, edit rng: Rng) -> Mirror {
  firm = new_firm(name)
  people = model.people.map(person => firm.add_person(person))
  var mirror = Mirror { firm, holders: people + people + [:unlinked, :terminal, :program] }
  for at in 0..4 {
    (vendor, holder) = (["wire", "tape"][at % 2], pick(edit rng, mirror.holders))
    id = created(firm.post_login(vendor, "login {at}", holder))
    mirror.logins[id] = Login(vendor, "login {at}", holder)
  }

  mirror
}

// Calls one of the routes that change a login.
fn Mirror.change(edit self, edit rng: Rng) {
  id = pick(edit rng, @logins.keys())
  (firm, holder) = (copy @firm, pick(edit rng, @holders))
  path = "{firm.path}/logins/{id}"
  grant = model.random_grant(edit rng, "")
  body = json.object()
    .put("feed", grant.feed)
    .put("first_day", grant.first_day)
    .put("last_day", grant.last_day)
    .put("term_ends", grant.term_ends)
    .finish()
  edit login = @logins[id]
  at = rng.below(max(login.grants.size, 1))
  match (rng.below(12), copy login.grants.get(at)) {
    (0, _) => {
      expect firm.set_holder(path, holder).status() == 200
      login.first_holder = holder
    }
    (1 | 2, _) => {
      expect firm.set_holder(path, holder, "{grant.first_day}").status() == 200
      login.hand_over(Handover { first_day: grant.first_day, holder })
    }
    (3, some(was)) => {
      expect firm.admin.delete("{path}/grants/{was.id}").status() == 204
      _ = login.grants.remove(at)
    }
    (4, some(was)) => {
      expect firm.admin.put("{path}/grants/{was.id}", body).status() == 200
      login.grants[at] = Grant { ..grant, id: was.id }
    }
    (5, some(was)) => {
      day = max(grant.first_day, was.first_day)
      expect firm.withdraw("{path}/grants/{was.id}", "{day}").status() == 200
      login.grants[at] = model.model_withdraw(was, day)
    }
    else =>
      login.grants.push(Grant { ..grant, id: created(firm.admin.post("{path}/grants", body)) })
  }

  expect firm.admin.get(path).json_at("grants") == json.encode(login.grants)
}

data ShownCount is Json { total: Int, lines: List<Line> }

// Reads a count from a reply, and checks that its total is that of its lines.
fn counts_in(text: Str) -> Counts {
  ShownCount { total, lines } = json.decode<ShownCount>(text)
  counts = plus(Map(), lines)
  expect counts.size == lines.size and counts.values().sum() == total
  counts
}

fn sum_of(take first: Counts, second: Counts) -> Counts {
  for label, count in second { first.get_or_insert(label, 0) += count }
  first.retain((_, count) => count != 0)
  first
}

// All the items of a list, read two at a time.
fn Mirror.items(self, path: Str) -> List<json.Doc> {
  var items = List<json.Doc>(), from = ""
  loop {
    page = @firm.get("{path}?limit=2&from={from}")
    for at in 0..page.int_at("items.size") { items.push(json.parse(page.json_at("items.{at}"))) }
    if page.json_at("next") == "null" { return items }
    from = page.text_at("next")
  }
}

fn Mirror.expect_declaration(self, rules: WrittenRules, month: YearMonth, declared: Counts) {
  corrected = model_count(@logins, rules, month)
  shown = @firm.get("/declarations/{month}")
  expect counts_in(shown.json_at("declared")) == declared
  expect counts_in(shown.json_at("corrected")) == corrected
  expect sum_of(declared, counts_in(shown.json_at("adjusted"))) == corrected

  var adjusted = declared
  for item in @items("/declarations/{month}/adjustments") {
    adjusted = sum_of(adjusted, counts_in(item.at("change").json()))
  }

  expect adjusted == corrected
}

// Each grant is listed once for each of its users, with the product that it's charged under.
fn Mirror.expect_access(self, rules: WrittenRules, month: YearMonth) {
  var expected = List<(Text, Text)>()
  for _, grants in model_users(@logins, month) {
    products = model_products(rules, model_feeds(grants))
    for access in grants {
      label = products.keys().first_where(it => products[it].has(access.feed)) else "nothing"
      expected.push((access.grant, label))
    }
  }

  listed: List<(Text, Text)> = @items("/months/{month}/access").map(item => {
    product = item.at("charged_as").decode<Product?>()
    (item.at("grant").text(), product.map(it => model.label_of(it)) else "nothing")
  })

  expect listed.sorted() == expected.sorted()
}

// Returns the change that the what-if shows.
fn Mirror.expect_what_if(self, rules: WrittenRules, month: YearMonth, grants: [Text]) -> Counts {
  without = model.withdrawn_before(@logins, month, grants)
  (before, after) = (model_count(@logins, rules, month), model_count(without, rules, month))
  shown = @firm.what_if("{month}", grants)
  change = counts_in(shown.json_at("change"))
  expect counts_in(shown.json_at("before")) == before
  expect counts_in(shown.json_at("after")) == after
  expect sum_of(before, change) == after
  change
}

fn Mirror.expect_advice(self, rules: WrittenRules, month: YearMonth, edit rng: Rng) {
  running = model_users(@logins, month).values().flat_map(grants => grants.map(it => it.grant))
  for _ in 0..4 {
    _ = @expect_what_if(rules, month, running.filter(_ => rng.below(3) == 0))
  }

  for saving in @items("/months/{month}/savings") {
    grants = saving.at("withdraw").decode<List<GrantRef>>().map(it => it.grant)
    change = counts_in(saving.at("change").json())
    expect change == @expect_what_if(rules, month, grants) and change.values().sum() < 0
  }

  for grant in @logins.values().flat_map(login => login.grants) {
    if not running.has(grant.id) {
      expect @firm.what_if("{month}", running + [grant.id]).text_at("error") == "unknown_grant"
    }
  }
}

// The server's clock says March 2027, so January and February can close, and April hasn't begun.
test "counts, declarations, access, savings and what-ifs are the model's" (seed: u64) {
  set_time_limit(5m)
  with_exchange(model_catalog, () => {
    var rng = random.new(seed), published = Map<YearMonth, WrittenRules>()
    months = YearMonth { year: 2027, month: 1 }.through(YearMonth { year: 2027, month: 4 })
    exchange = staff()
    for month in [months[0], pick(edit rng, months[1..])] {
      published[month] = model.random_rules(edit rng)
      expect exchange.put("/rules/{month}", json.encode(published[month])).status() == 200
    }

    var mirrors = [new_mirror("acme", edit rng), new_mirror("bell", edit rng)]
    for round in 0..3 {
      for edit mirror in mirrors {
        for _ in 0..8 { mirror.change(edit rng) }
        if round == 2 { continue }
        month = months[round]
        declared = counts_in(mirror.firm.close("{month}").json_at("declared"))
        expect declared == model_count(mirror.logins, model_rules_for(published, month), month)
        mirror.declared.push(declared)
      }
    }

    for mirror in mirrors {
      mirror.expect_advice(model_rules_for(published, months[3]), months[3], edit rng)
      for at, month in months {
        rules = model_rules_for(published, month)
        expect counts_in(mirror.firm.get("/months/{month}").body)
          == model_count(mirror.logins, rules, month)
        mirror.expect_access(rules, month)
        if mirror.declared.get(at) is some(declared) {
          mirror.expect_declaration(rules, month, declared)
        }
      }
    }
  })
}

// Tries to remove that day's change of holder, whether or not there is one.
fn Mirror.remove_handover(edit self, id: Str, day: Date) {
  reply = @firm.admin.delete("{@firm.path}/logins/{id}/holders/{day}")
  expect reply.status()
    == if @logins[id].handovers.any(it => it.first_day == day) { 200 } else { 404 }
  @logins[id] = model.without_handover(@logins[id], day)
  shown = @firm.get("/logins/{id}")
  expect reply.status() == 404 or reply.body == shown.body
  expect shown.json_at("first_holder") == json.encode(@logins[id].first_holder)
  expect shown.json_at("handovers") == json.encode(@logins[id].handovers)
}

test "any change of holder can be taken back, as if it had never been entered" (seed: u64) {
  set_time_limit(5m)
  with_exchange(model_catalog, () => {
    var rng = random.new(seed), entered = List<(Text, Date)>()
    months = YearMonth { year: 2027, month: 1 }.through(YearMonth { year: 2027, month: 2 })
    rules = model.random_rules(edit rng)
    expect staff().put("/rules/{months[0]}", json.encode(rules)).status() == 200

    var mirror = new_mirror("acme", edit rng)
    for month in months {
      for _ in 0..8 { mirror.change(edit rng) }
      for _ in 0..4 {
        id = pick(edit rng, mirror.logins.keys())
        (first_day, holder) = (model.random_day(edit rng), pick(edit rng, mirror.holders))
        path = "{mirror.firm.path}/logins/{id}"
        expect mirror.firm.set_holder(path, holder, "{first_day}").status() == 200
        mirror.logins[id].hand_over(Handover { first_day, holder })
        entered.push((id, first_day))
      }

      mirror.declared.push(counts_in(mirror.firm.close("{month}").json_at("declared")))
    }

    // Most of these other days have no change.
    for id in mirror.logins.keys() { entered.push((id, model.random_day(edit rng))) }
    rng.shuffle(edit entered)
    for (id, day) in entered {
      mirror.remove_handover(id, day)
      for at, month in months { mirror.expect_declaration(rules, month, mirror.declared[at]) }
    }
  })
}
