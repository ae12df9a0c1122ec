import random
import ./login { Handover, Login }
import ./model { model_count, model_feeds, model_products, model_users, plus, withdrawn_before }
import ./rulebook { WrittenRules }
import ./samples { day, login_with, march, sample_rulebook, usage_in_march, with_term }

// Ann's savings, with each grant written as its login and its feed.
fn advice(logins: [Login]) -> List<Text> {
  usage = usage_in_march(logins)
  rules = sample_rulebook()
  Adviser { usage, rules }.savings_for(:person("ann"), usage.by_user.keys()).map(saving => {
    grants = saving.grants.map(access => "{access.login}/{access.feed}")
    "{grants.join(" ")}: {saving.change.total()}"
  })
}

fn ann_with(feeds: [Code]) -> Login { login_with(:person("ann"), feeds) }

test "a feed has to be withdrawn at every vendor" {
  expect advice([ann_with(["top"]), ann_with(["top", "bonds"])])
    == ["0/top 1/top: -1", "1/bonds: -1"]
}

test "a detailed feed has to be withdrawn with the simpler one that it was covering" {
  expect advice([ann_with(["depth"]), ann_with(["top"])]) == ["0/depth 1/top: -1"]
}

test "a bundle has to be withdrawn whole" {
  expect advice([ann_with(["bonds", "swaps"])]) == ["0/bonds 0/swaps: -1"]
}

test "a withdrawal from a login that changes hands counts for both holders" {
  var lent = ann_with(["bonds"])
  lent.hand_over(Handover { first_day: day("03-10"), holder: :person("bo") })
  expect advice([lent]) == ["0/bonds: -2"]

  // Bo would be charged for swaps in place of the bundle.
  expect advice([lent, login_with(:person("bo"), ["swaps"])]) == ["0/bonds: -1"]
}

// The login's first grant is given a term.
fn bound(take login: Login, term_ends: Str) -> Login {
  login.grants[0] = with_term(login.grants[0], term_ends)
  login
}

test "a feed isn't offered if a term keeps it for even a day of the month, at any vendor" {
  expect advice([bound(ann_with(["top"]), "02-28")]) == ["0/top: -1"]
  expect advice([bound(ann_with(["top"]), "03-01")]) == []
  expect advice([bound(ann_with(["top", "bonds"]), "12-31"), ann_with(["top"])]) == ["0/bonds: -1"]
}

test "a feed that a term keeps is charged in place of a detailed one or a bundle" {
  expect advice([bound(ann_with(["top", "depth"]), "03-01")]) == []
  expect advice([bound(ann_with(["bonds", "swaps"]), "03-01")]) == []
}

test "a grant that begins in the month is only offered if its term ends before it" {
  var login = ann_with(["top"])
  login.grants[0].first_day = day("03-10")
  expect advice([bound(login, "03-09")]) == ["0/top: -1"]
  expect advice([bound(login, "03-10")]) == []
}

test "a term only keeps a grant for those who hold the login by the time it ends" {
  var taken = login_with(:person("bo"), ["top"])
  taken.hand_over(Handover { first_day: day("03-10"), holder: :person("ann") })
  expect advice([bound(taken, "03-09")]) == ["0/top: -1"]
  expect advice([bound(taken, "03-10")]) == []

  var lent = ann_with(["top"])
  lent.hand_over(Handover { first_day: day("03-10"), holder: :person("bo") })
  lent.hand_over(Handover { first_day: day("03-20"), holder: :person("ann") })
  expect advice([bound(lent, "03-09")]) == []
}

// The model's count for March, once these grants are withdrawn.
fn count_after(logins: Map<Text, Login>, rules: WrittenRules, grants: [GrantRef]) -> model.Counts {
  model_count(withdrawn_before(logins, march, grants.map(it => it.grant)), rules, march)
}

// The feeds that the user would still have in March, if all of their grants were withdrawn.
fn feeds_left(logins: Map<Text, Login>, user: (Text, Text), grants: [GrantRef]) -> List<Code> {
  after = withdrawn_before(logins, march, grants.map(it => it.grant))
  model_feeds(model_users(after, march).get(user) else [])
}

// Random logins and rules, and all the savings that are found for them in March.
fn random_savings(seed: u64) -> (Map<Text, Login>, WrittenRules, List<Saving>) {
  var rng = random.new(seed), logins = Map<Text, Login>(), usage = Usage(march)
  for step in 0..30 { _ = model.random_change(edit rng, edit logins, "{step}") }
  for id, login in logins { usage.add_login(id, login) }
  rules = model.random_rules(edit rng)
  rulebook = Rulebook(rules)
  adviser = Adviser { usage, rules: rulebook }
  savings = usage.by_user.keys().flat_map(user => adviser.savings_for(user, usage.by_user.keys()))
  (logins, rules, savings)
}

fn total_change(logins: Map<Text, Login>, rules: WrittenRules, grants: [GrantRef]) -> Int {
  count_after(logins, rules, grants).values().sum() - count_after(logins, rules, []).values().sum()
}

test "each saving is exact, and no single grant that would lower the count is missed" (seed: u64) {
  (logins, rules, savings) = random_savings(seed)
  before = model_count(logins, rules, march)
  for saving in savings {
    after = count_after(logins, rules, saving.grants)
    expect plus(before, saving.change.lines()) == after
    expect after.values().sum() < before.values().sum()
  }

  for _, grants in model_users(logins, march) {
    for access in grants {
      if total_change(logins, rules, [access]) < 0 {
        expect savings.any(saving => saving.grants == [access])
      }
    }
  }
}

test "no saving is missed that takes one of a user's charged feeds away at every vendor" (
  seed: u64,
) {
  (logins, rules, savings) = random_savings(seed)
  for user, grants in model_users(logins, march) {
    left = feeds_left(logins, user, grants)
    for feed in model_products(rules, model_feeds(grants)).values().flat_map(feeds => feeds) {
      withdrawn = grants.filter(it => it.feed == feed and not left.has(feed))
      if total_change(logins, rules, withdrawn) < 0 {
        expect savings.any(saving => Set.of(saving.grants) == Set.of(withdrawn))
      }
    }
  }
}

test "no saving is missed that leaves a user with only their other products" (seed: u64) {
  (logins, rules, savings) = random_savings(seed)
  for user, grants in model_users(logins, march) {
    (products, left) =
      (model_products(rules, model_feeds(grants)), feeds_left(logins, user, grants))
    for dropped, _ in products {
      kept = products.keys().filter(it => it != dropped).flat_map(it => products[it])
      withdrawn = grants.filter(access => {
        not left.has(access.feed)
          and not kept.any(feed => feed == access.feed or model.is_inside(rules, feed, access.feed))
      })

      // Some of those grants may be enough to save as much.
      change = total_change(logins, rules, withdrawn)
      if change < 0 {
        expect savings.any(saving => {
          saving.change.total() <= change and saving.grants.all(it => withdrawn.has(it))
        })
      }
    }
  }
}
