import random
import ./login { Handover, Login }
import ./model { model_count, plus }
import ./rulebook { Terms }
import ./samples { day, login_with, march, sample_rules, usage_in_march }

// Ann's savings, with each grant written as its login and its feed.
fn advice(logins: [Login]) -> List<Text> {
  usage = usage_in_march(logins)
  rules = sample_rules()
  Adviser(usage, rules).savings_for(:person("ann")).map(saving => {
    grants = saving.grants.map(access => "{access.login}/{access.feed}")
    "{grants.join(" ")}: {saving.change.total()}"
  })
}

fn ann_with(feeds: [Code]) -> Login { login_with(:person("ann"), feeds) }

test "a feed has to be withdrawn at every vendor" {
  expect advice([ann_with(["top"]), ann_with(["top", "bonds"])])
    == ["0/top 1/top: -1", "1/bonds: -1"]
}

test "a detailed feed has to be withdrawn with the simpler one that it was covering" {
  expect advice([ann_with(["depth"]), ann_with(["top"])]) == ["0/depth 1/top: -1"]
}

test "a bundle has to be withdrawn whole" {
  expect advice([ann_with(["bonds", "swaps"])]) == ["0/bonds 0/swaps: -1"]
}

test "a withdrawal from a login that changes hands counts for both holders" {
  var lent = ann_with(["bonds"])
  lent.hand_over(Handover { first_day: day("03-10"), holder: :person("bo") })
  expect advice([lent]) == ["0/bonds: -2"]

  // Bo would be charged for swaps in place of the bundle.
  expect advice([lent, login_with(:person("bo"), ["swaps"])]) == ["0/bonds: -1"]
}

// The model's count for March, once these grants are withdrawn.
fn count_after(take logins: Map<Text, Login>, terms: Terms, grants: [Access]) -> model.Counts {
  for access in grants {
    logins[access.login].grants.retain(grant => grant.id != access.grant)
  }

  model_count(logins, terms, march)
}

test "each saving is exact, and no single grant that would lower the count is missed" (seed: u64) {
  var rng = random.new(seed), logins = Map<Text, Login>(), usage = Usage(march)
  for step in 0..30 { _ = model.random_change(edit rng, edit logins, "{step}") }
  for id, login in logins { usage.add_login(id, login) }
  terms = model.random_terms(edit rng)
  rules = Rulebook(terms)
  adviser = Adviser(usage, rules)
  savings = usage.by_user.keys().flat_map(user => adviser.savings_for(user))

  before = model_count(logins, terms, march)
  for saving in savings {
    after = count_after(logins, terms, saving.grants)
    expect plus(before, saving.change.lines()) == after
    expect after.values().sum() < before.values().sum()
  }

  for _, accesses in usage.by_user {
    for access in accesses {
      if count_after(logins, terms, [access]).values().sum() < before.values().sum() {
        expect savings.any(saving => saving.grants == [access])
      }
    }
  }
}
