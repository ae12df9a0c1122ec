// A slow, plain count that goes a day at a time, and random firms to try it on. It's written from
// SPEC.md and NOTES.md, and must call none of the code that it checks.
import random { Rng }
import time { Date, YearMonth }
import ./login { Grant, Handover, Holder, Login }
import ./names { Code }
import ./rulebook { Bundle, Product, WrittenRules }
import ./savings { GrantRef }
import ./tally { Line }

// Counts by labels such as "person feed top". None of them is 0.
pub type Counts = Map<Text, Int>

// The rules in force in a month, of those that were published from each of these months.
pub fn model_rules_for(published: Map<YearMonth, WrittenRules>, month: YearMonth) -> WrittenRules {
  start = published.keys().filter(it => it <= month).max() else return WrittenRules {}
  published[start]
}

pub fn model_count(logins: Map<Text, Login>, rules: WrittenRules, month: YearMonth) -> Counts {
  var counts = Counts()
  for (kind, _), grants in model_users(logins, month) {
    for product, _ in model_products(rules, model_feeds(grants)) {
      counts.increment("{kind} {product}")
    }
  }

  counts
}

// The grants that each user has in the month, by kind and user.
pub fn model_users(
  logins: Map<Text, Login>,
  month: YearMonth,
) -> Map<(Text, Text), List<GrantRef>> {
  var seen = Map<(Text, Text), List<GrantRef>>()
  for id, login in logins {
    for day in month.first_day().through(month.last_day()) {
      holder = login.handovers.filter(it => it.first_day <= day).max_by(it => it.first_day)?.holder
        else login.first_holder
      user: (Text, Text) = match holder {
        :person(person) => ("person", person)
        :unlinked => ("person", "login {id}")
        :terminal => ("terminal", id)
        :program => ("program", id)
      }

      for grant in login.grants {
        if day < grant.first_day or day > (grant.last_day else day) { continue }
        seen.get_or_insert(user, [])
          .push_unique(GrantRef { login: id, grant: grant.id, feed: grant.feed })
      }
    }
  }

  seen
}

pub fn model_feeds(grants: [GrantRef]) -> List<Code> { Set.of(grants.map(it => it.feed)).keys() }

// The feeds that one user is charged for, by labels such as "bundle rates".
pub fn model_products(rules: WrittenRules, held: [Code]) -> Map<Text, List<Code>> {
  var products = Map<Text, List<Code>>()
  var left = held.filter(inner => not held.any(outer => is_inside(rules, outer, inner)))
  while rules.bundles
        .filter(it => it.feeds.all(feed => left.has(feed)))
        .min_by(it => -it.feeds.size)
      is some(bundle) {
    products["bundle {bundle.code}"] = bundle.feeds
    left = left.filter(feed => not bundle.feeds.has(feed))
  }

  for feed in left { products["feed {feed}"] = [feed] }
  products
}

pub fn is_inside(rules: WrittenRules, outer: Code, inner: Code) -> Bool {
  rules.contains.get(outer) is some(direct)
    and direct.any(feed => feed == inner or is_inside(rules, feed, inner))
}

// The login as it would be if no change of holder had ever been entered for that day.
pub fn without_handover(login: Login, day: Date) -> Login {
  var rebuilt = Login(login.vendor, login.name, login.first_holder)
  rebuilt.grants = login.grants
  for handover in login.handovers {
    if handover.first_day != day { rebuilt.hand_over(handover) }
  }

  rebuilt
}

// The grant after a withdrawal that asks for this last day.
pub fn model_withdraw(grant: Grant, asked: Date) -> Grant {
  last_day = if grant.term_ends is some(term_ends) and asked < term_ends {
    term_ends
  } else {
    asked
  }

  if grant.last_day is some(sooner) and sooner < last_day { return grant }
  Grant { ..grant, last_day }
}

// The logins once these grants are withdrawn before the month. One that hasn't begun by then is
// withdrawn on its first day if that's in its term, and is otherwise deleted.
pub fn withdrawn_before(
  take logins: Map<Text, Login>,
  month: YearMonth,
  ids: [Text],
) -> Map<Text, Login> {
  eve = month.first_day().plus_days(-1) else panic("that's a date")
  for _, edit login in logins {
    login.grants = login.grants.filter_map(grant => {
      if not ids.has(grant.id) { return some(grant) }
      if grant.first_day <= eve { return model_withdraw(grant, eve) }
      if (try grant.term_ends) < grant.first_day { return none }
      model_withdraw(grant, grant.first_day)
    })
  }

  logins
}

pub fn label_of(product: Product) -> Text {
  match product {
    :feed(code) => "feed {code}"
    :bundle(code) => "bundle {code}"
  }
}

// Adds the lines to `counts`.
pub fn plus(take counts: Counts, lines: [Line]) -> Counts {
  for line in lines {
    counts.get_or_insert("{line.kind} {label_of(line.product)}", 0) += line.count
  }

  counts.retain((_, count) => count != 0)
  counts
}

// ## Random firms
// There are few of everything, so that grants, holders and rules often overlap.

pub const feeds: List<Code> = ["a", "b", "c", "d", "e", "f"]
pub const people: List<Text> = ["ann", "bo", "cy"]

pub fn pick<T: Copy>(edit rng: Rng, choices: [T]) -> T { choices[rng.below(choices.size)] }

// A day from January to April 2027, often at the edge of a month.
pub fn random_day(edit rng: Rng) -> Date {
  first = Date.of(2027, 1 + rng.below(4), 1) else panic("that's a date")
  pick(edit rng, [first, first.with_day(10), first.with_day(11), first.year_month().last_day()])
}

pub fn random_rules(edit rng: Rng) -> WrittenRules {
  var rules = WrittenRules {}, order = copy feeds
  rng.shuffle(edit order)

  // A feed only contains later ones in this order, so there are no cycles.
  for _ in 0..rng.below(5) {
    outer = rng.below(order.size - 1)
    rules.contains.get_or_insert(order[outer], []).push(pick(edit rng, order[outer + 1..]))
  }

  for number in 0..rng.below(6) {
    rng.shuffle(edit order)
    members = copy order[..2 + rng.below(2)]
    if members.any(outer => members.any(inner => is_inside(rules, outer, inner))) { continue }
    rules.bundles.push(Bundle { code: "bundle{number}", feeds: members })
  }

  rules
}

pub fn random_grant(edit rng: Rng, id: Str) -> Grant {
  (one, other) = (random_day(edit rng), random_day(edit rng))
  last_day = if rng.below(3) == 0 { some(max(one, other)) } else { none }
  term_ends = if rng.below(3) == 0 { some(random_day(edit rng)) } else { none }
  Grant { id, feed: pick(edit rng, feeds), first_day: min(one, other), last_day, term_ends }
}

// Makes one of the changes that an administrator can to one of five logins, and returns its id.
pub fn random_change(edit rng: Rng, edit logins: Map<Text, Login>, grant_id: Str) -> Text {
  id = "{rng.below(5)}"
  holder = pick<Holder>(edit rng, [
    :person("ann"),
    :person("ann"),
    :person("bo"),
    :person("cy"),
    :unlinked,
    :terminal,
    :program,
  ])
  edit login = logins.get_or_insert(id, Login("wire", id, holder))
  grant = random_grant(edit rng, grant_id)
  match rng.below(11) {
    0 => login.first_holder = holder
    1 | 2 => login.hand_over(Handover { first_day: random_day(edit rng), holder })
    3 if login.grants.size > 0 => _ = login.grants.remove(rng.below(login.grants.size))
    4 if login.grants.size > 0 => login.grants[rng.below(login.grants.size)] = grant
    5 if login.handovers.size > 0 =>
      login = without_handover(login, pick(edit rng, login.handovers).first_day)
    else => login.grants.push(grant)
  }

  id
}
