// Finds the withdrawals that would really lower a month's count. Many wouldn't: another vendor may
// supply the same feed, a simpler feed may become chargeable, or a bundle may fall apart.
import ./names { Code }
import ./rulebook { Product, Rulebook }
import ./tally { Kind, Tally }
import ./usage { Access, feeds_in, Usage, User }

// Withdrawing all of `grants` changes the firm's count by `change`, whose total is negative.
pub data Saving { grants: List<Access>, change: Tally }

pub type Adviser { usage: read Usage, rules: read Rulebook, users_by_login: Map<Text, List<User>> }

pub fn Adviser.new(usage: Usage, rules: Rulebook) -> Adviser {
  var users_by_login = Map<Text, List<User>>()
  for user, accesses in usage.by_user {
    for access in accesses {
      users_by_login.get_or_insert(access.login, []).push_unique(user)
    }
  }

  Adviser { usage, rules, users_by_login }
}

// For each product that the user is charged for, this tries withdrawing each of its feeds alone.
// Then it tries them all, with the simpler feeds that would be charged in their place.
pub fn Adviser.savings_for(self, user: User) -> List<Saving> {
  accesses = @usage.by_user[user]
  held = feeds_in(accesses)
  trial = @trial_for(accesses)
  charges = @rules.charges(held)
  var savings = List<Saving>()
  for _, feeds in charges.keys().group_by(feed => charges[feed]) {
    var best = 0
    for feed in feeds {
      saving = trial.withdraw([feed])
      if saving.change.total() < 0 { savings.push(saving) }
      best = min(best, saving.change.total())
    }

    whole = feeds + @only_inside(feeds, held, charges)
    if whole.size == 1 { continue }
    saving = trial.withdraw(whole)
    if saving.change.total() < best { savings.push(saving) }
  }

  savings
}

// The held feeds that are contained in one of `feeds`, and in no other that's charged.
fn Adviser.only_inside(
  self,
  feeds: [Code],
  held: Set<Code>,
  charges: Map<Code, Product>,
) -> List<Code> {
  containment = @rules.containment
  held.keys().filter(inner => {
    feeds.any(outer => containment.contains(outer, inner))
      and charges.all((outer, _) => not containment.contains(outer, inner) or feeds.has(outer))
  })
}

// A login that changes hands in the month has several users, and a withdrawal affects them all.
fn Adviser.trial_for(self, accesses: [Access]) -> Trial {
  var users = Set<User>()
  for access in accesses { users.extend(@users_by_login[access.login]) }
  holdings = users.map(user => (user.kind(), by_feed(@usage.by_user[user])))
  Trial {
    rules: @rules,
    own: by_feed(accesses),
    holdings,
    before: count_without(holdings, Set(), @rules),
  }
}

type ByFeed = Map<Code, List<Access>>

fn by_feed(accesses: [Access]) -> ByFeed { accesses.group_by(access => access.feed) }

// One user's grants, and the holdings and count of everyone who uses any of them.
type Trial { rules: read Rulebook, own: ByFeed, holdings: List<(Kind, ByFeed)>, before: Tally }

// Withdraws these feeds from the user at every vendor, and counts again.
fn Trial.withdraw(self, feeds: [Code]) -> Saving {
  grants = feeds.flat_map(feed => @own[feed])
  after = count_without(@holdings, Set.of(grants), @rules)
  Saving { grants, change: @before.adjustment_to(after) }
}

fn count_without(holdings: [(Kind, ByFeed)], withdrawn: Set<Access>, rules: Rulebook) -> Tally {
  var tally = Tally()
  for (kind, feeds) in holdings {
    var held = Set<Code>()
    for feed, accesses in feeds {
      if not accesses.all(access => withdrawn.has(access)) { held.add(feed) }
    }

    tally.count_one(kind, rules.products(held))
  }

  tally
}
