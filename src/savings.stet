// Finds the withdrawals that would really lower a month's count. Many wouldn't: another vendor may
// supply the same feed, a simpler feed may become chargeable, a bundle may fall apart, or a minimum
// term may keep the grant going.
import json { Json }
import ./names { Code }
import ./rulebook { Product, Rulebook }
import ./tally { Kind, Tally }
import ./usage { Access, feeds_in, SharedAccess, Usage, User }

// Says which grant to withdraw, by its id and its login's.
pub data GrantRef { login: Text, grant: Text, feed: Code }
pub GrantRef is Json

// Withdrawing all of `grants` changes the firm's count by `change`, whose total is negative.
pub data Saving { grants: List<GrantRef>, change: Tally }

pub data Adviser { usage: read Usage, rules: read Rulebook }

// For each product that the user is charged for, this tries withdrawing each of its feeds alone.
// Then it tries them all, with the simpler feeds that would be charged in their place. A feed that
// a term keeps for the user is never withdrawn.
//
// `sharers` has to include the user and everyone else who has one of their grants that isn't in its
// term, and the usage has to have all of those users' access.
pub fn Adviser.savings_for(self, user: User, sharers: [User]) -> List<Saving> {
  accesses = @usage.accesses_of(user)
  held = feeds_in(accesses)
  bound = feeds_in(accesses.filter(access => access.is_in_term))
  trial = @trial_for(accesses.filter(access => not bound.has(access.feed)), sharers)
  charges = @rules.charges(held)
  var savings = List<Saving>()
  for _, feeds in charges.keys().group_by(feed => charges[feed]) {
    var best = 0
    for feed in feeds {
      saving = trial.withdraw([feed])
      if saving.change.total() < 0 { savings.push(saving) }
      best = min(best, saving.change.total())
    }

    whole = feeds + @only_inside(feeds, held, charges)
    if whole.size == 1 { continue }
    saving = trial.withdraw(whole)
    if saving.change.total() < best { savings.push(saving) }
  }

  savings
}

// The held feeds that are contained in one of `feeds`, and in no other that's charged.
fn Adviser.only_inside(
  self,
  feeds: [Code],
  held: Set<Code>,
  charges: Map<Code, Product>,
) -> List<Code> {
  containment = @rules.containment
  held.keys().filter(inner => {
    feeds.any(outer => containment.contains(outer, inner))
      and charges.all((outer, _) => not containment.contains(outer, inner) or feeds.has(outer))
  })
}

// A login that changes hands in the month has several users, and a withdrawal affects them all,
// except those for whom the grant is in its term.
fn Adviser.trial_for(self, accesses: [SharedAccess], sharers: [User]) -> Trial {
  tried = Set.of(accesses)
  var stakes = List<Stake>()
  for user in sharers {
    theirs = @usage.by_user.get(user) else continue
    safe = feeds_in(theirs.filter(access => access.is_in_term or not tried.has(access)))
    at_risk = feeds_in(theirs).difference(safe)
    if at_risk.is_empty() { continue }
    stakes.push(Stake { kind: user.kind(), safe: safe.keys(), at_risk: at_risk.keys() })
  }

  Trial {
    rules: @rules,
    own: accesses
      .map((Access { login, grant, feed, .. }) => GrantRef { login, grant, feed })
      .group_by(it => it.feed),
    stakes,
    before: count_without(stakes, Set(), @rules),
  }
}

// The feeds of someone who uses a trial's grants. Those that they have through no other grant are
// `at_risk`.
data Stake { kind: Kind, safe: List<Code>, at_risk: List<Code> }

// The grants that one user could give up, by feed, and the stakes and count of everyone who depends
// on any of them.
type Trial {
  rules: read Rulebook,
  own: Map<Code, List<GrantRef>>,
  stakes: List<Stake>,
  before: Tally,
}

// Withdraws these feeds from the user at every vendor, and counts again.
fn Trial.withdraw(self, feeds: [Code]) -> Saving {
  after = count_without(@stakes, Set.of(feeds), @rules)
  Saving {
    grants: feeds.flat_map(feed => @own.get(feed) else []),
    change: @before.adjustment_to(after),
  }
}

fn count_without(stakes: [Stake], withdrawn: Set<Code>, rules: Rulebook) -> Tally {
  var tally = Tally()
  for stake in stakes {
    held = Set.of(stake.safe + stake.at_risk.filter(feed => not withdrawn.has(feed)))
    tally.count_one(stake.kind, rules.products(held))
  }

  tally
}
