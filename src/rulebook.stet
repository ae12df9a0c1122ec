// The exchange's counting rules, which turn the feeds that one user may see into what's charged.
import error
import json { Json }
import server/store
import ./containment { Containment }
import ./names { Code }

// What a user is counted for.
pub type Product = feed(Code) | bundle(Code)
pub Product is Json

pub fn Product.sort_key(self) -> (Text, Bool) {
  match self {
    :feed(code) => (code, false)
    :bundle(code) => (code, true)
  }
}

pub data Bundle { code: Code, feeds: List<Code> }

// The rules as the exchange writes them. `contains` gives the simpler feeds in each detailed one.
pub data WrittenRules { contains: Map<Code, List<Code>> = Map(), bundles: List<Bundle> = [] }
pub WrittenRules is Json

// Every feed that the rules mention.
pub fn WrittenRules.feeds(self) -> List<Code> {
  @contains.keys()
    + @contains.values().flat_map(inners => inners)
    + @bundles.flat_map(bundle => bundle.feeds)
}

pub type Rulebook {
  pub readonly written: WrittenRules = WrittenRules {},
  pub readonly containment: Containment = Containment(),
}

pub Rulebook is store.Row { written as "terms" }  // Saved data has the field under its first name.

pub table Flaw           | explanation: error.Sentence {
  feed_contains_itself   | "A feed can't contain itself, directly or through others."
  repeated_bundle        | "Two bundles have the same code."
  bundle_too_small       | "A bundle needs at least two feeds."
  bundle_overlaps_itself | "A bundle can't have a feed twice, or with one that contains it."
}

// Under these rules, each feed is counted on its own.
pub fn Rulebook.empty() -> Rulebook {
  claim result.follows(WrittenRules {})

  Rulebook {}
}

pub fn Rulebook.new(written: WrittenRules) -> Rulebook {
  claim if succeeds { result.follows(written) }

  containment = containment_in(written.contains)
  var codes = Set<Code>()
  for bundle in written.bundles {
    if not codes.add(bundle.code) { fail Flaw.repeated_bundle }
    if bundle.feeds.size < 2 { fail Flaw.bundle_too_small }
    if containment.outermost(Set.of(bundle.feeds)).size < bundle.feeds.size {
      fail Flaw.bundle_overlaps_itself
    }
  }

  // Bundles are tried in this order.
  bundles = written.bundles.sorted_by(bundle => -bundle.feeds.size)
  Rulebook { written: WrittenRules { ..written, bundles }, containment }
}

// Whether these are the rules that `written` lays down. Bundles of one size stay in their order.
pub spec fn Rulebook.follows(self, written: WrittenRules) -> Bool {
  identical(@written.contains, written.contains)
    and is_closure_of(@containment, written.contains)
    and is_largest_first(@written.bundles, written.bundles)
}

spec fn is_largest_first(ordered: [Bundle], listed: [Bundle]) -> Bool {
  is_permutation(ordered, listed) and every j in 0..ordered.size {
    every i in 0..j {
      ordered[i].feeds.size > ordered[j].feeds.size
        or (ordered[i].feeds.size == ordered[j].feeds.size
          and is_listed_before(listed, ordered[i], ordered[j]))
    }
  }
}

spec fn is_listed_before(listed: [Bundle], first: Bundle, second: Bundle) -> Bool {
  any j in 0..listed.size {
    listed[j] == second and any i in 0..j { listed[i] == first }
  }
}

// Every Containment is transitive. So the smallest one that has the listed pairs has just the feeds
// that contain each other directly or through others.
spec fn is_closure_of(containment: Containment, listed: Map<Code, List<Code>>) -> Bool {
  has_pairs(containment, listed) and every other: Containment {
    if has_pairs(other, listed) { is_within(containment, other) }
  }
}

spec fn has_pairs(containment: Containment, listed: Map<Code, List<Code>>) -> Bool {
  every outer, inners in listed {
    every inner in inners { containment.contains(outer, inner) }
  }
}

spec fn is_within(smaller: Containment, larger: Containment) -> Bool {
  every outer: Code {
    every inner: Code {
      if smaller.contains(outer, inner) { larger.contains(outer, inner) }
    }
  }
}

fn containment_in(listed: Map<Code, List<Code>>) -> Containment {
  claim if succeeds { is_closure_of(result, listed) }

  // It only fails if the pairs go round in a circle.
  claim if fails {
    every other: Containment { not has_pairs(other, listed) }
  }

  var containment = Containment()
  for outer, inners in listed {
    invariant every other: Containment {
      if has_pairs(other, listed) { is_within(containment, other) }
    }

    spec before = containment
    for at, inner in inners {
      invariant is_within(before, containment)
      invariant every i in 0..at { containment.contains(outer, inners[i]) }

      prove every other: Containment {
        if has_pairs(other, listed) { other.contains(outer, inner) }
      }

      if not containment.add(outer, inner) {
        prove every other: Containment { not has_pairs(other, listed) } by {
          other.is_strict_order()
        }

        fail Flaw.feed_contains_itself
      }

      prove every other: Containment {
        if has_pairs(other, listed) { is_within(containment, other) }
      } by {
        other.is_strict_order()
      }
    }
  }

  containment
}

// What a user who may see the feeds in `held` is charged for one of them, if anything.
pub spec fn Rulebook.charge_for(self, held: [Code], feed: Code) -> Product? {
  charge_under(@containment, @written.bundles, held, feed)
}

// Containment comes first. Then each bundle in turn takes its feeds, if they're all still charged
// as themselves.
spec fn charge_under(
  containment: Containment,
  bundles: [Bundle],
  held: [Code],
  feed: Code,
) -> Product? {
  claim (result is not none)
    == (held.has(feed) and not any outer in held { containment.contains(outer, feed) })

  last = bundles.last() else {
    is_covered = any outer in held { containment.contains(outer, feed) }
    return if held.has(feed) and not is_covered { :feed(feed) } else { none }
  }

  earlier = bundles[..bundles.size - 1]
  applies = every member in last.feeds {
    charge_under(containment, earlier, held, member) is some(:feed(_))
  }

  if applies and last.feeds.has(feed) {
    :bundle(last.code)
  } else {
    charge_under(containment, earlier, held, feed)
  }
}

pub spec fn Rulebook.is_charged(self, held: [Code], product: Product) -> Bool {
  any feed in held { @charge_for(held, feed) == some(product) }
}

// It makes no difference how often a user has a feed, or in what order their feeds are listed.
pub proof fn repeats_are_free(rules: Rulebook, same: Rulebook, held: [Code], again: [Code]) {
  require rules == same
  require every feed: Code { held.has(feed) == again.has(feed) }
  claim every product: Product {
    rules.is_charged(held, product) == same.is_charged(again, product)
  }

  charges_agree(rules.containment, same.containment, rules.written.bundles, held, again)
}

proof fn charges_agree(
  a: Containment,
  b: Containment,
  bundles: [Bundle],
  held: [Code],
  again: [Code],
) {
  require is_within(a, b) and is_within(b, a)
  require every feed: Code { held.has(feed) == again.has(feed) }
  claim every feed: Code {
    charge_under(a, bundles, held, feed) == charge_under(b, bundles, again, feed)
  }

  if bundles.size > 0 {
    charges_agree(a, b, bundles[..bundles.size - 1], held, again)
  }
}

// For a user who may see the feeds in `held`, returns each one that's charged for, and the one
// product that it's charged under.
pub fn Rulebook.charges(self, held: Set<Code>) -> Map<Code, Product> {
  claim every feed: Code {
    result.has(feed)
      == (held.has(feed) and not any outer in held { @containment.contains(outer, feed) })
  }

  claim every feed in held {
    result.has(feed) or any outer, _ in result { @containment.contains(outer, feed) }
  }

  claim uses_whole_bundles(result, @written.bundles)
  claim misses_no_bundle(result, @written.bundles)
  claim every feed: Code { result.get(feed) == @charge_for(held.keys(), feed) }

  feeds = @containment.outermost(held)
  bundles = @written.bundles
  var charges = Map<Code, Product>()
  for feed in feeds {
    invariant every other: Code {
      charges.get(other)
        == if feeds.has(other) and not _rest.has(other) { some(Product.feed(other)) } else { none }
    }

    charges[feed] = :feed(feed)
  }

  for at, bundle in bundles {
    invariant every feed: Code { charges.has(feed) == feeds.has(feed) }
    invariant uses_whole_bundles(charges, bundles) and misses_no_bundle(charges, bundles[..at])
    invariant every feed: Code {
      charges.get(feed) == charge_under(@containment, bundles[..at], held.keys(), feed)
    }

    if bundle.feeds.all(feed => charges.get(feed) is some(:feed(_))) {
      charge_as(edit charges, bundle)
    }
  }

  charges
}

fn charge_as(edit charges: Map<Code, Product>, bundle: Bundle) {
  claim every feed: Code {
    charges.get(feed)
      == if bundle.feeds.has(feed) {
        some(Product.bundle(bundle.code))
      } else {
        (old charges).get(feed)
      }
  }

  for feed in bundle.feeds { charges[feed] = :bundle(bundle.code) }
}

// Each feed is charged as itself, or as a bundle of its own that takes the place of all its feeds.
spec fn uses_whole_bundles(charges: Map<Code, Product>, bundles: [Bundle]) -> Bool {
  every feed, product in charges {
    product == :feed(feed)
      or any bundle in bundles { bundle.feeds.has(feed) and is_charged_whole(charges, bundle) }
  }
}

spec fn misses_no_bundle(charges: Map<Code, Product>, bundles: [Bundle]) -> Bool {
  every bundle in bundles {
    bundle.feeds.is_empty() or not is_charged_separately(charges, bundle)
  }
}

spec fn is_charged_whole(charges: Map<Code, Product>, bundle: Bundle) -> Bool {
  every feed in bundle.feeds { charges.get(feed) == some(:bundle(bundle.code)) }
}

spec fn is_charged_separately(charges: Map<Code, Product>, bundle: Bundle) -> Bool {
  every feed in bundle.feeds { charges.get(feed) is some(:feed(_)) }
}

// The products that such a user is counted for, once each.
pub fn Rulebook.products(self, held: Set<Code>) -> Set<Product> {
  claim every product: Product { result.has(product) == @charges(held).values().has(product) }
  claim every product: Product { result.has(product) == @is_charged(held.keys(), product) }

  Set.of(@charges(held).values())
}
