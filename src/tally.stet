// Counts of users, as they appear in a declaration or an adjustment.
import json { Json }
import server/store
import ./rulebook { Product }

pub type Kind = person | terminal | program
pub Kind is Json

// What one line of a tally counts.
pub data Heading { product: Product, kind: Kind }

pub data Line { product: Product, kind: Kind, count: Int }
pub Line is Json

// In an adjustment, a count can be negative.
pub type Tally { counts: Map<Heading, Int> = Map() }
  claim every _, count in @counts { count != 0 }

pub Tally is store.Row
pub Tally is Equal

pub fn Tally.new() -> Tally { Tally {} }

pub fn Tally.of(self, heading: Heading) -> Int { @counts.get(heading) else 0 }

pub fn Tally.is_zero(self) -> Bool {
  claim if result {
    every heading: Heading { @of(heading) == 0 }
  }

  @counts.is_empty()
}

fn Tally.add(edit self, heading: Heading, amount: Int) {
  claim every other: Heading {
    @of(other) == (old self).of(other) + if other == heading { amount } else { 0 }
  }

  count = @of(heading) + amount
  if count == 0 { _ = @counts.swap_remove(heading) } else { @counts[heading] = count }
}

// Counts one more user for each of these products.
pub fn Tally.count_one(edit self, kind: Kind, products: Set<Product>) {
  claim every heading: Heading {
    @of(heading)
      == (old self).of(heading)
        + if heading.kind == kind and products.has(heading.product) { 1 } else { 0 }
  }

  for product in products {
    invariant every heading: Heading {
      @of(heading)
        == (old self).of(heading)
          + if heading.kind == kind
              and products.has(heading.product)
              and not _rest.has(heading.product) {
                1
              } else {
                0
              }
    }

    @add(Heading { product, kind }, 1)
  }
}

pub fn Tally.add_all(edit self, other: Tally) {
  claim every heading: Heading { @of(heading) == (old self).of(heading) + other.of(heading) }

  for heading, count in other.counts { @add(heading, count) }
}

// What has to be added to this tally to reach `corrected`.
pub fn Tally.adjustment_to(self, corrected: Tally) -> Tally {
  claim every heading: Heading { @of(heading) + result.of(heading) == corrected.of(heading) }

  var adjustment = corrected
  for heading, count in @counts { adjustment.add(heading, -count) }
  adjustment
}

pub fn Tally.total(self) -> Int { @counts.values().sum() }

pub fn Tally.line_count(self) -> Size { @counts.size }

// In order of product and then of kind, without any whose count is 0.
pub fn Tally.lines(self) -> List<Line> {
  claim @is_listed_in(result)
  claim result.sum(line => line.count) == @total()

  var lines =
    @counts.map((heading, count) => Line { product: heading.product, kind: heading.kind, count })
  lines.sort_by(line => (line.product.sort_key(), Int(line.kind)))
  lines
}

// Each heading that has a count is on one line, with that count, and there are no other lines.
spec fn Tally.is_listed_in(self, lines: [Line]) -> Bool {
  lines.all_distinct(line => line.heading())
    and (every line in lines { line.count == @of(line.heading()) and line.count != 0 })
    and every heading: Heading {
      @of(heading) == 0 or any line in lines { line.heading() == heading }
    }
}

spec fn Line.heading(self) -> Heading { Heading { product: @product, kind: @kind } }

// A tally as the API shows it.
pub type Summary { pub readonly total: Int, pub readonly lines: List<Line> }
  claim @total == @lines.sum(line => line.count)
  // allow(slow-guard): the server only writes a Summary, and never reads one.
  claim every j, line in @lines {
    line.count != 0 and every i in 0..j { @lines[i].heading() != line.heading() }
  }

pub Summary is Json

// The count that a reader finds under this heading.
pub spec fn Summary.of(self, heading: Heading) -> Int {
  at = @lines.find_where(line => line.heading() == heading) else return 0
  @lines[at].count
}

pub fn Tally.summary(self) -> Summary {
  claim every heading: Heading { result.of(heading) == @of(heading) }

  Summary { total: @total(), lines: @lines() }
}
