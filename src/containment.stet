// Which detailed feeds contain which simpler ones.
import server/store
import ./names { Code }

// For each feed, all the feeds that it contains, directly or through others.
pub type Containment { inside: Map<Code, Set<Code>> = Map() }
  claim every outer, inners in @inside {
    not inners.has(outer) and every middle in inners {
      if @inside.get(middle) is some(deeper) {
        every inner in deeper { inners.has(inner) }
      }
    }
  }

pub Containment is store.Row

pub fn Containment.new() -> Containment { Containment {} }

pub fn Containment.contains(self, outer: Code, inner: Code) -> Bool {
  @inside.get(outer) is some(inners) and inners.has(inner)
}

pub proof fn Containment.is_strict_order(self) {
  claim every a: Code { not @contains(a, a) }
  claim every a: Code {
    every b: Code {
      every c: Code {
        if @contains(a, b) and @contains(b, c) { @contains(a, c) }
      }
    }
  }
}

// Records that `outer` contains `inner`. Returns false if a feed would then contain itself.
pub fn Containment.add(edit self, outer: Code, inner: Code) -> Bool {
  claim result == (outer != inner and not (old self).contains(inner, outer))
  claim every a: Code {
    every b: Code {
      @contains(a, b)
        == ((old self).contains(a, b)
          or (result
            and (a == outer or (old self).contains(a, outer))
            and (b == inner or (old self).contains(inner, b))))
    }
  }

  if outer == inner or @contains(inner, outer) { return false }
  if @contains(outer, inner) { return true }
  var gained = copy @inside.get(inner) else Set<Code>()
  gained.add(inner)
  widen(edit @inside, outer, gained)
  true
}

spec fn lists(inside: Map<Code, Set<Code>>, outer: Code, inner: Code) -> Bool {
  inside.get(outer) is some(inners) and inners.has(inner)
}

// Adds `gained` to `outer` and to each feed that contains it.
fn widen(edit inside: Map<Code, Set<Code>>, outer: Code, gained: Set<Code>) {
  claim every a: Code {
    every b: Code {
      lists(inside, a, b)
        == (lists(old inside, a, b)
          or (gained.has(b) and (a == outer or lists(old inside, a, outer))))
    }
  }

  _ = inside.get_or_insert(outer, Set())
  for feed, edit inners in inside {
    invariant inside.has(outer)
    invariant every a: Code {
      every b: Code {
        lists(inside, a, b)
          == (lists(old inside, a, b)
            or (not _rest.has(a) and gained.has(b) and (a == outer or lists(old inside, a, outer))))
      }
    }

    if feed == outer or inners.has(outer) { inners.add_all(gained) }
  }
}

// The feeds in `held` that no other one in it contains. These are the ones to charge for.
pub fn Containment.outermost(self, held: Set<Code>) -> Set<Code> {
  claim every feed: Code {
    result.has(feed) == (held.has(feed) and not any outer in held { @contains(outer, feed) })
  }

  // Nothing that's held goes free.
  claim every feed in held {
    result.has(feed) or any outer in result { @contains(outer, feed) }
  }

  var outermost = copy held
  for feed in held {
    if @inside.get(feed) is some(inners) { outermost.remove_all(inners) }
  }

  prove every feed in held { outermost.has(@climb(held.keys(), feed)) }
  outermost
}

// Starts at `feed`, and moves to each of `feeds` that contains the one that it has reached.
spec fn Containment.climb(self, feeds: [Code], feed: Code) -> Code {
  claim result == feed or (feeds.has(result) and @contains(result, feed))
  claim every outer in feeds { not @contains(outer, result) }

  last = feeds.last() else return feed
  reached = @climb(feeds[..feeds.size - 1], feed)
  if @contains(last, reached) { last } else { reached }
}
