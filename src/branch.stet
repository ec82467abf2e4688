// A branch is the unit of work: a part of the search tree that one child can search alone.
import sorted { SortedMap }
import ./machine { Deaths, Machine }

// The choices that lead from the root of the search to one of its nodes.
pub type Prefix = List<Int>

// The node at `prefix` and all that's below it, apart from the subtrees at its holes. Those were
// handed over, and are the branch's children in the tree of branches. They're kept in order, where
// a prefix comes just before all that's below it.
pub type Branch {
  pub readonly prefix: Prefix,
  holes: SortedMap<Prefix, ()>,
  pub readonly deaths: Deaths = Map(),
}
  claim @holes.is_valid()
  claim every hole: Prefix {
    if @skips(hole) { @prefix.is_prefix_of(hole) and hole != @prefix }
  }
  claim every outer: Prefix {
    every inner: Prefix {
      if @skips(outer) and @skips(inner) { outer == inner or not outer.is_prefix_of(inner) }
    }
  }

pub spec fn Branch.skips(self, hole: Prefix) -> Bool { @holes.has(hole) }

pub spec fn Branch.covers(self, path: [Int]) -> Bool {
  @prefix.is_prefix_of(path)
    and every hole: Prefix { not (@skips(hole) and hole.is_prefix_of(path)) }
}

pub fn Branch.skipped(self) -> List<Prefix> {
  claim every hole: Prefix { result.has(hole) == @skips(hole) }

  @holes.keys()
}

pub fn Branch.deaths_on(self, machine: Machine) -> Int { @deaths.get(machine) else 0 }

pub fn Branch.after_death_on(self, machine: Machine) -> Branch {
  claim result.prefix == @prefix and identical(result.holes, @holes)

  // It uses one attempt on that machine, and none on any other.
  claim result.deaths_on(machine) == min(@deaths_on(machine) + 1, Int.max_value())
  claim every other: Machine {
    other == machine or result.deaths_on(other) == @deaths_on(other)
  }

  var branch = self
  branch.deaths.increment(machine)
  branch
}

// Whether `path` is `prefix` or is below it.
pub fn leads_to(prefix: [Int], path: [Int]) -> Bool {
  claim result == prefix.is_prefix_of(path)

  if prefix.size > path.size { return false }

  // The prefixes of a deep search begin alike, so a difference is found sooner from the end.
  for at in reverse 0..prefix.size {
    if prefix[at] != path[at] { return false }
  }

  true
}

pub fn Branch.whole_search() -> Branch {
  claim every path: Prefix { result.covers(path) }
  claim result.deaths.is_empty()

  Branch { prefix: [], holes: SortedMap.new() }
}

// No hole is inside another, so only the last one up to `path` can lead to it.
fn Branch.has_hole_at(self, path: Prefix) -> Bool {
  claim result == any hole: Prefix { @skips(hole) and hole.is_prefix_of(path) }

  @holes.iter().at_most(path).descending().first() is some(hole) and leads_to(hole.key, path)
}

fn first_hole_below(holes: SortedMap<Prefix, ()>, prefix: Prefix) -> Prefix? {
  proved require holes.is_valid()
  claim if result is some(hole) {
    holes.has(hole) and prefix.is_prefix_of(hole)
  } else {
    every hole: Prefix { not (holes.has(hole) and prefix.is_prefix_of(hole)) }
  }

  hole = try holes.iter().at_least(prefix).first()
  if leads_to(prefix, hole.key) { hole.key } else { none }
}

// Cuts the subtree at `gift` out of this branch, and returns it as a branch of its own. Returns
// none if that isn't this branch's to give.
pub fn Branch.split_off(edit self, gift: Prefix) -> Branch? {
  claim (result is not none) == old (@covers(gift) and gift != @prefix)
  claim if result is none { identical(self, old self) }
  claim @prefix == old @prefix
  claim if result is some(given) {
    every path: Prefix {
      given.covers(path) == ((old self).covers(path) and gift.is_prefix_of(path))
        and @covers(path) == ((old self).covers(path) and not gift.is_prefix_of(path))
    }
  }

  // The gift has all its attempts, and the giver's are as they were.
  claim identical(@deaths, old @deaths) and if result is some(given) { given.deaths.is_empty() }

  if gift == @prefix or not leads_to(@prefix, gift) or @has_hole_at(gift) { return none }

  // An earlier owner may have handed over a part of the gift, which has to stay skipped.
  var inside = SortedMap.new<Prefix, ()>()
  while first_hole_below(@holes, gift) is some(hole) {
    invariant @holes.is_valid() and inside.is_valid()
    invariant every other: Prefix {
      (old @holes).has(other) == (@holes.has(other) or inside.has(other))
        and if inside.has(other) { gift.is_prefix_of(other) }
    }

    _ = @holes.remove(hole)
    _ = inside.put(hole, ())
  }

  _ = @holes.put(gift, ())
  Branch { prefix: gift, holes: inside }
}

// Takes back a branch that was cut out of this one. Returns false if `other` isn't one.
pub fn Branch.rejoin(edit self, other: Branch) -> Bool {
  claim result == (old self).skips(other.prefix)
  claim result or identical(self, old self)
  claim @prefix == old @prefix
  claim if result {
    every path: Prefix {
      Int(@covers(path)) == Int((old self).covers(path)) + Int(other.covers(path))
    }
  }

  if not @holes.has(other.prefix) { return false }
  _ = @holes.remove(other.prefix)
  holes = other.skipped()
  for at, hole in holes {
    invariant @holes.is_valid()
    invariant every kept: Prefix {
      @holes.has(kept)
        == (((old @holes).has(kept) and kept != other.prefix) or holes[..at].has(kept))
    }

    _ = @holes.put(hole, ())
  }

  true
}
