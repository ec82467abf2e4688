// A branch is the unit of work: a part of the search tree that one child can search alone.

// The choices that lead from the root of the search to one of its nodes.
pub type Prefix = List<Int>

// The node at `prefix` and all that's below it, apart from the subtrees at `skipped`. Those were
// handed over, and are the branch's children in the tree of branches.
pub type Branch { pub readonly prefix: Prefix, pub readonly skipped: List<Prefix> }
  claim every hole in @skipped { @prefix.is_prefix_of(hole) }
  claim every outer in @skipped {
    every inner in @skipped { outer == inner or not outer.is_prefix_of(inner) }
  }

pub spec fn Branch.covers(self, path: [Int]) -> Bool {
  @prefix.is_prefix_of(path) and every hole in @skipped { not hole.is_prefix_of(path) }
}

// Whether `path` is `prefix` or is below it.
pub fn leads_to(prefix: [Int], path: [Int]) -> Bool {
  claim result == prefix.is_prefix_of(path)

  if prefix.size > path.size { return false }

  // The prefixes of a deep search begin alike, so a difference is found sooner from the end.
  for at in reverse 0..prefix.size {
    if prefix[at] != path[at] { return false }
  }

  true
}

pub fn Branch.whole_search() -> Branch {
  claim every path: Prefix { result.covers(path) }

  Branch { prefix: [], skipped: [] }
}

// Cuts the subtree at `gift` out of this branch, and returns it as a branch of its own. Returns
// none if that isn't this branch's to give.
pub fn Branch.split_off(edit self, gift: Prefix) -> Branch? {
  claim (result is not none) == old (@covers(gift) and gift != @prefix)
  claim if result is none { self == old self }
  claim @prefix == old @prefix
  claim if result is some(given) {
    every path: Prefix {
      given.covers(path) == ((old self).covers(path) and gift.is_prefix_of(path))
        and @covers(path) == ((old self).covers(path) and not gift.is_prefix_of(path))
    }
  }

  if gift == @prefix or not leads_to(@prefix, gift) { return none }
  if @skipped.any(hole => leads_to(hole, gift)) { return none }

  // An earlier owner may have handed over a part of the gift, which has to stay skipped.
  inside = @skipped.filter(hole => leads_to(gift, hole))
  @skipped.retain(hole => not leads_to(gift, hole))
  @skipped.push(gift)
  Branch { prefix: gift, skipped: inside }
}

// Takes back a branch that was cut out of this one. Returns false if `other` isn't one.
pub fn Branch.rejoin(edit self, other: Branch) -> Bool {
  claim result == (old @skipped).has(other.prefix)
  claim result or self == old self
  claim if result {
    every path: Prefix {
      Int(@covers(path)) == Int((old self).covers(path)) + Int(other.covers(path))
    }
  }

  if not @skipped.has(other.prefix) { return false }
  @skipped.retain(hole => hole != other.prefix)
  @skipped.extend(other.skipped)
  true
}
