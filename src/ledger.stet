// The tree of who owns what. Every change to it goes through this module.
import ./branch { Branch, Prefix }
import ./counts { Counts, Name }

pub type WorkerId = Int

pub data Finished { branch: Branch, counts: Counts }

pub type Ledger {
  pub readonly waiting: Heap<Branch>,
  // These wait too, but for the next run.
  pub readonly set_aside: List<Branch>,
  pub readonly assigned: Map<WorkerId, Branch>,
  pub readonly finished: List<Finished>,
}
  // The branches cover the search without overlap.
  claim every path: Prefix {
    @waiting.items().count(branch => branch.covers(path))
        + @set_aside.count(branch => branch.covers(path))
        + @assigned.values().count(branch => branch.covers(path))
        + @finished.count(part => part.branch.covers(path))
      == 1
  }

  // Nothing else adds to the counts. In particular, a death doesn't.
  claim every method except [finish] { identical(@finished, old @finished) }

// Taking the deepest first keeps the waiting branches few, as it does in any depth-first search.
fn is_deeper(a: Branch, b: Branch) -> Bool { a.prefix.size > b.prefix.size }

pub spec fn times_counted(finished: [Finished], path: Prefix) -> Int {
  finished.count(part => part.branch.covers(path))
}

pub spec fn total_of(finished: [Finished], name: Name) -> Int {
  finished.sum(part => part.counts.of(name))
}

// In the claims about exact totals, `solutions` stands for the paths that a single unbroken search
// would count under `name`. It may be any list at all.
pub data Solution { path: Prefix }

pub spec fn Finished.is_true(self, name: Name, solutions: [Solution]) -> Bool {
  @counts.of(name) == solutions.count(solution => @branch.covers(solution.path))
}

// The total so far is the number of solutions in finished branches.
pub spec fn is_exact(finished: [Finished], name: Name, solutions: [Solution]) -> Bool {
  total_of(finished, name) == solutions.sum(solution => times_counted(finished, solution.path))
}

// If the total was exact and the report is true of its branch, the total is still exact.
pub spec fn stays_exact(before: [Finished], after: [Finished], report: Finished) -> Bool {
  every name: Name {
    every solutions: List<Solution> {
      if is_exact(before, name, solutions) and report.is_true(name, solutions) {
        is_exact(after, name, solutions)
      }
    }
  }
}

pub spec fn others_keep_theirs(
  before: Map<WorkerId, Branch>,
  after: Map<WorkerId, Branch>,
  worker: WorkerId,
) -> Bool {
  every other: WorkerId { other == worker or after.get(other) == before.get(other) }
}

pub fn Ledger.new() -> Ledger {
  claim result.finished.is_empty() and result.assigned.is_empty()
  claim every name: Name {
    every solutions: List<Solution> { is_exact(result.finished, name, solutions) }
  }

  waiting = Heap.of([Branch.whole_search()], is_deeper)
  Ledger { waiting, set_aside: [], assigned: Map(), finished: [] }
}

// Gives an idle worker the deepest waiting branch, if there is one.
pub fn Ledger.assign(edit self, worker: WorkerId) -> Branch? {
  require not @assigned.has(worker)
  claim (result is none) == (old @waiting).is_empty()
  claim @assigned.get(worker) == result
  claim if result is some(taken) {
    is_permutation(@waiting.items() + [taken], (old @waiting).items())
  }

  claim others_keep_theirs(old @assigned, @assigned, worker)

  branch = try @waiting.pop(is_deeper)
  @assigned[worker] = branch
  branch
}

// Moves the subtree at `gift` from a worker's branch to the waiting ones. Returns false if it isn't
// that worker's to give.
pub fn Ledger.hand_over(edit self, worker: WorkerId, gift: Prefix) -> Bool {
  claim result
    == ((old @assigned).get(worker) is some(held) and held.covers(gift) and gift != held.prefix)
  claim others_keep_theirs(old @assigned, @assigned, worker)
  claim result or identical(self, old self)

  // The worker keeps just the rest, so the gift isn't searched again if it dies.
  claim if result {
    @assigned.has(worker) and every path: Prefix {
      @assigned[worker].covers(path)
        == ((old @assigned)[worker].covers(path) and not gift.is_prefix_of(path))
    }
  }

  edit branch = @assigned.get(worker) else return false
  given = branch.split_off(gift) else return false
  @waiting.push(given, is_deeper)
  true
}

// Puts what a dead worker still owned back among the waiting branches, or sets it aside.
pub fn Ledger.recover(edit self, worker: WorkerId, may_retry: Bool = true) {
  claim not @assigned.has(worker)
  claim others_keep_theirs(old @assigned, @assigned, worker)
  claim if (old @assigned).get(worker) is some(held) {
    if may_retry {
      is_permutation(@waiting.items(), (old @waiting).items() + [held])
        and identical(@set_aside, old @set_aside)
    } else {
      identical(@waiting, old @waiting) and identical(@set_aside, old @set_aside + [held])
    }
  } else {
    identical(self, old self)
  }

  branch = @assigned.swap_remove(worker) else return
  if may_retry { @waiting.push(branch, is_deeper) } else { @set_aside.push(branch) }
}

// Records the counts of a worker's branch. Returns false if it has none.
pub fn Ledger.finish(edit self, worker: WorkerId, counts: Counts) -> Bool {
  claim result == (old @assigned).has(worker)
  claim result or identical(self, old self)
  claim not @assigned.has(worker)
  claim identical(@waiting, old @waiting) and identical(@set_aside, old @set_aside)
  claim others_keep_theirs(old @assigned, @assigned, worker)
  claim if (old @assigned).get(worker) is some(held) {
    every path: Prefix {
      times_counted(@finished, path) == times_counted(old @finished, path) + Int(held.covers(path))
    }
  }

  claim if result {
    every name: Name {
      total_of(@finished, name) == total_of(old @finished, name) + counts.of(name)
    }
  }

  claim if (old @assigned).get(worker) is some(held) {
    stays_exact(old @finished, @finished, Finished { branch: held, counts })
  }

  branch = @assigned.swap_remove(worker) else return false
  add_finished(edit @finished, Finished { branch, counts })
  true
}

// Adds a finished branch, and joins it to its finished parent and children, so that the tree grows
// with the work that's left and not with the work that's done.
fn add_finished(edit finished: List<Finished>, added: Finished) {
  claim every path: Prefix {
    times_counted(finished, path)
      == times_counted(old finished, path) + Int(added.branch.covers(path))
  }

  claim every name: Name {
    total_of(finished, name) == total_of(old finished, name) + added.counts.of(name)
  }

  var joined = added, at = 0
  while at < finished.size {
    invariant every path: Prefix {
      times_counted(finished, path) + Int(joined.branch.covers(path))
        == times_counted(old finished, path) + Int(added.branch.covers(path))
    }

    invariant every name: Name {
      total_of(finished, name) + joined.counts.of(name)
        == total_of(old finished, name) + added.counts.of(name)
    }

    if joined.absorb(finished[at]) {
      _ = finished.swap_remove(at)
    } else if finished[at].absorb(joined) {
      joined = finished.swap_remove(at)
    } else {
      at += 1
    }
  }

  finished.push(joined)
}

fn Finished.absorb(edit self, child: Finished) -> Bool {
  claim result or identical(self, old self)
  claim if result {
    every path: Prefix {
      Int(@branch.covers(path)) == Int((old @branch).covers(path)) + Int(child.branch.covers(path))
    }
  }

  claim if result {
    every name: Name {
      @counts.of(name) == (old @counts).of(name) + child.counts.of(name)
    }
  }

  if not @branch.rejoin(child.branch) { return false }
  @counts.add(child.counts)
  true
}

pub fn Ledger.is_final(self) -> Bool {
  claim result == (@waiting.is_empty() and @set_aside.is_empty() and @assigned.is_empty())
  claim if result {
    every path: Prefix { times_counted(@finished, path) == 1 }
  }

  @waiting.is_empty() and @set_aside.is_empty() and @assigned.is_empty()
}

pub fn Ledger.totals(self) -> Counts {
  claim every name: Name { result.of(name) == total_of(@finished, name) }

  // An exact total that's final is the number of all the solutions.
  claim every name: Name {
    every solutions: List<Solution> {
      if @is_final() and is_exact(@finished, name, solutions) { result.of(name) == solutions.size }
    }
  }

  var totals = Counts {}
  for part in @finished { totals.add(part.counts) }

  totals
}
