// The tree of who owns what. Every change to it goes through this module.
import sorted { SortedMap }
import ./backlog { Backlog }
import ./branch { Branch, Prefix, leads_to }
import ./counts { Counts, Name }
import ./machine { Machine }

pub type WorkerId = Int

pub data Finished { branch: Branch, counts: Counts }
pub type FinishedByPrefix = SortedMap<Prefix, Finished>

pub type Ledger {
  pub readonly waiting: Backlog,
  pub readonly assigned: Map<WorkerId, Branch>,
  pub readonly finished: FinishedByPrefix,
}
  // The branches cover the search without overlap.
  claim every path: Prefix {
    @waiting.items().count(branch => branch.covers(path))
        + @assigned.values().count(branch => branch.covers(path))
        + times_counted(@finished, path)
      == 1
  }

  claim is_well_kept(@finished)

  // Nothing else adds to the counts. In particular, a death doesn't.
  claim every method except [finish] { identical(@finished, old @finished) }

spec fn is_well_kept(finished: FinishedByPrefix) -> Bool {
  finished.is_valid()
    and every entry in finished.entries() { entry.key == entry.value.branch.prefix }
}

pub spec fn times_counted(finished: FinishedByPrefix, path: Prefix) -> Int {
  finished.entries().count(entry => entry.value.branch.covers(path))
}

pub spec fn total_of(finished: FinishedByPrefix, name: Name) -> Int {
  finished.entries().sum(entry => entry.value.counts.of(name))
}

// In the claims about exact totals, `solutions` stands for the paths that a single unbroken search
// would count under `name`. It may be any list at all.
pub data Solution { path: Prefix }

pub spec fn Finished.is_true(self, name: Name, solutions: [Solution]) -> Bool {
  @counts.of(name) == solutions.count(solution => @branch.covers(solution.path))
}

// The total so far is the number of solutions in finished branches.
pub spec fn is_exact(finished: FinishedByPrefix, name: Name, solutions: [Solution]) -> Bool {
  total_of(finished, name) == solutions.sum(solution => times_counted(finished, solution.path))
}

// If the total was exact and the report is true of its branch, the total is still exact.
pub spec fn stays_exact(
  before: FinishedByPrefix,
  after: FinishedByPrefix,
  report: Finished,
) -> Bool {
  every name: Name {
    every solutions: List<Solution> {
      if is_exact(before, name, solutions) and report.is_true(name, solutions) {
        is_exact(after, name, solutions)
      }
    }
  }
}

pub spec fn others_keep_theirs(
  before: Map<WorkerId, Branch>,
  after: Map<WorkerId, Branch>,
  worker: WorkerId,
) -> Bool {
  every other: WorkerId {
    other == worker or identical(after.get(other), before.get(other))
  }
}

pub fn Ledger.new() -> Ledger {
  claim result.finished.is_empty() and result.assigned.is_empty()
  claim every name: Name {
    every solutions: List<Solution> { is_exact(result.finished, name, solutions) }
  }

  var waiting = Backlog.new()
  waiting.push(Branch.whole_search())
  Ledger { waiting, assigned: Map(), finished: SortedMap.new() }
}

// Gives an idle worker the deepest waiting branch that has attempts left on its machine, if any.
pub fn Ledger.assign(edit self, worker: WorkerId, machine: Machine, attempts: Int) -> Branch? {
  require not @assigned.has(worker)
  claim (result is not none) == (old @waiting).has_work_for(machine, attempts)
  claim @assigned.get(worker) == result
  claim if result is some(taken) {
    taken.deaths_on(machine) < attempts
      and is_permutation(@waiting.items() + [taken], (old @waiting).items())
  } else {
    identical(self, old self)
  }

  claim others_keep_theirs(old @assigned, @assigned, worker)

  branch = try @waiting.pop(machine, attempts)
  @assigned[worker] = branch
  branch
}

// Moves the subtree at `gift` from a worker's branch to the waiting ones. Returns false if it isn't
// that worker's to give.
pub fn Ledger.hand_over(edit self, worker: WorkerId, gift: Prefix) -> Bool {
  claim result
    == ((old @assigned).get(worker) is some(held) and held.covers(gift) and gift != held.prefix)
  claim others_keep_theirs(old @assigned, @assigned, worker)
  claim result or identical(self, old self)

  // The worker keeps just the rest, so the gift isn't searched again if it dies.
  claim if result {
    @assigned.has(worker) and every path: Prefix {
      @assigned[worker].covers(path)
        == ((old @assigned)[worker].covers(path) and not gift.is_prefix_of(path))
    }
  }

  // The gift waits with all its attempts.
  claim every queued in @waiting.items() {
    queued.deaths.is_empty() or any earlier in (old @waiting).items() { identical(earlier, queued) }
  }

  edit branch = @assigned.get(worker) else return false
  given = branch.split_off(gift) else return false
  @waiting.push(given)
  true
}

// Puts what a worker still owned back among the waiting branches. That only uses an attempt if
// `died_on` is given.
pub fn Ledger.recover(edit self, worker: WorkerId, died_on: Machine? = none) {
  claim not @assigned.has(worker)
  claim others_keep_theirs(old @assigned, @assigned, worker)
  claim if (old @assigned).get(worker) is some(held) {
    is_permutation(
      @waiting.items(),
      (old @waiting).items()
        + [if died_on is some(machine) { held.after_death_on(machine) } else { held }],
    )
  } else {
    identical(self, old self)
  }

  branch = @assigned.swap_remove(worker) else return
  @waiting.push(if died_on is some(machine) { branch.after_death_on(machine) } else { branch })
}

// Records the counts of a worker's branch. Returns false if it has none.
pub fn Ledger.finish(edit self, worker: WorkerId, counts: Counts) -> Bool {
  claim result == (old @assigned).has(worker)
  claim result or identical(self, old self)
  claim not @assigned.has(worker)
  claim identical(@waiting, old @waiting)
  claim others_keep_theirs(old @assigned, @assigned, worker)
  claim if (old @assigned).get(worker) is some(held) {
    every path: Prefix {
      times_counted(@finished, path) == times_counted(old @finished, path) + Int(held.covers(path))
    }
  }

  claim if result {
    every name: Name {
      total_of(@finished, name) == total_of(old @finished, name) + counts.of(name)
    }
  }

  claim if (old @assigned).get(worker) is some(held) {
    stays_exact(old @finished, @finished, Finished { branch: held, counts })
  }

  branch = @assigned.swap_remove(worker) else return false
  add_finished(edit @finished, Finished { branch, counts })
  true
}

// Adds a finished branch, and joins it to its finished parent and children, so that the tree grows
// with the work that's left and not with the work that's done.
fn add_finished(edit finished: FinishedByPrefix, added: Finished) {
  proved require is_well_kept(finished) and not finished.has(added.branch.prefix)
  claim is_well_kept(finished)
  claim every path: Prefix {
    times_counted(finished, path)
      == times_counted(old finished, path) + Int(added.branch.covers(path))
  }

  claim every name: Name {
    total_of(finished, name) == total_of(old finished, name) + added.counts.of(name)
  }

  prefix = added.branch.prefix
  var joined = added
  for hole in added.branch.skipped() {
    invariant is_well_kept(finished) and not finished.has(prefix) and joined.branch.prefix == prefix
    invariant every path: Prefix {
      times_counted(finished, path) + Int(joined.branch.covers(path))
        == times_counted(old finished, path) + Int(added.branch.covers(path))
    }

    invariant every name: Name {
      total_of(finished, name) + joined.counts.of(name)
        == total_of(old finished, name) + added.counts.of(name)
    }

    if finished.get(hole) is some(child) and joined.absorb(child) { _ = finished.remove(hole) }
  }

  if nearest_above(finished, prefix) is some(above)
      and edit finished.get(above) is some(parent)
      and parent.absorb(joined) {
    return
  }

  _ = finished.put(prefix, joined)
}

// Returns the longest prefix in `finished` that leads to `path`. If the branch that `path` was cut
// out of is finished, it's that one's.
fn nearest_above(finished: FinishedByPrefix, path: Prefix) -> Prefix? {
  var depth = path.size
  loop {
    earlier = (try finished.iter().at_most(copy path[..depth]).descending().first()).key
    if leads_to(earlier, path) { return earlier }

    // Whatever leads to `path` comes before `earlier`, so it leads to that too.
    depth = 0
    while earlier[depth] == path[depth] { depth += 1 }
  }
}

fn Finished.absorb(edit self, child: Finished) -> Bool {
  claim result or identical(self, old self)
  claim @branch.prefix == old @branch.prefix
  claim if result {
    every path: Prefix {
      Int(@branch.covers(path)) == Int((old @branch).covers(path)) + Int(child.branch.covers(path))
    }
  }

  claim if result {
    every name: Name {
      @counts.of(name) == (old @counts).of(name) + child.counts.of(name)
    }
  }

  if not @branch.rejoin(child.branch) { return false }
  @counts.add(child.counts)
  true
}

pub fn Ledger.is_final(self) -> Bool {
  claim result == (@waiting.is_empty() and @assigned.is_empty())
  claim if result {
    every path: Prefix { times_counted(@finished, path) == 1 }
  }

  @waiting.is_empty() and @assigned.is_empty()
}

pub fn Ledger.totals(self) -> Counts {
  claim every name: Name { result.of(name) == total_of(@finished, name) }

  // An exact total that's final is the number of all the solutions.
  claim every name: Name {
    every solutions: List<Solution> {
      if @is_final() and is_exact(@finished, name, solutions) { result.of(name) == solutions.size }
    }
  }

  var totals = Counts {}
  for part in @finished.values() { totals.add(part.counts) }

  totals
}
