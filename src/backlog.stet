// The waiting branches, and which of them a machine gets next.
import ./branch { Branch }
import ./machine { Deaths, Machine }

// Branches with the same deaths are kept together, so that a machine passes over them in one step.
data Pile { deaths: Deaths, branches: Heap<Branch> }

pub type Backlog { piles: List<Pile> }
  claim every pile in @piles { pile.is_alike() and not pile.branches.is_empty() }

spec fn Pile.is_alike(self) -> Bool {
  every branch in @branches.items() { branch.deaths == @deaths }
}

spec fn items_of(piles: [Pile]) -> [Branch] { piles.flat_map(pile => pile.branches.items()) }

pub spec fn Backlog.items(self) -> [Branch] {
  opaque

  items_of(@piles)
}

// Taking the deepest first keeps the waiting branches few, as it does in any depth-first search.
fn is_deeper(a: Branch, b: Branch) -> Bool { a.prefix.size > b.prefix.size }

fn Pile.is_open_to(self, machine: Machine, attempts: Int) -> Bool {
  (@deaths.get(machine) else 0) < attempts
}

fn Pile.depth(self) -> Int {
  (@branches.peek() else panic("no pile is empty")).prefix.size
}

pub fn Backlog.new() -> Backlog {
  claim result.items().is_empty()

  Backlog { piles: [] }
}

pub fn Backlog.is_empty(self) -> Bool {
  claim result == @items().is_empty()

  @piles.is_empty()
}

pub fn Backlog.map<T>(self, f: fn(Branch) -> T) -> List<T> {
  claim identical(result, @items().map(f))

  @piles.flat_map(pile => pile.branches.unordered().map(f))
}

pub fn Backlog.has_work_for(self, machine: Machine, attempts: Int) -> Bool {
  claim result == any branch in @items() { branch.deaths_on(machine) < attempts }

  @piles.any(pile => pile.is_open_to(machine, attempts))
}

pub fn Backlog.push(edit self, take branch: Branch) {
  claim is_permutation(@items(), (old self).items() + [branch])

  var pile = if @piles.find_where(other => other.deaths == branch.deaths) is some(at) {
    @remove_pile(at)
  } else {
    Pile { deaths: branch.deaths, branches: Heap() }
  }

  pile.branches.push(branch, is_deeper)
  @add_pile(pile)
}

// Takes out the deepest branch that has attempts left on a machine.
pub fn Backlog.pop(edit self, machine: Machine, attempts: Int) -> Branch? {
  claim (result is not none) == (old self).has_work_for(machine, attempts)
  claim if result is some(taken) {
    taken.deaths_on(machine) < attempts and is_permutation(@items() + [taken], (old self).items())
  } else {
    identical(self, old self)
  }

  at = try @piles.find_max_by(pile => (pile.is_open_to(machine, attempts), pile.depth()))
  if not @piles[at].is_open_to(machine, attempts) { return none }
  var deepest = @remove_pile(at)
  prove deepest.is_alike()
  branch = deepest.branches.pop(is_deeper)
  prove if branch is some(taken) { taken.deaths_on(machine) < attempts }
  @add_pile(deepest)
  branch
}

fn Backlog.remove_pile(edit self, at: Int) -> Pile {
  require 0 <= at < @piles.size
  claim identical(result, (old @piles)[at])
  claim is_permutation(@items() + result.branches.items(), (old self).items())

  @piles.remove(at)
}

fn Backlog.add_pile(edit self, take pile: Pile) {
  proved require pile.is_alike()
  claim identical(@items(), (old self).items() + pile.branches.items())

  if not pile.branches.is_empty() { @piles.push(pile) }
}
