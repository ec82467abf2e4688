import random
import ./machine { GuestId }

test "each machine gets the deepest branch that it has attempts left for" (seed: u32) {
  machines: List<Machine> = [:home, :guest(GuestId(1)), :guest(GuestId(2))]
  var rng = random.new(seed), backlog = Backlog.new(), plain = List<Branch>()
  var root = Branch.whole_search()
  for step in 0..100 {
    var branch = root.split_off(List.filled(1 + rng.below(5), step)) else panic("the root has it")
    for _ in 0..rng.below(8) { branch = branch.after_death_on(machines[rng.below(3)]) }
    backlog.push(branch)
    plain.push(branch)

    for taker in machines.filter(_ => rng.below(3) == 0) {
      open = plain.filter(other => other.deaths_on(taker) < 2)
      taken = backlog.pop(taker, attempts: 2)
      expect taken?.prefix.size == open.map(other => other.prefix.size).max()
      if taken is some(chosen) { expect open.has(chosen) }
      plain.retain(other => taken != other)
    }
  }

  expect backlog.map(left => left.prefix).sorted() == plain.map(left => left.prefix).sorted()
}
