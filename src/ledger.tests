import big { Nat }

fn tilings(count: u64) -> Counts {
  Counts { by_name: Map.of_pairs([("tilings", Nat.from_u64(count))]) }
}

test "a dead worker's branch is searched again without what it handed over" {
  var ledger = Ledger.new()
  expect ledger.assign(1, :home, attempts: 1) == Branch.whole_search()
  expect ledger.hand_over(1, [4])
  expect ledger.assign(2, :home, attempts: 1)?.prefix == [4]
  ledger.recover(1)
  expect ledger.waiting.map(branch => branch.prefix) == [[]]
  expect not ledger.finish(1, tilings(99))
  expect ledger.finish(2, tilings(5)) and not ledger.is_final()
  expect ledger.assign(2, :home, attempts: 1)?.skipped() == [[4]]
  expect ledger.finish(2, tilings(7)) and ledger.is_final()
  expect ledger.totals() == tilings(12)
}

test "finished branches join up, whichever is last" {
  last = each(1..=3)
  var ledger = Ledger.new()
  expect ledger.assign(1, :home, attempts: 1) is not none and ledger.hand_over(1, [0])
  expect ledger.assign(2, :home, attempts: 1) is not none and ledger.hand_over(2, [0, 0])
  expect ledger.assign(3, :home, attempts: 1) is not none
  for worker in 1..=3 {
    if worker != last { expect ledger.finish(worker, tilings(1)) }
  }

  expect ledger.finish(last, tilings(1))
  expect ledger.finished.values()
    == [Finished { branch: Branch.whole_search(), counts: tilings(3) }]
}

test "the deepest branch goes first, unless its attempts are used up" {
  var ledger = Ledger.new()
  _ = ledger.assign(1, :home, attempts: 1)
  gifts: List<Prefix> = [[0], [1, 1, 1], [2, 2]]
  for gift in gifts { expect ledger.hand_over(1, gift) }
  expect ledger.assign(2, :home, attempts: 1)?.prefix == [1, 1, 1]
  ledger.recover(2, died_on: :home)
  expect ledger.assign(2, :home, attempts: 1)?.prefix == [2, 2]
  expect ledger.assign(3, :home, attempts: 1)?.prefix == [0]
  expect ledger.assign(4, :home, attempts: 1) is none
  for worker in 1..=3 { expect ledger.finish(worker, tilings(1)) }
  expect not ledger.is_final()
}
