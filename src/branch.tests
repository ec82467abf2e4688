fn branch_of(prefix: Prefix, skipped: List<Prefix>) -> Branch {
  var holes = SortedMap.new<Prefix, ()>()
  for hole in skipped { _ = holes.put(hole, ()) }
  Branch { prefix, holes }
}

test "a gift becomes a branch of its own, and can be taken back" {
  var root = Branch.whole_search()
  given = root.split_off([1, 2]) else panic("the root has it")
  expect given.prefix == [1, 2] and given.skipped().is_empty()
  expect root.skipped() == [[1, 2]]
  expect root.rejoin(given) and root == Branch.whole_search()
  expect not root.rejoin(given)
}

test "a branch can't give itself, what's outside it or what it already gave" {
  var branch = branch_of([1], skipped: [[1, 2]])
  gifts: List<Prefix> = [[1], [], [2, 0], [1, 2], [1, 2, 0]]
  for gift in gifts { expect branch.split_off(gift) is none }
  expect branch == branch_of([1], skipped: [[1, 2]])
}

test "a gift leaves out the parts of it that were given earlier" {
  var root = branch_of([], skipped: [[1, 2], [3]])
  expect root.split_off([1]) == branch_of([1], skipped: [[1, 2]])
  expect root.skipped() == [[1], [3]]
}
