test "counts add up by name, past 64 bits" {
  largest = Nat.from_u64(u64.max_value())
  var total = Counts { by_name: Map.of_pairs([("b", largest)]) }
  total.add(Counts { by_name: Map.of_pairs([("a", Nat.zero()), ("b", largest)]) })
  expect total.words() == ["a=0", "b=36893488147419103230"]
}
