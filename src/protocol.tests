expect Order.search([], []).line() == "search /"
expect Order.search([0, 12], [[0, 12, 3]]).line() == "search /0/12 skip /0/12/3"
expect Report.parse("give") == :give([])
expect Report.parse("  give /1/-2\t/3 ") == :give([[1, -2], [3]])
expect Report.parse("ready queens-8") == :ready("queens-8")
expect Report.parse("done /3") == :done([3], Counts {})

test "an order reads back" (order: Order) { expect Order.parse(order.line()) == order }

test "gifts read back" (gifts: List<Prefix>) {
  expect Report.give(gifts).lines().map(line => Report.parse(line)) == [some(:give(gifts))]
}

expect Report.give([]).lines() == ["give"]
expect Report.give([[1], [2], [3]]).lines(max_bytes: 10) == ["give /1 /2", "give /3"]
expect Report.give([[1], [2], [3]]).lines(max_bytes: 9) == ["give /1", "give /2", "give /3"]

test "gifts that are spread over several lines fit on them, and all read back" (
  gifts: List<Prefix>,
  spare_bytes: u8,
) {
  max_bytes = "give ".size + (gifts.map(gift => prefix_text(gift).size).max() else 0) + spare_bytes
  var heard = List<Prefix>()
  for line in Report.give(gifts).lines(max_bytes) {
    expect line.size <= max_bytes
    some(:give(part)) = Report.parse(line) else panic("each line is a gift")
    heard.append(part)
  }

  expect heard == gifts
}

test "a count may have any number of digits" {
  line = "done / a=0 b={"9".repeat(6000)}"
  expect Report.parse(line)?.lines() == [line]
}

test "a malformed report is refused" {
  line = each(
    "",
    "hello",
    "done",
    "done a=1",
    "ready",
    "ready a b",
    "give 1",
    "give /1/",
    "give //",
    "give /x",
    "give /9223372036854775808",
    "done / 5",
    "done / =5",
    "done / a=",
    "done / a=-1",
    "done / a=1.5",
    "done / a=1 a=2",
    "done / \u{1b}=1",
  )
  expect Report.parse(line) is none
}

test "any bytes are either refused or read as a report that reads back" (line: List<u8>) {
  if Report.parse(concat([each("", "ready ", "give /", "done / a="), line])) is some(report) {
    expect report.lines().map(printed => Report.parse(printed)) == [some(report)]
  }
}
