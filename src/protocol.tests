expect Order.search([], []).line() == "search /"
expect Order.search([0, 12], [[0, 12, 3]]).line() == "search /0/12 skip /0/12/3"
expect Report.parse("give") == :give([])
expect Report.parse("  give /1/-2\t/3 ") == :give([[1, -2], [3]])
expect Report.parse("ready queens-8") == :ready("queens-8")
expect Report.parse("done /3") == :done([3], Counts {})

test "an order reads back" (order: Order) { expect Order.parse(order.line()) == order }

test "gifts read back" (gifts: List<Prefix>) {
  expect Report.parse(Report.give(gifts).line()) == :give(gifts)
}

test "a count may have any number of digits" {
  line = "done / a=0 b={"9".repeat(6000)}"
  expect Report.parse(line)?.line() == line
}

test "a malformed report is refused" {
  line = each(
    "",
    "hello",
    "done",
    "done a=1",
    "ready",
    "ready a b",
    "give 1",
    "give /1/",
    "give //",
    "give /x",
    "give /9223372036854775808",
    "done / 5",
    "done / =5",
    "done / a=",
    "done / a=-1",
    "done / a=1.5",
    "done / a=1 a=2",
    "done / \u{1b}=1",
  )
  expect Report.parse(line) is none
}

test "any bytes are either refused or read as a report that reads back" (line: List<u8>) {
  if Report.parse(concat([each("", "ready ", "give /", "done / a="), line])) is some(report) {
    expect Report.parse(report.line()) == report
  }
}
