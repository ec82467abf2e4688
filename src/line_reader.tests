test "a line is held until its newline, and comes without its LF or CR LF" {
  var reader = LineReader.new()
  expect reader.read("do") == :unfinished and reader.read("ne\r") == :unfinished
  expect reader.read("\n\ngive") == :line(copy "done".bytes, used: 1)
  expect reader.read("\ngive") == :line([], used: 1)
  expect reader.read("give\r\r\nmore") == :line(copy "give\r".bytes, used: 7)
  expect reader.read("") == :unfinished and reader.held.is_empty()
}
