fn name_of(text: Str) -> Text { search_name(puzzle.parse(text)) }

// The first two have the same number of placements at each cell, and so do the last two.
test "a puzzle that's edited to mean something else gets another name" {
  puzzles = [
    "board\n...\ntile\n##",
    "board\n...\ntile once\n##",
    "board\n....\ntile\n##",
    "board\n...\ntile\n##\ntile\n#",
    "board\n...\ntile\n#\ntile\n##",
  ]
  expect Set.of(puzzles.map(text => name_of(text))).size == puzzles.size
}

type Slots = List<Size> where it.size > 0

test "a change to any one slot of any placement changes the name" (slots: Slots, position: u8) {
  original = Puzzle { slot_count: 0, placements: [[[0]], [[1], slots]] }
  var edited = copy original
  edit slot = edited.placements[1][1][Int(position) % slots.size]
  slot = if slot == 0 { 1 } else { slot - 1 }
  expect search_name(edited) != search_name(original)
}

test "so does moving a slot to the next placement, or a placement to the next cell" {
  layouts: List<List<List<puzzle.Placement>>> = [
    [[[1, 2], [3]], []],
    [[[1], [2, 3]], []],
    [[[1, 2]], [[3]]],
    [[[12], [3]], []],
  ]
  names = layouts.map(placements => search_name(Puzzle { slot_count: 13, placements }))
  expect Set.of(names).size == layouts.size
}

test "comments, blank lines and line endings don't change the name" {
  expect name_of("// A strip.\r\nboard\r\n... \r\n\r\ntile\r\n##\r\n")
    == name_of("board\n...\ntile\n##")
}

test "a puzzle with blank lines and comments wherever they're allowed has the name it always had" {
  text = "\nboard\n\n....\n// the second row\n....\n  \n\n// an L\ntile\n\n##\n// its foot\n#.\ntile once\n##\n\n\n"
  expect name_of(text) == "polyominoes-dbba51c030e4273e73ab72d4abfce4a7"
}
