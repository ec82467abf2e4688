import random

fn name_of(text: Str) -> Text { search_name(puzzle.parse(text)) }

// The first two have the same number of placements at each cell, and so do the last two.
test "a puzzle that's edited to mean something else gets another name" {
  puzzles = [
    "board\n...\ntile\n##",
    "board\n...\ntile once\n##",
    "board\n....\ntile\n##",
    "board\n...\ntile\n##\ntile\n#",
    "board\n...\ntile\n#\ntile\n##",
  ]
  expect Set.of(puzzles.map(text => name_of(text))).size == puzzles.size
}

type Slots = List<Size> where it.size > 0

test "a change to any one slot of any placement changes the name" (slots: Slots, position: u8) {
  original = Puzzle { slot_count: 0, placements: [[[0]], [[1], slots]] }
  var edited = copy original
  edit slot = edited.placements[1][1][Int(position) % slots.size]
  slot = if slot == 0 { 1 } else { slot - 1 }
  expect search_name(edited) != search_name(original)
}

test "so does moving a slot to the next placement, or a placement to the next cell" {
  layouts: List<List<List<puzzle.Placement>>> = [
    [[[1, 2], [3]], []],
    [[[1], [2, 3]], []],
    [[[1, 2]], [[3]]],
    [[[12], [3]], []],
  ]
  names = layouts.map(placements => search_name(Puzzle { slot_count: 13, placements }))
  expect Set.of(names).size == layouts.size
}

test "comments, blank lines and line endings don't change the name" {
  expect name_of("// A strip.\r\nboard\r\n... \r\n\r\ntile\r\n##\r\n")
    == name_of("board\n...\ntile\n##")
}

test "a puzzle with blank lines and comments wherever they're allowed has the name it always had" {
  text = "\nboard\n\n....\n// the second row\n....\n  \n\n// an L\ntile\n\n##\n// its foot\n#.\ntile once\n##\n\n\n"
  expect name_of(text) == "polyominoes-dbba51c030e4273e73ab72d4abfce4a7"
}

test "so does a wide, a tall or a square board with cells to fill on all four sides" {
  (board, digest) = each(
    ("...\n..#", "5f69b070f31e57db01ca832418dc545a"),
    ("..\n..\n.#", "5f69b070f31e57db01ca832418dc545a"),
    ("..#\n...\n...", "3ae79ed2632b9457d32ab1b238b46c44"),
  )
  expect name_of("board\n{board}\ntile\n##") == "polyominoes-{digest}"
}

fn puzzle_on(rows: [Text]) -> Puzzle {
  puzzle.parse("board\n{rows.join("\n")}\ntile\n##\ntile once\n##\n#.")
}

test "however much patch surrounds the cells to fill, the search is the same" (seed: u32) {
  var rng = random.new(seed)
  rows = List.filled_by(1 + rng.below(5), _ => {
    List.filled_by(1 + rng.below(5), _ => if rng.below(4) == 0 { "#" } else { "." }).join("")
  })

  margin = "#".repeat(rng.below(6))
  var padded = rows.map(row => margin + row + "#".repeat(rng.below(6)))
  for _ in 0..rng.below(12) {
    padded.insert(if rng.below(2) == 0 { 0 } else { padded.size }, "#".repeat(1 + rng.below(12)))
  }

  expect puzzle_on(padded) == puzzle_on(rows)
}
