test "a tile is tried in each distinct orientation" {
  expect orientations([(0, 0)]).size == 1
  expect orientations([(0, 0), (0, 1)]).size == 2
  expect orientations([(0, 1), (0, 2), (1, 0), (1, 1)]).size == 4
  expect orientations([(0, 0), (1, 0), (2, 0), (2, 1)]).size == 8
}

test "placements avoid the patch, and a tile for one use has a slot of its own" {
  expect parse("// a corner\nboard\n..\n.#\n\ntile once\n##\n")
    == Puzzle { slot_count: 4, placements: [[[3, 0, 2], [3, 0, 1]], [], []] }
}

expect parse("") fails Invalid { line_number: 1, problem: :no_board }
expect parse("\ntile\n#") fails Invalid { line_number: 2, problem: :no_board }
expect parse("board\n..\nboard") fails Invalid { line_number: 3, problem: :bad_line }
expect parse("board\n .") fails Invalid { line_number: 2, problem: :bad_line }
expect parse("board\ntile\n#") fails Invalid { line_number: 1, problem: :empty_board }
expect parse("board\n.\ntile\n..") fails Invalid { line_number: 3, problem: :empty_tile }

test "a shape whose heading was forgotten isn't joined to the tile above" {
  text = "board\n....\n....\n....\n....\n\ntile\n##\n\n#\n"
  expect parse(text) fails Invalid { line_number: 10, .. }
}

fn refused_line(text: Str) -> Int? {
  _ = parse(text) catch e { return e.line_number }
  none
}

table Filler | text: Str {
  empty      | ""
  spaces     | " \t "
  comment    | "// a note"
}

// Fillers go before a line of the puzzle, or after its last.
type Position = Int where 0 <= it <= 10

test "wherever blank lines and comments are put, a puzzle means the same or has a stray row" (
  fillers: List<(Position, Filler)>,
) {
  lines = ["board", "...", "..#", "...", "tile", "##", "#.", "tile once", "#", "#", ""]
  later_rows = [2, 3, 6, 9]
  var padded = List<Str>(), stray_rows = List<Int>()
  for at, line in lines {
    gap = fillers.filter(filler => filler.0 == at).map(filler => filler.1)
    for filler in gap { padded.push(filler.text) }
    padded.push(line)
    if later_rows.has(at) and gap.any(filler => filler != :comment) { stray_rows.push(padded.size) }
  }

  text = padded.join(each("\n", "\r\n"))
  expect refused_line(text) == stray_rows.first()
  if stray_rows.is_empty() { expect parse(text) == parse(lines.join("\n")) }
}
