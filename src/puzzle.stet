// Reads a polyomino puzzle: a board that a patch partly covers, and the tiles to extend it with.

// The slots that a placed tile fills. Each empty cell is a slot. So is each tile that can be used
// only once, and those are numbered after the cells.
pub type Placement = List<Size>

pub data Puzzle {
  slot_count: Size,
  // For each empty cell, the placements whose first cell it is. A choice is an index in that list.
  placements: List<List<Placement>>,
}

pub table Problem | message: LogLine {
  no_board        | "a puzzle begins with `board`"
  bad_line        | "expected `tile`, `tile once` or a row of . and #"
  stray_row       | "a blank line ended the last drawing, so this row needs a heading"
  empty_board     | "the board has no rows"
  empty_tile      | "the tile has no #"
}

pub data Invalid { line_number: Int, problem: Problem }

type Cell = (Int, Int)
type Kind = board | tile | tile_once
data Drawing { kind: Kind, line_number: Int, rows: List<Text> = [], is_ended: Bool = false }

table heading(line: Str) -> Kind? {
  "board"     => :board
  "tile"      => :tile
  "tile once" => :tile_once
  else        => none
}

fn read_drawings(text: Str) -> List<Drawing> {
  var drawings = List<Drawing>()
  for index, raw_line in text.lines() {
    line = raw_line.trim_end()
    line_number = index + 1
    if line.starts_with("//") { continue }
    if line.is_empty() {
      if edit drawings.last() is some(drawing) { drawing.is_ended = not drawing.rows.is_empty() }
    } else if drawings.is_empty() {
      if heading(line) != :board { fail Invalid { line_number, problem: :no_board } }
      drawings.push(Drawing { kind: :board, line_number })
    } else if heading(line) is some(kind) and kind != :board {
      drawings.push(Drawing { kind, line_number })
    } else if line.bytes.all(mark => mark is '.' | '#') {
      edit drawing = drawings[drawings.size - 1]
      if drawing.is_ended { fail Invalid { line_number, problem: :stray_row } }
      drawing.rows.push(line)
    } else {
      fail Invalid { line_number, problem: :bad_line }
    }
  }

  drawings
}

fn Drawing.cells(self, wanted: u8) -> List<Cell> {
  var cells = List<Cell>()
  for row, marks in @rows {
    for column, mark in marks.bytes {
      if mark == wanted { cells.push((row, column)) }
    }
  }

  cells
}

// Returns a tile's distinct rotations and reflections, each with its first cell at (0, 0).
fn orientations(tile: [Cell]) -> List<List<Cell>> {
  require not tile.is_empty()

  var shapes = List<List<Cell>>(), cells = copy tile
  for turn in 0..8 {
    cells = cells.map(((row, column)) => if turn == 4 { (column, row) } else { (column, -row) })
    cells.sort()
    (top, left) = cells[0]
    shapes.push_unique(cells.map(((row, column)) => (row - top, column - left)))
  }

  shapes
}

// Whether the smallest rectangle around the cells is wider than it's tall.
fn is_wide(cells: [Cell]) -> Bool {
  var (top, left) = cells.first() else return false
  var bottom = top, right = left
  for (row, column) in cells {
    top = min(top, row)
    bottom = max(bottom, row)
    left = min(left, column)
    right = max(right, column)
  }

  right - left > bottom - top
}

// Numbers the empty cells in the order that they're filled. Dead ends show up much sooner along
// their short side, so a wide gap is reflected, which doesn't change its tilings' number.
fn number_cells(board: Drawing) -> Map<Cell, Size> {
  var cells = board.cells('.')
  if is_wide(cells) { cells = cells.map(((row, column)) => (column, row)).sorted() }

  var numbers = Map<Cell, Size>()
  for number, cell in cells { numbers[cell] = number }
  numbers
}

fn place(shape: [Cell], at: Cell, numbers: Map<Cell, Size>) -> Placement? {
  var slots = List<Size>()
  for (row, column) in shape { slots.push(try numbers.get((at.0 + row, at.1 + column))) }
  slots
}

pub fn parse(text: Str) -> Puzzle {
  drawings = read_drawings(text)
  board = drawings.first() else fail Invalid { line_number: 1, problem: :no_board }
  if board.rows.is_empty() {
    fail Invalid { line_number: board.line_number, problem: :empty_board }
  }

  numbers = number_cells(board)
  var placements = List.filled(numbers.size, List<Placement>()), slot_count: Size = numbers.size
  for tile in drawings[1..] {
    cells = tile.cells('#')
    if cells.is_empty() {
      fail Invalid { line_number: tile.line_number, problem: :empty_tile }
    }

    own_slots: List<Size> = if tile.kind is :tile_once { [slot_count] } else { [] }
    slot_count += own_slots.size
    for shape in orientations(cells) {
      for cell, number in numbers {
        if place(shape, cell, numbers) is some(slots) { placements[number].push(own_slots + slots) }
      }
    }
  }

  Puzzle { slot_count, placements }
}
