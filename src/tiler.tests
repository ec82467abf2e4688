import random

fn tiler_for(rows: Size, columns: Size, tiles: Str) -> Tiler {
  Tiler.new(puzzle.parse("board\n" + "{".".repeat(columns)}\n".repeat(rows) + tiles))
}

fn count(edit tiler: Tiler, prefix: Prefix, skipped: List<Prefix> = []) -> Counts {
  expect tiler.obey(:search(prefix, skipped)).is_empty()
  some(:done(_, counts)) = tiler.work(10_000_000) else panic("these searches are small")
  counts
}

fn tilings(take tiler: Tiler) -> Text { "{count(edit tiler, []).by_name["tilings"]}" }

test "the counts are the published ones" {
  expect tilings(tiler_for(2, 10, "tile\n##")) == "89"
  expect tilings(tiler_for(6, 6, "tile\n##")) == "6728"
  expect tilings(tiler_for(3, 3, "tile\n##")) == "0"
  expect tilings(tiler_for(3, 3, "tile\n##\ntile\n#")) == "131"
  expect tilings(tiler_for(6, 6, "tile\n##\n#")) == "162"
  expect tilings(tiler_for(3, 3, "tile\n##\ntile once\n#")) == "18"
}

test "a patch that covers the board has one extension, and a board with no tiles has none" {
  expect tilings(Tiler.new(puzzle.parse("board\n##"))) == "1"
  expect tilings(tiler_for(2, 2, "")) == "0"
}

test "what's counted at a wrap-up and what's given away add up to the whole" {
  var tiler = tiler_for(4, 4, "tile\n##")
  whole = count(edit tiler, [])
  _ = tiler.obey(:search([], []))
  expect tiler.work(each(0..100)) is none
  [:give(gifts), :done(_, counted)] =
    tiler.obey(:wrap_up) else panic("it gives, and then it's done")
  expect count(edit tiler, [], gifts) == counted

  var total = copy counted
  for gift in gifts { total.add(count(edit tiler, gift)) }
  expect total == whole
}

// Each node of this search has the choices 0 and 1, down to a depth of 4.
test "just the skipped nodes below the prefix are left out, whatever else is listed" (seed: u32) {
  var rng = random.new(seed), tiler = tiler_for(1, 4, "tile\n#\ntile\n#")
  prefix = List.filled_by(rng.below(3), _ => rng.below(2))
  skipped = List.filled_by(rng.below(12), _ => List.filled_by(rng.below(6), _ => rng.below(2)))

  var nodes = 0, unexplored: List<Prefix> = [prefix]
  while unexplored.pop() is some(node) {
    nodes += 1
    for child in [node + [0], node + [1]] {
      if child.size <= 4 and not skipped.has(child) { unexplored.push(child) }
    }
  }

  expect "{count(edit tiler, prefix, skipped).by_name["nodes"]}" == "{nodes}"
}

test "a split gives the shallowest move, but never the last" {
  var tiler = tiler_for(2, 2, "tile\n##")
  expect tiler.obey(each(:split, :wrap_up)).is_empty()
  _ = tiler.obey(:search([], []))
  expect tiler.obey(:split) == [:give([[0]])]
  expect tiler.obey(:split) == [:give([])]
  expect tiler.obey(:search([], [])) fails :still_busy
}

test "a prefix that isn't in the search is refused" {
  var tiler = tiler_for(2, 2, "tile once\n##")
  prefixes: List<Prefix> = [[-1], [2], [0, 0], [0, 0, 0]]
  for prefix in prefixes { expect tiler.obey(:search(prefix, [])) fails :no_such_prefix }

  // This one goes on from a board that's already full.
  var strip = tiler_for(1, 2, "tile\n##")
  expect strip.obey(:search([0, 0], [])) fails :no_such_prefix
}

type Cell = (Int, Int)
data ModelTile { cells: List<Cell>, is_once: Bool }

// Every set of cells on the board that a tile can cover, turned or flipped in any way.
fn model_positions(tile: [Cell], board: [Cell]) -> Set<List<Cell>> {
  var positions = Set<List<Cell>>()
  for (up, across) in [(1, 1), (1, -1), (-1, 1), (-1, -1)] {
    flipped = tile.map(((row, column)) => (row * up, column * across))
    for shape in [flipped, flipped.map(((row, column)) => (column, row))] {
      for (row, column) in board {
        moved = shape.map(cell => (cell.0 - shape[0].0 + row, cell.1 - shape[0].1 + column))
        if moved.all(cell => board.has(cell)) { positions.add(moved.sorted()) }
      }
    }
  }

  positions
}

// It shares no code with the real search, and fills the board from the other end.
fn model_tilings(board: [Cell], tiles: [ModelTile]) -> Int {
  last = board.last() else return 1
  var tilings = 0
  for at, tile in tiles {
    var left = copy tiles
    if tile.is_once { _ = left.remove(at) }
    for position in model_positions(tile.cells, board) {
      if position.has(last) {
        tilings += model_tilings(board.filter(cell => not position.has(cell)), left)
      }
    }
  }

  tilings
}

// Draws rows of uneven lengths, and returns the drawing with the cells that have `mark`.
fn random_drawing(edit rng: random.Rng, size: Size, mark: Str, blank: Str) -> (Text, List<Cell>) {
  var drawing = "", cells = List<Cell>()
  for row in 0..=rng.below(size) {
    for column in 0..=max(rng.below(size), rng.below(size)) {
      is_marked = rng.below(5) > 0
      drawing.add(if is_marked { mark } else { blank })
      if is_marked { cells.push((row, column)) }
    }

    drawing.add("\n")
  }

  (drawing, cells)
}

test "any small puzzle has as many tilings as a plain count finds" (seed: u32) {
  var rng = random.new(seed), tiles = List<ModelTile>()
  (rows, board) = random_drawing(edit rng, 4, ".", "#")
  var text = "board\n{rows}"
  for _ in 0..3 {
    (drawing, cells) = random_drawing(edit rng, 1 + rng.below(3), "#", ".")
    if cells.is_empty() { continue }
    is_once = cells.size == 1 or rng.below(3) == 0
    text.add("{if is_once { "tile once" } else { "tile" }}\n{drawing}")
    tiles.push(ModelTile { cells, is_once })
  }

  expect tilings(Tiler.new(puzzle.parse(text))) == "{model_tilings(board, tiles)}"
}
