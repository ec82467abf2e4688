// The built-in search program: a depth-first search for tilings that can give its work away.
import big { Nat }
import ./branch { Prefix }
import ./counts { Counts }
import ./protocol { Order, Report }
import ./puzzle { Puzzle }

pub table BadOrder | message: LogLine {
  no_such_prefix   | "that prefix isn't in this puzzle's search"
  still_busy       | "the last search isn't done"
}

// Covers `cell` with its placement number `choice`, after `depth` earlier moves.
data Move { depth: Size, cell: Size, choice: Size }

// The skipped prefixes as a trie, so that checking a move takes no longer when it's deep. Its nodes
// are numbered, and the root is 0.
type Skips { children: Map<(Size, Int), Size> = Map(), ends: Set<Size> = Set() }

fn Skips.of(skipped: [Prefix]) -> Skips {
  var skips = Skips {}
  for hole in skipped {
    var node: Size = 0
    for choice in hole {
      node = skips.children.get_or_insert((node, choice), skips.children.size + 1)
    }

    skips.ends.add(node)
  }

  skips
}

type Search {
  prefix: Prefix,
  filled: List<Bool>,
  path: List<Move> = [],
  // The moves that are still to be tried, shallowest first. Each follows the first `depth` of
  // `path`.
  unexplored: Deque<Move> = Deque(),
  skips: Skips,
  // The nodes of `skips` that `path` goes through, from the root until it leaves them.
  trail: List<Size> = [0],
  nodes: u64 = 0,
  tilings: u64 = 0,
}

// This visits the prefix's own node, so a search makes progress however soon it's wrapped up.
fn Search.new(puzzle: Puzzle, prefix: Prefix, skipped: [Prefix]) -> Search {
  var search = Search {
    prefix,
    filled: List.filled(puzzle.slot_count, false),
    skips: Skips.of(skipped),
  }

  for depth, choice in prefix {
    cell = search.first_empty_cell(puzzle) else fail BadOrder.no_such_prefix
    placement = puzzle.placements[cell].get(choice) else fail BadOrder.no_such_prefix
    if not search.fits(placement) { fail BadOrder.no_such_prefix }
    search.play(puzzle, Move { depth, cell, choice })
  }

  search.visit(puzzle)
  search
}

fn Search.fits(self, placement: [Size]) -> Bool { placement.all(slot => not @filled[slot]) }

fn Search.first_empty_cell(self, puzzle: Puzzle) -> Size? {
  for cell in (@path.last()?.cell else 0)..puzzle.placements.size {
    if not @filled[cell] { return cell }
  }

  none
}

// Takes back moves until `move` can follow, and makes it.
fn Search.play(edit self, puzzle: Puzzle, move: Move) {
  while @path.size > move.depth and @path.pop() is some(undone) {
    for slot in puzzle.placements[undone.cell][undone.choice] { @filled[slot] = false }
  }

  for slot in puzzle.placements[move.cell][move.choice] { @filled[slot] = true }
  @path.push(move)
  @trail.truncate(move.depth + 1)
  if @skip_node_after(move) is some(node) { @trail.push(node) }
}

fn Search.prefix_of(self, move: Move) -> Prefix {
  var prefix = List<Int>()
  for made in @path[..move.depth] { prefix.push(made.choice) }
  prefix.push(move.choice)
  prefix
}

fn Search.skip_node_after(self, move: Move) -> Size? {
  @skips.children.get((try @trail.get(move.depth), move.choice))
}

fn Search.is_skipped(self, move: Move) -> Bool {
  @skip_node_after(move) is some(node) and @skips.ends.has(node)
}

// Counts the node at the end of `path`, and notes its children.
fn Search.visit(edit self, puzzle: Puzzle) {
  @nodes += 1
  cell = @first_empty_cell(puzzle) else {
    @tilings += 1
    return
  }

  for choice, placement in puzzle.placements[cell] {
    move = Move { depth: @path.size, cell, choice }
    if @fits(placement) and not @is_skipped(move) { @unexplored.push_back(move) }
  }
}

// The shallowest move is likely to have the most work below it. The last one is kept, since giving
// that away would only make this process the idle one.
fn Search.give_some(edit self) -> List<Prefix> {
  if @unexplored.size > 1 and @unexplored.pop_front() is some(move) {
    [@prefix_of(move)]
  } else {
    []
  }
}

fn Search.counts(self) -> Counts {
  Counts {
    by_name: Map.of_pairs([("nodes", Nat.from_u64(@nodes)), ("tilings", Nat.from_u64(@tilings))]),
  }
}

pub type Tiler { puzzle: Puzzle, search: Search? = none }

pub fn Tiler.new(take puzzle: Puzzle) -> Tiler { Tiler { puzzle } }

pub fn Tiler.is_busy(self) -> Bool { @search is not none }

pub fn Tiler.obey(edit self, order: Order) -> List<Report> {
  match order {
    :search(prefix, skipped) => {
      if @is_busy() { fail BadOrder.still_busy }
      @search = Search.new(@puzzle, prefix, skipped)
      []
    }
    // A request that finds no search crossed with its `done`, and needs no answer.
    :split => if edit @search is some(search) { [:give(search.give_some())] } else { [] }
    :wrap_up => {
      search = @search.take() else return []
      [
        :give(search.unexplored.map(move => search.prefix_of(move))),
        :done(search.prefix, search.counts()),
      ]
    }
  }
}

// Visits up to `max_nodes` nodes, and returns the report to send if that ended the search.
pub fn Tiler.work(edit self, max_nodes: Size) -> Report? {
  edit search = @search else return none
  for _ in 0..max_nodes {
    move = search.unexplored.pop_back() else break
    search.play(@puzzle, move)
    search.visit(@puzzle)
  }

  if not search.unexplored.is_empty() { return none }
  report = Report.done(search.prefix, search.counts())
  @search = none
  report
}
