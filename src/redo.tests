import random

fn snapshot_of(take branches: List<Entry>) -> Snapshot {
  Snapshot { command: ["prog"], search_name: "s", branches }
}

test "a prefix that's saved as a branch of its own waits again, even if its parent is finished" {
  root = Entry { prefix: [], skipped: [[1], [10]], state: :finished(["a=1", "zero=0"]) }
  saved = snapshot_of([
    root,
    Entry { prefix: [1], skipped: [], state: :finished(["a=2", "slip=0"]) },
    Entry { prefix: [10], skipped: [], state: :assigned(3) },
  ])
  expect after_redo(saved, [1]) == snapshot_of([
    root,
    Entry { prefix: [1], skipped: [], state: :waiting },
    Entry { prefix: [10], skipped: [], state: :waiting },
  ])
}

test "a part of a finished branch can't be redone, but what it skips can" {
  saved = snapshot_of([
    Entry { prefix: [], skipped: [[1, 2]], state: :finished(["a=1"]) },
    Entry { prefix: [1, 2], skipped: [], state: :waiting },
  ])
  expect after_redo(saved, [1]) fails Inseparable { part: [1], whole: [] }
  expect after_redo(saved, [1, 20]) fails Inseparable { part: [1, 20], whole: [] }
  expect after_redo(saved, [1, 2]) == saved and after_redo(saved, [1, 2, 3]) == saved
}

test "damage is noticed even in the counts that would be dropped" {
  saved = snapshot_of([Entry { prefix: [], skipped: [], state: :finished(["a=-1"]) }])
  expect after_redo(saved, []) fails resume.Damage.bad_format
}

// A search with three choices at each of three levels. Each node is counted under its own name, so
// the totals show just which were counted, and how often.
fn model_nodes() -> List<Prefix> {
  var nodes: List<Prefix> = [[]]
  for parent in 0..13 {
    for choice in 0..3 { nodes.push(nodes[parent] + [choice]) }
  }

  nodes
}

fn model_counts(nodes: [Prefix]) -> counts.Counts {
  words = nodes.map(node => "{protocol.prefix_text(node)}=1")
  protocol.parse_counts(words.map(word => word[..])) else panic("those are counts")
}

fn is_within(node: Prefix, top: Prefix) -> Bool { node.first_items(top.size) == top }

// The nodes that a program finds from `top` down. Like most, it doesn't check the way to `top`.
fn nodes_from(top: Prefix, dead_ends: [Prefix]) -> List<Prefix> {
  model_nodes().filter(node => {
    is_within(node, top)
      and not dead_ends.any(end => is_within(end, top) and is_within(node, end) and node != end)
  })
}

// Searches the model with random gifts, and returns the nodes that were counted. A branch has one
// attempt, so it's left waiting if its child dies.
fn search_model(
  edit ledger: Ledger,
  edit rng: random.Rng,
  may_die: Bool,
  dead_ends: [Prefix] = [],
) -> List<Prefix> {
  var counted = List<Prefix>()
  while ledger.assign(0, :home, attempts: 1) is some(ordered) {
    nodes = nodes_from(ordered.prefix, dead_ends)
    for node in nodes {
      if rng.below(3) == 0 { _ = ledger.hand_over(0, node) }
    }

    if may_die and rng.below(3) == 0 {
      ledger.recover(0, died_on: :home)
      continue
    }

    held = ledger.assigned[0]
    own = nodes.filter(node => {
      is_within(node, held.prefix) and not held.skipped().any(hole => is_within(node, hole))
    })

    expect ledger.finish(0, model_counts(own))
    counted.append(own)
  }

  counted
}

test "a redo takes out just the prefix's nodes, and resuming counts each node once" (seed: u32) {
  var ledger = Ledger.new(), rng = random.new(seed)
  counted = search_model(edit ledger, edit rng, may_die: true)
  saved = Snapshot.of(ledger, ["prog"], "s")
  prefix = List.filled_by(rng.below(4), _ => rng.below(3))

  // A node that's finished is merged with its parent if that's finished too.
  if not prefix.is_empty() and counted.has(prefix) and counted.has(prefix[..prefix.size - 1]) {
    expect after_redo(saved, prefix) fails Inseparable { .. }
    return
  }

  var resumed = after_redo(saved, prefix).restore()
  expect resumed.totals() == model_counts(counted.filter(node => not is_within(node, prefix)))
  _ = search_model(edit resumed, edit rng, may_die: false)
  expect resumed.is_final() and resumed.totals() == model_counts(model_nodes())
}

test "whatever a mend changes below the prefix, a redo ends with a new folder's total" (seed: u32) {
  var ledger = Ledger.new(), rng = random.new(seed)
  faulty = model_nodes()[1..].filter(_ => rng.below(4) == 0)
  _ = search_model(edit ledger, edit rng, may_die: true, dead_ends: faulty)
  saved = Snapshot.of(ledger, ["prog"], "s")

  for prefix in model_nodes().filter(node => node.size < 3) {
    mended = model_nodes().filter(node => {
      if is_within(node, prefix) { rng.below(3) == 0 } else { faulty.has(node) }
    })

    changed = after_redo(saved, prefix) catch Inseparable(_) { continue }
    var resumed = changed.restore()
    _ = search_model(edit resumed, edit rng, may_die: false, dead_ends: mended)
    expect resumed.is_final() and resumed.totals() == model_counts(nodes_from([], mended))
  }
}
