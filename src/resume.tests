import random

fn random_ledger(seed: u32) -> Ledger {
  var ledger = Ledger.new(), rng = random.new(seed)
  for _ in 0..rng.below(80) {
    id = rng.below(3)
    if not ledger.assigned.has(id) {
      _ = ledger.assign(id, :home, attempts: 1)
    } else if rng.below(10) == 0 {
      ledger.recover(id, died_on: if rng.below(2) == 0 { none } else { :home })
    } else if rng.below(3) > 0 {
      gift = ledger.assigned[id].prefix + List.filled_by(1 + rng.below(2), _ => rng.below(3))
      _ = ledger.hand_over(id, gift)
    } else {
      counts = protocol.parse_counts(["a={rng.below(1000)}"]) else panic("that's a count")
      expect ledger.finish(id, counts)
    }
  }

  ledger
}

fn waiting_count(ledger: Ledger) -> Int { ledger.waiting.map(branch => branch.prefix).size }

test "a ledger comes back the same, but with its assigned branches waiting" (seed: u32) {
  ledger = random_ledger(seed)
  var snapshot = Snapshot.of(ledger, ["prog", "a\nb"], "s")
  restored = Snapshot.decode(snapshot.encode()).restore()
  expect restored.totals() == ledger.totals() and restored.assigned.is_empty()
  expect waiting_count(restored) == waiting_count(ledger) + ledger.assigned.size

  for edit saved in snapshot.branches {
    if saved.state is :assigned(_) { saved.state = :waiting }
  }

  expect Snapshot.of(restored, ["prog", "a\nb"], "s") == snapshot
}

test "no two finished branches that adjoin are left unmerged" (seed: u32) {
  finished = random_ledger(seed).finished
  for part in finished.values() {
    expect not part.branch.skipped().any(hole => finished.has(hole))
  }
}

test "a missing, repeated or stray branch is noticed" (seed: u32, position: u8) {
  var snapshot = Snapshot.of(random_ledger(seed), [], "s")
  at = Int(position) % snapshot.branches.size
  match each(0..3) {
    0 => _ = snapshot.branches.remove(at)
    1 => snapshot.branches.push(snapshot.branches[at])
    else => snapshot.branches.push(Entry { prefix: [7], skipped: [], state: :finished(["a=1"]) })
  }

  expect snapshot.restore() fails :bad_tree
}

test "branches that overlap are noticed, in whatever order their skips are listed" {
  counted = State.finished(["a=1"])
  skipped: List<Prefix> = if each(true, false) { [[1, 2], [1]] } else { [[1], [1, 2]] }
  branches: List<Entry> = [
    Entry { prefix: [], skipped, state: counted },
    Entry { prefix: [1], skipped: [], state: counted },
    Entry { prefix: [1, 2], skipped: [], state: counted },
  ]
  expect Snapshot { command: [], search_name: "s", branches }.restore() fails :bad_tree
}

test "a count that can't be read is noticed" {
  state = State.finished(["a=1", each("a=1", "b=-1", "b")])
  branches: List<Entry> = [Entry { prefix: [], skipped: [], state }]
  expect Snapshot { command: [], search_name: "s", branches }.restore() fails :bad_format
}

test "a changed or truncated file is noticed" (seed: u32, position: u16, new_byte: u8?) {
  var contents = Snapshot.of(random_ledger(seed), ["prog"], "s").encode().into_bytes()
  at = Int(position) % contents.size
  if new_byte == contents[at] { return }
  if new_byte is some(byte) { contents[at] = byte } else { contents.truncate(at) }
  expect Snapshot.decode(contents) fails :bad_checksum
}

expect Snapshot.decode("[]\n{checksum_line("[]")}") fails :bad_format

fn snapshot_of(take branches: List<Entry>) -> Snapshot {
  Snapshot { command: ["prog"], search_name: "s", branches }
}

test "a prefix that's saved as a branch of its own is reopened, even if its parent is finished" {
  root = Entry { prefix: [], skipped: [[1], [10]], state: :finished(["a=1", "zero=0"]) }
  saved = snapshot_of([
    root,
    Entry { prefix: [1], skipped: [], state: :finished(["a=2", "slip=0"]) },
    Entry { prefix: [10], skipped: [], state: :assigned(3) },
  ])
  expect saved.reopened([1]) == snapshot_of([
    root,
    Entry { prefix: [1], skipped: [], state: :waiting },
    Entry { prefix: [10], skipped: [], state: :waiting },
  ])
}

test "a part of a finished branch can't be reopened, but what it skips can" {
  saved = snapshot_of([
    Entry { prefix: [], skipped: [[1, 2]], state: :finished(["a=1"]) },
    Entry { prefix: [1, 2], skipped: [], state: :waiting },
  ])
  expect saved.reopened([1]) fails Inseparable { part: [1], whole: [] }
  expect saved.reopened([1, 20]) fails Inseparable { part: [1, 20], whole: [] }
  expect saved.reopened([1, 2]) == saved and saved.reopened([1, 2, 3]) == saved
}

test "damage is noticed even in the counts that would be dropped" {
  saved = snapshot_of([Entry { prefix: [], skipped: [], state: :finished(["a=-1"]) }])
  expect saved.reopened([]) fails Damage.bad_format
}

// A search with three choices at each of three levels. Each node is counted under its own name, so
// the totals show just which were counted, and how often.
fn model_nodes() -> List<Prefix> {
  var nodes: List<Prefix> = [[]]
  for parent in 0..13 {
    for choice in 0..3 { nodes.push(nodes[parent] + [choice]) }
  }

  nodes
}

fn model_counts(nodes: [Prefix]) -> counts.Counts {
  words = nodes.map(node => "{protocol.prefix_text(node)}=1")
  protocol.parse_counts(words.map(word => word[..])) else panic("those are counts")
}

fn is_within(node: Prefix, top: Prefix) -> Bool { node.first_items(top.size) == top }

// The nodes that a program finds from `top` down. Like most, it doesn't check the way to `top`.
fn nodes_from(top: Prefix, dead_ends: [Prefix]) -> List<Prefix> {
  model_nodes().filter(node => {
    is_within(node, top)
      and not dead_ends.any(end => is_within(end, top) and is_within(node, end) and node != end)
  })
}

// Searches the model with random gifts, and returns the nodes that were counted.
fn search_model(
  edit ledger: Ledger,
  edit rng: random.Rng,
  may_set_aside: Bool,
  dead_ends: [Prefix] = [],
) -> List<Prefix> {
  var counted = List<Prefix>()
  while ledger.assign(0, :home, attempts: 1) is some(ordered) {
    nodes = nodes_from(ordered.prefix, dead_ends)
    for node in nodes {
      if rng.below(3) == 0 { _ = ledger.hand_over(0, node) }
    }

    if may_set_aside and rng.below(3) == 0 {
      ledger.recover(0, died_on: :home)
      continue
    }

    held = ledger.assigned[0]
    own = nodes.filter(node => {
      is_within(node, held.prefix) and not held.skipped().any(hole => is_within(node, hole))
    })

    expect ledger.finish(0, model_counts(own))
    counted.append(own)
  }

  counted
}

test "reopening takes out just the prefix's nodes, and resuming counts each node once" (seed: u32) {
  var ledger = Ledger.new(), rng = random.new(seed)
  counted = search_model(edit ledger, edit rng, may_set_aside: true)
  saved = Snapshot.of(ledger, ["prog"], "s")
  prefix = List.filled_by(rng.below(4), _ => rng.below(3))

  // A node that's finished is merged with its parent if that's finished too.
  if not prefix.is_empty() and counted.has(prefix) and counted.has(prefix[..prefix.size - 1]) {
    expect saved.reopened(prefix) fails Inseparable { .. }
    return
  }

  var resumed = saved.reopened(prefix).restore()
  expect resumed.totals() == model_counts(counted.filter(node => not is_within(node, prefix)))
  _ = search_model(edit resumed, edit rng, may_set_aside: false)
  expect resumed.is_final() and resumed.totals() == model_counts(model_nodes())
}

test "whatever a mend changes below the prefix, a redo ends with a new folder's total" (seed: u32) {
  var ledger = Ledger.new(), rng = random.new(seed)
  faulty = model_nodes()[1..].filter(_ => rng.below(4) == 0)
  _ = search_model(edit ledger, edit rng, may_set_aside: true, dead_ends: faulty)
  saved = Snapshot.of(ledger, ["prog"], "s")

  for prefix in model_nodes().filter(node => node.size < 3) {
    mended = model_nodes().filter(node => {
      if is_within(node, prefix) { rng.below(3) == 0 } else { faulty.has(node) }
    })

    reopened = saved.reopened(prefix) catch Inseparable(_) { continue }
    var resumed = reopened.restore()
    _ = search_model(edit resumed, edit rng, may_set_aside: false, dead_ends: mended)
    expect resumed.is_final() and resumed.totals() == model_counts(nodes_from([], mended))
  }
}
