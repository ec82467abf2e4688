import random

fn random_ledger(seed: u32) -> Ledger {
  var ledger = Ledger.new(), rng = random.new(seed)
  for _ in 0..rng.below(80) {
    id = rng.below(3)
    if not ledger.assigned.has(id) {
      _ = ledger.assign(id, :home, attempts: 1)
    } else if rng.below(10) == 0 {
      ledger.recover(id, died_on: if rng.below(2) == 0 { none } else { :home })
    } else if rng.below(3) > 0 {
      gift = ledger.assigned[id].prefix + List.filled_by(1 + rng.below(2), _ => rng.below(3))
      _ = ledger.hand_over(id, gift)
    } else {
      counts = protocol.parse_counts(["a={rng.below(1000)}"]) else panic("that's a count")
      expect ledger.finish(id, counts)
    }
  }

  ledger
}

fn waiting_count(ledger: Ledger) -> Int { ledger.waiting.map(branch => branch.prefix).size }

test "a ledger comes back the same, but with its assigned branches waiting" (seed: u32) {
  ledger = random_ledger(seed)
  var snapshot = Snapshot.of(ledger, ["prog", "a\nb"], "s")
  restored = Snapshot.decode(snapshot.encode()).restore()
  expect restored.totals() == ledger.totals() and restored.assigned.is_empty()
  expect waiting_count(restored) == waiting_count(ledger) + ledger.assigned.size

  for edit saved in snapshot.branches {
    if saved.state is :assigned(_) { saved.state = :waiting }
  }

  expect Snapshot.of(restored, ["prog", "a\nb"], "s") == snapshot
}

test "no two finished branches that adjoin are left unmerged" (seed: u32) {
  finished = random_ledger(seed).finished
  for part in finished.values() {
    expect not part.branch.skipped().any(hole => finished.has(hole))
  }
}

test "a missing, repeated or stray branch is noticed" (seed: u32, position: u8) {
  var snapshot = Snapshot.of(random_ledger(seed), [], "s")
  at = Int(position) % snapshot.branches.size
  match each(0..3) {
    0 => _ = snapshot.branches.remove(at)
    1 => snapshot.branches.push(snapshot.branches[at])
    else => snapshot.branches.push(Entry { prefix: [7], skipped: [], state: :finished(["a=1"]) })
  }

  expect snapshot.restore() fails :bad_tree
}

test "branches that overlap are noticed, in whatever order their skips are listed" {
  counted = State.finished(["a=1"])
  skipped: List<Prefix> = if each(true, false) { [[1, 2], [1]] } else { [[1], [1, 2]] }
  branches: List<Entry> = [
    Entry { prefix: [], skipped, state: counted },
    Entry { prefix: [1], skipped: [], state: counted },
    Entry { prefix: [1, 2], skipped: [], state: counted },
  ]
  expect Snapshot { command: [], search_name: "s", branches }.restore() fails :bad_tree
}

test "a count that can't be read is noticed" {
  state = State.finished(["a=1", each("a=1", "b=-1", "b")])
  branches: List<Entry> = [Entry { prefix: [], skipped: [], state }]
  expect Snapshot { command: [], search_name: "s", branches }.restore() fails :bad_format
}

test "a changed or truncated file is noticed" (seed: u32, position: u16, new_byte: u8?) {
  var contents = Snapshot.of(random_ledger(seed), ["prog"], "s").encode().into_bytes()
  at = Int(position) % contents.size
  if new_byte == contents[at] { return }
  if new_byte is some(byte) { contents[at] = byte } else { contents.truncate(at) }
  expect Snapshot.decode(contents) fails :bad_checksum
}

expect Snapshot.decode("[]\n{checksum_line("[]")}") fails :bad_format
