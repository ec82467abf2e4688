// The resume file: a line of JSON that holds the tree of branches, and a line with its SHA-256.
import codec
import json { Json }
import sha256
import ./branch { Branch, Prefix }
import ./counts { Name, stated_in }
import ./ledger {
  Ledger, Solution, WorkerId, is_exact, others_keep_theirs, times_counted, total_of,
}
import ./protocol

// Counts are kept as "NAME=COUNT", since JSON's readers round or refuse a long number.
pub type State = waiting | assigned(WorkerId) | finished(List<Text>)

pub data Entry { prefix: Prefix, skipped: List<Prefix>, state: State }

// Sorted by prefix, so each branch comes before those that were cut out of it.
pub data Snapshot { command: List<Text>, search_name: Text, branches: List<Entry> }

Snapshot is Json { is_saved = true }

pub table Damage | message: LogLine {
  bad_checksum   | "its checksum is wrong"
  bad_format     | "it isn't in this version's format"
  bad_tree       | "its branches don't cover the search exactly once"
}

pub Damage is Shown {
  fn text(self) -> LogLine { "the resume file can't be used: {@message}" }
}

pub spec fn Entry.covers(self, path: Prefix) -> Bool {
  @prefix.is_prefix_of(path) and every hole in @skipped { not hole.is_prefix_of(path) }
}

spec fn times_saved(entries: [Entry], path: Prefix) -> Int {
  entries.count(saved => saved.covers(path))
}

pub spec fn times_saved_as_counted(entries: [Entry], path: Prefix) -> Int {
  entries.count(saved => saved.state is :finished(_) and saved.covers(path))
}

pub spec fn saved_total(entries: [Entry], name: Name) -> Int {
  entries.sum(saved => if saved.state is :finished(words) { stated_in(words, name) } else { 0 })
}

// The saved branches cover the search without overlap. The finished ones have the same paths and
// the same totals as the ledger's, so the same paths are left to search.
pub spec fn Snapshot.describes(self, ledger: Ledger) -> Bool {
  (every path: Prefix { times_saved(@branches, path) == 1 })
    and (every path: Prefix {
      times_saved_as_counted(@branches, path) == times_counted(ledger.finished, path)
    })
    and every name: Name {
      saved_total(@branches, name) == total_of(ledger.finished, name)
    }
}

fn entry(branch: Branch, take state: State) -> Entry {
  claim every path: Prefix { result.covers(path) == branch.covers(path) }
  claim result.state == state

  Entry { prefix: branch.prefix, skipped: branch.skipped(), state }
}

pub fn Snapshot.of(ledger: Ledger, command: List<Text>, search_name: Text) -> Snapshot {
  claim result.describes(ledger)
  claim result.command == command and result.search_name == search_name

  waiting = ledger.waiting.map(branch => entry(branch, :waiting))
  prove waiting.size == ledger.waiting.items().size
  prove every path: Prefix {
    every at, branch in ledger.waiting.items() { waiting[at].covers(path) == branch.covers(path) }
  }

  assigned = ledger.assigned.entry_list().map(held => entry(held.value, :assigned(held.key)))
  finished =
    ledger.finished.values().map(part => entry(part.branch, :finished(part.counts.words())))

  // Each list stands for its own part of the ledger.
  prove every path: Prefix {
    times_saved(waiting, path) == ledger.waiting.items().count(branch => branch.covers(path))
      and times_saved(assigned, path)
        == ledger.assigned.values().count(branch => branch.covers(path))
      and times_saved(finished, path) == times_counted(ledger.finished, path)
      and times_saved_as_counted(waiting, path) == 0
      and times_saved_as_counted(assigned, path) == 0
      and times_saved_as_counted(finished, path) == times_counted(ledger.finished, path)
  }

  prove every name: Name {
    saved_total(waiting, name) == 0
      and saved_total(assigned, name) == 0
      and saved_total(finished, name) == total_of(ledger.finished, name)
  }

  var branches = waiting + assigned + finished
  branches.sort_by(saved => saved.prefix[..])
  Snapshot { command, search_name, branches }
}

// Rebuilds the ledger by handing each branch over again, from the root down, so the ledger's rules
// hold whatever the file says. Branches that were assigned come back as waiting.
pub fn Snapshot.restore(self) -> Ledger {
  claim if succeeds { @describes(result) and result.assigned.is_empty() }

  var unused = Map<Prefix, Entry>(), ledger = Ledger.new()
  for at, saved in @branches {
    invariant identical(unused.values(), @branches[..at])

    if unused.put(saved.prefix, saved) is not none { fail Damage.bad_tree }
  }

  for id in 0..@branches.size {
    invariant unused.size == @branches.size - id
    invariant every prefix, saved in unused { saved.prefix == prefix }
    invariant every worker, _ in ledger.assigned { 0 <= worker < id }
    invariant every path: Prefix {
      times_saved(@branches, path) + ledger.waiting.items().count(branch => branch.covers(path))
        == times_saved(unused.values(), path) + 1
    }

    invariant every path: Prefix {
      times_saved_as_counted(@branches, path)
        == times_saved_as_counted(unused.values(), path) + times_counted(ledger.finished, path)
    }

    invariant every name: Name {
      saved_total(@branches, name)
        == saved_total(unused.values(), name) + total_of(ledger.finished, name)
    }

    // No child has died in a new ledger, so every machine and every number of attempts gets the
    // same branch. Each entry has a worker of its own, since an unfinished one is held until the
    // end.
    branch = ledger.assign(id, :home, attempts: 1) else fail Damage.bad_tree
    saved = unused.swap_remove(branch.prefix) else fail Damage.bad_tree

    // It only skips something already if its parent listed a skip inside it, which is an overlap.
    if not branch.skipped().is_empty() { fail Damage.bad_tree }
    replay(edit ledger, id, saved)
  }

  if not ledger.waiting.is_empty() { fail Damage.bad_tree }
  for id in 0..@branches.size {
    invariant every worker, _ in ledger.assigned { id <= worker < @branches.size }

    ledger.recover(id)
  }

  ledger
}

// Has a worker that owns the whole subtree at a saved prefix do what was done with it.
fn replay(edit ledger: Ledger, id: WorkerId, saved: Entry) {
  proved require ledger.assigned.get(id) is some(held)
    and held.prefix == saved.prefix
    and every hole: Prefix { not held.skips(hole) }
  claim others_keep_theirs(old ledger.assigned, ledger.assigned, id)
  claim if succeeds {
    every path: Prefix {
      ledger.waiting.items().count(branch => branch.covers(path)) + Int(saved.covers(path))
        == (old ledger.waiting).items().count(branch => branch.covers(path))
          + Int(saved.prefix.is_prefix_of(path))
    }
  }

  claim if succeeds {
    every path: Prefix {
      times_counted(ledger.finished, path)
        == times_counted(old ledger.finished, path)
          + Int(saved.state is :finished(_) and saved.covers(path))
    }
  }

  claim if succeeds {
    every name: Name {
      total_of(ledger.finished, name)
        == total_of(old ledger.finished, name)
          + if saved.state is :finished(words) { stated_in(words, name) } else { 0 }
    }
  }

  for at, gift in saved.skipped {
    invariant ledger.assigned.get(id) is some(kept) and every path: Prefix {
      kept.covers(path)
        == (saved.prefix.is_prefix_of(path)
          and every hole in saved.skipped[..at] { not hole.is_prefix_of(path) })
    }

    invariant every path: Prefix {
      ledger.waiting.items().count(branch => branch.covers(path))
          + Int(ledger.assigned[id].covers(path))
        == (old ledger.waiting).items().count(branch => branch.covers(path))
          + Int(saved.prefix.is_prefix_of(path))
    }

    if not ledger.hand_over(id, gift) { fail Damage.bad_tree }
  }

  if saved.state is :finished(words) {
    counts = protocol.parse_counts(words.map(word => word[..])) else fail Damage.bad_format
    if not ledger.finish(id, counts) { panic("the branch was just assigned") }
  }
}

// A total that was exact when it was saved is exact when it's restored.
pub proof fn resumes_exactly(before: Ledger, saved: Snapshot, after: Ledger) {
  require saved.describes(before), saved.describes(after)
  claim every name: Name {
    every solutions: List<Solution> {
      is_exact(after.finished, name, solutions) == is_exact(before.finished, name, solutions)
    }
  }
}

fn checksum_line(body: [u8]) -> Text { "\"{codec.hex(sha256.sha256(body))}\"\n" }

pub fn Snapshot.encode(self) -> Text {
  claim Snapshot.decode(result) == self

  body = json.encode(self)
  "{body}\n{checksum_line(body)}"
}

pub fn Snapshot.decode(contents: [u8]) -> Snapshot {
  (body, some(checksum)) = contents.cut('\n') else fail Damage.bad_checksum
  if checksum != checksum_line(body).bytes { fail Damage.bad_checksum }
  json.decode_saved<Snapshot>(body) catch _ { fail Damage.bad_format }
}
