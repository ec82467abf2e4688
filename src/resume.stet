// The resume file: a line of JSON that holds the tree of branches, and a line with its SHA-256.
import codec
import json { Json }
import sha256
import ./branch { Branch, Prefix, leads_to }
import ./counts { Name, stated_in }
import ./ledger {
  Ledger, Solution, WorkerId, is_exact, others_keep_theirs, times_counted, total_of,
}
import ./protocol

// Counts are kept as "NAME=COUNT", since JSON's readers round or refuse a long number.
pub type State = waiting | assigned(WorkerId) | finished(List<Text>)

pub data Entry { prefix: Prefix, skipped: List<Prefix>, state: State }

// Sorted by prefix, so each branch comes before those that were cut out of it.
pub data Snapshot { command: List<Text>, search_name: Text, branches: List<Entry> }

Snapshot is Json { is_saved = true }

pub table Damage | message: LogLine {
  bad_checksum   | "its checksum is wrong"
  bad_format     | "it isn't in this version's format"
  bad_tree       | "its branches don't cover the search exactly once"
}

pub Damage is Shown {
  fn text(self) -> LogLine { "the resume file can't be used: {@message}" }
}

// A finished branch has one set of counts, which doesn't say how much came from any part of it.
pub data Inseparable { part: Prefix, whole: Prefix }

pub Inseparable is Shown {
  fn text(self) -> LogLine {
    part = protocol.prefix_text(@part)
    whole = protocol.prefix_text(@whole)
    "the counts for {part} can't be told from the rest of the finished branch {whole}. To search all of that again, redo {whole}"
  }
}

spec fn Entry.covers(self, path: Prefix) -> Bool {
  @prefix.is_prefix_of(path) and every hole in @skipped { not hole.is_prefix_of(path) }
}

spec fn times_saved(entries: [Entry], path: Prefix) -> Int {
  entries.count(saved => saved.covers(path))
}

spec fn times_saved_as_counted(entries: [Entry], path: Prefix) -> Int {
  entries.count(saved => saved.state is :finished(_) and saved.covers(path))
}

spec fn saved_total(entries: [Entry], name: Name) -> Int {
  entries.sum(saved => if saved.state is :finished(words) { stated_in(words, name) } else { 0 })
}

// The saved branches cover the search without overlap. The finished ones have the same paths and
// the same totals as the ledger's, so the same paths are left to search.
pub spec fn Snapshot.describes(self, ledger: Ledger) -> Bool {
  (every path: Prefix { times_saved(@branches, path) == 1 })
    and (every path: Prefix {
      times_saved_as_counted(@branches, path) == times_counted(ledger.finished, path)
    })
    and every name: Name {
      saved_total(@branches, name) == total_of(ledger.finished, name)
    }
}

fn entry(branch: Branch, take state: State) -> Entry {
  claim every path: Prefix { result.covers(path) == branch.covers(path) }
  claim result.state == state

  Entry { prefix: branch.prefix, skipped: branch.skipped(), state }
}

pub fn Snapshot.of(ledger: Ledger, command: List<Text>, search_name: Text) -> Snapshot {
  claim result.describes(ledger)
  claim result.command == command and result.search_name == search_name

  waiting = ledger.waiting.map(branch => entry(branch, :waiting))
  prove waiting.size == ledger.waiting.items().size
  prove every path: Prefix {
    every at, branch in ledger.waiting.items() { waiting[at].covers(path) == branch.covers(path) }
  }

  assigned = ledger.assigned.entry_list().map(held => entry(held.value, :assigned(held.key)))
  finished =
    ledger.finished.values().map(part => entry(part.branch, :finished(part.counts.words())))

  // Each list stands for its own part of the ledger.
  prove every path: Prefix {
    times_saved(waiting, path) == ledger.waiting.items().count(branch => branch.covers(path))
      and times_saved(assigned, path)
        == ledger.assigned.values().count(branch => branch.covers(path))
      and times_saved(finished, path) == times_counted(ledger.finished, path)
      and times_saved_as_counted(waiting, path) == 0
      and times_saved_as_counted(assigned, path) == 0
      and times_saved_as_counted(finished, path) == times_counted(ledger.finished, path)
  }

  prove every name: Name {
    saved_total(waiting, name) == 0
      and saved_total(assigned, name) == 0
      and saved_total(finished, name) == total_of(ledger.finished, name)
  }

  var branches = waiting + assigned + finished
  branches.sort_by(saved => saved.prefix[..])
  Snapshot { command, search_name, branches }
}

// Rebuilds the ledger by handing each branch over again, from the root down, so the ledger's rules
// hold whatever the file says. Branches that were assigned come back as waiting.
pub fn Snapshot.restore(self) -> Ledger {
  claim if succeeds { @describes(result) and result.assigned.is_empty() }

  var unused = Map<Prefix, Entry>(), ledger = Ledger.new()
  for at, saved in @branches {
    invariant identical(unused.values(), @branches[..at])

    if unused.put(saved.prefix, saved) is not none { fail Damage.bad_tree }
  }

  for id in 0..@branches.size {
    invariant unused.size == @branches.size - id
    invariant every prefix, saved in unused { saved.prefix == prefix }
    invariant every worker, _ in ledger.assigned { 0 <= worker < id }
    invariant every path: Prefix {
      times_saved(@branches, path) + ledger.waiting.items().count(branch => branch.covers(path))
        == times_saved(unused.values(), path) + 1
    }

    invariant every path: Prefix {
      times_saved_as_counted(@branches, path)
        == times_saved_as_counted(unused.values(), path) + times_counted(ledger.finished, path)
    }

    invariant every name: Name {
      saved_total(@branches, name)
        == saved_total(unused.values(), name) + total_of(ledger.finished, name)
    }

    branch = ledger.assign(id, :home, attempts: 1) else fail Damage.bad_tree
    saved = unused.swap_remove(branch.prefix) else fail Damage.bad_tree

    // It only skips something already if its parent listed a skip inside it, which is an overlap.
    if not branch.skipped().is_empty() { fail Damage.bad_tree }
    replay(edit ledger, id, saved)
  }

  if not ledger.waiting.is_empty() { fail Damage.bad_tree }
  for id in 0..@branches.size {
    invariant every worker, _ in ledger.assigned { id <= worker < @branches.size }

    ledger.recover(id)
  }

  ledger
}

// Has a worker that owns the whole subtree at a saved prefix do what was done with it.
fn replay(edit ledger: Ledger, id: WorkerId, saved: Entry) {
  proved require ledger.assigned.get(id) is some(held)
    and held.prefix == saved.prefix
    and every hole: Prefix { not held.skips(hole) }
  claim others_keep_theirs(old ledger.assigned, ledger.assigned, id)
  claim if succeeds {
    every path: Prefix {
      ledger.waiting.items().count(branch => branch.covers(path)) + Int(saved.covers(path))
        == (old ledger.waiting).items().count(branch => branch.covers(path))
          + Int(saved.prefix.is_prefix_of(path))
    }
  }

  claim if succeeds {
    every path: Prefix {
      times_counted(ledger.finished, path)
        == times_counted(old ledger.finished, path)
          + Int(saved.state is :finished(_) and saved.covers(path))
    }
  }

  claim if succeeds {
    every name: Name {
      total_of(ledger.finished, name)
        == total_of(old ledger.finished, name)
          + if saved.state is :finished(words) { stated_in(words, name) } else { 0 }
    }
  }

  for at, gift in saved.skipped {
    invariant ledger.assigned.get(id) is some(kept) and every path: Prefix {
      kept.covers(path)
        == (saved.prefix.is_prefix_of(path)
          and every hole in saved.skipped[..at] { not hole.is_prefix_of(path) })
    }

    invariant every path: Prefix {
      ledger.waiting.items().count(branch => branch.covers(path))
          + Int(ledger.assigned[id].covers(path))
        == (old ledger.waiting).items().count(branch => branch.covers(path))
          + Int(saved.prefix.is_prefix_of(path))
    }

    if not ledger.hand_over(id, gift) { fail Damage.bad_tree }
  }

  if saved.state is :finished(words) {
    counts = protocol.parse_counts(words.map(word => word[..])) else fail Damage.bad_format
    if not ledger.finish(id, counts) { panic("the branch was just assigned") }
  }
}

// A total that was exact when it was saved is exact when it's restored.
pub proof fn resumes_exactly(before: Ledger, saved: Snapshot, after: Ledger) {
  require saved.describes(before), saved.describes(after)
  claim every name: Name {
    every solutions: List<Solution> {
      is_exact(after.finished, name, solutions) == is_exact(before.finished, name, solutions)
    }
  }
}

// Whether its counts are for the node at `prefix` and for something above it too.
fn Entry.counts_more_than(self, prefix: Prefix) -> Bool {
  @state is :finished(_)
    and @prefix != prefix
    and leads_to(@prefix, prefix)
    and not @skipped.any(hole => leads_to(hole, prefix))
}

spec fn Entry.is_finished_outside(self, prefix: Prefix) -> Bool {
  @state is :finished(_)
    and not prefix.is_prefix_of(@prefix)
    and every path: Prefix { not (@covers(path) and prefix.is_prefix_of(path)) }
}

fn is_below(node: Prefix, top: Prefix) -> Bool {
  claim result == (top.is_prefix_of(node) and node != top)

  node.size > top.size and leads_to(top, node)
}

// It's the same search, with the same branches apart from those below `prefix`. The finished ones
// that have no path at or below `prefix` keep their paths and their counts, and all the others
// wait. No other path stops being finished.
pub spec fn Snapshot.reopens(self, before: Snapshot, prefix: Prefix) -> Bool {
  kept = before.branches.filter(saved => not is_below(saved.prefix, prefix))
  @command == before.command
    and @search_name == before.search_name
    and @branches.size == kept.size
    and (every at, saved in kept { @branches[at].reopens(saved, prefix) })
    and every path: Prefix {
      times_saved_as_counted(@branches, path)
        == if prefix.is_prefix_of(path) { 0 } else { times_saved_as_counted(before.branches, path) }
    }
}

spec fn Entry.reopens(self, before: Entry, prefix: Prefix) -> Bool {
  @prefix == before.prefix
    and @skipped == before.skipped.filter(hole => not is_below(hole, prefix))
    and if before.is_finished_outside(prefix) {
      @state == before.state and every path: Prefix { @covers(path) == before.covers(path) }
    } else {
      @state is :waiting
    }
}

// Whether the order to search this branch would name `node`.
spec fn Entry.names(self, node: Prefix) -> Bool { @prefix == node or @skipped.has(node) }

// Makes all that's at or below `prefix` wait again, along with whatever was left assigned. The
// branches below it go back into the one that has its node.
pub fn Snapshot.reopened(self, prefix: Prefix) -> Snapshot {
  claim if succeeds { result.reopens(self, prefix) }

  // The mended search may lack any node below the prefix, and any that no child gave.
  claim if succeeds {
    every saved in result.branches {
      every node: Prefix {
        if saved.names(node) {
          not is_below(node, prefix) and any earlier in @branches { earlier.names(node) }
        }
      }
    }
  }

  // A sound file is only refused if a finished branch has the prefix below its top.
  claim succeeds
    == (Snapshot.restore returned _ and every saved in @branches {
      not (saved.state is :finished(_) and saved.covers(prefix) and saved.prefix != prefix)
    })

  _ = @restore()  // Dropping a branch's counts mustn't hide that they were damaged.
  if @branches.first_where(saved => saved.counts_more_than(prefix)) is some(whole) {
    fail Inseparable { part: prefix, whole: whole.prefix }
  }

  kept = @branches.filter(saved => not is_below(saved.prefix, prefix))
  branches = kept.map(saved => saved.reopened(prefix))
  prove every path: Prefix {
    prefix.is_prefix_of(path)
      or times_saved_as_counted(kept, path) == times_saved_as_counted(@branches, path)
  }

  prove every path: Prefix {
    times_saved_as_counted(branches, path)
      == if prefix.is_prefix_of(path) { 0 } else { times_saved_as_counted(kept, path) }
  }

  Snapshot { command: @command, search_name: @search_name, branches }
}

fn Entry.reopened(self, prefix: Prefix) -> Entry {
  proved require not @counts_more_than(prefix)
  claim result.reopens(self, prefix)
  claim every path: Prefix {
    (result.state is :finished(_) and result.covers(path))
      == (@state is :finished(_) and @covers(path) and not prefix.is_prefix_of(path))
  }

  keeps_counts = @state is :finished(_) and not leads_to(prefix, @prefix)
  Entry {
    prefix: @prefix,
    skipped: @skipped.filter(hole => not is_below(hole, prefix)),
    state: if keeps_counts { @state } else { :waiting },
  }
}

// However wrong the counts were at or below the prefix, none of that is left in the total. It's
// exact if the finished branches elsewhere have true counts.
pub proof fn redoes_exactly(before: Snapshot, prefix: Prefix, saved: Snapshot, after: Ledger) {
  require saved.reopens(before, prefix), saved.describes(after)
  claim every path: Prefix {
    if prefix.is_prefix_of(path) { times_counted(after.finished, path) == 0 }
  }

  claim every name: Name {
    every solutions: List<Solution> {
      if every earlier in before.branches {
        if earlier.is_finished_outside(prefix) { earlier.is_true(name, solutions) }
      } {
        is_exact(after.finished, name, solutions)
      }
    }
  } by {
    kept = before.branches.filter(earlier => not is_below(earlier.prefix, prefix))
    prove every at, earlier in kept {
      if not earlier.is_finished_outside(prefix) or earlier.is_true(name, solutions) {
        saved.branches[at].is_true(name, solutions)
      }
    } by {
      stays_true(earlier, prefix, saved.branches[at], name, solutions)
    }

    true_counts_add_up(saved.branches, name, solutions)
  }
}

spec fn Entry.is_true(self, name: Name, solutions: [Solution]) -> Bool {
  if @state is :finished(words) {
    stated_in(words, name) == solutions.count(solution => @covers(solution.path))
  } else {
    true
  }
}

proof fn stays_true(
  before: Entry,
  prefix: Prefix,
  after: Entry,
  name: Name,
  solutions: [Solution],
) {
  require after.reopens(before, prefix)
  claim if not before.is_finished_outside(prefix) or before.is_true(name, solutions) {
    after.is_true(name, solutions)
  }
}

proof fn true_counts_add_up(entries: [Entry], name: Name, solutions: [Solution]) {
  claim if every saved in entries { saved.is_true(name, solutions) } {
    saved_total(entries, name)
      == solutions.sum(solution => times_saved_as_counted(entries, solution.path))
  }

  if entries.size > 0 {
    true_counts_add_up(entries[..entries.size - 1], name, solutions)
  }
}

fn checksum_line(body: [u8]) -> Text { "\"{codec.hex(sha256.sha256(body))}\"\n" }

pub fn Snapshot.encode(self) -> Text {
  claim Snapshot.decode(result) == self

  body = json.encode(self)
  "{body}\n{checksum_line(body)}"
}

pub fn Snapshot.decode(contents: [u8]) -> Snapshot {
  (body, some(checksum)) = contents.cut('\n') else fail Damage.bad_checksum
  if checksum != checksum_line(body).bytes { fail Damage.bad_checksum }
  json.decode_saved<Snapshot>(body) catch _ { fail Damage.bad_format }
}
