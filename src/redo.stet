// What `redo` makes of a saved search.
import ./branch { Prefix, leads_to }
import ./counts { Name, stated_in }
import ./ledger { Ledger, Solution, is_exact, times_counted }
import ./protocol
import ./resume { Entry, Snapshot, saved_total, times_saved_as_counted }

// A finished branch has one set of counts, which doesn't say how much came from any part of it.
pub data Inseparable { part: Prefix, whole: Prefix }

pub Inseparable is Shown {
  fn text(self) -> LogLine {
    part = protocol.prefix_text(@part)
    whole = protocol.prefix_text(@whole)
    "the counts for {part} can't be told from the rest of the finished branch {whole}. To search all of that again, redo {whole}"
  }
}

// Whether its counts are for the node at `prefix` and for something above it too.
fn counts_more_than(entry: Entry, prefix: Prefix) -> Bool {
  entry.state is :finished(_)
    and entry.prefix != prefix
    and leads_to(entry.prefix, prefix)
    and not entry.skipped.any(hole => leads_to(hole, prefix))
}

spec fn is_finished_outside(entry: Entry, prefix: Prefix) -> Bool {
  entry.state is :finished(_)
    and not prefix.is_prefix_of(entry.prefix)
    and every path: Prefix { not (entry.covers(path) and prefix.is_prefix_of(path)) }
}

fn is_below(node: Prefix, top: Prefix) -> Bool {
  claim result == (top.is_prefix_of(node) and node != top)

  node.size > top.size and leads_to(top, node)
}

// It's the same search, with the same branches apart from those below `prefix`. The finished ones
// that have no path at or below `prefix` keep their paths and their counts, and all the others
// wait. No other path stops being finished.
pub spec fn is_redo_of(after: Snapshot, before: Snapshot, prefix: Prefix) -> Bool {
  kept = before.branches.filter(saved => not is_below(saved.prefix, prefix))
  after.command == before.command
    and after.search_name == before.search_name
    and after.branches.size == kept.size
    and (every at, saved in kept { is_what_remains(after.branches[at], saved, prefix) })
    and every path: Prefix {
      times_saved_as_counted(after.branches, path)
        == if prefix.is_prefix_of(path) { 0 } else { times_saved_as_counted(before.branches, path) }
    }
}

spec fn is_what_remains(after: Entry, before: Entry, prefix: Prefix) -> Bool {
  after.prefix == before.prefix
    and after.skipped == before.skipped.filter(hole => not is_below(hole, prefix))
    and if is_finished_outside(before, prefix) {
      after.state == before.state
        and every path: Prefix { after.covers(path) == before.covers(path) }
    } else {
      after.state is :waiting
    }
}

// Whether the order to search this branch would name `node`.
spec fn names(entry: Entry, node: Prefix) -> Bool {
  entry.prefix == node or entry.skipped.has(node)
}

// Makes all that's at or below `prefix` wait again, along with whatever was left assigned. The
// branches below it go back into the one that has its node.
pub fn after_redo(before: Snapshot, prefix: Prefix) -> Snapshot {
  claim if succeeds { is_redo_of(result, before, prefix) }

  // The mended search may lack any node below the prefix, and any that no child gave.
  claim if succeeds {
    every saved in result.branches {
      every node: Prefix {
        if names(saved, node) {
          not is_below(node, prefix) and any earlier in before.branches { names(earlier, node) }
        }
      }
    }
  }

  // A sound file is only refused if a finished branch has the prefix below its top.
  claim succeeds
    == (Snapshot.restore returned _ and every saved in before.branches {
      not (saved.state is :finished(_) and saved.covers(prefix) and saved.prefix != prefix)
    })

  _ = before.restore()  // Dropping a branch's counts mustn't hide that they were damaged.
  if before.branches.first_where(saved => counts_more_than(saved, prefix)) is some(whole) {
    fail Inseparable { part: prefix, whole: whole.prefix }
  }

  kept = before.branches.filter(saved => not is_below(saved.prefix, prefix))
  branches = kept.map(saved => trim(saved, prefix))
  prove every path: Prefix {
    prefix.is_prefix_of(path)
      or times_saved_as_counted(kept, path) == times_saved_as_counted(before.branches, path)
  }

  prove every path: Prefix {
    times_saved_as_counted(branches, path)
      == if prefix.is_prefix_of(path) { 0 } else { times_saved_as_counted(kept, path) }
  }

  Snapshot { command: before.command, search_name: before.search_name, branches }
}

// Drops a branch's skips below `prefix`, and makes it wait unless it's finished outside that.
fn trim(entry: Entry, prefix: Prefix) -> Entry {
  proved require not counts_more_than(entry, prefix)
  claim is_what_remains(result, entry, prefix)
  claim every path: Prefix {
    (result.state is :finished(_) and result.covers(path))
      == (entry.state is :finished(_) and entry.covers(path) and not prefix.is_prefix_of(path))
  }

  keeps_counts = entry.state is :finished(_) and not leads_to(prefix, entry.prefix)
  Entry {
    prefix: entry.prefix,
    skipped: entry.skipped.filter(hole => not is_below(hole, prefix)),
    state: if keeps_counts { entry.state } else { :waiting },
  }
}

// However wrong the counts were at or below the prefix, none of that is left in the total. It's
// exact if the finished branches elsewhere have true counts.
pub proof fn redoes_exactly(before: Snapshot, prefix: Prefix, saved: Snapshot, after: Ledger) {
  require is_redo_of(saved, before, prefix), saved.describes(after)
  claim every path: Prefix {
    if prefix.is_prefix_of(path) { times_counted(after.finished, path) == 0 }
  }

  claim every name: Name {
    every solutions: List<Solution> {
      if every earlier in before.branches {
        if is_finished_outside(earlier, prefix) { is_true(earlier, name, solutions) }
      } {
        is_exact(after.finished, name, solutions)
      }
    }
  } by {
    kept = before.branches.filter(earlier => not is_below(earlier.prefix, prefix))
    prove every at, earlier in kept {
      if not is_finished_outside(earlier, prefix) or is_true(earlier, name, solutions) {
        is_true(saved.branches[at], name, solutions)
      }
    } by {
      stays_true(earlier, prefix, saved.branches[at], name, solutions)
    }

    true_counts_add_up(saved.branches, name, solutions)
  }
}

spec fn is_true(entry: Entry, name: Name, solutions: [Solution]) -> Bool {
  if entry.state is :finished(words) {
    stated_in(words, name) == solutions.count(solution => entry.covers(solution.path))
  } else {
    true
  }
}

proof fn stays_true(
  before: Entry,
  prefix: Prefix,
  after: Entry,
  name: Name,
  solutions: [Solution],
) {
  require is_what_remains(after, before, prefix)
  claim if not is_finished_outside(before, prefix) or is_true(before, name, solutions) {
    is_true(after, name, solutions)
  }
}

proof fn true_counts_add_up(entries: [Entry], name: Name, solutions: [Solution]) {
  claim if every saved in entries { is_true(saved, name, solutions) } {
    saved_total(entries, name)
      == solutions.sum(solution => times_saved_as_counted(entries, solution.path))
  }

  if entries.size > 0 {
    true_counts_add_up(entries[..entries.size - 1], name, solutions)
  }
}
