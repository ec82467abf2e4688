// The resume file: a line of JSON that holds the tree of branches, and a line with its SHA-256.
import codec
import json { Json }
import sha256
import ./branch { Branch, Prefix }
import ./ledger { Ledger, WorkerId }
import ./protocol

// Counts are kept as "NAME=COUNT", since JSON's readers round or refuse a long number.
pub type State = waiting | assigned(WorkerId) | finished(List<Text>)

pub data Entry { prefix: Prefix, skipped: List<Prefix>, state: State }

// Sorted by prefix, so each branch comes before those that were cut out of it.
pub data Snapshot { command: List<Text>, search_name: Text, branches: List<Entry> }

Snapshot is Json { is_saved = true }

pub table Damage | message: LogLine {
  bad_checksum   | "its checksum is wrong"
  bad_format     | "it isn't in this version's format"
  bad_tree       | "its branches don't cover the search exactly once"
}

pub Damage is Shown {
  fn text(self) -> LogLine { "the resume file can't be used: {@message}" }
}

fn entry(branch: Branch, take state: State) -> Entry {
  Entry { prefix: branch.prefix, skipped: branch.skipped.sorted(), state }
}

pub fn Snapshot.of(ledger: Ledger, command: List<Text>, search_name: Text) -> Snapshot {
  var branches = ledger.waiting.map(branch => entry(branch, :waiting))
  for id, branch in ledger.assigned { branches.push(entry(branch, :assigned(id))) }
  for part in ledger.finished {
    branches.push(entry(part.branch, :finished(part.counts.words())))
  }

  branches.sort_by(saved => saved.prefix[..])
  Snapshot { command, search_name, branches }
}

// Rebuilds the ledger by handing each branch over again, from the root down, so the ledger's rules
// hold whatever the file says. Branches that were assigned come back as waiting.
pub fn Snapshot.restore(self) -> Ledger {
  var unused = Map.of(@branches, saved => (saved.prefix, saved)), ledger = Ledger.new()
  for id in 0..@branches.size {
    branch = ledger.assign(id, Set()) else fail Damage.bad_tree
    saved = unused.swap_remove(branch.prefix) else fail Damage.bad_tree

    // It only skips something already if its parent listed a skip inside it, which is an overlap.
    if not branch.skipped.is_empty() { fail Damage.bad_tree }
    for gift in saved.skipped {
      if not ledger.hand_over(id, gift) { fail Damage.bad_tree }
    }

    if saved.state is :finished(words) {
      counts = protocol.parse_counts(words.map(word => word[..])) else fail Damage.bad_format
      if not ledger.finish(id, counts) { panic("the branch was just assigned") }
    }
  }

  if not ledger.waiting.is_empty() { fail Damage.bad_tree }
  for id in 0..@branches.size { _ = ledger.recover(id) }
  ledger
}

fn checksum_line(body: [u8]) -> Text { "\"{codec.hex(sha256.sha256(body))}\"\n" }

pub fn Snapshot.encode(self) -> Text {
  body = json.encode(self)
  "{body}\n{checksum_line(body)}"
}

pub fn Snapshot.decode(contents: [u8]) -> Snapshot {
  (body, some(checksum)) = contents.cut('\n') else fail Damage.bad_checksum
  if checksum != checksum_line(body).bytes { fail Damage.bad_checksum }
  json.decode_saved<Snapshot>(body) catch _ { fail Damage.bad_format }
}
