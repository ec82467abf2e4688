// What the user is told about a search.
import ./branch { Prefix }
import ./ledger { Ledger }
import ./protocol
import ./resume { Snapshot }

// The first line says whether the counts are final. Partial ones are written with >=, so that a
// line that's copied by itself can't pass for a total.
pub fn counts_lines(ledger: Ledger) -> List<Text> {
  claim result.size > 0 and (result[0] == "final") == ledger.is_final()
  claim ledger.totals().are_spelled_by(result[1..], if ledger.is_final() { "=" } else { ">=" })

  totals = ledger.totals()
  if ledger.is_final() { ["final"] + totals.words() } else { ["partial"] + totals.words_with(">=") }
}

// Draws the tree of who owns what, with each branch indented below the one it was cut out of.
pub fn tree_lines(snapshot: Snapshot) -> List<Text> {
  var lines = List<Text>(), ancestors = List<Prefix>()
  for entry in snapshot.branches {
    ancestors.retain(ancestor => branch.leads_to(ancestor, entry.prefix))
    state: Text = match entry.state {
      :waiting => "waiting"
      :assigned(id) => "assigned to worker {id}"
      :finished(counts) => (["finished"] + counts).join(" ")
    }

    lines.push("{"  ".repeat(ancestors.size)}{protocol.prefix_text(entry.prefix)} {state}")
    ancestors.push(entry.prefix)
  }

  lines
}
