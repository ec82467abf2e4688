// What the user is told about a search.
import ./ledger { Ledger }

// The first line says whether the counts are final. Partial ones are written with >=, so that a
// line that's copied by itself can't pass for a total.
pub fn counts_lines(ledger: Ledger) -> List<Text> {
  claim result.size > 0 and (result[0] == "final") == ledger.is_final()

  words = ledger.totals().words()
  if ledger.is_final() { return ["final"] + words }
  ["partial"] + words.map(word => word.replace("=", ">="))
}
