// Connects the built-in search program to standard input and output.
import codec
import error
import io
import sha256
import streams
import system
import tasks
import ./protocol { Order, Report }
import ./puzzle { Puzzle }
import ./tiler { Tiler }

// How many nodes are visited between two chances to notice an order.
const batch_nodes = 2000

// The name changes whenever a choice would mean something else.
fn search_name(puzzle: Puzzle) -> Text {
  "polyominoes-{codec.hex(sha256.sha256("{puzzle.placements}")[..16])}"
}

fn send(report: Report) {
  for line in report.lines() { io.write_stdout("{line}\n") }
}

// Searches until the branch is done or the task is canceled.
fn work(edit tiler: Tiler) -> Report? {
  loop {
    if tiler.work(batch_nodes) is some(report) { return report }
    if not tasks.yield_now() { return none }
  }
}

// Obeys orders until the input ends.
pub fn serve(puzzle: Puzzle) {
  send(:ready(search_name(puzzle)))
  var tiler = Tiler.new(puzzle), lines = streams.LineReader.new(system.no_limit)
  loop {
    (finished, input) = if tiler.is_busy() {
      tasks.race(() => work(edit tiler), () => Stdin.read(65536))
    } else {
      (none, Stdin.read(65536))
    }

    if finished is some(report) { send(report) }
    var bytes = match take input {
      :ok(read) => read
      :canceled | :timed_out => continue
      :closed => return
      :failed(_) | :malformed => fail error.other("the orders can't be read")
    }

    while lines.next_from_buffer(edit bytes, false) {
      order = Order.parse(lines.line()) else fail error.other("line {lines.number} isn't an order")
      reports = tiler.obey(order) catch e { fail error.other("line {lines.number}: {e.message}") }
      for report in reports { send(report) }
    }
  }
}
