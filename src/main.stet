// The command line, and the exit codes.
import cli
import io
import ./puzzle
import ./tile_command

// Spreads an uneven search over several processes, and counts its solutions exactly.
type Command =
  | tile(puzzle: cli.File)  // be a search program that counts a puzzle's tilings

Command is cli.Cli

const exit_cannot_start: u8 = 2

fn tile(file: Path) -> u8 {
  text = io.read_text(file) catch e { return io.report(exit_cannot_start, "tilesplit: {e}") }
  parsed = puzzle.parse(text) catch e {
    return io.report(
      exit_cannot_start,
      "tilesplit: {file.display()}, line {e.line_number}: {e.problem.message}",
    )
  }

  tile_command.serve(parsed) catch e { return io.report(1, "tilesplit: {e}") }
  0
}

fn main() -> u8 {
  command = cli.read<Command>("tilesplit") catch e { return cli.report(e) }
  match command {
    :tile(file) => tile(file.path())
  }
}
