// The built-in search program, as a command.
import server/scenarios { CommandResult, run_command, write_file }
import ../main { with_tool }

with scenarios

fn with_puzzles(scene: fn()) {
  with_tool(files: [("square", "board\n..\n..\ntile\n##\n"), ("typo", "board\n..\ntiles\n")], scene)
}

test "the built-in search program answers orders" {
  with_puzzles(() => {
    result = run_command("tile square", input: "split\nsearch /\nsplit\nwrap-up\n")
    lines = result.stdout.lines()
    expect result.exit_code == 0 and lines[0].starts_with("ready polyominoes-")
    expect lines[1..] == ["give /0", "give /1", "done / nodes=1 tilings=0"]
  })
}

test "it takes an order of any length" {
  with_puzzles(() => {
    result = run_command("tile square", input: "search / skip{" /0".repeat(40_000)}\nwrap-up\n")
    expect result.stdout.lines()[1..] == ["give /1", "done / nodes=1 tilings=0"]
  })
}

test "it says what's wrong with a puzzle or an order" {
  with_puzzles(() => {
    expect run_command("tile absent")
      == CommandResult { exit_code: 2, stderr: "tilesplit: \"absent\": no such file or folder\n" }
    expect run_command("tile typo") == CommandResult {
      exit_code: 2,
      stderr: "tilesplit: typo, line 3: expected `tile`, `tile once` or a row of . and #\n",
    }

    write_file("joined", "board\n....\n....\n....\n....\n\ntile\n##\n\n#\n")
    expect run_command("tile joined") == CommandResult {
      exit_code: 2,
      stderr: "tilesplit: joined, line 10: a blank line ended the last drawing, so this row needs a heading\n",
    }

    expect run_command("tile square", input: "hello\n").stderr
      == "tilesplit: line 1 isn't an order\n"
    expect run_command("tile square", input: "search /7\n").stderr
      == "tilesplit: line 1: that prefix isn't in this puzzle's search\n"
  })
}
