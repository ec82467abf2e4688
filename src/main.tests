// These tests run the real main on a simulated machine. The scripts in test/ use real processes.
import server/scenarios { CommandResult, run_command }

fn with_tool(scene: fn()) {
  scenarios.run(
    main,
    autostart: false,
    files: [("square", "board\n..\n..\ntile\n##\n"), ("typo", "board\n..\ntiles\n")],
    scene,
  )
}

test "the built-in search program answers orders" with scenarios {
  with_tool(() => {
    result = run_command("tile square", input: "split\nsearch /\nsplit\nwrap-up\n")
    lines = result.stdout.lines()
    expect result.exit_code == 0 and lines[0].starts_with("ready polyominoes-")
    expect lines[1..] == ["give /0", "give /1", "done / nodes=1 tilings=0"]
  })
}

test "it says what's wrong with a puzzle or an order" with scenarios {
  with_tool(() => {
    expect run_command("tile absent")
      == CommandResult { exit_code: 2, stderr: "tilesplit: \"absent\": no such file or folder\n" }
    expect run_command("tile typo") == CommandResult {
      exit_code: 2,
      stderr: "tilesplit: typo, line 3: expected `tile`, `tile once` or a row of . and #\n",
    }

    expect run_command("tile square", input: "hello\n").stderr
      == "tilesplit: line 1 isn't an order\n"
    expect run_command("tile square", input: "search /7\n").stderr
      == "tilesplit: line 1: that prefix isn't in this puzzle's search\n"
  })
}
