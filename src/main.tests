// These tests run the real main on a simulated machine.
import server/scenarios { CommandResult, run_command, start_command }

const triangle = "0 0 4 0\n4 0 0 3\n0 3 0 0\n"

fn with_tool(scene: fn()) {
  scenarios.run(main, autostart: false, files: [("triangle", triangle)], scene)
}

test "a drawing comes from a file or from standard input" with scenarios {
  with_tool(() => {
    expected = CommandResult { stdout: "cut 1: 0,0 4,0\ncut 2: 0,3 4,0\ncut 3: 0,0 0,3\n" }
    expect run_command("triangle") == expected
    expect run_command("", input: triangle) == expected
  })
}

test "a problem that remains exits with 1" with scenarios {
  with_tool(() => {
    expect run_command("", input: "0 0 1 0") == CommandResult {
      exit_code: 1,
      stdout: """
        cut 1: 0,0 1,0
        problem: loose end at 0,0 (line 1)
        problem: loose end at 1,0 (line 1)

        """,
    }
  })
}

test "input that can't be read exits with 2, and prints no cuts" with scenarios {
  with_tool(() => {
    expect run_command("x")
      == CommandResult { exit_code: 2, stderr: "preflight: \"x\": no such file or folder\n" }
    expect run_command("", input: "0 0 1 1\n0 0 1\n") == CommandResult {
      exit_code: 2,
      stderr: "preflight: line 2: expected four numbers, x1 y1 x2 y2\n",
    }
  })
}

test "output that's lost exits with 3" with scenarios {
  with_tool(() => {
    process = start_command("triangle")
    process.close_output()
    expect process.wait_for_exit(1m) == 3
  })
}
