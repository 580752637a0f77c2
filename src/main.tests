// These tests run the real main on a simulated machine.
import random
import server/scenarios { CommandResult, run_command, start_command }
import ./printed { Printed }
import ./sketches

const triangle = "0 0 4 0\n4 0 0 3\n0 3 0 0\n"

fn with_tool(scene: fn()) {
  scenarios.run(main, autostart: false, files: [("triangle", triangle)], scene)
}

test "a drawing comes from a file or from standard input" with scenarios {
  with_tool(() => {
    expected = CommandResult { stdout: "cut 1: outline: 0,0 4,0 0,3 0,0\n" }
    expect run_command("--gap 0.1 triangle") == expected
    expect run_command("--gap 0.1", input: triangle) == expected
  })
}

test "a problem that remains exits with 1" with scenarios {
  with_tool(() => {
    expect run_command("--gap 0.1", input: "0 0 1 0") == CommandResult {
      exit_code: 1,
      stdout: """
        cut 1: path: 0,0 1,0
        problem: loose end at 0,0 (line 1): no other loose end is within the gap
        problem: loose end at 1,0 (line 1): no other loose end is within the gap

        """,
    }
  })
}

test "the command prints the report, and its problems set the exit code" (seed: u64)
    with scenarios {
  var rng = random.new(seed)
  sketch = sketches.on_grid(edit rng)
  with_tool(() => {
    ended = run_command("--gap {sketch.gap}", input: sketch.drawing)
    expect Printed.read(ended.stdout) == Printed.of(sketch) and ended.stderr == ""
    expect ended.exit_code == if ended.stdout.contains("problem:") { 1 } else { 0 }
  })
}

test "input that can't be read exits with 2, and prints no cuts" with scenarios {
  with_tool(() => {
    expect run_command("--gap 0.1 x")
      == CommandResult { exit_code: 2, stderr: "preflight: \"x\": no such file or folder\n" }
    expect run_command("--gap 0.1", input: "0 0 1 1\n0 0 1\n") == CommandResult {
      exit_code: 2,
      stderr: "preflight: line 2: expected four numbers, x1 y1 x2 y2\n",
    }
  })
}

test "the gap has to be given, as a decimal that isn't negative" with scenarios {
  with_tool(() => {
    refused = run_command(each("triangle", "--gap=-0.1 triangle", "--gap 1mm triangle"))
    expect refused.exit_code == 2 and refused.stdout == "" and refused.stderr.contains("--gap")
  })
}

test "output that's lost exits with 3" with scenarios {
  with_tool(() => {
    process = start_command("--gap 0.1 triangle")
    process.close_output()
    expect process.wait_for_exit(1m) == 3
  })
}
