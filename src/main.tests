// These tests run the real main on a simulated machine.
import random
import server/scenarios { CommandResult, run_command, start_command }
import ./printed { Printed }
import ./sketches

const triangle = "0 0 4 0\n4 0 0 3\n0 3 0 0\n"

fn with_tool(scene: fn()) {
  scenarios.run(main, autostart: false, files: [("triangle", triangle)], scene)
}

test "a drawing comes from a file or from standard input" with scenarios {
  with_tool(() => {
    expected = CommandResult { stdout: "cut 1: outline: 0,0 4,0 0,3 0,0\n" }
    expect run_command("--gap 0.1 triangle") == expected
    expect run_command("--gap 0.1", input: triangle) == expected
  })
}

test "a problem that remains exits with 1" with scenarios {
  with_tool(() => {
    expect run_command("--gap 0.1", input: "0 0 1 0") == CommandResult {
      exit_code: 1,
      stdout: """
        cut 1: path: 0,0 1,0
        problem: loose end at 0,0 (line 1): no other loose end is within the gap
        problem: loose end at 1,0 (line 1): no other loose end is within the gap

        """,
    }
  })
}

test "the command prints the report, and its problems set the exit code" (seed: u64)
    with scenarios {
  var rng = random.new(seed)
  sketch = sketches.on_grid(edit rng)
  with_tool(() => {
    ended = run_command("--gap {sketch.gap}", input: sketch.drawing)
    expect Printed.read(ended.stdout) == Printed.of(sketch) and ended.stderr == ""
    expect ended.exit_code == if ended.stdout.contains("problem:") { 1 } else { 0 }
  })
}

test "input that can't be read exits with 2, and prints no cuts" with scenarios {
  with_tool(() => {
    expect run_command("--gap 0.1 x")
      == CommandResult { exit_code: 2, stderr: "preflight: \"x\": no such file or folder\n" }
    expect run_command("--gap 0.1", input: "0 0 1 1\n0 0 1\n") == CommandResult {
      exit_code: 2,
      stderr: "preflight: line 2: expected four numbers, x1 y1 x2 y2\n",
    }
  })
}

test "the gap has to be given, as a decimal that isn't negative" with scenarios {
  with_tool(() => {
    refused = run_command(each("triangle", "--gap=-0.1 triangle", "--gap 1mm triangle"))
    expect refused.exit_code == 2 and refused.stdout == "" and refused.stderr.contains("--gap")
  })
}

test "output that's lost exits with 3" with scenarios {
  with_tool(() => {
    process = start_command(each("--gap 0.1 triangle", "--gap 0.1 --svg triangle"))
    process.close_output()
    expect process.wait_for_exit(1m) == 3
  })
}

test "with --svg, the cuts are an SVG, and the rest of the report goes to standard error"
    with scenarios {
  drawing = "0 0 3.4 0\n3.3 -0.05 5.3 2.95\n5.3 2.95 0 2.95\n0 2.95 0 0\n1 1 2 1.0000000001\n"
  with_tool(() => {
    ended = run_command("--gap 0.2 --svg", input: drawing)
    expect ended.exit_code == 1
    expect ended.stdout == """
      <svg xmlns="http://www.w3.org/2000/svg" width="7.3mm" height="4.95mm" viewBox="-1 -3.95 7.3 4.95">
      <path d="M 1,-1 L 2,-1.0000000001" fill="none" stroke="red" stroke-width="0.01"/>
      <path d="M 0,0 L 3.333333333,0 L 5.3,-2.95 L 0,-2.95 Z" fill="none" stroke="red" stroke-width="0.01"/>
      </svg>

      """
    expect ended.stderr.lines() == run_command("--gap 0.2", input: drawing).stdout.lines()[2..]
  })
}

test "an empty drawing makes an empty SVG" with scenarios {
  with_tool(() => {
    expect run_command("--gap 0 --svg", input: "") == CommandResult {
      stdout: """
        <svg xmlns="http://www.w3.org/2000/svg" width="2mm" height="2mm" viewBox="-1 -1 2 2">
        </svg>

        """,
    }
  })
}
