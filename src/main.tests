// These tests run the real main on a simulated machine.
import random
import server/scenarios { CommandResult, run_command, start_command }
import ./printed { Printed }
import ./sketches

const triangle = "0 0 4 0\n4 0 0 3\n0 3 0 0\n"

fn with_tool(scene: fn()) {
  scenarios.run(main, autostart: false, files: [("triangle", triangle)], scene)
}

test "a drawing comes from a file or from standard input" with scenarios {
  with_tool(() => {
    expected = CommandResult { stdout: "cut 1: outline: 0,0 4,0 0,3 0,0\n" }
    expect run_command("--gap 0.1 triangle") == expected
    expect run_command("--gap 0.1", input: triangle) == expected
  })
}

test "a problem that remains exits with 1" with scenarios {
  with_tool(() => {
    expect run_command("--gap 0.1", input: "0 0 1 0") == CommandResult {
      exit_code: 1,
      stdout: """
        cut 1: path: 0,0 1,0
        problem: loose end at 0,0 (line 1): no other loose end is within the gap
        problem: loose end at 1,0 (line 1): no other loose end is within the gap

        """,
    }
  })
}

test "the command prints the report, and its problems set the exit code" (seed: u64)
    with scenarios {
  var rng = random.new(seed)
  sketch = sketches.on_grid(edit rng)
  with_tool(() => {
    ended = run_command("--gap {sketch.gap}", input: sketch.drawing)
    expect Printed.read(ended.stdout) == Printed.of(sketch) and ended.stderr == ""
    expect ended.exit_code == if ended.stdout.contains("problem:") { 1 } else { 0 }
  })
}

test "input that can't be read exits with 2, and prints no cuts" with scenarios {
  with_tool(() => {
    expect run_command("--gap 0.1 x")
      == CommandResult { exit_code: 2, stderr: "preflight: \"x\": no such file or folder\n" }
    expect run_command("--gap 0.1", input: "0 0 1 1\n0 0 1\n") == CommandResult {
      exit_code: 2,
      stderr: "preflight: line 2: expected four numbers, x1 y1 x2 y2\n",
    }
  })
}

test "the gap has to be given, as a decimal that isn't negative" with scenarios {
  with_tool(() => {
    refused = run_command(each("triangle", "--gap=-0.1 triangle", "--gap 1mm triangle"))
    expect refused.exit_code == 2 and refused.stdout == "" and refused.stderr.contains("--gap")
  })
}

test "output that's lost exits with 3" with scenarios {
  with_tool(() => {
    process = start_command(each("--gap 0.1 triangle", "--gap 0.1 --svg triangle"))
    process.close_output()
    expect process.wait_for_exit(1m) == 3
  })
}

test "with --svg, the cuts are an SVG, and the rest of the report goes to standard error"
    with scenarios {
  drawing = "0 0 3.4 0\n3.3 -0.05 5.3 2.95\n5.3 2.95 0 2.95\n0 2.95 0 0\n1 1 2 1.0000000001\n"
  with_tool(() => {
    ended = run_command("--gap 0.2 --svg", input: drawing)
    expect ended.exit_code == 1
    expect ended.stdout == """
      <svg xmlns="http://www.w3.org/2000/svg" width="7.3mm" height="4.95mm" viewBox="-1 -3.95 7.3 4.95">
      <path d="M 1,-1 L 2,-1.0000000001" fill="none" stroke="red" stroke-width="0.01"/>
      <path d="M 0,0 L 3.333333333,0 L 5.3,-2.95 L 0,-2.95 Z" fill="none" stroke="red" stroke-width="0.01"/>
      </svg>

      """
    expect ended.stderr.lines() == run_command("--gap 0.2", input: drawing).stdout.lines()[2..]
  })
}

test "an empty drawing makes an empty SVG" with scenarios {
  with_tool(() => {
    expect run_command("--gap 0 --svg", input: "") == CommandResult {
      stdout: """
        <svg xmlns="http://www.w3.org/2000/svg" width="2mm" height="2mm" viewBox="-1 -1 2 2">
        </svg>

        """,
    }
  })
}

const plate = """
  <?xml version="1.0" encoding="UTF-8" standalone="no"?>
  <!-- A plate with two holes. <circle r="1"/> is only in this comment. -->
  <svg viewBox="0 0 100 50" width="100mm" height="50mm" version="1.1"
     xmlns="http://www.w3.org/2000/svg"
     xmlns:inkscape="http://www.inkscape.org/namespaces/inkscape"
     xmlns:sodipodi="http://sodipodi.sourceforge.net/DTD/sodipodi-0.dtd">
    <sodipodi:namedview id="view"><inkscape:grid type="xygrid"/></sodipodi:namedview>
    <defs><circle id="unused" r="3"/></defs>
    <g inkscape:label="Cuts" style="display:inline" transform="translate(10,5)">
      <path
         style="fill:none;stroke:#000000"
         d="m 0,0 h 40 v 20 H 0 V 0.05" />
      <rect x="25" y="5" width="10" height="4" ry="0"/>
      <polygon points="5,5 15,5 10,12.5 5,5"/>
      <line x1="30" x2="10"/>
    </g>
    <g style="opacity:0.5; display: none"><text>Notes &amp; sizes</text><rect width="100" height="50"/></g>
  </svg>

  """

test "an SVG from a drawing program gets a report, or an SVG on the same page" with scenarios {
  fixes = """
    fixed: merged a doubled line from 20,5 to 40,5 (lines 10, 15)
    fixed: joined loose ends 10,5 and 10,5.05 at 10,5

    """
  scenarios.run(main, autostart: false, files: [("plate.svg", plate)], () => {
    expect run_command("--gap 0.1 plate.svg") == CommandResult {
      stdout: """
        cut 1: outline inside cut 3: 35,10 45,10 45,14 35,14 35,10
        cut 2: outline inside cut 3: 15,10 25,10 20,17.5 15,10
        cut 3: outline: 10,5 50,5 50,25 10,25 10,5
        {fixes}
        """,
    }

    expect run_command("--gap 0.1 --svg plate.svg") == CommandResult {
      stdout: """
        <svg xmlns="http://www.w3.org/2000/svg" width="100mm" height="50mm" viewBox="0 0 100 50">
        <path d="M 35,10 L 45,10 L 45,14 L 35,14 Z" fill="none" stroke="red" stroke-width="0.01"/>
        <path d="M 15,10 L 25,10 L 20,17.5 Z" fill="none" stroke="red" stroke-width="0.01"/>
        <path d="M 10,5 L 50,5 L 50,25 L 10,25 Z" fill="none" stroke="red" stroke-width="0.01"/>
        </svg>

        """,
      stderr: fixes,
    }
  })
}

test "nested transforms and tightly written numbers are exact" with scenarios {
  svg = """
    <svg>
    <g transform="translate(100) scale(2,-1)">
    <path d='M0 0 1e1 0l0 10-10 0zm.1.1.2 0v.2L.1.1'/>
    <g transform="matrix(1 0 1 1 20 0)"><rect width="4" height="2" transform="rotate(90 1 1)"/></g>
    </g>
    </svg>

    """
  with_tool(() => {
    expect run_command("--gap 0", input: svg) == CommandResult {
      stdout: """
        cut 1: outline inside cut 2: 100.6,-0.1 100.2,-0.1 100.6,-0.3 100.6,-0.1
        cut 2: outline: 120,0 100,0 100,-10 120,-10 120,0
        cut 3: outline: 152,-4 144,0 140,0 148,-4 152,-4

        """,
    }
  })
}

test "a message names each line of an SVG once" with scenarios {
  svg = """
    <svg xmlns="http://www.w3.org/2000/svg">
    <path d="M 0,0 4,4 4,0 0,4 Z
             M 4,1 V 2"/>
    <polyline points="20,0 23,0"/><polyline points="10,0 11,0 11,2"/>
    </svg>

    """
  with_tool(() => {
    expect run_command("--gap 0", input: svg) == CommandResult {
      exit_code: 1,
      stdout: """
        cut 1: outline: 0,0 2,2 0,4 0,0
        cut 2: outline: 2,2 4,0 4,4 2,2
        cut 3: path: 20,0 23,0
        cut 4: path: 10,0 11,0 11,2
        fixed: merged a doubled line from 4,1 to 4,2 (line 2)
        problem: crossing at 2,2 (line 2)
        problem: loose end at 10,0 (line 4): no other loose end is within the gap
        problem: loose end at 11,2 (line 4): no other loose end is within the gap
        problem: loose end at 20,0 (line 4): no other loose end is within the gap
        problem: loose end at 23,0 (line 4): no other loose end is within the gap

        """,
    }
  })
}

test "an SVG that's refused exits with 2, and prints only why" with scenarios {
  with_circle = """
    <svg xmlns="http://www.w3.org/2000/svg">
    <rect width="40" height="20"/>
    <circle cx="10" cy="10" r="2"/>
    </svg>

    """
  tilted = """
    <svg xmlns="http://www.w3.org/2000/svg">
    <g transform="rotate(30)">
    <rect width="40" height="20"/>
    </g>
    </svg>

    """
  with_tool(() => {
    expect run_command("--gap 0.1 --svg", input: with_circle)
      == CommandResult { exit_code: 2, stderr: "preflight: line 3: can't read <circle>\n" }
    expect run_command("--gap 0.1", input: tilted) == CommandResult {
      exit_code: 2,
      stderr: "preflight: line 2: can't read <g>, whose transform has rotate(30)\n",
    }
  })
}

test "an SVG whose style sizes its page is refused" with scenarios {
  svg = """
    <svg xmlns="http://www.w3.org/2000/svg" style="width:100mm;height:50mm" viewBox="0 0 1000 500">
    <rect width="400" height="200"/>
    </svg>

    """
  with_tool(() => {
    expect run_command(each("--gap 0.1 --svg", "--gap 0.1"), input: svg) == CommandResult {
      exit_code: 2,
      stderr: "preflight: line 1: can't read <svg>, whose style has width\n",
    }
  })
}

fn svg_of(lines: [Str]) -> Text {
  "<svg xmlns=\"http://www.w3.org/2000/svg\">\n{lines.join("\n")}\n</svg>\n"
}

test "a layer that a style sheet hides is refused" with scenarios {
  svg = svg_of([
    `<defs><style>.cut{fill:none;stroke:red} .guides{display:none}</style></defs>`,
    `<rect class="cut" width="40" height="20"/>`,
    `<g class="guides"><rect x="5" y="5" width="5" height="5"/></g>`,
  ])
  with_tool(() => {
    expect run_command(each("--gap 0.1", "--gap 0.1 --svg"), input: svg) == CommandResult {
      exit_code: 2,
      stderr: "preflight: line 2: can't read <style>, which has display\n",
    }
  })
}

test "a layer that its visibility hides is refused" with scenarios {
  svg = svg_of([
    `<rect width="40" height="20"/>`,
    `<g visibility="hidden"><rect x="5" y="5" width="5" height="5"/></g>`,
  ])
  with_tool(() => {
    expect run_command(each("--gap 0.1", "--gap 0.1 --svg"), input: svg) == CommandResult {
      exit_code: 2,
      stderr: "preflight: line 3: can't read <g>, whose visibility is hidden\n",
    }
  })
}

test "styling that leaves the same shapes showing is ignored" with scenarios {
  svg = """
    <svg xmlns="http://www.w3.org/2000/svg" style="stroke-width:0.1">
    <defs><style type="text/css"><![CDATA[ /* .old \{display:none} */ .display \{fill:none;stroke:red;stroke-width:0.2} ]]></style></defs>
    <rect class="display" width="40" height="20" style="visibility:visible;marker:none"/>
    <rect x="5" y="5" width="5" height="5" visibility="hidden" style="visibility:visible"/>
    <g display="none"><path d="M 0,25 H 40" marker-end="url(#arrow)"/></g>
    </svg>

    """
  with_tool(() => {
    expect run_command("--gap 0.1", input: svg) == CommandResult {
      stdout: """
        cut 1: outline inside cut 2: 5,5 10,5 10,10 5,10 5,5
        cut 2: outline: 0,0 40,0 40,20 0,20 0,0

        """,
    }
  })
}

test "with --nearest, the laser goes from 0,0 to the nearest cut each time" with scenarios {
  drawing = "60 0 62 0\n62 0 62 2\n62 2 60 0\n"
    + "10 0 12 0\n12 0 12 2\n12 2 10 0\n"
    + "0 15 2 15\n2 15 2 17\n2 17 0 15\n"
    + "25 0 27 0\n27 0 27 2\n27 2 25 0\n"
  with_tool(() => {
    expect run_command("--gap 0.1 --nearest", input: drawing) == CommandResult {
      stdout: """
        cut 1: outline: 10,0 12,0 12,2 10,0
        cut 2: outline: 25,0 27,0 27,2 25,0
        cut 3: outline: 0,15 2,15 2,17 0,15
        cut 4: outline: 60,0 62,0 62,2 60,0

        """,
    }

    expect run_command("--gap 0.1", input: drawing) == CommandResult {
      stdout: """
        cut 1: outline: 60,0 62,0 62,2 60,0
        cut 2: outline: 10,0 12,0 12,2 10,0
        cut 3: outline: 0,15 2,15 2,17 0,15
        cut 4: outline: 25,0 27,0 27,2 25,0

        """,
    }
  })
}

test "of cuts that are equally near, the first in the usual order is next" with scenarios {
  drawing = "40 40 42 40\n42 40 42 42\n42 42 40 40\n"
    + "6 8 8 8\n8 8 8 10\n8 10 6 8\n"
    + "-10 0 -8 0\n-8 0 -8 2\n-8 2 -10 0\n"
  with_tool(() => {
    expect run_command("--gap 0.1 --nearest", input: drawing) == CommandResult {
      stdout: """
        cut 1: outline: 6,8 8,8 8,10 6,8
        cut 2: outline: -10,0 -8,0 -8,2 -10,0
        cut 3: outline: 40,40 42,40 42,42 40,40

        """,
    }
  })
}

test "a cut that's a hair nearer is next" with scenarios {
  drawing = "10.00000000000000000001 0 12 0\n12 0 12 2\n12 2 10.00000000000000000001 0\n"
    + "6 8 8 8\n8 8 8 10\n8 10 6 8\n"
  with_tool(() => {
    expect run_command("--gap 0.1 --nearest", input: drawing) == CommandResult {
      stdout: """
        cut 1: outline: 6,8 8,8 8,10 6,8
        cut 2: outline: 10.00000000000000000001,0 12,0 12,2 10.00000000000000000001,0

        """,
    }
  })
}

test "nearer paths wait for an outline at their level" with scenarios {
  drawing = "0 20 2 20\n2 20 2 22\n2 22 0 20\n" + "3 5 3 9\n52 1 52 6\n1 0 50 0\n"
  with_tool(() => {
    expect run_command("--gap 0.1 --nearest", input: drawing) == CommandResult {
      exit_code: 1,
      stdout: """
        cut 1: outline: 0,20 2,20 2,22 0,20
        cut 2: path: 3,5 3,9
        cut 3: path: 1,0 50,0
        cut 4: path: 52,1 52,6
        problem: loose end at 1,0 (line 6): no other loose end is within the gap
        problem: loose end at 3,5 (line 4): no other loose end is within the gap
        problem: loose end at 3,9 (line 4): no other loose end is within the gap
        problem: loose end at 50,0 (line 6): no other loose end is within the gap
        problem: loose end at 52,1 (line 5): no other loose end is within the gap
        problem: loose end at 52,6 (line 5): no other loose end is within the gap

        """,
    }
  })
}

test "with --nearest, a hole names its outline by its new number" with scenarios {
  drawing = "50 10 30 10\n30 10 30 0\n30 0 50 0\n50 0 50 10\n"
    + "35 4 37 4\n37 4 37 6\n37 6 35 4\n"
    + "20 10 0 10\n0 10 0 0\n0 0 20 0\n20 0 20 10\n"
    + "5 4 7 4\n7 4 7 6\n7 6 5 4\n"
  with_tool(() => {
    expect run_command("--gap 0.1 --nearest", input: drawing) == CommandResult {
      stdout: """
        cut 1: outline inside cut 2: 5,4 7,4 7,6 5,4
        cut 2: outline: 20,10 0,10 0,0 20,0 20,10
        cut 3: outline inside cut 4: 35,4 37,4 37,6 35,4
        cut 4: outline: 50,10 30,10 30,0 50,0 50,10

        """,
    }
  })
}

test "with --nearest and --svg, the SVG has the new order" with scenarios {
  drawing = """
    <svg xmlns="http://www.w3.org/2000/svg" width="100mm" height="50mm" viewBox="0 0 100 50">
    <rect x="70" y="5" width="20" height="10"/>
    <g transform="translate(40,5)"><path d="m 0,0 h 20 v 10 H 0 V 0.05"/></g>
    <rect x="5" y="5" width="20" height="10"/>
    </svg>

    """
  with_tool(() => {
    expect run_command("--gap 0.1 --nearest --svg", input: drawing) == CommandResult {
      stdout: """
        <svg xmlns="http://www.w3.org/2000/svg" width="100mm" height="50mm" viewBox="0 0 100 50">
        <path d="M 5,5 L 25,5 L 25,15 L 5,15 Z" fill="none" stroke="red" stroke-width="0.01"/>
        <path d="M 40,5 L 60,5 L 60,15 L 40,15 Z" fill="none" stroke="red" stroke-width="0.01"/>
        <path d="M 70,5 L 90,5 L 90,15 L 70,15 Z" fill="none" stroke="red" stroke-width="0.01"/>
        </svg>

        """,
      stderr: "fixed: joined loose ends 40,5 and 40,5.05 at 40,5\n",
    }
  })
}

test "with --nearest, an empty drawing prints nothing" with scenarios {
  with_tool(() => {
    expect run_command("--gap 0.1 --nearest", input: "") == CommandResult {}
  })
}

test "a short line that's drawn in pieces isn't joined at a corner, and its ends are reported"
    with scenarios {
  drawing = "0 0 0.04 0\n0.04 0 0.08 0\n0.12 0.02 0.12 9\n"
  with_tool(() => {
    expect run_command("--gap 0.1", input: drawing) == CommandResult {
      exit_code: 1,
      stdout: """
        cut 1: path: 0,0 0.04,0 0.08,0
        cut 2: path: 0.12,0.02 0.12,9
        problem: loose end at 0,0 (line 1): its partner at 0.08,0 has others
        problem: loose end at 0.08,0 (line 2): it has several possible partners, such as 0,0 and 0.12,0.02
        problem: loose end at 0.12,0.02 (line 3): its partner at 0.08,0 has others
        problem: loose end at 0.12,9 (line 3): no other loose end is within the gap

        """,
    }
  })
}

test "a small X that's drawn in pieces is trimmed on one side, and closed on the other"
    with scenarios {
  drawing = "-0.8 -0.1 0.4 0.05\n0.4 0.05 0.8 0.1\n-0.8 0.1 0.4 -0.05\n0.4 -0.05 0.8 -0.1\n"
  with_tool(() => {
    expect run_command("--gap 1", input: drawing) == CommandResult {
      stdout: """
        cut 1: outline: 0.4,0.05 0,0 0.4,-0.05 0.8,0 0.4,0.05
        fixed: joined loose ends -0.8,-0.1 and -0.8,0.1 at 0,0
        fixed: joined loose ends 0.8,-0.1 and 0.8,0.1 at 0.8,0

        """,
    }
  })
}

test "a sliver is cut with its overshoots, which are reported" with scenarios {
  drawing = "-0.01 0 9 0\n9 0 9 0.05\n9 0.05 0 0.05\n0 0.05 0 -0.01\n"
  with_tool(() => {
    expect run_command("--gap 0.1", input: drawing) == CommandResult {
      exit_code: 1,
      stdout: """
        cut 1: outline: 0,0 9,0 9,0.05 0,0.05 0,0
        cut 2: path: -0.01,0 0,0
        cut 3: path: 0,-0.01 0,0
        problem: loose end at -0.01,0 (line 1): it can't be joined safely to 0,-0.01
        problem: loose end at 0,-0.01 (line 4): it can't be joined safely to -0.01,0
        problem: crossing at 0,0 (lines 1, 4)

        """,
    }
  })
}

test "opacity, clipping and a page's padding are ignored" with scenarios {
  drawing = """
    <svg xmlns="http://www.w3.org/2000/svg" style="padding:2px">
    <defs><clipPath id="left"><rect width="20" height="20"/></clipPath></defs>
    <rect width="40" height="20"/>
    <rect x="5" y="5" width="5" height="5" style="opacity:0"/>
    <rect x="30" y="5" width="5" height="5" clip-path="url(#left)"/>
    </svg>

    """
  with_tool(() => {
    expect run_command("--gap 0.1", input: drawing) == CommandResult {
      stdout: """
        cut 1: outline inside cut 3: 5,5 10,5 10,10 5,10 5,5
        cut 2: outline inside cut 3: 30,5 35,5 35,10 30,10 30,5
        cut 3: outline: 0,0 40,0 40,20 0,20 0,0

        """,
    }
  })
}

test "with --nearest, a doubled side that two parts share is cut once, before their hole"
    with scenarios {
  drawing = "0 0 4 0\n4 0 4 4\n4 4 0 4\n0 4 0 0\n"
    + "4 0 8 0\n8 0 8 4\n8 4 4 4\n4 4 4 0\n"
    + "5 1 6 1\n6 1 6 2\n6 2 5 1\n2 2 2 2\n"
  with_tool(() => {
    expect run_command("--gap 0.1 --nearest", input: drawing) == CommandResult {
      exit_code: 1,
      stdout: """
        cut 1: path inside cut 3: 4,0 4,4
        cut 2: outline inside cut 3: 5,1 6,1 6,2 5,1
        cut 3: outline: 0,0 4,0 8,0 8,4 4,4 0,4 0,0
        fixed: dropped line 12, which has no length, at 2,2
        fixed: merged a doubled line from 4,0 to 4,4 (lines 2, 8)
        problem: branch at 4,0 (lines 1, 2, 5)
        problem: branch at 4,4 (lines 2, 3, 7)

        """,
    }
  })
}

test "with --nearest, a plate with a gap waits for its hole with a gap, but not for a stray line"
    with scenarios {
  drawing = "0 0 9 0\n9 0 9 9\n9 9 0 9\n0 9 0 0.15\n"
    + "5 5 7 5\n7 5 7 7\n7 7 5 7\n5 7 5 5.15\n"
    + "30 0 31 0\n"
  with_tool(() => {
    expect run_command("--gap 0.1 --nearest", input: drawing) == CommandResult {
      exit_code: 1,
      stdout: """
        cut 1: path: 5,5 7,5 7,7 5,7 5,5.15
        cut 2: path: 0,0 9,0 9,9 0,9 0,0.15
        cut 3: path: 30,0 31,0
        problem: loose end at 0,0 (line 1): no other loose end is within the gap
        problem: loose end at 0,0.15 (line 4): no other loose end is within the gap
        problem: loose end at 5,5 (line 5): no other loose end is within the gap
        problem: loose end at 5,5.15 (line 8): no other loose end is within the gap
        problem: loose end at 30,0 (line 9): no other loose end is within the gap
        problem: loose end at 31,0 (line 9): no other loose end is within the gap

        """,
    }
  })
}

test "an outline that crosses itself is cut as two, which meet at an exact fraction"
    with scenarios {
  drawing = "0 0 2 2\n2 2 2 0\n2 0 0 1\n0 1 0 0\n"
  with_tool(() => {
    expect run_command("--gap 0", input: drawing) == CommandResult {
      exit_code: 1,
      stdout: """
        cut 1: outline: 0,0 2/3,2/3 0,1 0,0
        cut 2: outline: 2/3,2/3 2,0 2,2 2/3,2/3
        problem: crossing at 2/3,2/3, about 0.6667,0.6667 (lines 1, 3)

        """,
    }
  })
}

test "a text drawing with an exponent is refused" with scenarios {
  drawing = "# lid\n0 0 4 0\n4 0 1e1 3\n"
  with_tool(() => {
    expect run_command("--gap 0.1", input: drawing) == CommandResult {
      exit_code: 2,
      stderr: "preflight: line 3: a coordinate has to be a plain decimal, such as -12.5\n",
    }
  })
}
