# Laser Outline Preflight

A drawing for a laser cutter can look closed when it isn't, and then it wastes a sheet of plywood.
This command checks a drawing of straight lines before you cut it. It closes small gaps, merges
doubled lines, and tells you where each remaining problem is. It also orders the cuts from the
inside out, so that pieces don't fall out early. Its geometry is exact.

## From a drawing to the laser
Build the program with `stet build`, which needs Go 1.23 or later and a C compiler. That writes
tmp/main, and the folder tmp/main.foreign, which has to stay beside it.

This example saves a drawing of a plate with a gap of 0.05 mm, followed by its hole. It then asks
for gaps of up to 0.1 to be repaired, and for an SVG to give to the laser.

    cat > tmp/plate.svg <<END
    <svg xmlns="http://www.w3.org/2000/svg" width="100mm" height="50mm" viewBox="0 0 100 50">
      <g transform="translate(10,5)">
        <path d="m 0,0 h 40 v 20 H 0 V 0.05"/>
        <polygon points="5,5 15,5 10,12.5"/>
      </g>
    </svg>
    END
    tmp/main --gap 0.1 --svg tmp/plate.svg > tmp/cuts.svg

The program tells you what it fixed, on standard error:

    fixed: joined loose ends 10,5 and 10,5.05 at 10,5

In tmp/cuts.svg, the hole now comes first, and the plate is closed:

    <svg xmlns="http://www.w3.org/2000/svg" width="100mm" height="50mm" viewBox="0 0 100 50">
    <path d="M 15,10 L 25,10 L 20,17.5 Z" fill="none" stroke="red" stroke-width="0.01"/>
    <path d="M 10,5 L 50,5 L 50,25 L 10,25 Z" fill="none" stroke="red" stroke-width="0.01"/>
    </svg>

The SVG is written even if problems remain, so read any `problem:` lines before you cut. The exit
code is 0 if no problem remains, and 1 if some do. It's 2 for a bad option or drawing, 3 if output
was lost, and 101 if one of the program's checks on itself fails.

## Reading the report
Without `--svg`, the program prints a report. A drawing may also be text, with a segment on each
line as `x1 y1 x2 y2`, where `#` begins a comment. If you name no file, it's read from standard
input.

    tmp/main --gap 0.1 <<END
    0 0 40 0        # a plate whose last side stops short
    40 0 40 20
    40 20 0 20
    0 20 0 0.05
    5 5 15 5        # a hole
    15 5 10 12.5
    10 12.5 5 5
    30 0 10 0       # part of the first side again
    25 10 30 10     # a stray line
    END

The report gives the cuts in order, each with the points that it goes through. Then it says what was
fixed, and which problems remain:

    cut 1: outline inside cut 3: 5,5 15,5 10,12.5 5,5
    cut 2: path inside cut 3: 25,10 30,10
    cut 3: outline: 0,0 40,0 40,20 0,20 0,0
    fixed: merged a doubled line from 10,0 to 30,0 (lines 1, 8)
    fixed: joined loose ends 0,0 and 0,0.05 at 0,0
    problem: loose end at 25,10 (line 9): no other loose end is within the gap
    problem: loose end at 30,10 (line 9): no other loose end is within the gap

An *outline* is closed, and a *path* isn't, so a shape that keeps a gap is a path. Paths follow the
outlines at their level, smallest first. So a plate with one gap still follows its holes, and a
plate with several follows its closed holes.

A problem is a loose end, a branch where three lines meet, or a crossing where more do. A loose
end's *partners* are the other loose ends within the gap of it, and two ends are joined only if they
have no partner but each other. NOTES.md has the finer rules.

## Taking the nearest cut next
The usual order mostly follows the drawing's, so the laser may keep crossing the bed. With
`--nearest` it begins at 0,0, and each next cut is the one whose first point is nearest to where the
last one ended. Distance is exact and along a straight line, and ties go by the usual order.

A cut has to wait, however near it is, if a piece could fall out early. An outline waits for
everything inside it. A path that may be some of a plate with gaps waits for the outlines that
usually precede it at its level, and for what it curls around.

Only the order changes. Each cut keeps its points, its start and its direction, and `inside cut N`
names the same outline by its new number. The fixes, the problems and the exit code are the same.
The option works with either kind of drawing, and with `--svg`.

## What an SVG may contain
Input that begins with `<` is an SVG. Its coordinates and the gap are in its user units.

- The program **reads** `line`, `polyline`, `polygon`, `rect` and `path` (M, L, H, V and Z, absolute
  or relative), at the top or in groups. It applies `translate`, `scale`, `matrix`, and `rotate` by
  multiples of 90. Numbers are exact, and may have exponents up to ±400.
- It **skips** `defs`, `metadata`, `title`, `desc`, elements of other namespaces, and anything whose
  `display` is `none` by its attribute or its own `style`. It skips all their contents but style
  sheets. It also skips comments, the XML declaration and a doctype.
- It **refuses styling** that could change the shapes: a transform, a shape's geometry or the page's
  size in a `style`, a `visibility` that hides, and markers. It refuses a style sheet that declares
  any such property or `display`, whatever its selector or value, and one that's brought in by
  `@import` or `xml-stylesheet`. NOTES.md lists the properties. Other styling is ignored.
- It **refuses everything else,** such as curves, circles, rounded corners, text, `use`, a nested
  `svg`, a `clipPath` or `mask` outside `defs`, other transforms, a unit on a coordinate, and broken
  XML or path data. It names the first thing that it refuses, with its line, and prints nothing on
  standard output.

The SVG that's written keeps your `width`, `height`, `viewBox` and `preserveAspectRatio`, and y
isn't flipped. A text drawing is taken to be in millimeters with y up, so every y is negated, and
its page is the box around it plus 1 mm on every side.

A coordinate that no decimal can give, such as 10/3, is written to the nearest at nine places. If
that would make two points one, all such coordinates get 18 places, then 27, and so on. This
rounding isn't a repair, and isn't reported.

## Limits
**Repairs**
- Choose a gap that's smaller than your finest detail, since a join may reshape anything narrower.
- A small V, tick or X that's drawn in pieces may be closed or partly trimmed. That's reported as a
  fix and not as a problem, so the exit code may be 0.
- A line that's no longer than the gap isn't joined at a corner if it's drawn in pieces. Its ends
  are reported, for you to mend.
- A *sliver* is a long outline that's about as thin as the gap or thinner, and meets no other line.
  A repair never closes one, and doesn't trim corners that overshoot on one either. It's cut as you
  drew it, and its overshoots are reported.
- Closed outlines that are a hair apart aren't doubled lines, so both are cut.

**Order**
- A hole that has a gap itself may be cut after a plate that has one.
- `--nearest` doesn't always find the shortest trip overall.

**SVG**
- Only straight lines are read, so have your drawing program turn curves and text into segments.
- Color, opacity, clipping and masks are ignored. A shape is cut even if it's transparent, or is
  clipped or masked away.
- A page's `aspect-ratio` and `padding` are ignored, and so is the `font-size` of a page that's
  measured in `em`. The SVG that you get may then differ in size from what a browser showed.
- A style sheet is ignored if a doctype's entity would put it in something that's skipped.
- Rare CSS may be misread, such as vendor prefixes, unknown `display` values, and `/*` in a URL.
- Lines that are less than a billionth of a unit apart may touch or overlap once they're rounded.

**Speed**
- It takes about ten seconds for 200,000 short segments, and about forty-five for as many long lines
  side by side. Reading them from an SVG adds about a second.
- On 5,000 parts of up to four cuts each, with gaps or without, `--nearest` usually adds about a
  second, and should add five at most.

## What's proved, and what's only tested
These promises hold with or without `--nearest`. They start at the segments that were read, and end
at the exact points that are handed over for printing. Reading and printing are only tested.

**These are checked on every run,** and the checks are proved to pass nothing that breaks them. If a
check fails, the program stops and prints no cuts.
- No stretch of line is cut twice, however short it is.
- Everything that you drew is cut, and nothing else, once the reported joins are made.
- No outline is begun while a line inside it is uncut. A plate with a gap isn't an outline, however
  narrow the gap, so this doesn't protect its holes.
- `--nearest` gives the same cuts as the usual order, each once.

**These are proved** of every run that passes its checks:
- A repair never moves a point farther than the gap, or joins ends that are farther apart than that.
- A loose end with several partners stays where it is.
- A point moves only by a join that's reported.
- Every loose end, branch and crossing that remains is reported as a problem, and no other point is.
- The SVG has just the report's cuts, in their order, and keeps the page size that was read. Each
  coordinate is within half a billionth of the report's, once a text drawing's y is negated, and no
  two points become one.
- A drawing that's refused gets exit code 2, and no cuts. Any other gets exit code 0 just if no
  problem remains and no output was lost.

**These are only tested:**
- The geometry, which is written in Go, finds just the places where lines meet. The promises about
  holes, loose ends and problems rest on this. After the repairs, it's also checked on every run,
  but that check isn't proved.
- A closed shape is cut as one outline, and not as several paths. The promise about holes rests on
  this too.
- No line is cut in a piece that has already come loose. That's checked on every run, but the check
  that the pieces themselves were found rightly isn't proved.
- A plate with gaps follows its closed holes. The order of paths and of ties is right, and
  `--nearest` takes the nearest cut that isn't waiting, with the same fixes and problems.
- Each gap that should be closed is closed, and at the right place. A repair never swings a side
  over a hole, and never closes a sliver.
- Your drawing and your gap are read rightly. So it isn't proved that no visible shape of an SVG is
  left out, or that styling is obeyed or refused as this page says.
- The report and the SVG are written out rightly. That includes line numbers, the reports of doubled
  and empty lines, which partners are named, decimal places, a text drawing's page and the other
  exit codes.
- A good drawing passes the checks, and so gets an answer at all.

The claims on `run` in src/preflight.stet state most of these promises exactly, along with some
finer ones. The rest are in src/main.stet and src/svg/writer.stet.

## Working on the program
src/preflight.stet is the whole job, and is the place to start reading. The Go code is in planar/,
and src/geometry.stet lists what it's asked. src/svg/ reads and writes SVG. To check a change, run
`stet prove --thorough`, and then `stet test --thorough --scripts`.

A module's tests are beside it. Many of them generate drawings (src/sketches.tests), run the job
(src/job.tests), read the report back (src/printed.tests), and compare it with slow and plain models
(src/model.tests and src/repair_model.tests). They also move drawings to where floats can't tell
their points apart. src/faults.tests has Go give wrong answers, and the scripts in test/ time the
built program on up to 200,000 segments.
