# Laser Outline Preflight

Finds gaps, crossings and doubled lines in a laser cutting drawing with exact geometry, then orders
the cuts so that pieces don't fall out early.

## Running it
`stet build` writes tmp/main, and the folder tmp/main.foreign that has to stay beside it. Building
needs Go 1.23 or later and a C compiler.

A drawing is an SVG, or text with a segment on each line, as `x1 y1 x2 y2` in decimals, where `#`
begins a comment. It's read from a file, or else from standard input. `--gap` is the largest gap
that may be repaired. Choose a gap smaller than your finest detail, since a join may reshape
anything that's narrower. But a repair never closes a *sliver*, which is a long outline that's about
as thin as the gap or thinner, and meets no other line.

    tmp/main --gap 0.1 <<END
    0 0 40 0        # a plate whose last side stops short
    40 0 40 20
    40 20 0 20
    0 20 0 0.05
    5 5 15 5        # a hole
    15 5 10 12.5
    10 12.5 5 5
    30 0 10 0       # part of the first side again
    25 10 30 10     # a stray line
    END

This prints the cuts in order, each with the points that it goes through, then what was fixed, and
then the problems that remain:

    cut 1: outline inside cut 3: 5,5 15,5 10,12.5 5,5
    cut 2: path inside cut 3: 25,10 30,10
    cut 3: outline: 0,0 40,0 40,20 0,20 0,0
    fixed: merged a doubled line from 10,0 to 30,0 (lines 1, 8)
    fixed: joined loose ends 0,0 and 0,0.05 at 0,0
    problem: loose end at 25,10 (line 9): no other loose end is within the gap
    problem: loose end at 30,10 (line 9): no other loose end is within the gap

An outline is closed, and a path isn't. A problem is a loose end, a branch where three lines meet,
or a crossing where more do. The exit code is 0 if no problem remains, 1 if some do, 2 for a bad
option or drawing, 3 if output was lost, and 101 if one of the checks below fails. NOTES.md has the
finer rules.

A shape that keeps a gap is a path. Paths follow the outlines at their level, smallest first, so a
plate with one gap still follows its holes, and a plate with several follows its closed holes.

200,000 short segments take about ten seconds, and as many long lines side by side about forty-five.
Reading them from an SVG adds about a second.

## The nearest cut next
The usual order goes from the inside out, and mostly as things were drawn, so the laser may keep
crossing the bed. With `--nearest` it begins at 0,0, and each next cut is the one whose first point
is nearest to where the last one ended. Distance is along a straight line and is exact, and ties go
by the usual order. That isn't always the shortest trip overall.

Only the order changes. Each cut keeps its points, its start and its direction, and `inside cut N`
names the same outline by its new number. The fixes, the problems and the exit code are the same. It
works on text and on SVG, and with `--svg`.

A cut has to wait, however near it is, if a piece could fall out early:
- An outline waits for everything inside it.
- A path that may be some of a plate with gaps waits for the outlines that usually precede it at its
  level, and for what it curls around. NOTES.md has the exact rule.

On 5,000 parts of up to four cuts each, with gaps or without, the option usually adds about a
second, and should add five at most.

## From SVG to SVG
Input that begins with `<` is an SVG. Say that plate.svg has a plate with a gap, and then its hole:

    <svg xmlns="http://www.w3.org/2000/svg" width="100mm" height="50mm" viewBox="0 0 100 50">
      <g transform="translate(10,5)">
        <path d="m 0,0 h 40 v 20 H 0 V 0.05"/>
        <polygon points="5,5 15,5 10,12.5"/>
      </g>
    </svg>

`--svg` prints an SVG for the laser in place of the report. The `fixed:` and `problem:` lines go to
standard error. The SVG is written even if problems remain, so look at those before you cut.

    $ tmp/main --gap 0.1 --svg plate.svg > cuts.svg
    fixed: joined loose ends 10,5 and 10,5.05 at 10,5
    $ cat cuts.svg
    <svg xmlns="http://www.w3.org/2000/svg" width="100mm" height="50mm" viewBox="0 0 100 50">
    <path d="M 15,10 L 25,10 L 20,17.5 Z" fill="none" stroke="red" stroke-width="0.01"/>
    <path d="M 10,5 L 50,5 L 50,25 L 10,25 Z" fill="none" stroke="red" stroke-width="0.01"/>
    </svg>

Coordinates and the gap are in the SVG's user units, and y isn't flipped. Its `width`, `height`,
`viewBox` and `preserveAspectRatio` are kept. A text drawing is taken to be in millimeters with y
up, so every y is negated, and its page is the box around it plus 1 mm on every side.

- **Read:** `line`, `polyline`, `polygon`, `rect` and `path` (M, L, H, V and Z, absolute or
  relative), at the top or in groups, with `translate`, `scale`, `matrix`, and `rotate` by multiples
  of 90. Numbers are exact, with exponents up to ±400.
- **Skipped,** with all their contents but style sheets: `defs`, `metadata`, `title`, `desc`,
  elements of other namespaces, and anything whose `display` is `none` by its attribute or its own
  `style`. So are comments, the XML declaration and a doctype.
- **Refused styling:** a transform, a shape's geometry or the page's size in a `style`, a
  `visibility` that hides, and markers. So is a style sheet that declares any such property or
  `display`, whatever its selector or value, and one from elsewhere, by `@import` or
  `xml-stylesheet`. NOTES.md lists the properties.
- **Ignored:** other styling, including clipping. Shapes of every color are cut, even if they're
  transparent or clipped away.
- **Refused:** everything else, such as curves, circles, rounded corners, text, `use`, a nested
  `svg`, other transforms, a unit on a coordinate, and broken XML or path data. The first thing
  that's refused is named with its line, nothing is printed on standard output, and the exit code
  is 2. Have your drawing program turn curves and text into straight segments first.
- **Rounded:** just a coordinate that no decimal can give, such as 10/3, to the nearest at nine
  places. If that would make two points one, all such coordinates get 18 places, then 27, and so on.
  This isn't a repair, and isn't reported.

## Limits
- A hole that has a gap itself may be cut after a plate that has one.
- Closed outlines a hair apart are both cut.
- A line that's no longer than the gap isn't joined at a corner if it's drawn in pieces. Its ends
  are reported.
- A small V, tick or X that's drawn in pieces may be closed or partly trimmed, though it would be
  reported if each of its lines were in one piece.
- A sliver whose corners overshoot isn't trimmed. It's cut with its overshoots, which are reported.
- Opacity, clipping and masks are ignored. So are a page's `aspect-ratio` and `padding`, the
  `font-size` of a page that's measured in `em`, and a style sheet that a doctype's entity would put
  in something that's skipped.
- Rare CSS may be misread: vendor prefixes, unknown `display` values, and `/*` in a URL.

## How sure it is
The geometry is in planar/, in Go with math/big. Nothing is proved about that code, so Stet checks
most of its answers on every run. If a check fails, the program stops and prints no cuts. That Go's
answers pass, so that a drawing gets a report at all, is only tested.

The rules below hold with or without `--nearest`, and most are claims on `run` in
src/preflight.stet. They start at the segments that were read, and end at the points, fixes and
problems that are handed to the printer.

An *edge* is a piece of a line, once Go has merged doubled lines and split them where they meet. A
loose end's *partners* are the loose ends of other edges that are within the gap of it.

The checks on the order protect only closed shapes. To them, a plate with a gap is still held,
however narrow the gap, so nothing checks that its holes are cut first.

**Checked on every run,** by checks that are proved to pass nothing that breaks these rules:
- No stretch of line is cut twice, however short it is.
- Every stretch that was drawn is cut, and nothing else, once the reported joins are made.
- Each loose end is rightly found to have no partner, one, or several.
- A point that a join moves, if it's not one of its ends, has two edges, and lies between one of
  those ends and their meeting place.
- Each cut is an unbroken run of edges. An outline ends where it began, and a path doesn't.
- No outline is begun while a line inside it is uncut. Each cut names the first outline in the order
  that's around it, if there is one. "Inside" goes by the coordinates, and not by Go's word: a ray
  from just after an edge's start crosses the outline an odd number of times.
- No edge is cut in a piece that has already come loose, and outlines go counterclockwise, by the
  faces that Go found. A *face* is a piece of the sheet between edges.
- `--nearest` gives the cuts of the usual order, each once, with the same points, start, direction
  and outline around it.

**Checked on every run,** by checks that are tested and not proved:
- Go's faces are the drawing's own, with none merged or split, and it's right about how deep each
  set of connected lines is nested.
- The edges to be cut meet only at their ends, so an edge is inside whatever its start is.

**Proved** of every run that passes those checks, whatever Go answered:
- No point is moved farther than the gap.
- A loose end with several partners stays where it is.
- A point moves only by a join that's reported. The two ends of a reported join were within the gap,
  had no partner but each other, and both arrive at its meeting place.
- Two such ends are always joined if Go proposes a place that's within the gap of both, and finds
  the join safe. They never are if it finds that the join would swing a line over a point, or be on
  a sliver.
- After repairs, a point is reported as a loose end if one edge ends there, a branch if three do,
  and a crossing if more do. No other point is. A loose end gets the right kind of reason.
- The SVG is drawn with just the report's cuts, in their order, open or closed as they are. Each
  coordinate is within half a billionth of the report's, once a text drawing's y is negated, and no
  two points become one. The other rules are about the exact points, before that rounding.
- The page attributes that were read from an SVG, such as `width` and `viewBox`, are kept.
- A drawing that's refused gets exit code 2, and no cuts.
- The exit code is 0 just if no output was lost and no problem remains.

**Only tested:**
- That Go splits lines wherever they meet before the repairs, and never splits them elsewhere. The
  rules about loose ends, partners and problems rest on this.
- That a closed shape is cut as one outline and not as several paths. The rules about outlines rest
  on this.
- That paths go smallest first in the usual order, and the order of ties.
- That `--nearest` takes the nearest cut that isn't waiting, that its order passes the checks above,
  and that the fixes and problems are as without it.
- That with `--nearest`, a path waits for the outlines at its level and for what it curls around, so
  that a plate with gaps follows its closed holes.
- That Go proposes a meeting place for each real gap, the best one first, and none that would erase
  a small mark or fold up a straight line.
- That two ends with no other partner meet at their corner however their lines are doubled or
  divided, and that all the points beyond it go.
- That Go finds just the joins that would swing a line over a point, or be on a sliver. So the rules
  that a repair never swings a side over a hole, and never closes a sliver, aren't checked on a run.
- The reports of doubled lines and lines with no length, the line numbers, and which two partners
  are named.
- Reading the drawing and the gap. So it isn't proved that no visible shape of an SVG is silently
  left out, or that styling which changes what shows is obeyed or refused.
- That an SVG's decimals are exact, how many places the rest get, and a text drawing's page.
- Turning the result into text, as a report or an SVG, and the other exit codes.

The tests read the printed report back, and compare it with a separate plain model on generated
drawings: shapes on a small grid, curves of many short segments, small marks on an outline, holes
beside a tilted side, strips at a sliver's limits, lines in pieces, and a crowded sheet. They also
turn, scale and move drawings to where floats can't tell their points apart, with gaps exactly at
the limit or a hair off. test/large.sh runs the built program on up to 70,000 segments, and
test/rows.sh and test/steps.sh time it on long rows of one shape. `--nearest` is compared with a
model that measures to every cut at each step, and test/nearest.sh times it on 5,000 parts.

Generated SVGs, with nested transforms, are compared with the same segments as text, and the SVGs
that are written are read back. test/svg.sh times one path of 200,000 segments against its text.
Generated style sheets, visibility and markers are checked to be refused just where they should be.
