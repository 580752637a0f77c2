# Laser Outline Preflight

Finds gaps, crossings and doubled lines in a laser cutting drawing with exact geometry, then orders
the cuts so that pieces don't fall out early.

## Running it
`stet build` writes tmp/main, and the folder tmp/main.foreign that has to stay beside it. Building
needs Go 1.23 or later and a C compiler.

A drawing has a segment on each line, as `x1 y1 x2 y2` in decimals, and `#` begins a comment. It's
read from a file, or else from standard input. `--gap` is the largest gap that may be repaired.

    tmp/main --gap 0.1 <<END
    0 0 40 0        # a plate whose last side stops short
    40 0 40 20
    40 20 0 20
    0 20 0 0.05
    5 5 15 5        # a hole
    15 5 10 12.5
    10 12.5 5 5
    30 0 10 0       # part of the first side again
    25 10 30 10     # a stray line
    END

This prints the cuts in order, each with the points that it goes through, then what was fixed, and
then the problems that remain:

    cut 1: outline inside cut 3: 5,5 15,5 10,12.5 5,5
    cut 2: path inside cut 3: 25,10 30,10
    cut 3: outline: 0,0 40,0 40,20 0,20 0,0
    fixed: merged a doubled line from 10,0 to 30,0 (lines 1, 8)
    fixed: joined loose ends 0,0 and 0,0.05 at 0,0
    problem: loose end at 25,10 (line 9): no other loose end is within the gap
    problem: loose end at 30,10 (line 9): no other loose end is within the gap

An outline is closed, and a path isn't. A problem is a loose end, a branch where three lines meet,
or a crossing where more do. The exit code is 0 if no problem remains, 1 if some do, 2 for a bad
option or drawing, and 3 if output was lost. NOTES.md has the finer rules.

200,000 short segments take about ten seconds. Long slanted lines are compared in pairs, so 10,000
side by side take about forty.

## How sure it is
The geometry is in planar/, in Go with math/big. Nothing is proved about that code. The decisions
are in src/, in Stet.

**Proved,** whatever Go answers:
- The repair step moves no point farther than the gap, and moves a point only to the meeting place
  of a join that it lists.
- It joins two ends only if Go lists each as the other's one partner. An end with several listed
  partners stays where it is. Finding the partners is only tested.

**Checked on every run,** by checks that are proved to match these rules. If one fails, the program
stops and prints no cuts.
- Two ends that are joined were no farther apart than the gap.
- Each edge of the cleaned drawing is cut exactly once.
- Each cut comes before the outline that it's marked as inside, and connected lines are all cut
  before any separate outline around them is begun.
- No edge is cut in a piece that has already come loose.

The last two take Go's word for what lies beside and around each edge.

**Only tested,** by examples, and against a separate plain model on generated drawings:
- Finding overlaps, so that no two edges share a stretch and no stretch is lost.
- Finding crossings, loose ends and their partners, and what lies inside what.
- That the cuts differ from the drawing only by the repairs that are reported.

Reading and printing are tested by examples, and numbers by generated ones too.
