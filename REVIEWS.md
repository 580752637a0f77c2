# Reviews

## 2027-01-08, of a55d613
A semicolon in a text drawing stands for a new line. The examples use `--gap 0.1`.

### What was tried
- About 19,000 random drawings, against a separate exact model of coverage, splitting, nesting,
  loose pieces, problems, the limits on joins and the order of `--nearest`. Each was also given as
  a transformed SVG. Nothing disagreed.
- Odd numbers, path data, styles and namespaces, UTF-16, exponents of ±400, a file cut short, links,
  a full disk, closed streams, and piping the program into itself.
- Large drawings: a million segments (35 s), a grid of 360,000 crossings, 20,000 nested outlines,
  120,000 gaps, and 100,000 nested groups. None panicked. On sheets of 5,000 separate parts, round,
  slanted or interlocking, with gaps or without, `--nearest` added under a second.

### Bugs, worst first
**1. An SVG that's sized by its `style` comes out at another size, with no warning.** With `--svg`:

    <svg style="width:100mm;height:50mm" viewBox="0 0 1000 500"><rect width="400" height="200"/></svg>

The plate is 40 by 20 mm. It should keep that size, or the file should be refused, as other geometry
in a `style` is. Other styling is ignored, but rule 9 in NOTES.md says "never resized".

The program exits with 0, says nothing, and writes a page that has only `viewBox="0 0 1000 500"`.
So the plate has no real size, and at 96 units to the inch it's 106 by 53 mm. If the tag also has
`width="10mm" height="5mm"`, which the style overrides, those are written, and it's 4 by 2 mm.

**2. With `--nearest`, a plate that's one path with one gap can be cut before its closed hole.**
This plate has a gap of 0.15, and a slit that goes in from that corner and bends around the hole:

    0 0 40 0; 40 0 40 20; 40 20 0 20; 0 20 0 0.15; 20 10 20 2; 20 2 0 0;
    16 4 18 4; 18 4 18 6; 18 6 16 4

The hole should come first, as it does without the option, since 0.15 of plywood won't hold the
plate. NOTES.md takes rule 3 to cover such a plate, and README.md warned only of a plate in several
paths. The program exits with 1, for the two loose ends, and prints:

    cut 1: path: 0,0.15 0,20 40,20 40,0 0,0 20,2 20,10
    cut 2: outline: 16,4 18,4 18,6 16,4

That does follow the definition of *curls around* in NOTES.md, so the two rules disagree here.

### Known gaps, for the owner to decide
README.md or NOTES.md allows each of these, but it could hurt a member.
- **A plate with several gaps can be cut whole before its hole.** With `--nearest`, all three paths
  of this plate precede its closed hole: `0 0 0 100; 0.2 0 20 0; 20 0.2 20 100; 20 100 0.2 100;
  2 50 4 50; 4 50 4 52; 4 52 2 50`. Without the option, it happens if the hole has a gap too:
  `0.2 0 40 0; 40 0.2 40 20; 39.8 20 0 20; 0 19.8 0 0; 2 2 38 2; 38 2 38 18; 38 18 2 18;
  2 18 2 2.2`. The loose ends are reported, but nothing says that the order is unsafe.
- **Ignored styling can change what's cut,** with exit code 0 and no message. The first three of
  these go against rules 8 and 9. Should such a file be refused?
  - With `<style>.a{transform:scale(2)}</style>`, a rect of class `a` is cut at half its size.
  - With `<style>.a{display:inline}</style>`, a hole with `class="a" display="none"` is visible,
    but isn't cut.
  - Shapes that a path shows by `marker-mid="url(#m)"`, from a marker in `defs`, aren't cut.
  - A rect in `<g visibility="hidden">` can't be seen, but is cut as a hole in the plate around it.
- **A copy that's a hair smaller is cut too.** Two outlines 0.001 apart are both cut, with exit code
  0, so the laser burns what's in practice one line twice.
- **`--nearest` is slow on bent paths side by side on a slant.** 200 wavy lines of 1,000 segments
  took 32 s, against 5 s without it. 15,000 long paths of two segments took 118 s, against 1 s.
