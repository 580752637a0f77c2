# Reviews

## 2027-01-08, of 7852553
A second look, where the review below didn't go. The program is the same, so what that one found
still stands. A semicolon in a text drawing stands for a new line. The examples use `--gap 0.1`.

### What was tried
- Repairs, judged by harm: 40,000 plates with jittered joints and tiny holes beside their sides,
  half with `--nearest`. On the 32,000 that had no problem left, no hole had changed sides.
- 10,000 small drawings, each also mirrored, turned and shuffled. Their problems differed only where
  a line was doubled, which is bug 2. Then repairs on near copies of a shape, which is bug 1.
- More CSS, encodings and path data, negative zero, odd options, and running through a link.
- SVGs of 200,000 separate, styled elements, up to 93 MB. They gave the same report as their text,
  and the slowest took about half again as long.
- `--nearest` on 5,000 packed discs with gaps, parts in and around a large plate with a gap, and
  1,000 open rings. It added under a second. Nothing panicked.

### Bugs, worst first
**1. A repair can hide a plate's gap, so that it's cut before its hole with exit code 0.** This
plate has a gap of 0.15, and a copy 0.01 inside it, as an offset for the kerf might leave:

    0 0 40 0; 40 0 40 20; 40 20 0 20; 0 20 0 0.15;
    0 0.01 39.99 0.01; 39.99 0.01 39.99 19.99; 39.99 19.99 0.01 19.99; 0.01 19.99 0.01 0.15;
    5 5 15 5; 15 5 10 12; 10 12 5 5

The hole should come first, since 0.15 of plywood won't hold the plate, and NOTES.md takes rule 3 to
cover such a plate. The gap is still there, so it should be reported. Both happen with `--gap 0`, or
without the copy. But the program reports no problem, exits with 0, and prints, with `--nearest` or
without:

    cut 1: outline: 0,0.005 40,0 40,20 0,20 0.005,0.15 0.01,19.99 39.99,19.99 39.99,0.01 0,0.005
    cut 2: outline: 5,5 15,5 10,12 5,5
    fixed: joined loose ends 0,0 and 0,0.01 at 0,0.005
    fixed: joined loose ends 0,0.15 and 0.01,0.15 at 0.005,0.15

NOTES.md does let a join reshape what's narrower than the gap. But here the drawing only looks
closed, passes as clean, and has a worse order than before its repair.

**2. A doubled line can spoil the repair of a corner, and change the exit code.** Two sides of this
plate overshoot their corner by 0.05, and the bottom one is doubled:

    0 0 40.02 0; 10 0 40.05 0; 40 -0.05 40 20; 40 20 0 20; 0 20 0 0

It should be trimmed to one outline, with exit code 0. NOTES.md says that such lines are trimmed to
their corner, and that a doubled line "doesn't affect the exit code". That's what happens if the
bottom is just `0 0 40.05 0`, and also if every x here is negated. But the program makes a second
outline, reports a crossing at 40,0, and exits with 1:

    cut 1: outline: 0,0 40,0 40,20 0,20 0,0
    cut 2: outline: 40,0 40.025,-0.025 40.02,0 40,0

If the third line is `40 0.05 40 20`, the ends should meet at 40,0, as they do in the mirror image.
The program exits with 0, but the corner is `40.02,0 40.025,0.025`, and the whole side is tilted.

**3. Three rare styles aren't read as CSS reads them.** NOTES.md says that `display` is, and that a
CSS transform is refused. Each goes in `<svg><rect width="5" height="5" style="…"/></svg>`, and gets
exit code 0 and no message. The right answers are from CSS's rules, and weren't seen in a browser.
- `display:none;fill:url(a/*b);display:inline` is visible, since `/*` in a URL begins no comment. It
  isn't cut, against rule 8.
- `display:none;display:bogus` is hidden, since CSS drops a value that it doesn't know. It's cut.
- `-webkit-transform:scale(2)` is another name for a transform. It's cut at half its size.

### For the owner to decide
- **How small is a "small part"?** The time that `--nearest` adds goes by the number of cuts. On
  5,000 parts of 10 by 10 with 25 holes each, it added 5 to 7 s to 30 s. The ticket allows 5.

## 2027-01-08, of a55d613
A semicolon in a text drawing stands for a new line. The examples use `--gap 0.1`.

### What was tried
- About 19,000 random drawings, against a separate exact model of coverage, splitting, nesting,
  loose pieces, problems, the limits on joins and the order of `--nearest`. Each was also given as
  a transformed SVG. Nothing disagreed.
- Odd numbers, path data, styles and namespaces, UTF-16, exponents of ±400, a file cut short, links,
  a full disk, closed streams, and piping the program into itself.
- Large drawings: a million segments (35 s), a grid of 360,000 crossings, 20,000 nested outlines,
  120,000 gaps, and 100,000 nested groups. None panicked. On sheets of 5,000 separate parts, round,
  slanted or interlocking, with gaps or without, `--nearest` added under a second.

### Bugs, worst first
**1. An SVG that's sized by its `style` comes out at another size, with no warning.** With `--svg`:

    <svg style="width:100mm;height:50mm" viewBox="0 0 1000 500"><rect width="400" height="200"/></svg>

The plate is 40 by 20 mm. It should keep that size, or the file should be refused, as other geometry
in a `style` is. Other styling is ignored, but rule 9 in NOTES.md says "never resized".

The program exits with 0, says nothing, and writes a page that has only `viewBox="0 0 1000 500"`.
So the plate has no real size, and at 96 units to the inch it's 106 by 53 mm. If the tag also has
`width="10mm" height="5mm"`, which the style overrides, those are written, and it's 4 by 2 mm.

**2. With `--nearest`, a plate that's one path with one gap can be cut before its closed hole.**
This plate has a gap of 0.15, and a slit that goes in from that corner and bends around the hole:

    0 0 40 0; 40 0 40 20; 40 20 0 20; 0 20 0 0.15; 20 10 20 2; 20 2 0 0;
    16 4 18 4; 18 4 18 6; 18 6 16 4

The hole should come first, as it does without the option, since 0.15 of plywood won't hold the
plate. NOTES.md takes rule 3 to cover such a plate, and README.md warned only of a plate in several
paths. The program exits with 1, for the two loose ends, and prints:

    cut 1: path: 0,0.15 0,20 40,20 40,0 0,0 20,2 20,10
    cut 2: outline: 16,4 18,4 18,6 16,4

That does follow the definition of *curls around* in NOTES.md, so the two rules disagree here.

### Known gaps, for the owner to decide
README.md or NOTES.md allows each of these, but it could hurt a member.
- **A plate with several gaps can be cut whole before its hole.** With `--nearest`, all three paths
  of this plate precede its closed hole: `0 0 0 100; 0.2 0 20 0; 20 0.2 20 100; 20 100 0.2 100;
  2 50 4 50; 4 50 4 52; 4 52 2 50`. Without the option, it happens if the hole has a gap too:
  `0.2 0 40 0; 40 0.2 40 20; 39.8 20 0 20; 0 19.8 0 0; 2 2 38 2; 38 2 38 18; 38 18 2 18;
  2 18 2 2.2`. The loose ends are reported, but nothing says that the order is unsafe.
- **Ignored styling can change what's cut,** with exit code 0 and no message. The first three of
  these go against rules 8 and 9. Should such a file be refused?
  - With `<style>.a{transform:scale(2)}</style>`, a rect of class `a` is cut at half its size.
  - With `<style>.a{display:inline}</style>`, a hole with `class="a" display="none"` is visible,
    but isn't cut.
  - Shapes that a path shows by `marker-mid="url(#m)"`, from a marker in `defs`, aren't cut.
  - A rect in `<g visibility="hidden">` can't be seen, but is cut as a hole in the plate around it.
- **A copy that's a hair smaller is cut too.** Two outlines 0.001 apart are both cut, with exit code
  0, so the laser burns what's in practice one line twice.
- **`--nearest` is slow on bent paths side by side on a slant.** 200 wavy lines of 1,000 segments
  took 32 s, against 5 s without it. 15,000 long paths of two segments took 118 s, against 1 s.
