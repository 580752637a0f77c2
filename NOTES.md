# Notes

## Rules that must always hold
1. No stretch of line is cut twice.
2. Every stretch that I drew is cut, and nothing else, apart from the repairs that I'm told of.
3. An order that cuts an outline before a hole in it is never printed, and no piece falls out while
   it has a line left to cut. Nor does `--nearest` move a plate ahead of a closed hole that's clear
   of its sides, however many gaps the plate has.
4. A repair never closes a gap wider than I allowed, and never moves a point farther than that.
5. A loose end with several possible partners is left where it is, for me to resolve.
6. I'm told where every remaining loose end and crossing is.
7. A repair never swings a side over my hole, and never closes a sliver.
8. No visible shape of my SVG is silently left out: it's cut, or the file is refused. Styling that
   would resize my drawing, or change which shapes show, is obeyed or refused, apart from
   README.md's limits.
9. The SVG that I get has just the report's cuts, in their order, never resized or mirrored.
10. `--nearest` changes only the order: I get the same cuts, each once.

Rules 1 to 7 are about the exact cuts, before any rounding for an SVG.

## Other rules
### Input and report
- A gap, or a coordinate in a text drawing, is a plain decimal of any length. Exponents and commas
  are refused.
- A line of the input ends with LF, CR LF or CR.
- An empty drawing prints nothing, and exits with 0.
- A point that no decimal can give is printed exactly, as a fraction such as 10/3.
- A line with no length is dropped, and lines that share a stretch are merged there. Each is
  reported as a fix, and doesn't affect the exit code. A problem names just the copy that was kept.
- A T is a branch, even where two parts share a side on purpose. Outlines that touch are a crossing.
- An end with several partners is reported with two of them.
- With `--svg`, losing the `fixed:` and `problem:` lines counts as lost output.

### Repairs
- The gap is a straight-line distance, and ends that are exactly that far apart are partners. A
  partner that's much nearer than the others isn't preferred.
- A line that stops just short of another's middle, or of a finished corner, has no partner there,
  so it's reported and isn't repaired.
- The two ends of one straight line are never joined to each other, however short it is. If it's in
  one piece they aren't partners. If it's drawn in parts or met by others, they count as partners
  that can't be joined.
- Ends meet at the corner that their lines point to, if it has decimal coordinates, is within the
  gap of both and turns neither line back. A line goes back to its last bend or junction, however
  it's doubled or divided. Its points beyond the corner go, and its other points stay. Otherwise
  ends meet halfway, and only each line's last piece moves.
- Two lines that overshoot their corner are trimmed to it, if their ends are partners and are both
  within the gap of it. Each has to go straight on behind the corner, in a stretch that stays. So a
  tick, a V, a fork, or an X whose ends pair up on both sides is reported, even on an outline. But a
  pair of such ends meets halfway if either's line is divided past the junction, and the other side
  of an X is then trimmed if it isn't divided.
- A join *tilts* a stretch if it moves the stretch's end off its straight line. The stretch's
  *swing* is the smallest convex area, border included, that holds both its ends, as drawn and as
  moved. A join is refused if it tilts a stretch whose swing holds an end, a crossing or a join's
  meeting place. The stretch's own ends don't count, drawn or moved, and nor does the partner of one
  of them that would change place. Swings are all judged at once, as if every join were made.
- A join is refused if its meeting place is on a *sliver*. That's an outline that meets no other
  line, whose length is over twenty times the gap, and whose area is at most half its length times
  the gap. Its length is the sum of its sides' widths and heights. Slivers are judged once, on the
  drawing that the joins with safe swings would leave.
- Where a join reshapes something narrower than the gap, two lines side by side become one, and a
  tiny arc of three or more segments becomes a closed outline.
- Repairs are made once, and problems are those of the repaired drawing, so they include any
  crossing that a repair made. A refused pair stays where it is, and "can't be joined safely",
  unless another repair touches one of its ends or gives it a new partner. Then that's reported
  instead.

### Order
- Lines that have problems are still in the cutting order. Where lines cross or parts share a side,
  the inner lines are paths, and the outline around them all comes last. Nothing is inside a path.
- Outlines are cut counterclockwise, with y pointing up.
- In the *usual order*, without `--nearest`, the outlines at one level go by the order of the input,
  and so do paths of equal size. A path's size is the exact width plus height of the smallest
  upright box around it, after repairs.
- With `--nearest`, the only paths that wait are those that are no part of a closed shape. So a side
  that two parts share may be cut before their holes, while the outline around both still holds
  them.
- Such a path waits only for cuts that precede it in the usual order: each outline that has the same
  `inside cut N`, or like it has none, and each cut that it curls around. It *curls around* a cut
  if, with a straight line between its ends, it would wind around one of that cut's points. A point
  on that straight line doesn't count.

### SVG shapes
- An SVG gets the report that its segments would give as text, in the same order, however they're
  spread over its lines. The line of a segment or a style sheet is where its element's tag begins,
  and a message names each of an SVG's lines once.
- A `rect` starts at its x,y and goes along its width first. Its corners are square if either radius
  is 0.
- Closing a shape adds no segment if it's already at its start.
- A coordinate or size that's missing is 0. A shape that's flat, by its size or its transform, is
  still read, so its lines are reported. A negative size or radius is refused.
- An element with no namespace is SVG's, and one whose prefix isn't declared is refused.
- What's skipped still has to be well-formed XML.
- A doctype's entities aren't expanded, so one is refused wherever its value would matter.
- A transform on the outer `svg`, a shape inside a shape, stray words between tags, and a processing
  instruction are refused.
- An SVG is read as UTF-16 if its byte order mark says so, and otherwise as UTF-8. Its comments and
  labels may be in any encoding.

### SVG styling
- Styling is read as CSS does: in any case, with `style` over an attribute, and the last or
  `!important` declaration over the others. So a shape with `display="none"` and
  `style="display:inline"` is cut. `marker` sets all three markers, and an unknown `visibility` is
  dropped.
- Geometry in an element's own `style` is refused: a CSS transform, a transform's origin, an
  `offset` path, a `zoom`, a rect's place, size or radius, or a path's `d`. So is `all`.
- An element that isn't skipped is refused if its `visibility` is `hidden`, `collapse` or a `var()`,
  if its `content-visibility` is `hidden`, or if it has a marker other than `none`.
- An outer `svg` is refused, even if it's hidden, if its `style` has `width`, `height`,
  `inline-size`, `block-size`, or a `min-` or `max-` form of one, with any value.
- A style sheet may declare none of the properties above. XHTML's `style` counts as one too, and its
  `link` to a style sheet is refused. That link and `xml-stylesheet` are refused even in something
  that's skipped.
