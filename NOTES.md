# Notes

## Open questions
- **Can a loose end be joined to the middle of a line, or to a finished corner?** The spec only
  speaks of joining loose ends, so a partner is always another loose end. A line that stops just
  short of another's middle is reported, and isn't repaired.
- **Are two lines that lie very close together "doubled"?** Geometry is exact, so only lines that
  share a stretch are. Two closed outlines 0.001 apart are both cut, the inner one first.
- **Is a T a problem?** Parts that share a side have them on purpose, but so does a stray line.
  Each is reported, and the order is safe either way.
- **What if lines cross at a point that no decimal can give?** It's printed as a fraction, such as
  10/3, since rounding could break the rules below.

## Rules that must always hold
1. No stretch of line is cut twice.
2. Every stretch that I drew is cut, and nothing else, apart from the repairs that I'm told of.
3. A hole is cut before the outline around it, and no piece falls out while it has a line left to
   cut.
4. A repair never closes a gap wider than I allowed, and never moves a point farther than that.
5. A loose end with several possible partners is left where it is, for me to resolve.
6. I'm told where every remaining loose end and crossing is.
