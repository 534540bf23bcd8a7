# Notes

## Open questions about the spec
- **Is the patch's border stitched?** Taken as yes. A size counts squares, so a 5x3 patch has 6
  columns and 4 rows, and a shape may lie against the border. The border closes nothing where it has
  a gap.
- **What is "symmetrically" on an even side?** No pattern can mirror about a line, because every line
  that crosses it has a stitch on one side and a gap on the other. So on an even side the mirror runs
  through the squares just left of (or above) the middle, and the last line has no partner.
- **May a sketch be turned to make it fit?** Taken as no: it appears the way up that it was drawn.

## Rules that must always hold
1. Every row and column alternates stitch and gap, from one end to the other.
2. Every shape that I sketched is on my patch, closed, and where I put it if I gave it a place.
3. If my sketches conflict, I get no guide, and I'm told a line that they really disagree on. Sketches
   that can all be stitched are never called conflicting.
4. A line that nothing forces starts the same way as its mirror image.
5. The catalog counts each enclosed region once. Turned and mirrored copies share an entry, and
   different shapes never do.
6. The guide draws exactly the stitches and the regions of the pattern that it lists.
