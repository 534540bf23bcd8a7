# One Stitch Pattern Finder

In hitomezashi, every row and column is a running stitch that starts with either a stitch or a gap.
Sketch the closed shapes that you want, and `onestitch` finds places for them, deduces the starts
that they force, and fills in the rest symmetrically. It draws an SVG stitching guide, with every
enclosed region shaded and cataloged by shape.

## Running it

    stet build -o onestitch

    ./onestitch 33x23 examples/garden.txt -o guide.svg        # find a pattern with these shapes
    ./onestitch 45x35 --seed 5 -o guide.svg                   # explore symmetric patterns
    ./onestitch 23x23 --rows 0110 --columns 0110 > guide.svg  # choose the starts yourself

The size is the width and height in squares. Rows and columns are the lines around those squares,
numbered from 1 at the top left. Only an odd size can mirror exactly about its middle.

With `-o`, the command also prints the starts and the catalog, whose drawings you can use as sketches.
In `--rows` and `--columns`, 1 is a stitch, 0 is a gap and a dot leaves the line free, and what you
write repeats across the patch. Free lines echo the forced ones, as in a kaleidoscope, unless you
give a `--seed`.

## Sketches

Draw each shape with `#`, and put a blank line between them. A heading may name the shape, and may say
where its top left corner goes. Without a place, it goes wherever it fits.

    // Lines like this one are comments.
    flower
    ..#..
    .###.
    #####
    .###.
    ..#..

    cross at row 2, column 1
    .#.
    ###
    .#.

Sketches that can't all be stitched are refused. Add a single `#` headed `at row 5, column 7` to those
two, and you get:

    onestitch: conflict on row 5: sketch 2 (cross) at row 2, column 1 starts it with a gap, but sketch 3 at row 5, column 7 with a stitch

The exit code is 1 for such a refusal, 2 for a bad option or file, and 3 if the search for places gave
up, in which case a higher `--tries` may settle it.

## What's proved

- Every row and column begins as its start says, and alternates to its end.
- A pattern that's found has every start that you gave, and every stitch of each sketch's outline, at
  the place that's reported. Working out a drawing's outline is only tested.
- Deduction forces just the lines that something demands. It refuses only two demands that were
  really made, and that start the same line differently.
- Each line that's left free starts the same way as its mirror image.

The places that the search finds are checked on every run: each is on the patch, is the one that you
gave if you gave one, and agrees with the others.

## What's only tested

- The search finds places whenever there are any, gives each sketch its own shape, and mirrors the
  whole pattern if it can. It's compared with trying every pattern on small patches.
- The catalog's regions, counts and groups. They're compared with a separate plain version, on every
  5x5 pattern and on larger random ones, and with published theorems about hitomezashi loops.
- The guide, whose stitches and shading are read back and compared with the pattern.
- Reading sketches and options, and the wording of the summary and the refusals.
