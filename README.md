# One Stitch Pattern Finder

Hitomezashi is a Japanese stitching style in which every row and column is a running stitch. Each line
starts with either a stitch or a gap, and those starts decide which crosses, steps and flowers appear.

`onestitch` finds the starts for you. You give it the size of a patch and sketch the closed shapes that
you want. It finds places for them, deduces the starts that they force, and fills in the rest
symmetrically. Then it draws an SVG stitching guide, with every enclosed region shaded and cataloged by
shape.

## A first example

Save these two sketches as shapes.txt:

    flower
    ..#..
    .###.
    #####
    .###.
    ..#..

    eye
    #

Build the program, and ask for a patch of 5 by 5 squares that has both:

    stet build -o onestitch
    ./onestitch 5x5 shapes.txt -o guide.svg

It saves the guide as guide.svg, which you can open in a browser, and prints this summary:

    rows     101101
      forced ^^^^^^
    columns  101101
      forced ^^^^^^
    sketch 1 (flower) is shape A, at row 1, column 1
    sketch 2 (eye) is shape B, at row 3, column 3

    2 closed shapes of 2 kinds

    A × 1 (5x5, 12 squares)
    ..#..
    .###.
    ##.##
    .###.
    ..#..

    B × 1 (1x1, 1 square)
    #

The digits say how each row and column starts: 1 is a stitch and 0 is a gap. A `^` marks a start that's
forced by what you asked for. Next comes a note on where each sketch went, and then the catalog of closed
shapes, whose drawings you can use as sketches. Here the eye lies in the middle of the flower.

## Running it

    ./onestitch 33x23 examples/garden.txt -o guide.svg        # find a pattern with these shapes
    ./onestitch 45x35 --seed 5 -o guide.svg                   # explore symmetric patterns
    ./onestitch 23x23 --rows 0110 --columns 0110 > guide.svg  # choose the starts yourself

The size is the width and height in squares. Rows and columns are the lines around those squares,
numbered from 1 at the top left. Only an odd size can mirror exactly about its middle.

With `-o`, the command saves the guide and prints the summary. Without it, the command prints the guide.

In `--rows` and `--columns`, 1 is a stitch, 0 is a gap and a dot leaves the line free. What you write
repeats across the patch. Free lines echo the forced ones, as in a kaleidoscope, unless you give a
`--seed`, which fills them at random.

## Sketches

Draw each shape with `#`, and put a blank line between one sketch and the next. A heading may name the
shape, and may say where its top left corner goes, not counting any margin of dots. A sketch without a
place goes wherever it fits. It's never turned. `//` begins a comment.

    // The cross goes against the left edge.
    cross at row 2, column 1
    .#.
    ###
    .#.

## When sketches are refused

If your sketches can't all be stitched, you get no guide, and a message says why. Save these two as
conflict.txt:

    left at row 1, column 1
    #

    right at row 2, column 6
    #

Both have a stitch on row 2, and they need that row to start in different ways. So this command:

    ./onestitch 9x9 conflict.txt -o guide.svg

prints the line that they disagree on:

    onestitch: conflict on row 2: sketch 1 (left) at row 1, column 1 starts it with a stitch, but sketch 2 (right) at row 2, column 6 with a gap

The exit code is 1 for such a refusal, 2 for a bad option or file, and 3 if the search for places gave
up. If only the search for places that mirror gave up, you get a less symmetric guide, and a warning that
says so.

## The nearest shape

Most freehand drawings disagree with themselves, and can't be stitched. `--nearest` swaps each of those
for the nearest shape that can, and carries on as if you'd drawn that. A drawing that can be stitched
is never changed, even to settle a conflict.

It fills your drawing's holes, and then lays over it every shape that can be stitched and:

- is one piece, and has no holes;
- reaches at most one square beyond your drawing on each side;
- fits the patch, and lies on it if your drawing has a place;
- mirrors left to right if your filled drawing does, and top to bottom if it does.

The nearest differs in the fewest squares. A tie goes to the shape with more squares, and then to the
one with the first square, in reading order, that only one of them has.

A place still says where your drawing's corner goes. Notes and refusals say `changed sketch`, and give
the new shape's own corner. The summary and the guide picture each change, against what you drew:

    changed sketch 1 (block): 4 added, 0 taken away
    ..+..
    .###.
    +###+
    .###.
    ..+..

A `#` is kept, a `+` is added and a `-` is taken away. The drawing has to fit the patch and its place, and
be at most 13x13, not counting margins. Otherwise it's refused, with exit code 1.

## Flipping lines

To see a pattern with a few lines started the other way, add `--flip-rows` or `--flip-columns`. Each
takes line numbers as the guide shows them, in any order, with commas between.

    ./onestitch 7x7 --seed 5 --flip-rows 2 --flip-columns 8,3 -o guide.svg

The pattern is found as usual. Then each listed line flips once, and so does its mirror image if it has
one, even if `--rows` or `--columns` gave its start. The starts, the chart, the catalog and the notes are
those of the flipped pattern, and the marks for forced lines stay as they were. The summary and the
guide list all that flipped:

    flipped rows: 2, 7
    flipped columns: 1, 3, 6, 8

Your sketches stay closed and in their places. So if a sketch's outline runs along a listed line or its
mirror image, you get no guide, and the exit code is 1. A cross in the middle of a 7x7 patch refuses
`--flip-rows 3` like this:

    onestitch: --flip-rows can't flip row 3: sketch 1 (cross) at row 3, column 3 has stitches on it, and would no longer be closed

## Limits

- A patch may have at most 100,000 squares on a side, and 10,000,000 in all. A larger size is a bad option.
- The search for places can give up even though your sketches would fit. A higher `--tries` sometimes
  settles it, but may not help at all. Giving some sketches a place may help, and so may giving some starts
  with `--rows` or `--columns`.
- Starts beyond the last line are ignored, with no warning. So `5x5 --rows 0101011111` uses just `010101`.
- A file with no sketches, such as an empty one or one that has only comments, is the same as no file.

## Rarer rules

### Saving

`-o` only replaces a file that's empty or begins with `<svg`, as a guide does, whatever its name. Any
other file, or a link to one, is refused with exit code 2 and left as it was. So is the file that you
named as your sketches. New files, devices and pipes are written to as usual.

Only a file's first four bytes are looked at. So a file of sketches that begins with `<svg` passes for a
guide, and `-o` replaces it unless you also named it as your sketches.

### Headings

Write a place just as in `cross at row 2, column 1`. A heading with no place is refused as a misworded
one if it numbers a row or a column, or has the word `at`, with any capitals, right before a word that
begins with a digit, as in `cross At 2,5`. Other wordings, such as `cross @ 2,5`, may pass as names.

A heading needs a blank line between it and the drawing above, and a comment doesn't count as one. So
a mistyped row, such as `XXX`, is refused with its line's number. But a mistyped first row with no `#`
can't be told from a name, and is taken for one, so check the names in the summary or on the guide.

The guide breaks a sketch's note over lines if it might not fit the page. The summary keeps it on one
line, however long the name is.

### Comments and line ends

`//` begins a comment wherever it stands, in a heading or a row too, and the comment runs to the end of
its line. So no name has `//` in it. A line with nothing but a comment isn't a blank line. Such a line
may stand above a drawing, under its heading or below it, but a row can't be commented out from the
middle of a drawing. The row below it, even a row of dots, is refused with its line's number, since the
two parts may have been meant as two drawings.

Lines may end in LF, CR LF or a bare CR, in any mix.

### Repeated options

If you give `--flip-rows` or `--flip-columns` more than once, its lists count as one. A list that's empty,
or has anything but the numbers of the patch's lines, is a bad option, wherever it comes. If you repeat
any other option, its last value counts.

## What's proved

The proofs cover the steps that swap drawings, find the pattern, flip lines and make the catalog, and one
rule about saving. Reading your sketches and options, passing each step's answer to the next, and
writing the guide, the summary and the messages are only tested. The proofs don't show that a run ends,
or that it doesn't panic.

- **Stitches.** Every row and column begins as its start says, and alternates to its end.
- **Sketches.** A pattern that's found has every start that you gave, until you flip it. Every sketch is
  on the patch and stitched all the way around, at the place that's reported. This relies on the check
  below. A solid drawing may still have other shapes stitched inside it.
- **Refusals.** If sketches are refused for conflicting or not fitting, no pattern on that patch has
  them all as you asked: the way up that you drew them, with the places and starts that you gave, and
  with a shape of its own for each that has no place. Giving up isn't a refusal, and never happens if
  every sketch has a place.
- **What a refusal names.** In a conflict, both sides are starts that you gave or that the named
  sketches need at the named places, and they start the named line differently. A sketch that's said
  to disagree with itself does so on the named line, and one that's said not to fit doesn't.
- **Free lines.** A line is called forced just when you gave its start, or a sketch's outline runs
  along it. Every other line starts the same way as its mirror image, if it has one.
- **The catalog.** Every enclosed region is counted exactly once, and nothing else is. Two regions
  share an entry just when one is a moved, turned or mirrored copy of the other. The entry's shape is
  such a copy too, and is the same way up as one of them.
- **What `--nearest` changes.** Nothing is swapped without that option. With it, a sketch is swapped just
  when it disagrees with itself. The swap only refuses a sketch that doesn't fit, or one that needs
  swapping and is over 13x13. The rules above are then about the new shapes. So if those conflict,
  other shapes near your drawings might still work.
- **The picture of a change.** Its kept and taken away squares are exactly your drawing, and its kept
  and added ones are exactly the new shape. If you gave a place, the new shape lies there as pictured.
- **The nearest shape.** Only the comparison is proved: no shape that's tried, at any place that's tried,
  is nearer to your filled drawing than the winner. Filling the holes, choosing what to try, breaking
  ties, and making your new sketch and its place from the winner are only tested.
- **Flips.** A line's start changes just when you listed it or its mirror image, and the lines that are
  recorded as flipped are exactly those, in rising order. Every sketch stays closed at its place, the
  forced lines are the same, and two mirror images start alike just if they did before. A flip is only
  refused if it would open the named sketch, on the named line.
- **Saving.** The command changes no file but by saving the guide, and only saves to a name that has
  passed the check for `-o`. That the check refuses the right files is only tested.

The claims are on `plan`, `catalog`, `swap_unstitchable`, `best_laid` and `flip`, and their terms are in
src/plan_rules.stet, src/catalog_rules.stet, src/nearest_rules.stet and src/flip_rules.stet. Those
on saving are at the top level of src/main.stet.

## What's checked on every run

The places that the search finds are checked before they're used. Each has to be on the patch, be the one
that you gave if you gave one, and agree with the others. A sketch with no place has to have a shape of its
own, which is taken to mean that no other sketch has the same first square. If any of that were false, the
command would panic and draw nothing.

In the same way, a changed shape is checked to be one that can be stitched, and to fit the patch at its
place.

## What's only tested

Tests check each of the following, but nothing proves it.

- **Finding places.** The search finds places for the sketches that are tried, and doesn't just give up.
- **Symmetry.** The pattern mirrors as well as any could, unless you're warned that the tries ran out.
  This, the refusals and the forced lines are compared with trying every pattern on patches of up to 64
  squares, with lopsided sketches, repeated ones and given starts.
- **Blame.** When no arrangement fits, the sketches that are named are part of the trouble, and not just
  in the way at the places that were tried. With too few `--tries`, they may not be. A refusal only says
  "no place left", and names no line, when two copies need the very same place.
- **The shapes that `--nearest` tries.** Its 110,868 shapes of up to 15x15 come from a theorem, and are
  compared with all that a separate search finds by trying every way to sew a loop. Each is tested to be
  one piece, with no holes, that can be stitched.
- **The shape that it chooses.** How it treats holes, mirrors, the reach, the patch and ties is compared
  with a plain model, on every drawing of up to 4x4 and on about a thousand random ones, of up to 13x13.
- **The guide.** Its stitches, line numbers, start marks, shading, letters, gold edges, pictures of changes
  and catalog cards are read back and compared with the pattern, and have to fit on the page. No test
  renders it.
- **The guide's text.** All of each note, caption of a change and list of flipped lines is on the page,
  going by the widths of DejaVu Sans and Liberation Sans, and square Japanese characters. A much wider font
  or symbol could still overflow.
- **Options.** The lists of a repeated option all count, and just the sizes beyond the limits are refused.
- **Saving.** `-o` refuses the right files. That's tried with random contents, through links, and with a
  file that's saved during a run.
- **Reading and wording.** Sketches and options are read as described above, and the summary and the
  refusals have the right words and counts. Every file of up to six lines of six kinds is compared with a
  plain model, and those of up to four are read with every mix of line ends, and with a comment after each
  line.

The catalog is also compared with a separate plain version, on every 5x5 pattern and on larger random
ones, and with published theorems about hitomezashi loops.

`stet prove` checks the proofs, and `stet test --scripts` runs the tests. A module's tests are beside it in
src, those of the whole command are in src/command, and test/run.sh tries the built program.
