# Notes

## Rules that must always hold
1. Every row and column alternates stitch and gap, from one end to the other.
2. Every shape that I sketched is on my patch, closed, and where I put it if I gave it a place. If
   `--nearest` changed my drawing, that goes for the new shape, as it was laid over the drawing.
3. If my sketches conflict, I get no guide, and I'm told a line that they really disagree on. Sketches
   that can all be stitched are never called conflicting.
4. A line that nothing forces starts the same way as its mirror image.
5. The catalog counts each enclosed region once. Turned and mirrored copies share an entry, and
   different shapes never do.
6. The guide draws exactly the stitches and the regions of the pattern that it lists.
7. Every drawing in my file is read whole, as one sketch, or I'm told the line that's wrong. A comment
   never joins two drawings.
8. Neither the kind of line ends in my file nor the words in a comment make any difference to the answer.
9. I can read all of every sketch's note on the guide.
10. A changed shape can always be stitched, and none that the rules of `--nearest` allow is nearer to
    my drawing.
11. My drawing is changed only if I asked and it can't be stitched, and then I'm shown exactly which
    squares changed.
12. If I get a guide, the lines that were flipped are exactly those that I listed and their mirror
    images, and I'm told of every one.
13. Saving with `-o` never destroys a file of sketches, whether or not I named it as my sketches. The one
    exception is a file that begins with `<svg`, which passes for a guide unless I named it as my sketches.

## Other rules

### The patch
- The patch's border is stitched, so a shape may lie against it. It closes nothing where it has a gap.
- On an even side, the mirror runs through the squares just left of (or above) the middle, and the
  last line has no partner. No pattern can mirror about a line, because every line that crosses it has
  a stitch on one side and a gap on the other.
- If nothing is forced in one direction, its lines are filled as by `--seed 0`.
- A patch takes about 75 bytes of memory a square, so the largest needs about 750 MB.

### Sketches
- A file of sketches has to be UTF-8 throughout, comments included, or it's refused as a bad file.
- A sketch is one piece, joined through the sides of its squares.
- A hole that's drawn has to be one that the sketch's outline makes, since the outline decides the
  stitches inside it.
- In a heading, the last word `at` begins the place, so a name that has that word needs a place too.
- In the rule about `At` before a number, any kind of space ends a word, and a digit may be of any
  script, so `十字　At　２，５` is refused too.

### Finding places
- A sketch with no place may be nested in another. Two sketches that are given the same place may share
  one closed shape.
- Places are tried from the middle outward. Those that mirror both ways come first, then left to right,
  then top to bottom, and then any. Each of these searches may meet `--tries` dead ends. Many copies of
  one shape can use them all up, as 17 single squares on 7x7 do.
- The warning that mirroring gave up goes to standard error, and the exit code is 0. It's left out if the
  pattern mirrors both ways after all.
- When no arrangement fits, the message says so, and blames a line from one attempt. It names two sides,
  though it may take three or more sketches to make the request impossible. The sketches and given starts
  that the rest would conflict without are set aside first, by a search that has its own `--tries`.
- The only refusal of an arrangement that names no line is "no place left". It means that a sketch as
  large as the patch has the same outline as another.

### The guide
- A region's size leaves out the regions inside it, which are counted separately.
- A catalog entry is drawn the way up that its first region lies, in reading order.
- A note or a list of flipped lines is broken at spaces where it can be, and otherwise between
  characters. The room that's allowed for each character is generous, so a line may end well short of the
  page's edge.
- A note whose name has 30 characters or fewer stays on one line if it's sure to fit the page. That
  counts the characters that a person sees, so a letter with its accents is one.

### The nearest shape
- Without `--nearest`, a refusal suggests it for any drawing of up to 13x13 that disagrees with itself,
  even one that doesn't fit the patch.
- With `--nearest`, the sketch that's refused is the first in the file that doesn't fit or is too large
  to change. If it's both, it's refused for not fitting, with the size and place that it was drawn with.
- A changed shape that mirrors does so about its own middle, which needn't be the drawing's.

### Flips
- A flip that would open a sketch is refused even if the sketch has no place of its own and could have
  gone elsewhere. The refusal names the first such sketch in the file, and one line.
- A space or a stray comma makes a list of lines a bad option. The lists are checked before the sketches
  are read.

### Saving
- A refusal leaves an earlier guide as it was.
- The file that `-o` names is checked before the sketches are read, and again just before the guide is
  saved. One that isn't empty and can't be read is refused.
- Standard output and standard error count as devices, even when the shell is adding them to a file, if
  `-o` names them as /dev/stdout, /dev/stderr, or 1 or 2 in /dev/fd or /proc/self/fd. By any other name,
  such as a link of your own, that file is checked like any other.
