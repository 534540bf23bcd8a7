# Notes

## Open questions about the spec
- Should `-o` look at more than a file's first four bytes? A file of sketches whose very first line is a
  name that begins with `<svg` passes for a guide, which breaks rule 13 unless it's named as the
  sketches. For now it may be replaced, since the ticket says that this is how to tell a guide.

## Rules that must always hold
1. Every row and column alternates stitch and gap, from one end to the other.
2. Every shape that I sketched is on my patch, closed, and where I put it if I gave it a place. If
   `--nearest` changed my drawing, that goes for the new shape, as it was laid over the drawing.
3. If my sketches conflict, I get no guide, and I'm told a line that they really disagree on. Sketches
   that can all be stitched are never called conflicting.
4. A line that nothing forces starts the same way as its mirror image.
5. The catalog counts each enclosed region once. Turned and mirrored copies share an entry, and
   different shapes never do.
6. The guide draws exactly the stitches and the regions of the pattern that it lists.
7. Every drawing in my file is read whole, as one sketch, or I'm told the line that's wrong.
8. The kind of line ends in my file makes no difference to the answer.
9. I can read all of every sketch's note on the guide.
10. A changed shape can always be stitched, and none that the rules of `--nearest` allow is nearer to
    my drawing.
11. My drawing is changed only if I asked and it can't be stitched, and then I'm shown exactly which
    squares changed.
12. A line is flipped only if I listed it or its mirror image, and I'm told of every line that was
    flipped.
13. Saving with `-o` never destroys a file of sketches, whether or not I named it as my sketches.
14. The words in a comment never change my answer, and a comment never joins two drawings.
15. If I get a guide, every line that I listed is flipped.

## Other rules
- The patch's border is stitched. A size counts squares, so a 5x3 patch has 6 columns and 4 rows, and
  a shape may lie against the border. The border closes nothing where it has a gap.
- On an even side, the mirror runs through the squares just left of (or above) the middle, and the
  last line has no partner. No pattern can mirror about a line, because every line that crosses it has
  a stitch on one side and a gap on the other.
- A sketch appears the way up that it was drawn, and is never turned to make it fit.
- A drawing's margin doesn't count toward its place, which is that of the first row and the first
  column that have a `#`.
- A sketch asks for its outline. That outline decides the stitches inside it, so a solid drawing may
  come out with other shapes nested in it. A hole that's drawn has to be one of those.
- A sketch is one piece, joined through the sides of its squares.
- Each sketch with no place gets a closed shape of its own, which may be nested in another. Two
  sketches that are given the same place may share one.
- The search for places gives up after `--tries` dead ends, with exit code 3, and doesn't call that a
  conflict. Many copies of one shape can end that way too, as 17 single squares on 7x7 do.
- Places are tried from the middle outward. Those that mirror both ways come first, then left to
  right, then top to bottom. Each of these searches has its own `--tries`. If one gives up and a
  later one finds places that don't mirror both ways, the guide comes with a warning on standard
  error, and the exit code is 0.
- When no arrangement fits, the message says so, and the line that it blames comes from one attempt.
  It names two sides, though it may take three or more sketches to make the request impossible.
- When no arrangement fits, the sketches and given starts that the rest would conflict without are
  set aside, and are never blamed. That search has its own `--tries`, and where those run out, the
  refusal may name a sketch that isn't at fault.
- The only refusal of an arrangement that names no line is "no place left". It means that a sketch as
  large as the patch has the same outline as another.
- A region's size leaves out the regions inside it, which are counted separately.
- A catalog entry is drawn the way up that its first region lies, in reading order.
- Any note may be broken to keep it on the page. One whose name has 30 characters or fewer stays on
  one line if it's sure to fit there.
- A name's length counts the characters that a person sees, so a letter with its accents is one.
- A long note is broken at spaces where it can be, and otherwise between characters. The room that's
  allowed for each character is generous, so a line may end well short of the page's edge.
- If nothing is forced in one direction, its lines are filled as by `--seed 0`.
- A file of sketches has to be UTF-8 throughout, comments included, or it's refused as a bad file.
- In a heading, the last word `at` begins the place, so a name that has that word needs a place too.
- In the rule about `At` before a number, any kind of space ends a word, and a digit may be of any
  script, so `十字　At　２，５` is refused too.
- Without `--nearest`, a refusal suggests it for any drawing of up to 13x13 that disagrees with itself,
  even one that doesn't fit the patch.
- With `--nearest`, the sketch that's refused is the first in the file that doesn't fit or is too large
  to change. If it's both, it's refused for not fitting, with the size and place that it was drawn with.
- A drawing that only disagrees with itself around a hole is changed too, by filling its holes.
- A changed shape that mirrors does so about its own middle, which needn't be the drawing's.
- Lines are flipped after the pattern is found. Each listed line and its mirror image flip once, even
  if their starts were given, and the sketches' places and the marks for forced lines stay as they were.
- A flip that would open a sketch is refused with exit code 1, even if the sketch has no place of its
  own and could have gone elsewhere. The refusal names the first such sketch in the file, and one line.
- A list of lines to flip has only digits and commas, so a space or a stray comma makes it a bad option.
  It's checked before the sketches are read.
- The guide breaks a long list of flipped lines at its spaces. The summary keeps it on one line.
- A refusal leaves an earlier guide as it was.
- The file that `-o` names is checked before the sketches are read, and again just before the guide is
  saved. One that isn't empty and can't be read is refused.
- Standard output and standard error count as devices, even when the shell is adding them to a file, if
  `-o` names them as /dev/stdout, /dev/stderr, or 1 or 2 in /dev/fd or /proc/self/fd. By any other name,
  such as a link of your own, that file is checked like any other.
- A patch takes about 75 bytes of memory a square, so the largest needs about 750 MB.
