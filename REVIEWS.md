# Reviews

Of the gaps below, the owner has since settled 1 as it stands. 2, 7 and 10 are mended, and so is the comment
between two drawings in 3. The others stay as they are.

## 2027-01-07, after `--flip-rows` and `--flip-columns`

No bug found.

### What was tried
- About 65,000 random requests on patches of up to 13x13, against a separate model: refusals, mirroring,
  the catalog, the notes, and the guide's stitches and shading. Each that succeeded was run again with
  random flips. All agreed.
- About 14,000 requests of up to seven sketches on patches of up to 201x201. None panicked or took over
  5 s, 60 gave up, and every guide matched its summary.
- About 22,000 drawings of up to 5x5 with `--nearest`, against a separate model. All agreed.
- Catalogs given back as sketches, 1,000 copies of one shape (gives up in 18 s), and 3001x3001 (5 s).
- Odd names, headings, line ends, encodings and options. A file cut short, the program's own output as
  its input, saving over the sketches through links, a full disk, and six runs that save to one file.
- Guides in Chromium, with long names in several scripts. No note left the page.

### For the owner to decide
README.md or NOTES.md allows each of these, but each could hurt a user.

1. **A flip along a sketch is refused,** though the ticket flips every listed line. With a 3x3 cross,
   `15x15 --flip-rows 7` gives code 1 and no guide. This is the open question in NOTES.md.
2. **A repeated option drops the earlier list, with no warning.** `7x7 --seed 5 --flip-rows 2 --flip-rows 3`
   flips rows 3 and 6, and not row 2. The earlier list isn't checked either, so
   `--flip-rows x --flip-rows 2` gives code 0.
3. **`--nearest` can hide a slip in the file.** Two 3x3 crosses with only a comment between them are read as
   one drawing. The refusal suggests `--nearest`, which then makes one 3x5 shape of them, with code 0.
   Likewise, the rows `XXX`, `###`, `###` become a cross named XXX, where the block that was meant would
   become a 5x5 flower. The picture of the change is the only sign, besides that name.
4. **A misworded place can pass as a name.** A cross headed `cross At (2,5)`, `cross at: 2,5` or
   `cross r2 c5` goes to row 4, column 4 of a 9x9 patch, with code 0.
5. **The search gives up on some small requests that can be met.** Twelve single squares on 7x7 give code 3,
   though `--rows 1 --columns 1` holds sixteen. `--tries 200000` settles it.
6. **A solid sketch may come out with a hole.** README.md's flower has 13 squares, and its note names an
   entry of 12, since the middle square is a closed shape of its own.

Also noticed: in DejaVu Sans, the captions of three catalog cards of `301x301 --seed 3`, such as
"217x133, 3,936 squares", run about 12 pixels into the next card's. They didn't in the default font.

## 2027-01-07, a second look at the same code

No bug found.

### What was tried
This review looked at sizes that the first left out: more sketches, larger drawings and long narrow patches.
- 4,000 requests of up to 24 shapes cut from a known pattern, on patches of 14 to 61 squares a side, some
  with places and given starts. All were met, with the right notes, and each mirrored as well as its source,
  but for one that warned. Their starts, given back as options, gave the same catalog.
- About 170 such requests of up to 60 shapes, on patches of up to 301x301. None that could be met was refused.
- 2,000 requests for copies of two or three small shapes, mostly on strips. None panicked or took over 5 s,
  no refusal was found to blame a bystander, and 207 gave up.
- About 5,900 damaged copies of known loops of 7 to 15 squares across, with `--nearest` and a place near the
  patch's edge. Each answer kept the rules, and was at least as near as its source, where that was allowed.
- Names with markup, joiners, noncharacters and right-to-left text, whose guides were all well-formed XML.
  Files joined together, and sketches from a pipe.
- Runs killed while they save, and a patch too large for memory. The earlier guide was kept whole, though
  one kill left a hidden temporary file beside it.

### For the owner to decide
Nothing rules these out, but each could hurt a user. The six above still stand.

7. **A place that's commented out within a heading still counts.** Only a whole line can be a comment, so
   `cross // at row 2, column 2` is a sketch named `cross //`, fixed at that place. With a single square
   at the same place, 9x9 is refused as a conflict. With the heading `cross`, it succeeds.
8. **Raising `--tries` may not help, even where the shapes fit easily.** Twenty 3x3 crosses and four of
   README.md's flowers give up on 101x7, and still do after 58 s with `--tries 3000000`. Adding
   `--rows 10110110` finds places at once, but the message doesn't suggest giving starts.
9. **Starts beyond the last line are dropped, with no warning.** `5x5 --rows 0101011111` uses `010101`, with
   code 0. So starts copied from a larger patch, or given with the size the wrong way around, make another
   pattern. A line beyond the patch in `--flip-rows` is refused.
10. **Leaving out the guide's name loses the sketches.** `9x9 -o shapes.txt` saves a guide over shapes.txt,
    with code 0, since only the file that's read as sketches is protected.
11. **A file with no sketches passes without a word.** An empty one, or one that's all comments, gives the
    same guide as no file, with code 0.

Also noticed: 60 different shapes on 301x301 took up to 69 s, in that case only to warn that mirroring gave
up. `-o /dev/stdout` puts the summary after the guide, so what it prints isn't valid SVG.
