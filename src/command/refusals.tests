// Sketches that can't be stitched or placed, and searches that give up.
import server/scenarios { run_command, write_file }
import /src/helpers { Motif }
import /src/main { expect_stop, with_tool }

const advice = "use --nearest to swap it for the nearest shape that can be stitched"

test "a sketch that can't be stitched is refused" with scenarios {
  expect_stop(
    "9x9",
    "bar\n##",
    1,
    "sketch 1 (bar) disagrees with itself on row 1 of its outline, where stitches and gaps wouldn't alternate; {advice}",
  )
}

test "a sketch that can't be stitched is refused with the line that's at fault" with scenarios {
  expect_stop(
    "9x9",
    "#\n\n.#.\n###\n.#.\n.#.",
    1,
    "sketch 2 disagrees with itself on column 2 of its outline, where stitches and gaps wouldn't alternate; {advice}",
  )
}

test "--nearest is suggested for a drawing of up to 13x13, margins aside" with scenarios {
  refusal = "sketch 1 (block) disagrees with itself on row 1 of its outline, where stitches and gaps wouldn't alternate"
  within = each("###\n###\n###\n", "..#############..")
  expect_stop("5x5", "block\n{within}", 1, "{refusal}; {advice}")
}

test "--nearest isn't suggested for a larger drawing" with scenarios {
  expect_stop(
    "21x21",
    "##############",
    1,
    "sketch 1 disagrees with itself on row 1 of its outline, where stitches and gaps wouldn't alternate",
  )
}

test "a sketch that's too large is refused with its size" with scenarios {
  expect_stop("5x7", Motif.fish.drawing, 1, "sketch 1 is 7x5, and doesn't fit on a 5x7 patch")
}

test "a sketch isn't turned to make it fit" with scenarios {
  expect_stop(
    "21x3",
    "tower\n{Motif.tower.drawing}\n",
    1,
    "sketch 1 (tower) is 3x5, and doesn't fit on a 21x3 patch",
  )
}

test "a sketch off the patch is refused" with scenarios {
  expect_stop(
    "4x4",
    "at row 5, column 1\n#",
    1,
    "sketch 1 is 1x1, and doesn't fit on a 4x4 patch at row 5, column 1",
  )
}

test "sketches with places are refused with the line they disagree on" with scenarios {
  expect_stop(
    "9x9",
    "cross at row 2, column 1\n.#.\n###\n.#.\n\nat row 5, column 7\n#",
    1,
    "conflict on row 5: sketch 1 (cross) at row 2, column 1 starts it with a gap, but sketch 2 at row 5, column 7 with a stitch",
  )
}

test "sketches that are far apart may still disagree on a line that they share" with scenarios {
  expect_stop(
    "9x9",
    "left at row 1, column 1\n#\n\nright at row 2, column 6\n#\n",
    1,
    "conflict on row 2: sketch 1 (left) at row 1, column 1 starts it with a stitch, but sketch 2 (right) at row 2, column 6 with a gap",
  )
}

test "a sketch may disagree with the given starts" with scenarios {
  expect_stop(
    "9x9 --columns .0",
    "at row 1, column 1\n#",
    1,
    "conflict on column 2: --columns starts it with a gap, but sketch 1 at row 1, column 1 with a stitch",
  )
}

test "a sketch may disagree with the given rows" with scenarios {
  expect_stop(
    "9x9 --rows ..1",
    "at row 3, column 2\n#",
    1,
    "conflict on row 3: --rows starts it with a stitch, but sketch 1 at row 3, column 2 with a gap",
  )
}

test "sketches that conflict wherever they go are refused with a line too" with scenarios {
  expect_stop(
    "5x5",
    "{Motif.flower.drawing}\n\n{Motif.lattice.drawing}",
    1,
    "no arrangement fits a 5x5 patch; one attempt ends in a conflict on row 1: sketch 1 at row 1, column 1 starts it with a stitch, but sketch 2 at row 1, column 1 with a gap",
  )
}

test "a dot that fits inside either of two clashing sketches isn't blamed" with scenarios {
  expect_stop(
    "5x5",
    "#\n\n{Motif.flower.drawing}\n\n{Motif.lattice.drawing}",
    1,
    "no arrangement fits a 5x5 patch; one attempt ends in a conflict on row 1: sketch 2 at row 1, column 1 starts it with a stitch, but sketch 3 at row 1, column 1 with a gap",
  )
}

test "different shapes that would begin on one square are refused with a line" with scenarios {
  expect_stop(
    "5x3",
    "{Motif.cross.drawing}\n\n{Motif.bridge.drawing}",
    1,
    "no arrangement fits a 5x3 patch; one attempt ends in a conflict on column 4: sketch 1 at row 1, column 1 starts it with a gap, but sketch 2 at row 1, column 1 with a stitch",
  )
}

test "a sketch with no place left is refused" with scenarios {
  expect_stop("1x1", "#\n\n#", 1, "a 1x1 patch has no place left for sketch 2")
}

test "giving up has its own exit code" with scenarios {
  tries = each(3, 5)
  expect_stop(
    "5x5 --tries {tries}",
    "#\n\n".repeat(10),
    3,
    "gave up after {tries} tries, though an arrangement may exist; give some sketches a place, use a larger patch or raise --tries",
  )
}

test "settling for less symmetry comes with a warning, if more tries might help" with scenarios {
  with_tool(() => {
    write_file("in", "{Motif.flower.drawing}\n\n".repeat(2))
    hurried = run_command("11x11 in --tries 5")
    expect hurried.exit_code == 0 and hurried.stdout.ends_with("</svg>\n")
    expect hurried.stderr
      == "onestitch: gave up on mirroring after 5 tries, though a more symmetric pattern may exist; give some sketches a place, use a larger patch or raise --tries\n"
    expect run_command("11x11 in").stderr == ""

    write_file("in", Motif.fish.drawing)
    lopsided = run_command("7x5 in")
    expect lopsided.exit_code == 0 and lopsided.stderr == ""
  })
}
