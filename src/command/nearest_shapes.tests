// Swapping drawings with --nearest.
import server/scenarios { run_command, write_file }
import /src/helpers { Motif }
import /src/main { expect_nearest, expect_stop, with_tool }

test "a block becomes a flower" with scenarios {
  stdout = """
    rows     101101
      forced ^^^^^^
    columns  101101
      forced ^^^^^^
    changed sketch 1 (block) is shape A, at row 1, column 1

    changed sketch 1 (block): 4 added, 0 taken away
    ..+..
    .###.
    +###+
    .###.
    ..+..

    2 closed shapes of 2 kinds

    A × 1 (5x5, 12 squares)
    ..#..
    .###.
    ##.##
    .###.
    ..#..

    B × 1 (1x1, 1 square)
    #

    """

  expect_nearest("5x5", "block\n###\n###\n###\n", stdout)
}

test "a ring is filled first, and its new shape stays on the patch" with scenarios {
  stdout = """
    rows     011010
      forced ^^^^
    columns  011010
      forced ^^^^
    changed sketch 1 (ring) is shape A, at row 1, column 1

    changed sketch 1 (ring): 1 added, 4 taken away
    -#-
    #+#
    -#-

    1 closed shape of 1 kind

    A × 1 (3x3, 5 squares)
    .#.
    ###
    .#.

    """

  expect_nearest("5x5", "ring at row 1, column 1\n###\n#.#\n###\n", stdout)
}

test "only the drawing that can't be stitched is changed, and its corner moves" with scenarios {
  stdout = """
    rows     101101
      forced ^^^^^^
    columns  1011011001
      forced ^^^^^^^^^^
    sketch 1 (flower) is shape A, at row 1, column 1
    changed sketch 2 is shape B, at row 2, column 7

    changed sketch 2: 2 added, 1 taken away
    .+.
    +##
    .#-

    3 closed shapes of 3 kinds

    A × 1 (5x5, 12 squares)
    ..#..
    .###.
    ##.##
    .###.
    ..#..

    B × 1 (3x3, 5 squares)
    .#.
    ###
    .#.

    C × 1 (1x1, 1 square)
    #

    """

  expect_nearest(
    "9x5",
    "flower at row 1, column 1\n..#..\n.###.\n##.##\n.###.\n..#..\n\nat row 3, column 8\n##\n##\n",
    stdout,
  )
}

test "a shape mirrors about its own middle, and not the drawing's" with scenarios {
  stdout = """
    rows     10000001
      forced ^^^^^^^^
    columns  00111100
      forced  ^^^^^^
    changed sketch 1 (spool) is shape A, at row 1, column 2

    changed sketch 1 (spool): 4 added, 5 taken away
    .+.+.
    #####
    -###-
    +###+
    .###.
    #####
    -#-#-

    3 closed shapes of 2 kinds

    A × 1 (5x7, 23 squares)
    .#.#.
    #####
    .#.#.
    #####
    .#.#.
    #####
    .#.#.

    B × 2 (1x1, 1 square)
    #

    """

  expect_nearest("7x7", "spool\n#####\n#####\n.###.\n.###.\n#####\n#####\n", stdout)
}

test "a fish keeps its one mirror" with scenarios {
  stdout = """
    rows     1010110101
      forced ^^^^^^^^^^
    columns  10101111010001
      forced ^^^^^^^^^^^^^^
    changed sketch 1 (fish) is shape A, at row 1, column 1

    changed sketch 1 (fish): 10 added, 2 taken away
    ....+.+......
    ...+###+.....
    ..#######..-.
    .#########.#.
    +###########+
    .#########.#.
    ..#######..-.
    ...+###+.....
    ....+.+......

    4 closed shapes of 3 kinds

    A × 1 (13x9, 40 squares)
    ....#.#......
    ...#####.....
    ..##.#.##....
    .##.....##.#.
    ##.......####
    .##.....##.#.
    ..##.#.##....
    ...#####.....
    ....#.#......

    B × 1 (7x5, 19 squares)
    ..#.#..
    .#####.
    ##.#.##
    .#####.
    ..#.#..

    C × 2 (1x1, 1 square)
    #

    """

  expect_nearest(
    "13x9",
    "fish at row 2, column 2\n...###.....\n.#######..#\n#########.#\n###########\n#########.#\n.#######..#\n...###.....\n",
    stdout,
  )
}

test "given starts, the seed and the tries play no part in the choice" with scenarios {
  with_tool(() => {
    write_file("in", "###\n###\n###")
    options = each("--seed 7", "--tries 0", "--rows 1.......")
    expect run_command("7x7 in --nearest {options} -o guide.svg").stdout.contains(
      "\n\nchanged sketch 1: 4 added, 0 taken away\n..+..\n.###.\n+###+\n.###.\n..+..\n\n"
    )
  })
}

test "--nearest makes no difference to drawings that can be stitched" with scenarios {
  with_tool(() => {
    write_file("in", "{each(Motif.all).drawing}\n\nat row 2, column 2\n#")
    arguments = "{each("5x5", "15x15")} in {each("", "-o guide.svg")}".trim()
    expect run_command("{arguments} --nearest") == run_command(arguments)
  })
}

test "a changed sketch may conflict, and nothing is changed to settle that" with scenarios {
  expect_stop(
    "9x9 --nearest",
    "block at row 2, column 2\n###\n###\n###\n\ndot at row 1, column 8\n#\n",
    1,
    "conflict on row 1: changed sketch 1 (block) at row 1, column 1 starts it with a stitch, but sketch 2 (dot) at row 1, column 8 with a gap",
  )
}

test "a changed sketch with no place needs a shape of its own" with scenarios {
  expect_stop(
    "3x3 --nearest",
    "{Motif.cross.drawing}\n\n###",
    1,
    "a 3x3 patch has no place left for changed sketch 2",
  )
}

test "a drawing of over 13x13 is too large to change" with scenarios {
  expect_stop(
    "21x21 --nearest",
    "bar\n##############\n",
    1,
    "sketch 1 (bar) disagrees with itself and is 14x1, but --nearest only changes drawings of up to 13x13",
  )
}

test "a drawing that doesn't fit is refused for that, and not for its size" with scenarios {
  expect_stop(
    "21x21 --nearest",
    "at row 1, column 9\n##############\n",
    1,
    "sketch 1 is 14x1, and doesn't fit on a 21x21 patch at row 1, column 9",
  )
}
