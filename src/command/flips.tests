// Flipping lines with --flip-rows and --flip-columns. Bad lists are in options.tests.
import server/scenarios { run_command }
import /src/helpers { Motif }
import /src/main { expect_stop, expect_summary, with_tool }
import /src/pattern { Direction }

// A line of a 21x21 patch, whose mirror image has the number that makes it up to 23.
type Listed = Int where 1 <= it <= 22

data FlipOption { direction: Direction, numbers: List<Listed> } where numbers.size > 0

fn FlipOption.words(self) -> Text {
  "--flip-{@direction.name}s {@numbers.map(number => "{number}").join(",")}"
}

fn starts_in(summary: Str, direction: Direction) -> Text {
  summary.lines()[Int(direction)].words().list()[1]
}

test "a row flips with its mirror image" with scenarios {
  stdout = """
    rows     11000011
    columns  10000001
    flipped rows: 2, 7

    3 closed shapes of 1 kind

    A × 3 (1x1, 1 square)
    #

    """

  expect_summary("7x7 --seed 5 --flip-rows 2", "", stdout)
}

test "lines flip around a sketch, and the forced marks stay" with scenarios {
  stdout = """
    rows     11011011
      forced   ^^^^
    columns  01011010
      forced   ^^^^
    flipped rows: 2, 7
    flipped columns: 1, 2, 7, 8
    sketch 1 (cross) is shape A, at row 3, column 3

    1 closed shape of 1 kind

    A × 1 (3x3, 5 squares)
    .#.
    ###
    .#.

    """

  expect_summary("7x7 in --flip-rows 2 --flip-columns 8,2", "cross\n.#.\n###\n.#.\n", stdout)
}

test "an even side flips about its own mirror, and its last line flips alone" with scenarios {
  stdout = """
    rows     00000
    columns  0100101
    flipped rows: 1, 4
    flipped columns: 7

    No closed shapes

    """

  expect_summary("6x4 --seed 2 --flip-rows 1 --flip-columns 7", "", stdout)
}

test "given lines flip, and only once however they're listed" with scenarios {
  stdout = """
    rows     011001
      forced ^^^^^^
    columns  11001000
      forced ^^^^^^^^
    flipped columns: 1, 3, 6, 8

    3 closed shapes of 1 kind

    A × 3 (1x1, 1 square)
    #

    """

  expect_summary("7x5 --rows 0110 --columns 011 --flip-columns 6,3,3,1", "", stdout)
}

test "a note has the letter of the flipped pattern" with scenarios {
  stdout = """
    rows     101101
      forced   ^^
    columns  101101
      forced   ^^
    flipped rows: 2, 5
    flipped columns: 2, 5
    sketch 1 (dot) is shape B, at row 3, column 3

    2 closed shapes of 2 kinds

    A × 1 (5x5, 12 squares)
    ..#..
    .###.
    ##.##
    .###.
    ..#..

    B × 1 (1x1, 1 square)
    #

    """

  expect_summary("5x5 in --flip-rows 5 --flip-columns 2", "dot\n#\n", stdout)
}

test "lines flip around a changed sketch" with scenarios {
  stdout = """
    rows     000010010000
      forced    ^^^^^^
    columns  011010010110
      forced    ^^^^^^
    flipped rows: 2, 11
    flipped columns: 3, 10
    changed sketch 1 (block) is shape A, at row 4, column 4

    changed sketch 1 (block): 4 added, 0 taken away
    ..+..
    .###.
    +###+
    .###.
    ..+..

    12 closed shapes of 2 kinds

    A × 1 (5x5, 12 squares)
    ..#..
    .###.
    ##.##
    .###.
    ..#..

    B × 11 (1x1, 1 square)
    #

    """

  expect_summary(
    "11x11 in --nearest --flip-rows 11 --flip-columns 3",
    "block at row 5, column 5\n###\n###\n###\n",
    stdout,
  )
}

test "the chart is the one that copying out the flipped starts would give" with scenarios {
  with_tool(() => {
    flipped = run_command("7x5 --rows 0110 --columns 011 --flip-rows 1 --flip-columns 6,1").stdout
    copied = run_command("7x5 --rows 111000 --columns 11001000").stdout
    charts = [flipped, copied].map(svg => {
      svg.lines().filter(line => line.contains("class='thread'") or line.contains("class='region'"))
    })

    expect charts[0].size > 14 and charts[0] == charts[1]
  })
}

test "the lists of a repeated option count as one" with scenarios {
  stdout = """
    rows     11100111
    columns  00011000
    flipped rows: 2, 3, 6, 7
    flipped columns: 1, 4, 5, 8

    6 closed shapes of 1 kind

    A × 6 (1x1, 1 square)
    #

    """

  expect_summary(
    "7x7 --seed 5 --flip-rows 2 --flip-columns 1 --flip-rows 3,7 --flip-columns 4",
    "",
    stdout,
  )
}

test "however the lists are given, just the listed lines and their mirror images flip" (
  options: List<FlipOption>,
) with scenarios {
  with_tool(() => {
    plain = "21x21 --seed 5 -o guide.svg"
    before = run_command(plain).stdout
    after = run_command("{options.map(option => option.words()).join(" ")} {plain}").stdout
    for direction in Direction.all {
      listed =
        options.filter(option => option.direction == direction).flat_map(option => option.numbers)
      (was, now) = (starts_in(before, direction), starts_in(after, direction))
      for number in 1..=22 {
        is_flipped = was[number - 1] != now[number - 1]
        expect is_flipped == (listed.has(number) or listed.has(23 - number))
      }
    }
  })
}

test "a flip that would open a sketch is refused, even if its start was given" with scenarios {
  expect_stop(
    "7x7 --flip-rows 2,3{each("", " --rows ..0110..")}",
    "cross\n{Motif.cross.drawing}",
    1,
    "--flip-rows can't flip row 3: sketch 1 (cross) at row 3, column 3 has stitches on it, and would no longer be closed",
  )
}

test "a flip whose mirror image would open a sketch is refused with both lines" with scenarios {
  expect_stop(
    "7x7 --flip-columns 8",
    "at row 3, column 1\n#",
    1,
    "--flip-columns can't flip column 8: sketch 1 at row 3, column 1 has stitches on its mirror image, column 1, and would no longer be closed",
  )
}

test "a row is refused too, if its mirror image would open a sketch" with scenarios {
  expect_stop(
    "7x7 --flip-rows 7",
    "dot at row 1, column 3\n#\n",
    1,
    "--flip-rows can't flip row 7: sketch 1 (dot) at row 1, column 3 has stitches on its mirror image, row 2, and would no longer be closed",
  )
}

test "a flip that would open a changed sketch is refused, beyond the drawing too" with scenarios {
  expect_stop(
    "11x11 --nearest --flip-rows 4",
    "block at row 5, column 5\n###\n###\n###\n",
    1,
    "--flip-rows can't flip row 4: changed sketch 1 (block) at row 4, column 4 has stitches on it, and would no longer be closed",
  )
}
