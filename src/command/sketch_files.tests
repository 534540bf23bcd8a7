// Reading a file of sketches: its mistakes, comments, line ends and headings.
import server/scenarios { CommandResult, run_command, write_file }
import /src/helpers { Motif }
import /src/main { cross_summary, expect_stop, expect_summary, with_tool }

const no_blank_line =
  "a drawing has only #, dots and spaces, and a blank line goes before a heading"

test "a file with no sketches is the same as no file" with scenarios {
  with_tool(() => {
    write_file("in", each("", "\n", "// Nothing yet.\n"))
    expect run_command("9x9 in") == CommandResult { stdout: run_command("9x9").stdout }
  })
}

test "a mistake in the file is reported with its line" with scenarios {
  expect_stop("9x9", "#\n\nlonely", 2, "in:3: this sketch has no # in it")
}

test "a sketch in several pieces is refused with its first line" with scenarios {
  expect_stop(
    "9x9",
    "#\n\npair\n#.\n.#\n",
    2,
    "in:3: this sketch is in several pieces, so draw each as a sketch of its own",
  )
}

test "a mistyped row is refused, and doesn't split its drawing" with scenarios {
  expect_stop("9x9", ".#.\n{each("XXX", "＃＃＃")}\n.#.\n", 2, "in:2: {no_blank_line}")
}

test "a comment isn't the blank line before a heading" with scenarios {
  expect_stop(
    "9x9",
    "cross\n.#.\n###\n.#.\n// And a small one.\ndot\n#\n",
    2,
    "in:6: {no_blank_line}",
  )
}

test "a comment isn't the blank line between drawings, even with --nearest" with scenarios {
  expect_stop(
    each("9x9 --nearest", "9x9"),
    "// first\n.#.\n###\n.#.\n// second\n  // in white\n.#.\n###\n.#.\n",
    2,
    "in:7: a blank line goes between drawings, and a comment can't stand between a drawing's rows",
  )
}

test "a place that's commented out doesn't count, and a row may have a comment" with scenarios {
  sketches = """
    cross // at row 2, column 2
    // Under the heading.
    .#. // the top
    ###//##
    .#.
    // Below it.

    dot at row 2, column 2// the #1 knot, at the knee
    #

    """

  stdout = """
    rows     00011000
      forced  ^^^^^
    columns  00011000
      forced  ^^^^^
    sketch 1 (cross) is shape A, at row 3, column 3
    sketch 2 (dot) is shape B, at row 2, column 2

    9 closed shapes of 2 kinds

    A × 1 (3x3, 5 squares)
    .#.
    ###
    .#.

    B × 8 (1x1, 1 square)
    #

    """

  plain = "cross // at row 2, column 2\n.#.\n###\n.#.\n\ndot at row 2, column 2\n#\n"
  expect_summary("7x7 in", each(plain, sketches), stdout)
}

test "a file whose lines end in a bare CR keeps its sketches" with scenarios {
  with_tool(() => {
    write_file("in", "{each("// Mine.\r", "")}cross\r.#.\r###\r.#.\r")
    expect run_command("3x3 in -o guide.svg")
      == CommandResult { stdout: cross_summary("sketch 1 (cross) is shape A, at row 1, column 1") }
  })
}

test "a mistake's line is counted over any mix of line ends" with scenarios {
  expect_stop(
    "9x9",
    "// Mine.\rcross\r\n.#.\n#x#\r.#.\r",
    2,
    "in:4: a drawing has only # for the shape, and . or a space for the cloth around it",
  )
}

test "a place that's worded another way is refused, and not dropped" with scenarios {
  expect_stop(
    "11x11",
    "At row 2, column 1\n{Motif.cross.drawing}",
    2,
    "in:1: a place is written as in: cross at row 2, column 5",
  )
}

test "a place given as two numbers is refused, whatever the capitals of its at" with scenarios {
  expect_stop(
    "9x9",
    "cross {each("at", "At")} 2,5\n.#.\n###\n.#.\n",
    2,
    "in:1: a place is written as in: cross at row 2, column 5",
  )
}

test "a name may have At and a number in it, if a place follows" with scenarios {
  with_tool(() => {
    placed = "at row 1, column 1\n.#.\n###\n.#.\n"
    write_file("in", "// Mine.\ncross {placed}\n// The same place.\nSun At 5 {placed}")
    notes = """
      sketch 1 (cross) is shape A, at row 1, column 1
      sketch 2 (Sun At 5) is shape A, at row 1, column 1
      """

    expect run_command("3x3 in -o guide.svg") == CommandResult { stdout: cross_summary(notes) }
  })
}
