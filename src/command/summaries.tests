// What a summary says, and giving its drawings back as sketches.
import server/scenarios { CommandResult, read_file, run_command, write_file }
import ../sketch_file
import /src/catalog { catalog }
import /src/guide
import /src/helpers { Motif, long_name, request_for }
import /src/main { cross_summary, expect_summary, with_tool }
import /src/plan
import /src/summary

test "a saved guide comes with a summary" with scenarios {
  with_tool(() => {
    write_file("in", "cross\n{Motif.cross.drawing}")
    expect run_command("11x3 in -o guide.svg") == CommandResult {
      stdout: """
        rows     0110
          forced ^^^^
        columns  011001100110
          forced     ^^^^
        sketch 1 (cross) is shape A, at row 1, column 5

        3 closed shapes of 1 kind

        A × 3 (3x3, 5 squares)
        .#.
        ###
        .#.

        """,
    }

    expect run_command("1x1 --rows 0 --columns 0 -o guide.svg").stdout
      .ends_with("\nNo closed shapes\n")
  })
}

test "given starts are all forced, and the largest shape is listed first" with scenarios {
  stdout = """
    rows     1001000011
      forced ^^^^^^^^^^
    columns  0011110011
      forced ^^^^^^^^^^

    7 closed shapes of 2 kinds

    A × 2 (5x3, 9 squares)
    .#.#.
    #####
    .#.#.

    B × 5 (1x1, 1 square)
    #

    """

  expect_summary("9x9 --rows 1001000011 --columns 0011110011", "", stdout)
}

test "a line that's given as a dot isn't forced, and starts as its mirror image does"
    with scenarios {
  stdout = """
    rows     01101
      forced ^^  ^
    columns  0111100
      forced ^^^   ^

    1 closed shape of 1 kind

    A × 1 (5x3, 9 squares)
    .#.#.
    #####
    .#.#.

    """

  expect_summary("6x4 --rows 01..1 --columns 011...0", "", stdout)
}

test "a sketch that lies inside another has an entry of its own" with scenarios {
  stdout = """
    rows     101101
      forced ^^^^^^
    columns  101101
      forced ^^^^^^
    sketch 1 (flower) is shape A, at row 1, column 1
    sketch 2 (eye) is shape B, at row 3, column 3

    2 closed shapes of 2 kinds

    A × 1 (5x5, 12 squares)
    ..#..
    .###.
    ##.##
    .###.
    ..#..

    B × 1 (1x1, 1 square)
    #

    """

  expect_summary("5x5 in", "flower\n{Motif.flower.drawing}\n\neye\n#\n", stdout)
}

test "the guide and the summary are of one plan, with all of its sketches and its catalog"
    with scenarios {
  with_tool(() => {
    drawings = "{Motif.kite.drawing}\n\n{Motif.cross.drawing}"
    write_file("in", drawings)
    asked = request_for(21, 17, drawings, seed: 4, tries: 1000)
    (sketches, made) = (asked.sketches, plan.plan(asked))
    entries = catalog(made.pattern)
    expect run_command("21x17 in --seed 4 --tries 1000 -o guide.svg")
      == CommandResult { stdout: summary.describe(sketches, made, entries) }
    expect read_file("guide.svg") == guide.draw(sketches, made, entries)
  })
}

test "the summary keeps a long note on one line" with scenarios {
  with_tool(() => {
    write_file("in", "{long_name}\n.#.\n###\n.#.\n")
    expect run_command("3x3 in -o guide.svg") == CommandResult {
      stdout: cross_summary("sketch 1 ({long_name}) is shape A, at row 1, column 1"),
    }
  })
}

test "every shape in a summary can be sketched, and is then found" with scenarios {
  with_tool(() => {
    size = each("40x40", "11x33")
    listed = run_command("{size} --seed {each(0..4)} -o guide.svg").stdout
    for entry in listed.split_text("\n\n").list()[2..] {
      drawing = entry.lines()[1..].join("\n")
      write_file("in", drawing)
      parts = run_command("{size} in -o guide.svg").stdout.split_text("\n\n").list()
      letters = parts[0].split_text(" is shape ").list()[1].cut(',').0
      found = parts.first_where(part => part.starts_with("{letters} × ")) else panic("no entry")
      expect sketch_file.parse(found)[0].shape.canonical()
        == sketch_file.parse(drawing)[0].shape.canonical()
    }
  })
}

test "a tall shape from a narrow patch's summary can be sketched on that patch" with scenarios {
  with_tool(() => {
    write_file("in", Motif.tower.drawing)
    listed = run_command("3x5 in -o guide.svg").stdout
    write_file("in", listed.split_text("\n\n").list()[2])
    expect run_command("3x5 in -o guide.svg").stderr == ""
  })
}
