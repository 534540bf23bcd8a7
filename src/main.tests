// Helpers that run the real main on a simulated machine. The tests that use them are in command/,
// with a file for each subject.
import server/scenarios { CommandResult, read_file, read_file_bytes, run_command, write_file }
import ./helpers { Motif, long_name }

pub fn with_tool(scene: fn()) { scenarios.run(main, autostart: false, scene) }

// Expects a run to stop with this message, and to leave the last guide as it was.
pub fn expect_stop(arguments: Str, sketches: Str, exit_code: u8, message: Str) {
  with_tool(() => {
    write_file("in", sketches)
    write_file("guide.svg", "<svg>old</svg>")
    expect run_command("{arguments} in -o guide.svg")
      == CommandResult { exit_code, stderr: "onestitch: {message}\n" }
    expect read_file("guide.svg") == "<svg>old</svg>"
  })
}

// Expects this summary, and the same lists and notes on the guide, whether it's saved or printed.
pub fn expect_summary(arguments: Str, sketches: Str, stdout: Str) {
  with_tool(() => {
    write_file("in", sketches)
    expect run_command("{arguments} -o guide.svg") == CommandResult { stdout }
    printed = run_command(arguments).stdout
    expect read_file("guide.svg") == printed
    for line in stdout.lines() {
      if line.contains("sketch") or line.starts_with("flipped") {
        expect printed.contains(">{line}<")
      }
    }
  })
}

pub fn expect_nearest(size: Str, sketches: Str, stdout: Str) {
  expect_summary("{size} in --nearest", sketches, stdout)
}

// Returns the summary of a 3x3 patch that a cross fills, with these notes.
pub fn cross_summary(notes: Str) -> Text {
  "rows     0110\n  forced ^^^^\ncolumns  0110\n  forced ^^^^\n{notes}\n\n"
    + "1 closed shape of 1 kind\n\nA × 1 (3x3, 5 squares)\n.#.\n###\n.#.\n"
}

test "the guide is printed, or saved" with scenarios {
  with_tool(() => {
    printed = run_command("3x1 --rows 10 --columns 1")
    expect printed.exit_code == 0 and printed.stdout.contains("d='M0 0h1M2 0h1'")
    expect run_command("3x1 --rows 10 --columns 1 -o guide.svg").exit_code == 0
    expect read_file("guide.svg") == printed.stdout
  })
}

test "the guide and the summary are of one plan, with all of its sketches and its catalog"
    with scenarios {
  with_tool(() => {
    drawings = "{Motif.kite.drawing}\n\n{Motif.cross.drawing}"
    write_file("in", drawings)
    sketches = sketch.parse(drawings)
    made =
      plan.plan(Request { patch: Patch { width: 21, height: 17 }, sketches, seed: 4, tries: 1000 })
    entries = catalog(made.pattern)
    expect run_command("21x17 in --seed 4 --tries 1000 -o guide.svg")
      == CommandResult { stdout: summary.describe(sketches, made, entries) }
    expect read_file("guide.svg") == guide.draw(sketches, made, entries)
  })
}

test "bad options and files end with 2" with scenarios {
  with_tool(() => {
    expect run_command("0x3 --rows 1 --columns 1").exit_code == 2
    expect run_command("3x3 --rows 12 --columns 1").exit_code == 2
    expect run_command("3x3 --rows 1 --columns 1 -o nowhere/guide.svg") == CommandResult {
      exit_code: 2,
      stderr: "onestitch: \"nowhere/guide.svg\": no such file or folder\n",
    }
  })
}

test "a size that's too large is a bad option, and both limits are given" with scenarios {
  expect_stop(
    each("16777216x16777216", "100001x1", "4000x2501", "1x{"9".repeat(40)}"),
    "",
    2,
    "SIZE must be a width and a height in squares, such as 25x17, with at most 100,000 on a side and 10,000,000 in all (see --help)",
  )
}

test "sketches with places are refused with the line they disagree on" with scenarios {
  expect_stop(
    "9x9",
    "cross at row 2, column 1\n.#.\n###\n.#.\n\nat row 5, column 7\n#",
    1,
    "conflict on row 5: sketch 1 (cross) at row 2, column 1 starts it with a gap, but sketch 2 at row 5, column 7 with a stitch",
  )
}

test "a sketch may disagree with the given starts" with scenarios {
  expect_stop(
    "9x9 --columns .0",
    "at row 1, column 1\n#",
    1,
    "conflict on column 2: --columns starts it with a gap, but sketch 1 at row 1, column 1 with a stitch",
  )
}

test "a sketch may disagree with the given rows" with scenarios {
  expect_stop(
    "9x9 --rows ..1",
    "at row 3, column 2\n#",
    1,
    "conflict on row 3: --rows starts it with a stitch, but sketch 1 at row 3, column 2 with a gap",
  )
}

test "sketches that conflict wherever they go are refused with a line too" with scenarios {
  expect_stop(
    "5x5",
    "{Motif.flower.drawing}\n\n{Motif.lattice.drawing}",
    1,
    "no arrangement fits a 5x5 patch; one attempt ends in a conflict on row 1: sketch 1 at row 1, column 1 starts it with a stitch, but sketch 2 at row 1, column 1 with a gap",
  )
}

test "a dot that fits inside either of two clashing sketches isn't blamed" with scenarios {
  expect_stop(
    "5x5",
    "#\n\n{Motif.flower.drawing}\n\n{Motif.lattice.drawing}",
    1,
    "no arrangement fits a 5x5 patch; one attempt ends in a conflict on row 1: sketch 2 at row 1, column 1 starts it with a stitch, but sketch 3 at row 1, column 1 with a gap",
  )
}

const advice = "use --nearest to swap it for the nearest shape that can be stitched"

test "a sketch that can't be stitched is refused" with scenarios {
  expect_stop(
    "9x9",
    "bar\n##",
    1,
    "sketch 1 (bar) disagrees with itself on row 1 of its outline, where stitches and gaps wouldn't alternate; {advice}",
  )
}

test "a sketch that can't be stitched is refused with the line that's at fault" with scenarios {
  expect_stop(
    "9x9",
    "#\n\n.#.\n###\n.#.\n.#.",
    1,
    "sketch 2 disagrees with itself on column 2 of its outline, where stitches and gaps wouldn't alternate; {advice}",
  )
}

test "a sketch that's too large is refused with its size" with scenarios {
  expect_stop("5x7", Motif.fish.drawing, 1, "sketch 1 is 7x5, and doesn't fit on a 5x7 patch")
}

test "a sketch off the patch is refused" with scenarios {
  expect_stop(
    "4x4",
    "at row 5, column 1\n#",
    1,
    "sketch 1 is 1x1, and doesn't fit on a 4x4 patch at row 5, column 1",
  )
}

test "a sketch with no place left is refused" with scenarios {
  expect_stop("1x1", "#\n\n#", 1, "a 1x1 patch has no place left for sketch 2")
}

test "different shapes that would begin on one square are refused with a line" with scenarios {
  expect_stop(
    "5x3",
    "{Motif.cross.drawing}\n\n{Motif.bridge.drawing}",
    1,
    "no arrangement fits a 5x3 patch; one attempt ends in a conflict on column 4: sketch 1 at row 1, column 1 starts it with a gap, but sketch 2 at row 1, column 1 with a stitch",
  )
}

test "giving up has its own exit code" with scenarios {
  expect_stop(
    "5x5 --tries 5",
    "#\n\n".repeat(10),
    3,
    "gave up after 5 tries, though an arrangement may exist; give some sketches a place, use a larger patch or raise --tries",
  )
}

test "settling for less symmetry comes with a warning, if more tries might help" with scenarios {
  with_tool(() => {
    write_file("in", "{Motif.flower.drawing}\n\n".repeat(2))
    hurried = run_command("11x11 in --tries 5")
    expect hurried.exit_code == 0 and hurried.stdout.ends_with("</svg>\n")
    expect hurried.stderr
      == "onestitch: gave up on mirroring after 5 tries, though a more symmetric pattern may exist; give some sketches a place, use a larger patch or raise --tries\n"
    expect run_command("11x11 in").stderr == ""

    write_file("in", Motif.fish.drawing)
    lopsided = run_command("7x5 in")
    expect lopsided.exit_code == 0 and lopsided.stderr == ""
  })
}

test "a mistake in the file is reported with its line" with scenarios {
  expect_stop("9x9", "#\n\nlonely", 2, "in:3: this sketch has no # in it")
}

const no_blank_line =
  "a drawing has only #, dots and spaces, and a blank line goes before a heading"

test "a mistyped row is refused, and doesn't split its drawing" with scenarios {
  expect_stop("9x9", ".#.\n{each("XXX", "＃＃＃")}\n.#.\n", 2, "in:2: {no_blank_line}")
}

test "a comment isn't the blank line before a heading" with scenarios {
  expect_stop(
    "9x9",
    "cross\n.#.\n###\n.#.\n// And a small one.\ndot\n#\n",
    2,
    "in:6: {no_blank_line}",
  )
}

test "a comment isn't the blank line between drawings, even with --nearest" with scenarios {
  expect_stop(
    each("9x9 --nearest", "9x9"),
    "// first\n.#.\n###\n.#.\n// second\n  // in white\n.#.\n###\n.#.\n",
    2,
    "in:7: a blank line goes between drawings, and a comment can't stand between a drawing's rows",
  )
}

test "a file whose lines end in a bare CR keeps its sketches" with scenarios {
  with_tool(() => {
    write_file("in", "{each("// Mine.\r", "")}cross\r.#.\r###\r.#.\r")
    expect run_command("3x3 in -o guide.svg")
      == CommandResult { stdout: cross_summary("sketch 1 (cross) is shape A, at row 1, column 1") }
  })
}

test "a mistake's line is counted over any mix of line ends" with scenarios {
  expect_stop(
    "9x9",
    "// Mine.\rcross\r\n.#.\n#x#\r.#.\r",
    2,
    "in:4: a drawing has only # for the shape, and . or a space for the cloth around it",
  )
}

test "a place that's worded another way is refused, and not dropped" with scenarios {
  expect_stop(
    "11x11",
    "At row 2, column 1\n{Motif.cross.drawing}",
    2,
    "in:1: a place is written as in: cross at row 2, column 5",
  )
}

test "a place given as two numbers is refused, whatever the capitals of its at" with scenarios {
  expect_stop(
    "9x9",
    "cross {each("at", "At")} 2,5\n.#.\n###\n.#.\n",
    2,
    "in:1: a place is written as in: cross at row 2, column 5",
  )
}

test "a name may have At and a number in it, if a place follows" with scenarios {
  with_tool(() => {
    placed = "at row 1, column 1\n.#.\n###\n.#.\n"
    write_file("in", "// Mine.\ncross {placed}\n// The same place.\nSun At 5 {placed}")
    notes = """
      sketch 1 (cross) is shape A, at row 1, column 1
      sketch 2 (Sun At 5) is shape A, at row 1, column 1
      """

    expect run_command("3x3 in -o guide.svg") == CommandResult { stdout: cross_summary(notes) }
  })
}

test "the summary keeps a long note on one line" with scenarios {
  with_tool(() => {
    write_file("in", "{long_name}\n.#.\n###\n.#.\n")
    expect run_command("3x3 in -o guide.svg") == CommandResult {
      stdout: cross_summary("sketch 1 ({long_name}) is shape A, at row 1, column 1"),
    }
  })
}

test "the sketches are never overwritten" with scenarios {
  with_tool(() => {
    write_file("in", "#")
    expect run_command("3x3 in -o ./in") == CommandResult {
      exit_code: 2,
      stderr: "onestitch: the guide would overwrite the sketches\n",
    }

    expect read_file("in") == "#"
  })
}

fn not_replaced(name: Str) -> CommandResult {
  CommandResult {
    exit_code: 2,
    stderr: "onestitch: won't save over {name}, which isn't empty and doesn't begin with <svg, as a guide does\n",
  }
}

test "leaving out the guide's name doesn't lose the sketches" with scenarios {
  with_tool(() => {
    sketches = "cross\n.#.\n###\n.#.\n"
    write_file("shapes.txt", sketches)
    write_file("guide.svg", "<svg xmlns=\"http://www.w3.org/2000/svg\"></svg>\n")
    slip = run_command("9x9 -o shapes.txt")
    expect read_file("shapes.txt") == sketches
    expect slip == not_replaced("shapes.txt")

    expect run_command("3x3 shapes.txt -o guide.svg")
      == CommandResult { stdout: cross_summary("sketch 1 (cross) is shape A, at row 1, column 1") }
    expect read_file("guide.svg") == run_command("3x3 shapes.txt").stdout
  })
}

// Checks what saving does to a file that holds this, whatever it's called.
fn expect_kept_unless_a_guide(contents: [u8]) {
  with_tool(() => {
    write_file("in", "#")
    for name in ["shapes.txt", "guide.svg"] {
      for arguments in ["3x3", "3x3 in"] {
        write_file(name, contents)
        saved = run_command("{arguments} -o {name}")
        if contents.is_empty() or contents.starts_with("<svg") {
          expect saved.exit_code == 0 and read_file(name) == run_command(arguments).stdout
        } else {
          expect read_file_bytes(name) == contents and saved == not_replaced(name)
        }
      }
    }
  })
}

test "a file is replaced just if it's empty or begins as a guide does" (rest: List<u8>)
    with scenarios {
  start = each("", "<", "<sv", "<svg", "<SVG", " <svg", "\u{feff}<svg", "// <svg\n#\n", "#", "\n")
  expect_kept_unless_a_guide(concat([start, rest]))
}

test "a file that can't be replaced is refused before the sketches are read" with scenarios {
  with_tool(() => {
    write_file("shapes.txt", "#")
    write_file("mistyped", "#x")
    write_file("unstitchable", "##")
    expect run_command("9x9 {each("missing", "mistyped", "unstitchable")} -o shapes.txt")
      == not_replaced("shapes.txt")
  })
}

test "a seed chooses a pattern, and always the same one" with scenarios {
  with_tool(() => {
    first = run_command("15x15 --seed 1")
    expect first.exit_code == 0 and first == run_command("15x15 --seed 1")
    expect first != run_command("15x15 --seed 2")
  })
}

test "a saved guide comes with a summary" with scenarios {
  with_tool(() => {
    write_file("in", "cross\n{Motif.cross.drawing}")
    expect run_command("11x3 in -o guide.svg") == CommandResult {
      stdout: """
        rows     0110
          forced ^^^^
        columns  011001100110
          forced     ^^^^
        sketch 1 (cross) is shape A, at row 1, column 5

        3 closed shapes of 1 kind

        A × 3 (3x3, 5 squares)
        .#.
        ###
        .#.

        """,
    }

    expect run_command("1x1 --rows 0 --columns 0 -o guide.svg").stdout
      .ends_with("\nNo closed shapes\n")
  })
}

test "every shape in a summary can be sketched, and is then found" with scenarios {
  with_tool(() => {
    size = each("40x40", "11x33")
    listed = run_command("{size} --seed {each(0..4)} -o guide.svg").stdout
    for entry in listed.split_text("\n\n").list()[2..] {
      drawing = entry.lines()[1..].join("\n")
      write_file("in", drawing)
      parts = run_command("{size} in -o guide.svg").stdout.split_text("\n\n").list()
      letters = parts[0].split_text(" is shape ").list()[1].cut(',').0
      found = parts.first_where(part => part.starts_with("{letters} × ")) else panic("no entry")
      expect sketch.parse(found)[0].shape.canonical() == sketch.parse(drawing)[0].shape.canonical()
    }
  })
}

test "a tall shape from a narrow patch's summary can be sketched on that patch" with scenarios {
  with_tool(() => {
    write_file("in", Motif.tower.drawing)
    listed = run_command("3x5 in -o guide.svg").stdout
    write_file("in", listed.split_text("\n\n").list()[2])
    expect run_command("3x5 in -o guide.svg").stderr == ""
  })
}

test "--nearest is suggested for a drawing of up to 13x13, margins aside" with scenarios {
  refusal = "sketch 1 (block) disagrees with itself on row 1 of its outline, where stitches and gaps wouldn't alternate"
  within = each("###\n###\n###\n", "..#############..")
  expect_stop("5x5", "block\n{within}", 1, "{refusal}; {advice}")
}

test "--nearest isn't suggested for a larger drawing" with scenarios {
  expect_stop(
    "21x21",
    "##############",
    1,
    "sketch 1 disagrees with itself on row 1 of its outline, where stitches and gaps wouldn't alternate",
  )
}

test "a place that's commented out doesn't count, and a row may have a comment" with scenarios {
  sketches = """
    cross // at row 2, column 2
    // Under the heading.
    .#. // the top
    ###//##
    .#.
    // Below it.

    dot at row 2, column 2// the #1 knot, at the knee
    #

    """

  stdout = """
    rows     00011000
      forced  ^^^^^
    columns  00011000
      forced  ^^^^^
    sketch 1 (cross) is shape A, at row 3, column 3
    sketch 2 (dot) is shape B, at row 2, column 2

    9 closed shapes of 2 kinds

    A × 1 (3x3, 5 squares)
    .#.
    ###
    .#.

    B × 8 (1x1, 1 square)
    #

    """

  plain = "cross // at row 2, column 2\n.#.\n###\n.#.\n\ndot at row 2, column 2\n#\n"
  expect_summary("7x7 in", each(plain, sketches), stdout)
}

test "a number that's no line of the patch is a bad option, whatever the sketches" with scenarios {
  (arguments, message) = each(
    ("--flip-rows 2,5", "--flip-rows lists 5, but a 5x3 patch has rows 1 to 4"),
    ("--flip-rows 0", "--flip-rows lists 0, but a 5x3 patch has rows 1 to 4"),
    ("--flip-columns 6,7", "--flip-columns lists 7, but a 5x3 patch has columns 1 to 6"),
  )

  expect_stop("5x3 {arguments}", each("", "##"), 2, message)
}

test "a list that's empty or isn't numbers is a bad option" with scenarios {
  option = each("--flip-rows", "--flip-columns")
  expect_stop(
    "9x9 {option}{each("=", " 2-4", " 2,", " -1", " 99999999999999999999")}",
    "",
    2,
    "{option} must be line numbers with commas between them, such as 3,8 (see --help)",
  )
}

test "a later list doesn't excuse a bad one" with scenarios {
  (list, message) = each(
    ("9", "lists 9, but a 7x7 patch has rows 1 to 8"),
    ("x", "must be line numbers with commas between them, such as 3,8 (see --help)"),
  )

  expect_stop("7x7 --flip-rows {list} --flip-rows 2", "", 2, "--flip-rows {message}")
}

test "a bad list is refused wherever it comes" with scenarios {
  option = each("--flip-rows", "--flip-columns")
  var lists: List<Text> = ["1", "2,3", "4"]
  lists[each(0..3)] = each("", "x", "2,", "0", "2,9")
  with_tool(() => {
    refusal = run_command("7x7 {lists.map(list => "{option}={list}").join(" ")}")
    expect refusal.exit_code == 2 and refusal.stdout == "" and refusal.stderr.contains(option)
  })
}

test "of any other option, the last value counts" with scenarios {
  with_tool(() => {
    earlier = each("--rows 1", "--rows x", "--columns 0", "--seed 1", "--seed x", "--tries x")
    last = "--rows 0.. --columns 1.. --seed 2 --tries 9"
    expect run_command("9x9 {earlier} {last}") == run_command("9x9 {last}")
  })
}
