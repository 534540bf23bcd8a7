// Helpers that run the real main on a simulated machine. The tests that use them are in command/,
// with a file for each subject.
import server/scenarios { CommandResult, read_file, read_file_bytes, run_command, write_file }
import ./helpers { Motif, long_name }

pub fn with_tool(scene: fn()) { scenarios.run(main, autostart: false, scene) }

// Expects a run to stop with this message, and to leave the last guide as it was.
pub fn expect_stop(arguments: Str, sketches: Str, exit_code: u8, message: Str) {
  with_tool(() => {
    write_file("in", sketches)
    write_file("guide.svg", "<svg>old</svg>")
    expect run_command("{arguments} in -o guide.svg")
      == CommandResult { exit_code, stderr: "onestitch: {message}\n" }
    expect read_file("guide.svg") == "<svg>old</svg>"
  })
}

// Expects this summary, and the same lists and notes on the guide, whether it's saved or printed.
pub fn expect_summary(arguments: Str, sketches: Str, stdout: Str) {
  with_tool(() => {
    write_file("in", sketches)
    expect run_command("{arguments} -o guide.svg") == CommandResult { stdout }
    printed = run_command(arguments).stdout
    expect read_file("guide.svg") == printed
    for line in stdout.lines() {
      if line.contains("sketch") or line.starts_with("flipped") {
        expect printed.contains(">{line}<")
      }
    }
  })
}

pub fn expect_nearest(size: Str, sketches: Str, stdout: Str) {
  expect_summary("{size} in --nearest", sketches, stdout)
}

// Returns the summary of a 3x3 patch that a cross fills, with these notes.
pub fn cross_summary(notes: Str) -> Text {
  "rows     0110\n  forced ^^^^\ncolumns  0110\n  forced ^^^^\n{notes}\n\n"
    + "1 closed shape of 1 kind\n\nA × 1 (3x3, 5 squares)\n.#.\n###\n.#.\n"
}

test "the guide is printed, or saved" with scenarios {
  with_tool(() => {
    printed = run_command("3x1 --rows 10 --columns 1")
    expect printed.exit_code == 0 and printed.stdout.contains("d='M0 0h1M2 0h1'")
    expect run_command("3x1 --rows 10 --columns 1 -o guide.svg").exit_code == 0
    expect read_file("guide.svg") == printed.stdout
  })
}

test "the guide and the summary are of one plan, with all of its sketches and its catalog"
    with scenarios {
  with_tool(() => {
    drawings = "{Motif.kite.drawing}\n\n{Motif.cross.drawing}"
    write_file("in", drawings)
    sketches = sketch.parse(drawings)
    made =
      plan.plan(Request { patch: Patch { width: 21, height: 17 }, sketches, seed: 4, tries: 1000 })
    entries = catalog(made.pattern)
    expect run_command("21x17 in --seed 4 --tries 1000 -o guide.svg")
      == CommandResult { stdout: summary.describe(sketches, made, entries) }
    expect read_file("guide.svg") == guide.draw(sketches, made, entries)
  })
}

test "bad options and files end with 2" with scenarios {
  with_tool(() => {
    expect run_command("0x3 --rows 1 --columns 1").exit_code == 2
    expect run_command("3x3 --rows 12 --columns 1").exit_code == 2
    expect run_command("3x3 --rows 1 --columns 1 -o nowhere/guide.svg") == CommandResult {
      exit_code: 2,
      stderr: "onestitch: \"nowhere/guide.svg\": no such file or folder\n",
    }
  })
}

test "a size that's too large is a bad option, and both limits are given" with scenarios {
  expect_stop(
    each("16777216x16777216", "100001x1", "4000x2501", "1x{"9".repeat(40)}"),
    "",
    2,
    "SIZE must be a width and a height in squares, such as 25x17, with at most 100,000 on a side and 10,000,000 in all (see --help)",
  )
}

test "the summary keeps a long note on one line" with scenarios {
  with_tool(() => {
    write_file("in", "{long_name}\n.#.\n###\n.#.\n")
    expect run_command("3x3 in -o guide.svg") == CommandResult {
      stdout: cross_summary("sketch 1 ({long_name}) is shape A, at row 1, column 1"),
    }
  })
}

test "the sketches are never overwritten" with scenarios {
  with_tool(() => {
    write_file("in", "#")
    expect run_command("3x3 in -o ./in") == CommandResult {
      exit_code: 2,
      stderr: "onestitch: the guide would overwrite the sketches\n",
    }

    expect read_file("in") == "#"
  })
}

fn not_replaced(name: Str) -> CommandResult {
  CommandResult {
    exit_code: 2,
    stderr: "onestitch: won't save over {name}, which isn't empty and doesn't begin with <svg, as a guide does\n",
  }
}

test "leaving out the guide's name doesn't lose the sketches" with scenarios {
  with_tool(() => {
    sketches = "cross\n.#.\n###\n.#.\n"
    write_file("shapes.txt", sketches)
    write_file("guide.svg", "<svg xmlns=\"http://www.w3.org/2000/svg\"></svg>\n")
    slip = run_command("9x9 -o shapes.txt")
    expect read_file("shapes.txt") == sketches
    expect slip == not_replaced("shapes.txt")

    expect run_command("3x3 shapes.txt -o guide.svg")
      == CommandResult { stdout: cross_summary("sketch 1 (cross) is shape A, at row 1, column 1") }
    expect read_file("guide.svg") == run_command("3x3 shapes.txt").stdout
  })
}

// Checks what saving does to a file that holds this, whatever it's called.
fn expect_kept_unless_a_guide(contents: [u8]) {
  with_tool(() => {
    write_file("in", "#")
    for name in ["shapes.txt", "guide.svg"] {
      for arguments in ["3x3", "3x3 in"] {
        write_file(name, contents)
        saved = run_command("{arguments} -o {name}")
        if contents.is_empty() or contents.starts_with("<svg") {
          expect saved.exit_code == 0 and read_file(name) == run_command(arguments).stdout
        } else {
          expect read_file_bytes(name) == contents and saved == not_replaced(name)
        }
      }
    }
  })
}

test "a file is replaced just if it's empty or begins as a guide does" (rest: List<u8>)
    with scenarios {
  start = each("", "<", "<sv", "<svg", "<SVG", " <svg", "\u{feff}<svg", "// <svg\n#\n", "#", "\n")
  expect_kept_unless_a_guide(concat([start, rest]))
}

test "a file that can't be replaced is refused before the sketches are read" with scenarios {
  with_tool(() => {
    write_file("shapes.txt", "#")
    write_file("mistyped", "#x")
    write_file("unstitchable", "##")
    expect run_command("9x9 {each("missing", "mistyped", "unstitchable")} -o shapes.txt")
      == not_replaced("shapes.txt")
  })
}

test "a seed chooses a pattern, and always the same one" with scenarios {
  with_tool(() => {
    first = run_command("15x15 --seed 1")
    expect first.exit_code == 0 and first == run_command("15x15 --seed 1")
    expect first != run_command("15x15 --seed 2")
  })
}

test "a saved guide comes with a summary" with scenarios {
  with_tool(() => {
    write_file("in", "cross\n{Motif.cross.drawing}")
    expect run_command("11x3 in -o guide.svg") == CommandResult {
      stdout: """
        rows     0110
          forced ^^^^
        columns  011001100110
          forced     ^^^^
        sketch 1 (cross) is shape A, at row 1, column 5

        3 closed shapes of 1 kind

        A × 3 (3x3, 5 squares)
        .#.
        ###
        .#.

        """,
    }

    expect run_command("1x1 --rows 0 --columns 0 -o guide.svg").stdout
      .ends_with("\nNo closed shapes\n")
  })
}

test "every shape in a summary can be sketched, and is then found" with scenarios {
  with_tool(() => {
    size = each("40x40", "11x33")
    listed = run_command("{size} --seed {each(0..4)} -o guide.svg").stdout
    for entry in listed.split_text("\n\n").list()[2..] {
      drawing = entry.lines()[1..].join("\n")
      write_file("in", drawing)
      parts = run_command("{size} in -o guide.svg").stdout.split_text("\n\n").list()
      letters = parts[0].split_text(" is shape ").list()[1].cut(',').0
      found = parts.first_where(part => part.starts_with("{letters} × ")) else panic("no entry")
      expect sketch.parse(found)[0].shape.canonical() == sketch.parse(drawing)[0].shape.canonical()
    }
  })
}

test "a tall shape from a narrow patch's summary can be sketched on that patch" with scenarios {
  with_tool(() => {
    write_file("in", Motif.tower.drawing)
    listed = run_command("3x5 in -o guide.svg").stdout
    write_file("in", listed.split_text("\n\n").list()[2])
    expect run_command("3x5 in -o guide.svg").stderr == ""
  })
}

test "a number that's no line of the patch is a bad option, whatever the sketches" with scenarios {
  (arguments, message) = each(
    ("--flip-rows 2,5", "--flip-rows lists 5, but a 5x3 patch has rows 1 to 4"),
    ("--flip-rows 0", "--flip-rows lists 0, but a 5x3 patch has rows 1 to 4"),
    ("--flip-columns 6,7", "--flip-columns lists 7, but a 5x3 patch has columns 1 to 6"),
  )

  expect_stop("5x3 {arguments}", each("", "##"), 2, message)
}

test "a list that's empty or isn't numbers is a bad option" with scenarios {
  option = each("--flip-rows", "--flip-columns")
  expect_stop(
    "9x9 {option}{each("=", " 2-4", " 2,", " -1", " 99999999999999999999")}",
    "",
    2,
    "{option} must be line numbers with commas between them, such as 3,8 (see --help)",
  )
}

test "a later list doesn't excuse a bad one" with scenarios {
  (list, message) = each(
    ("9", "lists 9, but a 7x7 patch has rows 1 to 8"),
    ("x", "must be line numbers with commas between them, such as 3,8 (see --help)"),
  )

  expect_stop("7x7 --flip-rows {list} --flip-rows 2", "", 2, "--flip-rows {message}")
}

test "a bad list is refused wherever it comes" with scenarios {
  option = each("--flip-rows", "--flip-columns")
  var lists: List<Text> = ["1", "2,3", "4"]
  lists[each(0..3)] = each("", "x", "2,", "0", "2,9")
  with_tool(() => {
    refusal = run_command("7x7 {lists.map(list => "{option}={list}").join(" ")}")
    expect refusal.exit_code == 2 and refusal.stdout == "" and refusal.stderr.contains(option)
  })
}

test "of any other option, the last value counts" with scenarios {
  with_tool(() => {
    earlier = each("--rows 1", "--rows x", "--columns 0", "--seed 1", "--seed x", "--tries x")
    last = "--rows 0.. --columns 1.. --seed 2 --tries 9"
    expect run_command("9x9 {earlier} {last}") == run_command("9x9 {last}")
  })
}
