// Saving with -o, and the files that it refuses to replace.
import server/scenarios { CommandResult, read_file, read_file_bytes, run_command, write_file }
import /src/main { cross_summary, with_tool }

fn not_replaced(name: Str) -> CommandResult {
  CommandResult {
    exit_code: 2,
    stderr: "onestitch: won't save over {name}, which isn't empty and doesn't begin with <svg, as a guide does\n",
  }
}

// Checks what saving does to a file that holds this, whatever it's called.
fn expect_kept_unless_a_guide(contents: [u8]) {
  with_tool(() => {
    write_file("in", "#")
    for name in ["shapes.txt", "guide.svg"] {
      for arguments in ["3x3", "3x3 in"] {
        write_file(name, contents)
        saved = run_command("{arguments} -o {name}")
        if contents.is_empty() or contents.starts_with("<svg") {
          expect saved.exit_code == 0 and read_file(name) == run_command(arguments).stdout
        } else {
          expect read_file_bytes(name) == contents and saved == not_replaced(name)
        }
      }
    }
  })
}

test "the guide is printed, or saved" with scenarios {
  with_tool(() => {
    printed = run_command("3x1 --rows 10 --columns 1")
    expect printed.exit_code == 0 and printed.stdout.contains("d='M0 0h1M2 0h1'")
    expect run_command("3x1 --rows 10 --columns 1 -o guide.svg").exit_code == 0
    expect read_file("guide.svg") == printed.stdout
  })
}

test "the sketches are never overwritten" with scenarios {
  with_tool(() => {
    write_file("in", "#")
    expect run_command("3x3 in -o ./in") == CommandResult {
      exit_code: 2,
      stderr: "onestitch: the guide would overwrite the sketches\n",
    }

    expect read_file("in") == "#"
  })
}

test "leaving out the guide's name doesn't lose the sketches" with scenarios {
  with_tool(() => {
    sketches = "cross\n.#.\n###\n.#.\n"
    write_file("shapes.txt", sketches)
    write_file("guide.svg", "<svg xmlns=\"http://www.w3.org/2000/svg\"></svg>\n")
    slip = run_command("9x9 -o shapes.txt")
    expect read_file("shapes.txt") == sketches
    expect slip == not_replaced("shapes.txt")

    expect run_command("3x3 shapes.txt -o guide.svg")
      == CommandResult { stdout: cross_summary("sketch 1 (cross) is shape A, at row 1, column 1") }
    expect read_file("guide.svg") == run_command("3x3 shapes.txt").stdout
  })
}

test "a file is replaced just if it's empty or begins as a guide does" (rest: List<u8>)
    with scenarios {
  start = each("", "<", "<sv", "<svg", "<SVG", " <svg", "\u{feff}<svg", "// <svg\n#\n", "#", "\n")
  expect_kept_unless_a_guide(concat([start, rest]))
}

test "sketches that begin with <svg pass for a guide, unless they're named as the sketches"
    with scenarios {
  with_tool(() => {
    write_file("in", "<svg\n#\n")
    expect run_command("3x3 in -o in").exit_code == 2 and read_file("in") == "<svg\n#\n"
    expect run_command("3x3 -o in").exit_code == 0 and read_file("in") == run_command("3x3").stdout
  })
}

test "a file that can't be replaced is refused before the sketches are read" with scenarios {
  with_tool(() => {
    write_file("shapes.txt", "#")
    write_file("mistyped", "#x")
    write_file("unstitchable", "##")
    expect run_command("9x9 {each("missing", "mistyped", "unstitchable")} -o shapes.txt")
      == not_replaced("shapes.txt")
  })
}
