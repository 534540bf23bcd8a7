// Helpers that run the real main on a simulated machine. The tests that use them are in command/,
// with a file for each subject.
import server/scenarios { CommandResult, read_file, run_command, write_file }

pub fn with_tool(scene: fn()) { scenarios.run(main, autostart: false, scene) }

// Expects a run to stop with this message, and to leave the last guide as it was.
pub fn expect_stop(arguments: Str, sketches: Str, exit_code: u8, message: Str) {
  with_tool(() => {
    write_file("in", sketches)
    write_file("guide.svg", "<svg>old</svg>")
    expect run_command("{arguments} in -o guide.svg")
      == CommandResult { exit_code, stderr: "onestitch: {message}\n" }
    expect read_file("guide.svg") == "<svg>old</svg>"
  })
}

// Expects this summary, and the same lists and notes on the guide, whether it's saved or printed.
pub fn expect_summary(arguments: Str, sketches: Str, stdout: Str) {
  with_tool(() => {
    write_file("in", sketches)
    expect run_command("{arguments} -o guide.svg") == CommandResult { stdout }
    printed = run_command(arguments).stdout
    expect read_file("guide.svg") == printed
    for line in stdout.lines() {
      if line.contains("sketch") or line.starts_with("flipped") {
        expect printed.contains(">{line}<")
      }
    }
  })
}

pub fn expect_nearest(size: Str, sketches: Str, stdout: Str) {
  expect_summary("{size} in --nearest", sketches, stdout)
}

// Returns the summary of a 3x3 patch that a cross fills, with these notes.
pub fn cross_summary(notes: Str) -> Text {
  "rows     0110\n  forced ^^^^\ncolumns  0110\n  forced ^^^^\n{notes}\n\n"
    + "1 closed shape of 1 kind\n\nA × 1 (3x3, 5 squares)\n.#.\n###\n.#.\n"
}
