// These tests run the real main on a simulated machine.
import server/scenarios { CommandResult, read_file, run_command }

fn with_tool(scene: fn()) { scenarios.run(main, autostart: false, scene) }

test "the guide is printed, or saved" with scenarios {
  with_tool(() => {
    printed = run_command("3x1 --rows 10 --columns 1")
    expect printed.exit_code == 0 and printed.stdout.contains("d='M0 0h1M2 0h1'")
    expect run_command("3x1 --rows 10 --columns 1 -o guide.svg").exit_code == 0
    expect read_file("guide.svg") == printed.stdout
  })
}

test "bad options and files end with 2" with scenarios {
  with_tool(() => {
    expect run_command("0x3 --rows 1 --columns 1").exit_code == 2
    expect run_command("3x3 --rows 12 --columns 1").exit_code == 2
    expect run_command("3x3 --rows 1 --columns 1 -o nowhere/guide.svg") == CommandResult {
      exit_code: 2,
      stderr: "onestitch: \"nowhere/guide.svg\": no such file or folder\n",
    }
  })
}
