// Bad options, repeated ones, given starts and the seed.
import server/scenarios { CommandResult, run_command }
import /src/main { expect_stop, with_tool }

test "bad options and files end with 2" with scenarios {
  with_tool(() => {
    expect run_command("0x3 --rows 1 --columns 1").exit_code == 2
    expect run_command("3x3 --rows 12 --columns 1").exit_code == 2
    expect run_command("3x3 --rows 1 --columns 1 -o nowhere/guide.svg") == CommandResult {
      exit_code: 2,
      stderr: "onestitch: \"nowhere/guide.svg\": no such file or folder\n",
    }
  })
}

test "a size that's too large is a bad option, and both limits are given" with scenarios {
  expect_stop(
    each("16777216x16777216", "100001x1", "4000x2501", "1x{"9".repeat(40)}"),
    "",
    2,
    "SIZE must be a width and a height in squares, such as 25x17, with at most 100,000 on a side and 10,000,000 in all (see --help)",
  )
}

test "a number that's no line of the patch is a bad option, whatever the sketches" with scenarios {
  (arguments, message) = each(
    ("--flip-rows 2,5", "--flip-rows lists 5, but a 5x3 patch has rows 1 to 4"),
    ("--flip-rows 0", "--flip-rows lists 0, but a 5x3 patch has rows 1 to 4"),
    ("--flip-columns 6,7", "--flip-columns lists 7, but a 5x3 patch has columns 1 to 6"),
  )

  expect_stop("5x3 {arguments}", each("", "##"), 2, message)
}

test "a list that's empty or isn't numbers is a bad option" with scenarios {
  option = each("--flip-rows", "--flip-columns")
  expect_stop(
    "9x9 {option}{each("=", " 2-4", " 2,", " -1", " 99999999999999999999")}",
    "",
    2,
    "{option} must be line numbers with commas between them, such as 3,8 (see --help)",
  )
}

test "a later list doesn't excuse a bad one" with scenarios {
  (list, message) = each(
    ("9", "lists 9, but a 7x7 patch has rows 1 to 8"),
    ("x", "must be line numbers with commas between them, such as 3,8 (see --help)"),
  )

  expect_stop("7x7 --flip-rows {list} --flip-rows 2", "", 2, "--flip-rows {message}")
}

test "a bad list is refused wherever it comes" with scenarios {
  option = each("--flip-rows", "--flip-columns")
  var lists: List<Text> = ["1", "2,3", "4"]
  lists[each(0..3)] = each("", "x", "2,", "0", "2,9")
  with_tool(() => {
    refusal = run_command("7x7 {lists.map(list => "{option}={list}").join(" ")}")
    expect refusal.exit_code == 2 and refusal.stdout == "" and refusal.stderr.contains(option)
  })
}

test "of any other option, the last value counts" with scenarios {
  with_tool(() => {
    earlier = each("--rows 1", "--rows x", "--columns 0", "--seed 1", "--seed x", "--tries x")
    last = "--rows 0.. --columns 1.. --seed 2 --tries 9"
    expect run_command("9x9 {earlier} {last}") == run_command("9x9 {last}")
  })
}

test "starts beyond the last line are ignored" with scenarios {
  with_tool(() => {
    option = each("--rows", "--columns")
    expect run_command("5x5 {option} 0101011111")
      == CommandResult { stdout: run_command("5x5 {option} 010101").stdout }
  })
}

test "a seed chooses a pattern, and always the same one" with scenarios {
  with_tool(() => {
    first = run_command("15x15 --seed 1")
    expect first.exit_code == 0 and first == run_command("15x15 --seed 1")
    expect first != run_command("15x15 --seed 2")
  })
}
