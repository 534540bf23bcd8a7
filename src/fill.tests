import ./helpers { digits_of, starts_of }

fn echoed(digits: Str) -> Text? {
  forced = starts_of(digits)
  digits_of(complete(forced, try echo(forced)))
}

test "the mirror is in the middle, or just before a middle line" {
  expect [0, 1, 2, 3].map(index => mirror(index, 4)) == [3, 2, 1, 0]
  expect [0, 1, 2, 3, 4].map(index => mirror(index, 5)) == [3, 2, 1, 0, none]
}

test "forced lines echo outward" {
  expect echoed("....0110....") == "011001100110"
  expect echoed("100...........") == "10000111100001"
  expect echoed("....10..........") == "1001100110011001"
}

test "forced lines that don't mirror are kept" { expect echoed("1.10.0") == "111010" }

test "a last line with no partner echoes, and is echoed" {
  expect echoed(".01..") == "00100"
  expect echoed("....1") == "11111"
}

test "nothing echoes if nothing is forced" { expect echoed("....") is none }

test "echo proposes a start for every line, and agrees with what's forced" (forced: List<Start?>) {
  proposed = echo(forced) else {
    expect forced.all(start => start is none)
    return
  }

  expect proposed.size == forced.size
  for index, start in forced { expect start is none or start == proposed[index] }
}
