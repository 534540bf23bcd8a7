fn demand(direction: Direction, index: Int, start: Start) -> Demand {
  Demand { line: Line { direction, index }, start, source: :given }
}

test "a row and a column with the same number are different lines" {
  forced = deduce([demand(:row, 1, :gap), demand(:column, 1, :stitch), demand(:row, 1, :gap)])
  expect forced.starts(:row, 3) == [none, :gap, none]
  expect forced.starts(:column, 2) == [none, :stitch]
}

test "the first disagreement is the one that's reported" {
  demands = [
    demand(:row, 0, :gap),
    demand(:row, 2, :gap),
    demand(:row, 2, :stitch),
    demand(:row, 0, :stitch),
  ]

  _ = deduce(demands) catch e {
    expect e == Disagreement { first: demands[1], second: demands[2] }
    return
  }

  panic("the demands were accepted")
}
