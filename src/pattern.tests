test "a size is a width and a height" {
  expect Patch.read("25x17") == Patch { width: 25, height: 17 }
  expect Patch.read(each("", "5", "5x", "x5", "0x5", "5x-1", "5x5x5", "99999999999999999999x1"))
    is none
}

type Short = Int where 1 <= it <= 4000

test "a size is read just if it's within both limits" (short: Short) {
  long = each(1, 100_000, 10_000_000 / short) + each(0, 1)
  (width, height) = each((short, long), (long, short))
  patch = Patch.read("{width}x{height}")
  if long <= 100_000 and short * long <= 10_000_000 {
    expect patch?.width == width and patch?.height == height
  } else {
    expect patch is none
  }
}

test "a line alternates from its start, and stops at the border" {
  pattern = Pattern {
    patch: Patch { width: 3, height: 1 },
    rows: [:stitch, :gap],
    columns: [:gap, :stitch, :gap, :gap],
  }

  alongs = [-1, 0, 1, 2, 3, 4]
  expect alongs.filter(along => pattern.has_stitch(Edge.on_row(0, along))) == [0, 2]
  expect alongs.filter(along => pattern.has_stitch(Edge.on_row(1, along))) == [1]
  expect alongs.filter(along => pattern.has_stitch(Edge.on_column(1, along))) == [0]
  expect not alongs.any(along => pattern.has_stitch(Edge.on_column(0, along)))
}
