import ./catalog { catalog }
import ./pattern { Patch }
import ./plan { Request }
import ./shape { Square }

fn drawn_squares(lines: [Str]) -> List<Square> {
  var squares = List<Square>()
  for row, line in lines {
    for column, mark in line.bytes {
      if mark == '#' { squares.push(Square { row, column }) }
    }
  }

  squares
}

test "the summary has the pattern's starts, and each entry's letter, count and drawing" {
  patch = Patch { width: 48, height: 41 }
  made = plan.plan(Request { patch, sketches: [], seed: each(0..8), tries: 0 })
  entries = catalog(made.pattern)
  parts = describe([], made, entries).split_text("\n\n").list()
  expect entries.size > 1 and parts.size == 2 + entries.size

  expect parts[0].lines().map(line => line.words().list()[1].bytes.map(digit => digit == '1'))
    == [made.pattern.rows, made.pattern.columns].map(
      starts => starts.map(start => start == :stitch)
    )

  total = entries.flat_map(entry => entry.regions).size
  expect parts[1] == "{total} closed shapes of {entries.size} kinds"
  for index, entry in entries {
    lines = parts[2 + index].lines()
    expect lines[0].starts_with("{Char(u8('A' + index))} × {entry.regions.size} (")
    expect drawn_squares(lines[1..]) == entry.shape.squares
  }
}
