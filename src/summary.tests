import ./catalog { catalog }
import ./flip { flip }
import ./helpers { drawn_squares, request_for }
import ./nearest
import ./plan { Request }

test "the summary has the pattern's starts, and each entry's letter, count and drawing" {
  made = plan.plan(request_for(48, 41, seed: each(0..8), tries: 0))
  entries = catalog(made.pattern)
  parts = describe([], made, entries).split_text("\n\n").list()
  expect entries.size > 1 and parts.size == 2 + entries.size

  expect parts[0].lines().map(line => line.words().list()[1].bytes.map(digit => digit == '1'))
    == [made.pattern.rows, made.pattern.columns].map(
      starts => starts.map(start => start == :stitch)
    )

  total = entries.flat_map(entry => entry.regions).size
  expect parts[1] == "{total} closed shapes of {entries.size} kinds"
  for index, entry in entries {
    lines = parts[2 + index].lines()
    expect lines[0].starts_with("{Char(u8('A' + index))} × {entry.regions.size} (")
    expect drawn_squares(lines[1..]) == entry.shape.squares
  }
}

test "each changed sketch is pictured between the notes and the catalog, in order" {
  drawings = "bar at row 2, column 1\n###\n\nat row 7, column 7\n#\n\nat row 9, column 9\n##"
  asked = request_for(11, 11, drawings, tries: 0)
  sketches = nearest.swap_unstitchable(asked.patch, asked.sketches)
  made = plan.plan(Request { ..asked, sketches })
  parts = describe(sketches, made, catalog(made.pattern)).split_text("\n\n").list()
  expect parts[0].lines()[4..].map(note => note.split_text(" is shape ").list()[0])
    == ["changed sketch 1 (bar)", "sketch 2", "changed sketch 3"]
  expect parts[1] == "changed sketch 1 (bar): 2 added, 0 taken away\n.+.\n###\n.+."
  expect parts[2] == "changed sketch 3: 0 added, 1 taken away\n#-"
  expect parts[3].contains(" closed shapes of ")
}

test "the flipped lines are listed between the starts and the notes, if there are any" {
  asked = request_for(11, 5, "at row 3, column 3\n#", tries: 0)
  (sketches, made) = (asked.sketches, plan.plan(asked))
  (row, column) = (Line { direction: :row, index: 4 }, Line { direction: :column, index: 1 })
  cases: List<(List<Line>, List<Str>)> = [
    ([], []),
    ([row], ["flipped rows: 2, 5"]),
    ([column], ["flipped columns: 2, 11"]),
    ([column, row], ["flipped rows: 2, 5", "flipped columns: 2, 11"]),
  ]

  for (listed, lists) in cases {
    after = flip(sketches, made, listed)
    lines = describe(sketches, after, catalog(after.pattern)).cut_text("\n\n").0.lines()
    expect lines[4..lines.size - 1] == lists and lines[lines.size - 1].starts_with("sketch 1 is ")
  }
}
