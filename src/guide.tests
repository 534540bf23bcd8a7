// These read the picture back, and compare it with what it should show.
import ./catalog { catalog }
import ./helpers { Motif }
import ./pattern { Patch }
import ./plan { Request }
import ./sketch

// Returns the value that follows each `opening`.
fn values(svg: Str, opening: Str) -> List<Str> {
  svg.split_text(opening).list()[1..].map(rest => rest.cut('\'').0)
}

// Splits a path into its moves, each as the first three numbers in it.
fn moves(path: Str) -> List<(Int, Int, Int, Bool)> {
  path.split('M').filter(move => not move.is_empty()).map(move => {
    numbers = move.split_in(ascii_set(" hvz")).filter_map(part => part.to_int())
    (numbers[0], numbers[1], numbers[2], move.has('h'))
  })
}

type SmallSide = Int where 1 <= it <= 24

test "the chart has every start, stitch and region, and no others" (
  width: SmallSide,
  height: SmallSide,
  seed: Int,
) {
  made = plan.plan(Request { patch: Patch { width, height }, sketches: [], seed, tries: 0 })
  entries = catalog(made.pattern)
  svg = draw([], made, entries)

  starts = made.pattern.rows + made.pattern.columns
  expect values(svg, "<circle class='").map(name => Start.from_name(name))
    == starts.map(start => some(start))

  var expected = List<(Int, Int, Int, Bool)>()
  for y, start in made.pattern.rows {
    for x in (if start == :stitch { 0 } else { 1 })..width by 2 { expected.push((x, y, 1, true)) }
  }

  for x, start in made.pattern.columns {
    for y in (if start == :stitch { 0 } else { 1 })..height by 2 { expected.push((x, y, 1, false)) }
  }

  expect values(svg, "class='thread' d='").flat_map(path => moves(path)) == expected

  paths = svg.lines().filter(line => line.starts_with("<path class='region'"))
  expect paths.size == entries.size
  for index, entry in entries {
    shaded = moves(values(paths[index], " d='")[0]).flat_map(((x, y, length, _)) => {
      List.filled_by(length, step => Square { row: y, column: x + step })
    })

    expect shaded == entry.regions.flat_map(region => region.squares)
    expect svg.contains(">{wording.entry_letters(index)} × {entry.regions.size}<")
  }
}

test "a sketch is marked and listed, with its name escaped" {
  sketches = sketch.parse("<b> & co at row 2, column 3\n{Motif.dot.drawing}")
  made = plan.plan(Request { patch: Patch { width: 3, height: 3 }, sketches, tries: 0 })
  svg = draw(sketches, made, catalog(made.pattern))
  expect svg.contains(`class="sketched" d="M2 1h1M2 2h1M2 1v1M3 1v1"`)
  expect svg.contains("sketch 1 (&lt;b&gt; &amp; co) is shape ")
  expect values(svg, "<g class='").filter(name => name != "letters").join(" ")
    == "free forced forced free free free forced forced"
}
