import ./catalog { catalog }
import ./forced { deduce }
import ./helpers { Motif, file_of, random_pattern }
import ./sketch
import ./sketch_file

fn placed(width: Int, height: Int, motifs: [Motif], tries: Int = 10_000) -> Outcome {
  sketches = sketch_file.parse(file_of(motifs))
  place(Patch { width, height }, deduce([]), sketches, tries).outcome
}

fn at(row: Int, column: Int) -> Square { Square { row, column } }

test "a lone shape goes in the middle" {
  expect placed(11, 7, [:cross]) == :placed([at(2, 4)])
  expect placed(3, 3, [:cross]) == :placed([at(0, 0)])
  expect placed(10, 10, [:cross]) == :placed([at(3, 3)])
}

test "one shape may lie inside another" {
  expect placed(5, 5, [:flower, :dot]) == :placed([at(0, 0), at(2, 2)])
}

test "each copy of a shape needs a place of its own" {
  expect placed(3, 1, [:dot, :dot]) is :placed(corners) and corners.sorted() == [at(0, 0), at(0, 2)]
  expect placed(2, 2, [:dot, :dot]) == :impossible
  expect placed(7, 7, List.filled(4, Motif.cross)) is :placed(_)
  expect placed(9, 9, List.filled(25, Motif.dot)) is :placed(_)
}

test "shapes that need the same lines differently can't be placed" {
  expect placed(5, 5, [:flower, :lattice]) == :impossible
}

test "running out of tries is not taken for a conflict" {
  expect placed(5, 5, List.filled(10, Motif.dot), tries: 5) == :gave_up
}

test "copies of a shape aren't tried in every order" {
  expect placed(13, 13, List.filled(10, Motif.cross), tries: 100_000) is :placed(_)
  expect placed(5, 5, List.filled(10, Motif.dot), tries: 100_000) == :impossible
}

// These are tight fits, which take restarts, and the pattern they came from shows that there's one.
test "one of each shape from a pattern can be placed again on a patch of its size" {
  patch = Patch { width: 30, height: 25 }
  sketches = catalog(random_pattern(patch, each(0..40))).map(entry => {
    Sketch { name: none, corner: none, shape: Shape(entry.regions[0].squares) }
  })

  expect place(patch, deduce([]), sketches, 100_000).outcome is :placed(_)
}
