import ./helpers { shape_of }

type Small = Int where 0 <= it <= 4
type Spots = List<(Small, Small)> where it.size > 0

test "a shape forgets where it was" {
  shape = shape_of("....\n..#.\n.###")
  expect shape.drawing() == [".#.", "###"]
  expect (shape.width, shape.height) == (3, 2)
}

test "an outline goes around the shape and its holes" {
  expect Set.of(shape_of("#").outline())
    == Set.of([Edge.on_row(0, 0), Edge.on_row(1, 0), Edge.on_column(0, 0), Edge.on_column(1, 0)])
  expect shape_of(".#.\n###\n.#.").outline().size == 12
  expect shape_of("###\n#.#\n###").outline().size == 16
}

test "shapes of the same size and area can differ" {
  expect shape_of("##.\n.##").canonical() != shape_of("###\n.#.").canonical()
}

test "turning or mirroring a shape doesn't change what stands for it" (spots: Spots) {
  shape = Shape(Set.of(spots).map(((row, column)) => Square { row, column }))
  turned = Shape(shape.squares.map(square => Square { row: square.column, column: -square.row }))
  mirrored = Shape(shape.squares.map(square => Square { row: square.row, column: -square.column }))
  expect turned.canonical() == shape.canonical()
  expect mirrored.canonical() == shape.canonical()
}
