import ./helpers { Motif, shape_of }

fn change_of(drawing: Str, shape: Str, row: Int, column: Int) -> Change {
  Change(shape_of(drawing), shape_of(shape), Square { row, column })
}

test "a change marks and counts the squares that were kept, added and taken away" {
  change = change_of("###\n#.#\n###", Motif.cross.drawing, 0, 0)
  expect change.drawing() == ["-#-", "#+#", "-#-"]
  expect Mark.all.map(mark => change.count(mark)) == [4, 1, 4, 0]
}

test "the picture is just large enough for both shapes" {
  expect change_of("##", Motif.cross.drawing, -1, -1).drawing() == [".+.", "+##", ".+."]
  expect change_of("##", Motif.cross.drawing, 0, 0).drawing() == ["-#.", "+++", ".+."]
  expect change_of("###\n###", "#", 1, 1).drawing() == ["---", "-#-"]
}
