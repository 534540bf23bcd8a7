// The difference between a drawing and the shape that it was swapped for.
import ./shape { Shape, Square, covers }

pub table Mark | symbol: Str {
  kept         | "#"
  added        | "+"
  taken_away   | "-"
  neither      | "."
}

// A picture that's just large enough for both shapes, as a list of rows.
pub data Change { marks: List<List<Mark>> }

// Off the picture, nothing is marked.
spec fn Change.mark_at(self, row: Int, column: Int) -> Mark {
  if 0 <= row < @marks.size and 0 <= column < @marks[row].size {
    @marks[row][column]
  } else {
    :neither
  }
}

// With the drawing's top left at the picture's `top` and `left`, the kept and the taken away
// squares are the drawing, and the kept and the added ones are the shape.
pub spec fn Change.shows(self, drawing: Shape, shape: Shape, offset: Square) -> Bool {
  (top, left) = (max(0, -offset.row), max(0, -offset.column))
  every row: Int, column: Int {
    mark = @mark_at(top + row, left + column)
    (mark is :kept | :taken_away) == covers(drawing.squares, row, column)
      and (mark is :kept | :added)
        == covers(shape.squares, row - offset.row, column - offset.column)
  }
}

// `offset` is how far the shape's top left lies below the drawing's, and to the right of it.
pub fn Change.new(drawing: Shape, shape: Shape, offset: Square) -> Change {
  claim result.shows(drawing, shape, offset)

  (top, left) = (min(0, offset.row), min(0, offset.column))
  height = max(drawing.height, offset.row + shape.height) - top
  width = max(drawing.width, offset.column + shape.width) - left
  Change {
    marks: List.filled_by(height, y => List.filled_by(width, x => {
      (row, column) = (top + y, left + x)
      mark_of(
        drawing.squares.has(Square { row, column }),
        shape.squares.has(Square { row: row - offset.row, column: column - offset.column }),
      )
    })),
  }
}

table mark_of(was_drawn: Bool, is_stitched: Bool) -> Mark {
  true  | true  => :kept
  false | true  => :added
  true  | false => :taken_away
  false | false => :neither
}

pub fn Change.count(self, mark: Mark) -> Int {
  @marks.sum(row => row.count(other => other == mark))
}

pub fn Change.drawing(self) -> List<Text> {
  @marks.map(row => row.map(mark => mark.symbol).join(""))
}
