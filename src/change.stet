// The difference between a drawing and the shape that it was swapped for.
import ./shape { Shape, Square }

pub table Mark | symbol: Str {
  kept         | "#"
  added        | "+"
  taken_away   | "-"
  neither      | "."
}

// A picture that's just large enough for both shapes, as a list of rows.
pub data Change { marks: List<List<Mark>> }

// `offset` is how far the shape's top left lies below the drawing's, and to the right of it.
pub fn Change.new(drawing: Shape, shape: Shape, offset: Square) -> Change {
  (top, left) = (min(0, offset.row), min(0, offset.column))
  height = max(drawing.height, offset.row + shape.height) - top
  width = max(drawing.width, offset.column + shape.width) - left
  Change {
    marks: List.filled_by(height, y => List.filled_by(width, x => {
      (row, column) = (top + y, left + x)
      mark_of(
        drawing.squares.has(Square { row, column }),
        shape.squares.has(Square { row: row - offset.row, column: column - offset.column }),
      )
    })),
  }
}

table mark_of(was_drawn: Bool, is_stitched: Bool) -> Mark {
  true  | true  => :kept
  false | true  => :added
  true  | false => :taken_away
  false | false => :neither
}

pub fn Change.count(self, mark: Mark) -> Int {
  @marks.sum(row => row.count(other => other == mark))
}

pub fn Change.drawing(self) -> List<Text> {
  @marks.map(row => row.map(mark => mark.symbol).join(""))
}
