// A shape made of squares, apart from where it lies on a patch.
part shape_copies

import ./pattern { Direction, Edge, Patch, Pattern }

// A square is named by the row above it and the column to its left. Squares sort in reading order.
pub data Square { row: Int, column: Int }

pub Square is Ordered

// The squares are in reading order, and are moved up and left as far as they go.
pub type Shape {
  pub readonly squares: List<Square>,
  pub readonly width: Int,
  pub readonly height: Int,
} where squares.size > 0
  claim @squares.strictly_sorted((a, b) => a < b)
  claim every square in @squares { 0 <= square.row < @height and 0 <= square.column < @width }
  claim any square in @squares { square.row == 0 }
  claim any square in @squares { square.column == 0 }
  claim any square in @squares { square.row == @height - 1 }
  claim any square in @squares { square.column == @width - 1 }

pub spec fn covers(squares: [Square], row: Int, column: Int) -> Bool {
  any square in squares { square.row == row and square.column == column }
}

// The shape is on just one side of this edge.
pub spec fn Shape.is_border(self, edge: Edge) -> Bool {
  (index, along) = (edge.line.index, edge.along)
  match edge.line.direction {
    :row => covers(@squares, index - 1, along) != covers(@squares, index, along)
    :column => covers(@squares, along, index - 1) != covers(@squares, along, index)
  }
}

// How many rows, or how many columns, come before the square.
pub spec fn Square.offset(self, direction: Direction) -> Int {
  if direction == :row { @row } else { @column }
}

// With its top left at `corner`, every square of the shape is on the patch.
pub spec fn Shape.lies_on(self, patch: Patch, corner: Square) -> Bool {
  every square in @squares {
    0 <= corner.row + square.row < patch.height and 0 <= corner.column + square.column < patch.width
  }
}

// With its top left at `corner`, the shape is on the patch, and is stitched all the way around.
pub spec fn Shape.is_closed_in(self, pattern: Pattern, corner: Square) -> Bool {
  @lies_on(pattern.patch, corner) and every edge: Edge {
    direction = edge.line.direction
    if @is_border(edge) {
      pattern.is_sewn(
        direction,
        edge.line.index + corner.offset(direction),
        edge.along + corner.offset(direction.crossing()),
      )
    }
  }
}

// Returns each neighboring square, with the edge between the two.
pub fn Square.sides(self) -> [(Square, Edge); 4] {
  [
    (Square { row: @row - 1, column: @column }, Edge.on_row(@row, @column)),
    (Square { row: @row + 1, column: @column }, Edge.on_row(@row + 1, @column)),
    (Square { row: @row, column: @column - 1 }, Edge.on_column(@column, @row)),
    (Square { row: @row, column: @column + 1 }, Edge.on_column(@column + 1, @row)),
  ]
}

// Returns where one of a shape's edges lies, when the shape's top left is at `corner`.
pub fn moved_edge(edge: Edge, corner: Square) -> Edge {
  match edge.line.direction {
    :row => Edge.on_row(edge.line.index + corner.row, edge.along + corner.column)
    :column => Edge.on_column(edge.line.index + corner.column, edge.along + corner.row)
  }
}

pub fn Shape.new(squares: [Square]) -> Shape {
  require squares.size > 0
  claim is_shifted(squares, result.squares) and are_copies(squares, result.squares)

  var top = squares[0].row, bottom = top, left = squares[0].column, right = left
  for at, square in squares {
    invariant every done in squares[..at] {
      top <= done.row <= bottom and left <= done.column <= right
    }

    invariant (any one in squares { one.row == top }) and any one in squares { one.row == bottom }
    invariant (any one in squares { one.column == left })
      and any one in squares { one.column == right }

    top = min(top, square.row)
    bottom = max(bottom, square.row)
    left = min(left, square.column)
    right = max(right, square.column)
  }

  var moved = squares.map(square => Square { row: square.row - top, column: square.column - left })
  moved.sort()
  moved.dedup()
  prove every square in squares { covers(moved, square.row - top, square.column - left) }
  prove (Motion { turn: upright, down: -top, right: -left }).maps(squares, moved)
  Shape { squares: moved, width: right - left + 1, height: bottom - top + 1 }
}

// Returns the edges that have the shape on just one side, including those around any holes.
pub fn Shape.outline(self) -> List<Edge> {
  claim every edge: Edge { result.has(edge) == @is_border(edge) }

  inside = Set.of(@squares)
  var edges = List<Edge>()
  for at, square in @squares {
    invariant every edge in edges { @is_border(edge) }
    invariant every done in @squares[..at] {
      every (neighbor, edge) in done.sides() { inside.has(neighbor) or edges.has(edge) }
    }

    for (neighbor, edge) in square.sides() {
      if not inside.has(neighbor) { edges.push(edge) }
    }
  }

  edges
}

pub fn Shape.fits(self, patch: Patch, corner: Square) -> Bool {
  claim result == @lies_on(patch, corner)

  0 <= corner.row <= patch.height - @height and 0 <= corner.column <= patch.width - @width
}

// Returns the shape's first square in reading order, when its top left is at `corner`. Loops of
// stitches never touch, so this square tells one closed shape on a patch from every other.
pub fn Shape.first_square(self, corner: Square) -> Square {
  Square { row: corner.row + @squares[0].row, column: corner.column + @squares[0].column }
}

// The two shapes have the same first square, so they would be one closed shape.
pub spec fn start_together(
  shape: Shape,
  corner: Square,
  other: Shape,
  other_corner: Square,
) -> Bool {
  corner.row + shape.squares[0].row == other_corner.row + other.squares[0].row
    and corner.column + shape.squares[0].column == other_corner.column + other.squares[0].column
}

// Swaps rows with columns if it's transposed, and then flips them.
data Turn { is_transposed: Bool, flips_rows: Bool, flips_columns: Bool }

const upright = Turn { is_transposed: false, flips_rows: false, flips_columns: false }

const turns: List<Turn> = List.filled_by(8, bits => {
  Turn { is_transposed: bits & 4 != 0, flips_rows: bits & 2 != 0, flips_columns: bits & 1 != 0 }
})

fn Shape.turned(self, turn: Turn) -> Shape {
  claim any motion: Motion {
    motion.turn == turn and motion.maps(@squares, result.squares)
  }

  squares = @squares.map(square => {
    (row, column) = if turn.is_transposed {
      (square.column, square.row)
    } else {
      (square.row, square.column)
    }

    Square {
      row: if turn.flips_rows { -row } else { row },
      column: if turn.flips_columns { -column } else { column },
    }
  })

  image = Shape(squares)
  spec in_place = Motion { turn, down: 0, right: 0 }
  prove every shift: Motion {
    if shift.turn == upright and shift.maps(squares, image.squares) {
      in_place.then(shift).turn == turn and in_place.then(shift).maps(@squares, image.squares)
    }
  }

  image
}

fn Shape.precedes(self, other: Shape) -> Bool {
  (@height, @squares[..]) < (other.height, other.squares[..])
}

// Returns the one shape that stands for all of this one's turned and mirrored copies.
pub fn Shape.canonical(self) -> Shape {
  claim are_copies(@squares, result.squares) and result.is_canonical()

  var best = copy self
  for at, turn in turns {
    invariant every motion: Motion, other: Shape {
      if turns[..at].has(motion.turn) and motion.maps(@squares, other.squares) {
        not other.precedes(best)
      }
    }

    image = @turned(turn)
    prove every first: Motion, motion: Motion, other: Shape {
      if first.turn == turn
          and first.maps(@squares, image.squares)
          and motion.turn == turn
          and motion.maps(@squares, other.squares) {
        image == other
      }
    } by {
      same_turn_same_shape(@squares, first, image, motion, other)
    }

    prove every other: Shape {
      if other.precedes(image) and image.precedes(best) { other.precedes(best) }
    } by {
      order_is_transitive(other, image, best)
    }

    if image.precedes(best) { best = image }
  }

  // All eight turns were tried, so no copy of this shape, or of the best one, comes before the
  // best.
  prove every turn: Turn { turns.has(turn) }
  prove every other: Shape {
    if are_copies(best.squares, other.squares) { not other.precedes(best) }
  } by {
    copy_of_a_copy(@squares, best.squares, other.squares)
  }

  best
}

// Draws the shape as a sketch does, with # for its squares.
pub fn Shape.drawing(self) -> List<Text> {
  inside = Set.of(@squares)
  List.filled_by(@height, row => {
    var line = ""
    for column in 0..@width {
      line.push(if inside.has(Square { row, column }) { '#' } else { '.' })
    }

    line
  })
}

// Returns true if any square can be reached from any other, through the sides that they share.
pub fn Shape.is_one_piece(self) -> Bool {
  var unreached = Set.of(@squares[1..]), waiting: List<Square> = [@squares[0]]
  while waiting.pop() is some(square) {
    for (neighbor, _) in square.sides() {
      if unreached.swap_remove(neighbor) { waiting.push(neighbor) }
    }
  }

  unreached.is_empty()
}
