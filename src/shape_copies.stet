// What it means for one set of squares to be a turned or mirrored copy of another, and why each
// group of copies has just one canonical shape.
part of shape

// One of the eight ways to lay a square of cloth back down, and then a move down and right.
spec data Motion { turn: Turn, down: Int, right: Int }

spec fn Motion.takes(self, from: Square, to: Square) -> Bool {
  (row, column) = if @turn.is_transposed {
    (from.column, from.row)
  } else {
    (from.row, from.column)
  }

  to.row == @down + (if @turn.flips_rows { -row } else { row })
    and to.column == @right + (if @turn.flips_columns { -column } else { column })
}

spec fn Motion.maps(self, from: [Square], to: [Square]) -> Bool {
  (every one in from {
    any other in to { @takes(one, other) }
  })
    and every other in to {
      any one in from { @takes(one, other) }
    }
}

pub spec fn are_copies(one: [Square], other: [Square]) -> Bool {
  opaque
  any motion: Motion { motion.maps(one, other) }
}

// The squares are `from`, moved but not turned.
pub spec fn is_shifted(from: [Square], to: [Square]) -> Bool {
  any motion: Motion { motion.turn == upright and motion.maps(from, to) }
}

pub spec fn Shape.is_canonical(self) -> Bool {
  opaque
  every other: Shape {
    if are_copies(@squares, other.squares) { not other.precedes(self) }
  }
}

spec fn Motion.then(self, next: Motion) -> Motion {
  swaps = next.turn.is_transposed
  (down, right) = if swaps { (@right, @down) } else { (@down, @right) }
  (rows, columns) = if swaps {
    (@turn.flips_columns, @turn.flips_rows)
  } else {
    (@turn.flips_rows, @turn.flips_columns)
  }

  Motion {
    turn: Turn {
      is_transposed: @turn.is_transposed != swaps,
      flips_rows: rows != next.turn.flips_rows,
      flips_columns: columns != next.turn.flips_columns,
    },
    down: next.down + (if next.turn.flips_rows { -down } else { down }),
    right: next.right + (if next.turn.flips_columns { -right } else { right }),
  }
}

spec fn Motion.undone(self) -> Motion {
  back = Motion {
    turn: Turn { ..@turn, is_transposed: false },
    down: if @turn.flips_rows { @down } else { -@down },
    right: if @turn.flips_columns { @right } else { -@right },
  }

  back.then(Motion {
    turn: Turn { ..upright, is_transposed: @turn.is_transposed },
    down: 0,
    right: 0,
  })
}

proof fn motions_combine(
  first: Motion,
  second: Motion,
  from: [Square],
  between: [Square],
  to: [Square],
) {
  require first.maps(from, between), second.maps(between, to)
  claim first.then(second).maps(from, to)
}

proof fn motion_undoes(motion: Motion, from: [Square], to: [Square]) {
  require motion.maps(from, to)
  claim motion.undone().maps(to, from)
}

pub proof fn copies_are_mutual(one: [Square], other: [Square]) {
  require are_copies(one, other)
  claim are_copies(other, one)

  prove every motion: Motion {
    if motion.maps(one, other) { are_copies(other, one) }
  } by {
    motion_undoes(motion, one, other)
  }
}

pub proof fn copy_of_a_copy(from: [Square], between: [Square], to: [Square]) {
  require are_copies(from, between), are_copies(between, to)
  claim are_copies(from, to)

  prove every first: Motion, second: Motion {
    if first.maps(from, between) and second.maps(between, to) { are_copies(from, to) }
  } by {
    motions_combine(first, second, from, between, to)
  }
}

// Shapes have no position, so a move that doesn't turn one leaves it the same.
proof fn shifted_shape_is_the_same(motion: Motion, one: Shape, other: Shape) {
  require motion.turn == upright, motion.maps(one.squares, other.squares)
  claim one == other

  // Both shapes touch row 0 and column 0.
  prove motion.down == 0 and motion.right == 0

  same_members_sorted(one.squares, other.squares, (a, b) => a < b)
}

proof fn same_turn_same_shape(
  from: [Square],
  first: Motion,
  one: Shape,
  second: Motion,
  other: Shape,
) {
  require first.turn == second.turn, first.maps(from, one.squares), second.maps(from, other.squares)
  claim one == other

  shifted_shape_is_the_same(first.undone().then(second), one, other)
}

proof fn order_is_transitive(first: Shape, second: Shape, third: Shape) {
  require first.precedes(second), second.precedes(third)
  claim first.precedes(third) and not second.precedes(first)
}

pub proof fn canonical_copies_are_equal(one: Shape, other: Shape) {
  require one.is_canonical(), other.is_canonical(), are_copies(one.squares, other.squares)
  claim one == other

  copies_are_mutual(one.squares, other.squares)
  prove not one.precedes(other) and not other.precedes(one)
  prove one.squares == other.squares
}
