// What `catalog` promises, in terms of the stitches alone.
part of catalog

spec fn is_on(patch: Patch, square: Square) -> Bool {
  0 <= square.row < patch.height and 0 <= square.column < patch.width
}

// The two squares share a side, and there's no stitch on it.
spec fn has_gap_between(pattern: Pattern, one: Square, other: Square) -> Bool {
  if one.column == other.column and (one.row == other.row + 1 or other.row == one.row + 1) {
    not pattern.is_sewn(:row, max(one.row, other.row), one.column)
  } else if one.row == other.row
      and (one.column == other.column + 1 or other.column == one.column + 1) {
    not pattern.is_sewn(:column, max(one.column, other.column), one.row)
  } else {
    false
  }
}

// The squares are on the patch, and no gap leads out of them.
spec fn is_enclosed(pattern: Pattern, squares: [Square]) -> Bool {
  every square in squares {
    is_on(pattern.patch, square) and every other: Square {
      if has_gap_between(pattern, square, other) { squares.has(other) }
    }
  }
}

// No stitches enclose some of these squares without the rest.
spec fn is_undivided(pattern: Pattern, squares: [Square]) -> Bool {
  every others: List<Square> {
    if is_enclosed(pattern, others) {
      every one in squares {
        every other in squares { others.has(one) == others.has(other) }
      }
    }
  }
}

spec fn is_region(pattern: Pattern, squares: [Square]) -> Bool {
  opaque
  squares.size > 0
    and is_enclosed(pattern, squares)
    and is_undivided(pattern, squares)
    and every at, square in squares { not squares[..at].has(square) }
}

spec fn is_in_enclosure(pattern: Pattern, square: Square) -> Bool {
  any squares: List<Square> { is_enclosed(pattern, squares) and squares.has(square) }
}

spec fn are_apart(regions: [Region]) -> Bool {
  every at, region in regions {
    every earlier in regions[..at] {
      every square in region.squares { not earlier.squares.has(square) }
    }
  }
}

spec fn has_square(regions: [Region], square: Square) -> Bool {
  any region in regions { region.squares.has(square) }
}

// All that the entry counts are regions, each is a copy of its shape, and none is counted twice.
spec fn Entry.lists_regions_of(self, pattern: Pattern) -> Bool {
  @regions.size > 0 and are_apart(@regions) and every region in @regions {
    is_region(pattern, region.squares) and are_copies(region.squares, @shape.squares)
  }
}

// The entry's shape is the same way up as one of its regions, so it can be stitched as it's drawn.
spec fn Entry.is_drawn_as_it_lies(self) -> Bool {
  any region in @regions { shapes.is_shifted(region.squares, @shape.squares) }
}

// No region of one entry is a copy of a region of the other, or shares a square with it.
spec fn Entry.has_nothing_like(self, other: Entry) -> Bool {
  every region in @regions {
    every another in other.regions {
      not are_copies(region.squares, another.squares)
        and every square in region.squares { not another.squares.has(square) }
    }
  }
}

// A sketch that's closed is enclosed, so the catalog has all of its squares. This also ties the two
// meanings together, so that neither could come to say nothing.
pub proof fn closed_shape_is_enclosed(pattern: Pattern, shape: Shape, corner: Square) {
  require shape.is_closed_in(pattern, corner)
  claim every square in shape.squares {
    is_in_enclosure(pattern, Square {
      row: corner.row + square.row,
      column: corner.column + square.column,
    })
  }

  squares = shape.squares.map(square => Square {
    row: corner.row + square.row,
    column: corner.column + square.column,
  })

  prove every square in shape.squares {
    every other: Square {
      if has_gap_between(
        pattern,
        Square { row: corner.row + square.row, column: corner.column + square.column },
        other,
      ) {
        shapes.covers(shape.squares, other.row - corner.row, other.column - corner.column)
      }
    }
  } by {
    prove every (_, edge) in square.sides() {
      direction = edge.line.direction
      not shape.is_border(edge)
        or pattern.is_sewn(
          direction,
          edge.line.index + corner.offset(direction),
          edge.along + corner.offset(direction.crossing()),
        )
    }
  }

  prove is_enclosed(pattern, squares)
}
