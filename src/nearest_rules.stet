// The terms of nearest's claims.
part of nearest

spec fn is_too_large(sketch: Sketch) -> Bool {
  not agrees_with_itself(sketch.shape) and (sketch.shape.width > 13 or sketch.shape.height > 13)
}

// The new sketch can be stitched on the patch. It lies over the drawing just as its picture shows.
spec fn stands_in_for(patch: Patch, changed: Sketch, drawn: Sketch) -> Bool {
  changed.name == drawn.name
    and agrees_with_itself(changed.shape)
    and fits_alone(patch, changed)
    and changed.change is some(change)
    and any offset: Square {
      change.shows(drawn.shape, changed.shape, offset)
        and is_moved(drawn.corner, changed.corner, offset)
    }
}

spec fn is_moved(from: Square?, to: Square?, offset: Square) -> Bool {
  place = from else return to is none
  to is some(corner)
    and corner.row == place.row + offset.row
    and corner.column == place.column + offset.column
}

spec fn Span.holds(self, start: Int, length: Int) -> Bool {
  @first <= start and start + length <= @end
}

// Wherever it lies within the spans, the loop differs from the target in `fewest` squares or more.
spec fn is_never_nearer(
  found: Loop,
  down: Span,
  across: Span,
  target: Bitmap,
  fewest: Int,
) -> Bool {
  every row: Int, column: Int {
    if down.holds(row, found.height) and across.holds(column, found.width) {
      fewest <= found.inside.differences_at(row, column, target)
    }
  }
}
