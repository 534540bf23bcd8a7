// What `flip` promises. These don't use the code that works out outlines and mirror images.
part of flip

// The line or its mirror image was listed.
spec fn is_asked(patch: Patch, listed: [Line], line: Line) -> Bool {
  count = if line.direction == :row { patch.height + 1 } else { patch.width + 1 }
  0 <= line.index < count and any other in listed {
    other.direction == line.direction
      and (other.index == line.index or fill.are_images(line.index, other.index, count))
  }
}

spec fn differ_on(before: Pattern, after: Pattern, line: Line) -> Bool {
  before.starts(line.direction).get(line.index) != after.starts(line.direction).get(line.index)
}

spec fn are_rising(lines: [Line]) -> Bool {
  every at, line in lines {
    every earlier in lines[..at] {
      earlier.direction != line.direction or earlier.index < line.index
    }
  }
}

// Two mirror images start alike just if they did before.
spec fn is_as_symmetric(before: Pattern, after: Pattern) -> Bool {
  every direction: Direction, one: Int, other: Int {
    (was, now) = (before.starts(direction), after.starts(direction))
    if fill.are_images(one, other, was.size) {
      (now.get(one) == now.get(other)) == (was.get(one) == was.get(other))
    }
  }
}

// The shape's border runs along the line.
spec fn runs_along(shape: Shape, corner: Square, line: Line) -> Bool {
  any edge: Edge {
    shape.is_border(edge)
      and edge.line.direction == line.direction
      and edge.line.index + corner.offset(line.direction) == line.index
  }
}

// So the only flips that are refused are those that would lose a sketch.
pub proof fn flip_opens(before: Pattern, after: Pattern, shape: Shape, corner: Square, line: Line) {
  require shape.is_closed_in(before, corner) and runs_along(shape, corner, line)
  require differ_on(before, after, line)
  claim not shape.is_closed_in(after, corner)
}
