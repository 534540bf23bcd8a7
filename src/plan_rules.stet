// What `plan` promises. These don't use the code that works out outlines, places and mirror images,
// so that one slip can't change both.
part of plan

// The pattern has every start that was given, and every sketch is closed at its corner, which is
// the sketch's own if it has one.
spec fn honors(request: Request, pattern: Pattern, corners: [Square]) -> Bool {
  pattern.patch == request.patch
    and corners.size == request.sketches.size
    and every demand in request.given { meets(pattern, demand) }
    and every index, sketch in request.sketches {
      (sketch.corner is none or sketch.corner == corners[index])
        and sketch.shape.is_closed_in(pattern, corners[index])
    }
}

spec fn meets(pattern: Pattern, demand: Demand) -> Bool {
  starts = pattern.starts(demand.line.direction)
  if 0 <= demand.line.index < starts.size {
    starts[demand.line.index] == demand.start
  } else {
    true
  }
}

// With a shape's top left at `corner`, its edge lies on this line, and this start would stitch it.
spec fn stitches(line: Line, start: Start, edge: Edge, corner: Square) -> Bool {
  line.direction == edge.line.direction
    and line.index == edge.line.index + corner.offset(line.direction)
    and (start == :stitch) == ((edge.along + corner.offset(line.direction.crossing())) % 2 == 0)
}

// The shape can't be closed at `corner` unless the line has this start.
spec fn needs(shape: Shape, corner: Square, line: Line, start: Start) -> Bool {
  any edge: Edge {
    shape.is_border(edge) and stitches(line, start, edge, corner)
  }
}

// The line's start was given, or some sketch's border runs along it.
spec fn is_asked_of(request: Request, corners: [Square], line: Line) -> Bool {
  (any demand in request.given { demand.line == line }) or any index, sketch in request.sketches {
    index < corners.size and any start: Start { needs(sketch.shape, corners[index], line, start) }
  }
}

spec fn forces_what_was_asked(request: Request, corners: [Square], forced: Forced) -> Bool {
  every line: Line { forced.has(line) == is_asked_of(request, corners, line) }
}

spec fn free_lines_mirror(pattern: Pattern, forced: Forced) -> Bool {
  every direction: Direction {
    starts = pattern.starts(direction)
    every index, start in starts {
      every other, image in starts {
        if not forced.has(Line { direction, index })
            and fill.are_images(index, other, starts.size) {
          start == image
        }
      }
    }
  }
}
