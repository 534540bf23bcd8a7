// What `plan` promises. These don't use the code that works out outlines, places and mirror images,
// so that one slip can't change both.
part of plan

// The pattern has every start that was given, and every sketch.
spec fn honors(request: Request, pattern: Pattern, corners: [Square]) -> Bool {
  pattern.patch == request.patch
    and (every demand in request.given { meets(pattern, demand) })
    and shows_all(pattern, request.sketches, corners)
}

spec fn meets(pattern: Pattern, demand: Demand) -> Bool {
  starts = pattern.starts(demand.line.direction)
  0 <= demand.line.index < starts.size and starts[demand.line.index] == demand.start
}

// With a shape's top left at `corner`, its edge lies on this line, and this start would stitch it.
spec fn stitches(line: Line, start: Start, edge: Edge, corner: Square) -> Bool {
  line.direction == edge.line.direction
    and line.index == edge.line.index + corner.offset(line.direction)
    and (start == :stitch) == ((edge.along + corner.offset(line.direction.crossing())) % 2 == 0)
}

// The shape can't be closed at `corner` unless the line has this start.
spec fn needs(shape: Shape, corner: Square, line: Line, start: Start) -> Bool {
  any edge: Edge {
    shape.is_border(edge) and stitches(line, start, edge, corner)
  }
}

// The line's start was given, or some sketch's border runs along it.
spec fn is_asked_of(request: Request, corners: [Square], line: Line) -> Bool {
  (any demand in request.given { demand.line == line }) or any index, sketch in request.sketches {
    index < corners.size and any start: Start { needs(sketch.shape, corners[index], line, start) }
  }
}

spec fn forces_what_was_asked(request: Request, corners: [Square], forced: Forced) -> Bool {
  every line: Line { forced.has(line) == is_asked_of(request, corners, line) }
}

spec fn free_lines_mirror(pattern: Pattern, forced: Forced) -> Bool {
  every direction: Direction {
    starts = pattern.starts(direction)
    every index, start in starts {
      every other, image in starts {
        if not forced.has(Line { direction, index })
            and fill.are_images(index, other, starts.size) {
          start == image
        }
      }
    }
  }
}

spec fn is_impossible(request: Request) -> Bool {
  every pattern: Pattern, corners: List<Square> { not honors(request, pattern, corners) }
}

// All that a refusal names is in the request, and is as the refusal says.
spec fn is_true_of(request: Request, refusal: Refusal) -> Bool {
  sketches = request.sketches
  match refusal {
    :unstitchable(index, line) =>
      sketches.get(index) is some(sketch) and disagrees_with_itself(sketch.shape, line)
    :off_patch(index) =>
      sketches.get(index) is some(sketch) and not fits_alone(request.patch, sketch)
    :conflict(disagreement) => is_real(request, disagreement)
      and is_fixed(request, disagreement.first)
      and is_fixed(request, disagreement.second)
    :conflict_anywhere(disagreement) => is_real(request, disagreement)
    :no_room(index) => sketches.get(index) is some(sketch) and sketch.corner is none
    :gave_up => true
  }
}

spec fn disagrees_with_itself(shape: Shape, line: Line) -> Bool {
  every start: Start { needs(shape, Square { row: 0, column: 0 }, line, start) }
}

pub spec fn agrees_with_itself(shape: Shape) -> Bool {
  every line: Line { not disagrees_with_itself(shape, line) }
}

pub spec fn fits_alone(patch: Patch, sketch: Sketch) -> Bool {
  if sketch.corner is some(corner) {
    sketch.shape.lies_on(patch, corner)
  } else {
    sketch.shape.width <= patch.width and sketch.shape.height <= patch.height
  }
}

spec fn is_real(request: Request, disagreement: Disagreement) -> Bool {
  Disagreement { first, second } = disagreement
  first.line == second.line
    and first.start != second.start
    and was_made(request, first)
    and was_made(request, second)
}

// The start was given, or the sketch that's named needs it, at a place that it may have.
spec fn was_made(request: Request, demand: Demand) -> Bool {
  match demand.source {
    :given => request.given.has(demand)
    :sketch(index, corner) => request.sketches.get(index) is some(sketch)
      and (sketch.corner is none or sketch.corner == corner)
      and sketch.shape.lies_on(request.patch, corner)
      and needs(sketch.shape, corner, demand.line, demand.start)
  }
}

// No choice of places would change this demand.
spec fn is_fixed(request: Request, demand: Demand) -> Bool {
  match demand.source {
    :given => true
    :sketch(index, _) => request.sketches.get(index) is some(sketch) and sketch.corner is not none
  }
}
