// Starts some lines of a finished plan the other way.
part flip_rules

import ./fill
import ./pattern { Direction, Edge, Line, Patch, Pattern, Start }
import ./plan { Plan }
import ./shape { Shape, Square, moved_edge }
import ./sketch { Sketch, shows_all }

// The outline of the sketch at `index` runs along this line, so flipping it would open the sketch.
pub data WouldOpen { index: Int, line: Line }

// Flips each listed line and its mirror image, once.
pub fn flip(sketches: [Sketch], plan: Plan, listed: [Line]) -> Plan {
  require plan.corners.size == sketches.size
  claim if succeeds {
    every line: Line {
      differ_on(plan.pattern, result.pattern, line) == is_asked(plan.pattern.patch, listed, line)
    }
  }

  claim if succeeds {
    every line: Line {
      result.flipped.has(line) == differ_on(plan.pattern, result.pattern, line)
    }
  }

  claim if succeeds { are_rising(result.flipped) }
  claim if succeeds {
    result.pattern.patch == plan.pattern.patch
      and result.corners == plan.corners
      and result.forced == plan.forced
  }

  // No flip loses a sketch, or any symmetry.
  claim if succeeds and shows_all(plan.pattern, sketches, plan.corners) {
    shows_all(result.pattern, sketches, result.corners)
  }

  claim if succeeds { is_as_symmetric(plan.pattern, result.pattern) }
  claim if fails WouldOpen { index, line } {
    is_asked(plan.pattern.patch, listed, line)
      and sketches.get(index) is some(sketch)
      and runs_along(sketch.shape, plan.corners[index], line)
  }

  patch = plan.pattern.patch
  flipped = with_images(patch, listed, :row) + with_images(patch, listed, :column)
  lines = Set.of(flipped)
  check_outlines(sketches, plan.corners, lines)
  pattern = Pattern {
    patch,
    rows: flipped_starts(plan.pattern, lines, :row),
    columns: flipped_starts(plan.pattern, lines, :column),
  }

  Plan { ..plan, pattern, flipped }
}

// A plan's `forced` can't settle this. Of a line that was given too, it only says that it was
// given.
fn check_outlines(sketches: [Sketch], corners: [Square], lines: Set<Line>) {
  require corners.size == sketches.size
  claim if succeeds {
    every index, sketch in sketches {
      every line: Line {
        not (lines.has(line) and runs_along(sketch.shape, corners[index], line))
      }
    }
  }

  claim if fails WouldOpen { index, line } {
    lines.has(line)
      and sketches.get(index) is some(sketch)
      and runs_along(sketch.shape, corners[index], line)
  }

  for index, sketch in sketches {
    for edge in sketch.shape.outline() {
      line = moved_edge(edge, corners[index]).line
      if lines.has(line) { fail WouldOpen { index, line } }
    }
  }
}

// Returns the rows, or the columns, that are listed or whose mirror images are, in rising order.
fn with_images(patch: Patch, listed: [Line], direction: Direction) -> List<Line> {
  claim every line: Line {
    result.has(line) == (line.direction == direction and is_asked(patch, listed, line))
  }

  claim are_rising(result)

  asked = Set.of(listed)
  var lines = List<Line>()
  for index in 0..patch.line_count(direction) {
    invariant are_rising(lines) and every line: Line {
      lines.has(line)
        == (line.direction == direction and line.index < index and is_asked(patch, listed, line))
    }

    line = Line { direction, index }
    if asked.has(line) or asked.has(image_of(patch, line)) { lines.push(line) }
  }

  lines
}

// Returns the line's mirror image, or the line itself if it has none.
pub fn image_of(patch: Patch, line: Line) -> Line {
  Line { ..line, index: fill.mirror_or_self(line.index, patch.line_count(line.direction)) }
}

fn flipped_starts(pattern: Pattern, lines: Set<Line>, direction: Direction) -> List<Start> {
  starts = pattern.starts(direction)
  List.filled_by(starts.size, index => {
    if lines.has(Line { direction, index }) { starts[index].opposite() } else { starts[index] }
  })
}
