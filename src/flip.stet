// Starts some lines of a finished plan the other way.
import ./fill
import ./pattern { Direction, Line, Patch, Pattern, Start }
import ./plan { Plan, moved }
import ./sketch { Sketch }

// The outline of the sketch at `index` runs along this line, so flipping it would open the sketch.
pub data WouldOpen { index: Int, line: Line }

// Flips each listed line and its mirror image, once.
pub fn flip(sketches: [Sketch], plan: Plan, listed: [Line]) -> Plan {
  require plan.corners.size == sketches.size

  patch = plan.pattern.patch
  flipped = with_images(patch, listed, :row) + with_images(patch, listed, :column)
  lines = Set.of(flipped)

  // `plan.forced` can't settle this. Of a line that was given too, it only says that it was given.
  for index, sketch in sketches {
    for edge in sketch.shape.outline() {
      line = moved(edge, plan.corners[index]).line
      if lines.has(line) { fail WouldOpen { index, line } }
    }
  }

  pattern = Pattern {
    patch,
    rows: flipped_starts(plan.pattern, lines, :row),
    columns: flipped_starts(plan.pattern, lines, :column),
  }

  Plan { ..plan, pattern, flipped }
}

// Returns the rows, or the columns, that are listed or whose mirror images are, in rising order.
fn with_images(patch: Patch, listed: [Line], direction: Direction) -> List<Line> {
  asked = Set.of(listed)
  var lines = List<Line>()
  for index in 0..patch.line_count(direction) {
    line = Line { direction, index }
    if asked.has(line) or asked.has(image_of(patch, line)) { lines.push(line) }
  }

  lines
}

// Returns the line's mirror image, or the line itself if it has none.
pub fn image_of(patch: Patch, line: Line) -> Line {
  Line { ..line, index: fill.mirror(line.index, patch.line_count(line.direction)) else line.index }
}

fn flipped_starts(pattern: Pattern, lines: Set<Line>, direction: Direction) -> List<Start> {
  starts = pattern.starts(direction)
  List.filled_by(starts.size, index => {
    if lines.has(Line { direction, index }) { starts[index].opposite() } else { starts[index] }
  })
}
