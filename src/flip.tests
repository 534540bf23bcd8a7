import ./catalog { catalog }
import ./helpers { Motif, pattern_of, request_for }
import ./plan { Request }
import ./shape { Square }

fn row(index: Int) -> Line { Line { direction: :row, index } }
fn column(index: Int) -> Line { Line { direction: :column, index } }

fn flip_found(request: Request, listed: [Line]) -> Plan {
  flip(request.sketches, plan.plan(request), listed)
}

test "a line flips once with its mirror image, and the last line of an even side flips alone" {
  made = Plan { ..plan.plan(request_for(4, 5, seed: 0)), pattern: pattern_of("100001", "01101") }
  after = flip([], made, [column(4), row(4), row(1), column(0), row(4)])
  expect after.pattern == pattern_of("110011", "11110")
  expect after.flipped == [row(1), row(4), column(0), column(3), column(4)]
}

test "a flip that would open a sketch is refused, even if only the mirror image would" {
  asked = request_for(7, 7, "#\n\nat row 1, column 2\n#", seed: 0)
  expect flip_found(asked, [each(row(0), row(7))]) fails WouldOpen { index: 1, line: row(0) }
  expect flip_found(asked, [column(4)]) fails WouldOpen { index: 0, .. }
}

test "a given line flips, unless a sketch needs it too" {
  asked = request_for(5, 5, "at row 3, column 3\n#", rows: "1", seed: 0)
  expect flip_found(asked, [row(0)]).pattern.rows == pattern_of("011110", "00").rows
  expect flip_found(asked, [row(2)]) fails WouldOpen { index: 0, line: row(2) }
}

// The model pairs lines off from the two ends, and reads the stitches around each square itself.
fn model_flip(starts: [Start], direction: Direction, listed: [Line]) -> List<Start> {
  var flipped: List<Start> = copy starts
  paired = starts.size / 2 * 2
  for line in listed.filter(line => line.direction == direction) {
    for index in [line.index, if line.index < paired { paired - 1 - line.index } else { paired }] {
      flipped[index] = if starts[index] == :stitch { :gap } else { :stitch }
    }
  }

  flipped
}

fn is_closed(pattern: Pattern, sketch: Sketch, corner: Square) -> Bool {
  squares = sketch.shape.squares.map(square => {
    Square { row: corner.row + square.row, column: corner.column + square.column }
  })

  squares.all(square => square.sides()
    .all(((next, edge)) => { squares.has(next) or pattern.has_stitch(edge) }))
}

fn expect_model_flip(request: Request, made: Plan, listed: [Line]) {
  expected = Pattern {
    patch: request.patch,
    rows: model_flip(made.pattern.rows, :row, listed),
    columns: model_flip(made.pattern.columns, :column, listed),
  }

  changed = lines_of(request.patch).filter(line => {
    expected.starts(line.direction)[line.index] != made.pattern.starts(line.direction)[line.index]
  })

  closed = List.filled_by(request.sketches.size, index => {
    is_closed(expected, request.sketches[index], made.corners[index])
  })

  after = flip(request.sketches, made, listed) catch WouldOpen { index, line } {
    expect closed.find(false) == index and changed.has(line)
    return
  }

  expect not closed.has(false)
  expect after == Plan { ..made, pattern: expected, flipped: changed }

  // Each sketch still has an entry for its note to name.
  entries = catalog(after.pattern)
  for index, sketch in request.sketches {
    first = sketch.shape.first_square(after.corners[index])
    expect entries.any(entry => entry.regions.any(region => region.squares[0] == first))
  }
}

fn lines_of(patch: Patch) -> List<Line> {
  List.filled_by(patch.height + 1, row) + List.filled_by(patch.width + 1, column)
}

test "every pair of lines flips as in a plain model, or is refused for opening a sketch" {
  sketches = "{each(Motif.all).drawing}\n\n{each("", "at row 1, column 1\n#")}"
  asked =
    request_for(each(11, 12), each(11, 12), sketches, rows: each(".", "1..........."), seed: 0)
  made = plan.plan(asked)
  lines = lines_of(asked.patch)
  for at, first in lines {
    for second in lines[at..] { expect_model_flip(asked, made, [second, first]) }
  }
}

type SmallSide = Int where 1 <= it <= 12

test "any list of lines flips as in a plain model" (
  width: SmallSide,
  height: SmallSide,
  seed: Int,
  picks: List<u8>,
) {
  asked = request_for(width, height, each("", "#"), seed: seed)
  lines = lines_of(asked.patch)
  expect_model_flip(asked, plan.plan(asked), picks.map(pick => lines[Int(pick) % lines.size]))
}
