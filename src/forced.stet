// Deduces which starts are forced, from what's demanded of each line.
import ./pattern { Direction, Edge, Line, Patch, Pattern, Start }
import ./shape { Square }

// Who wants a line to start a certain way. `index` is a sketch's position in its file, and `corner`
// is where the top left of that sketch lies.
pub type Source = given | sketch(index: Int, corner: Square)

pub data Demand { line: Line, start: Start, source: Source }

// The stitcher made this demand herself, of one of the patch's lines.
pub fn Demand.is_given_on(self, patch: Patch) -> Bool {
  @source is :given and 0 <= @line.index < patch.line_count(@line.direction)
}

pub data Disagreement { first: Demand, second: Demand }

// Has the first demand that was made of each forced line.
pub data Forced { by_line: Map<Line, Demand> }

pub fn deduce(demands: [Demand]) -> Forced {
  // Every demand is met, and no line is forced without one.
  claim if succeeds {
    every demand in demands {
      result.by_line.get(demand.line) is some(kept) and kept.start == demand.start
    }
  }

  claim if succeeds {
    every line, kept in result.by_line { kept.line == line and demands.has(kept) }
  }

  // A refusal names two demands that were really made, and that no pattern could both meet.
  claim if fails Disagreement { first, second } {
    demands.has(first)
      and demands.has(second)
      and first.line == second.line
      and first.start != second.start
  }

  var by_line = Map<Line, Demand>()
  for demand in demands {
    if by_line.get(demand.line) is some(first) {
      if first.start != demand.start { fail Disagreement { first, second: demand } }
    } else {
      by_line[demand.line] = demand
    }
  }

  Forced { by_line }
}

pub fn Forced.has(self, line: Line) -> Bool { @by_line.has(line) }

pub spec fn Forced.is_kept_by(self, pattern: Pattern) -> Bool {
  every line, demand in @by_line {
    pattern.starts(line.direction).get(line.index) == demand.start
  }
}

pub fn Forced.rules_out(self, stitch: Edge) -> Bool {
  @by_line.get(stitch.line) is some(demand) and demand.start != stitch.needed_start()
}

// Returns the start of each of a patch's rows or columns, or none where it's free.
pub fn Forced.starts(self, direction: Direction, count: Size) -> List<Start?> {
  List.filled_by(count, index => @by_line.get(Line { direction, index })?.start)
}
