// Turns what a stitcher asks for into a pattern, or says why there's none.
part plan_blame, plan_rules, plan_proofs

import random
import ./fill
import ./forced { Demand, Disagreement, Forced, deduce }
import ./pattern { Direction, Edge, Line, Patch, Pattern, Start }
import ./placing
import ./shape { Shape, Square, moved_edge }
import ./sketch { Sketch, shows_all }

pub data Request {
  patch: Patch,
  sketches: List<Sketch>,
  given: List<Demand> = [],  // starts that the stitcher chose herself
  seed: Int? = none,         // fills the free lines at random, instead of by echo
  tries: Int,
} where every demand in given { demand.is_given_on(patch) }

pub data Plan {
  pattern: Pattern,
  forced: Forced,
  corners: List<Square>,     // the top left of each sketch
  gave_up_on_mirror: Bool,   // Other places might mirror better, but the tries ran out.
  flipped: List<Line> = [],  // the lines that were started the other way afterward
}

// An `index` is a sketch's position in the request.
pub type Refusal =
  | unstitchable(index: Int, line: Line)  // It disagrees with itself, on this line of its drawing.
  | off_patch(index: Int)
  | conflict(Disagreement)
  | conflict_anywhere(Disagreement)  // No places would do, and this is what stops one attempt.
  | no_room(index: Int)  // Every place for it is taken by another sketch of the same shape.
  | gave_up

pub fn plan(request: Request) -> Plan {
  claim if succeeds { honors(request, result.pattern, result.corners) }
  claim if succeeds {
    forces_what_was_asked(request, result.corners, result.forced)
  }

  claim if succeeds { free_lines_mirror(result.pattern, result.forced) }
  claim if fails Refusal(refusal) { is_true_of(request, refusal) }
  claim if fails Refusal(refusal) and refusal is not :gave_up { is_impossible(request) }
  claim if fails Refusal.gave_up {
    any sketch in request.sketches { sketch.corner is none }
  }

  for index, sketch in request.sketches { check_alone(request.patch, sketch, index) }
  fixed = fixed_demands(request)
  settled = deduce(fixed) catch e { fail Refusal.conflict(e) }
  placement = placing.place(request.patch, settled, request.sketches, request.tries)
  match placement.outcome {
    :placed(corners) => stitched(request, corners, placement.gave_up_on_mirror)
    :impossible => {
      proof nothing_else_was_ruled_out(request, fixed, settled)
      fail explain(request, fixed)
    }
    :gave_up => fail Refusal.gave_up
  }
}

// The search is only proved not to miss places, so this checks the ones that it found.
fn stitched(request: Request, corners: [Square], gave_up_on_mirror: Bool) -> Plan {
  require corners.size == request.sketches.size
  require every index, sketch in request.sketches {
    (sketch.corner is none or sketch.corner == corners[index])
      and sketch.shape.fits(request.patch, corners[index])
  }

  require has_own_shapes(request.sketches, corners)
  claim honors(request, result.pattern, result.corners)
  claim forces_what_was_asked(request, result.corners, result.forced)
  claim free_lines_mirror(result.pattern, result.forced)

  all = all_demands(request, corners)
  forced = deduce(all) catch _ { panic("the search only returns places that agree") }
  pattern = completed_pattern(request.patch, forced, request.seed)
  prove every demand in all { agrees(pattern, demand) }
  prove every index, sketch in request.sketches {
    sketch.shape.is_closed_in(pattern, corners[index])
  } by {
    met_demands_close(pattern, all, sketch.shape, corners[index])
  }

  mirrors = fill.is_mirrored(pattern.rows) and fill.is_mirrored(pattern.columns)
  Plan { pattern, forced, corners, gave_up_on_mirror: gave_up_on_mirror and not mirrors }
}

fn has_own_shapes(sketches: [Sketch], corners: [Square]) -> Bool {
  require corners.size == sketches.size

  firsts =
    List.filled_by(sketches.size, index => sketches[index].shape.first_square(corners[index]))
  every index, sketch in sketches {
    sketch.corner is not none or every at, first in firsts { at == index or first != firsts[index] }
  }
}

// Returns what's demanded wherever the sketches with no place may go.
fn fixed_demands(request: Request) -> List<Demand> {
  proved require all_fit(request)
  claim every demand in result { was_made(request, demand) and is_fixed(request, demand) }

  var fixed = copy request.given
  for index, sketch in request.sketches {
    if sketch.corner is some(corner) { fixed.append(demands(sketch.shape, index, corner)) }
  }

  fixed
}

fn all_demands(request: Request, corners: [Square]) -> List<Demand> {
  require corners.size == request.sketches.size
  claim every demand in request.given { result.has(demand) }
  claim every demand in result { is_asked_of(request, corners, demand.line) }
  claim every index, sketch in request.sketches {
    demands_all(result, sketch.shape, corners[index])
  }

  var all = copy request.given
  for index, sketch in request.sketches { all.append(demands(sketch.shape, index, corners[index])) }
  all
}

fn demands(shape: Shape, index: Int, corner: Square) -> List<Demand> {
  claim demands_all(result, shape, corner)
  claim every demand in result {
    demand.source == :sketch(index, corner) and needs(shape, corner, demand.line, demand.start)
  }

  shape.outline().map(edge => demand_for(edge, index, corner))
}

fn demand_for(edge: Edge, index: Int, corner: Square) -> Demand {
  stitch = moved_edge(edge, corner)
  Demand { line: stitch.line, start: stitch.needed_start(), source: :sketch(index, corner) }
}

// Returns a line of its drawing that the shape disagrees with itself on, if there is one.
fn disputed_line(shape: Shape) -> Line? {
  claim if result is some(line) {
    disagrees_with_itself(shape, line)
  } else {
    agrees_with_itself(shape)
  }

  _ = deduce(demands(shape, 0, Square { row: 0, column: 0 })) catch e { return e.first.line }
  none
}

pub fn can_be_stitched(shape: Shape) -> Bool {
  claim result == agrees_with_itself(shape)

  disputed_line(shape) is none
}

fn check_alone(patch: Patch, sketch: Sketch, index: Int) {
  claim if succeeds { fits_alone(patch, sketch) }
  claim if fails Refusal(refusal) {
    match refusal {
      :unstitchable(named, line) => named == index and disagrees_with_itself(sketch.shape, line)
      :off_patch(named) => named == index and not fits_alone(patch, sketch)
      else => false
    }
  }

  if disputed_line(sketch.shape) is some(line) { fail Refusal.unstitchable(index, line) }
  if not sketch.fits(patch) { fail Refusal.off_patch(index) }
}

fn completed_pattern(patch: Patch, forced: Forced, seed: Int?) -> Pattern {
  claim result.patch == patch
  claim free_lines_mirror(result, forced)
  claim every line, demand in forced.by_line {
    if line == demand.line { agrees(result, demand) }
  }

  Pattern {
    patch,
    rows: completed_starts(patch, forced, :row, seed),
    columns: completed_starts(patch, forced, :column, seed),
  }
}

fn completed_starts(patch: Patch, forced: Forced, direction: Direction, seed: Int?) -> List<Start> {
  starts = forced.starts(direction, patch.line_count(direction))
  echoed = if seed is none { fill.echo(starts) } else { none }
  var rng = random.stream(seed else 0, Int(direction))
  fill.complete(starts, echoed else fill.shuffle(starts.size, edit rng))
}
