// Swaps a drawing that can't be stitched for the nearest shape that can, which it finds by laying
// every loop over the drawing.
//
// The work is done in a frame, which is the drawing with one more square on each side.
part nearest_rules

import ./change { Change }
import ./loops { Bitmap, Extent, Loop }
import ./pattern { Patch }
import ./plan { Refusal, agrees_with_itself, can_be_stitched, fits_alone }
import ./shape { Shape, Square }
import ./sketch { Sketch }

pub const max_drawing_size = loops.max_size - 2

// The sketch at this position can't be stitched, and is too large to be swapped.
pub data TooLarge { index: Int }

// `offset` is how far the shape's top left lies below the drawing's, and to the right of it.
data Laid { shape: Shape, offset: Square }

// The frame's rows or columns that a shape may lie on, from `first` up to but not including `end`.
type Span { first: Int, end: Int, extent: Extent }

pub fn is_within_limit(drawing: Shape) -> Bool {
  drawing.width <= max_drawing_size and drawing.height <= max_drawing_size
}

// Like `plan`, this refuses the first sketch that's wrong by itself, so it checks that all fit.
pub fn swap_unstitchable(patch: Patch, sketches: [Sketch]) -> List<Sketch> {
  claim if succeeds {
    result.size == sketches.size and every index, sketch in sketches {
      if agrees_with_itself(sketch.shape) {
        result[index] == sketch
      } else {
        stands_in_for(patch, result[index], sketch)
      }
    }
  }

  claim fails == any sketch in sketches { not fits_alone(patch, sketch) or is_too_large(sketch) }
  claim if fails TooLarge { index } {
    sketches.get(index) is some(sketch) and fits_alone(patch, sketch) and is_too_large(sketch)
  }

  claim if fails Refusal(refusal) {
    refusal is :off_patch(index)
      and sketches.get(index) is some(sketch)
      and not fits_alone(patch, sketch)
  }

  var stitchable = List<Sketch>()
  for index, sketch in sketches {
    if not sketch.fits(patch) { fail Refusal.off_patch(index) }
    if can_be_stitched(sketch.shape) {
      stitchable.push(sketch)
    } else if is_within_limit(sketch.shape) {
      stitchable.push(swapped(patch, sketch))
    } else {
      fail TooLarge { index }
    }
  }

  stitchable
}

// The list of loops isn't proved, so this checks the one that was chosen.
fn swapped(patch: Patch, sketch: Sketch) -> Sketch {
  claim stands_in_for(patch, result, sketch)

  Laid { shape, offset } = nearest(patch, sketch)
  corner = sketch.corner.map(place => {
    Square { row: place.row + offset.row, column: place.column + offset.column }
  })

  changed = Sketch { name: sketch.name, corner, shape, change: Change(sketch.shape, shape, offset) }
  if not (can_be_stitched(shape) and changed.fits(patch)) {
    panic("a loop can be stitched, and is only laid on the patch")
  }

  changed
}

// The drawing has to fit the patch and its place, so a single square will always do.
fn nearest(patch: Patch, sketch: Sketch) -> Laid {
  require is_within_limit(sketch.shape)

  drawing = with_holes_filled(sketch.shape)
  down = Span(drawing.height, patch.height, sketch.corner?.row, mirrors_down(drawing))
  across = Span(drawing.width, patch.width, sketch.corner?.column, mirrors_across(drawing))
  var target = Bitmap {}
  for square in drawing.squares {
    target.add(Square { row: square.row + 1, column: square.column + 1 })
  }

  squares = best_laid(loops.all(down.extent, across.extent), down, across, target).squares()
  shape = Shape(squares)
  left = squares[0].column - shape.squares[0].column
  Laid { shape, offset: Square { row: squares[0].row - 1, column: left - 1 } }
}

// Lays each loop at every place within the spans, and returns the nearest to the target.
fn best_laid(candidates: [Loop], down: Span, across: Span, target: Bitmap) -> Bitmap {
  claim every found in candidates {
    is_never_nearer(found, down, across, target, result.differences(target))
  }

  var best = Bitmap {}, fewest = Int.max_value()
  for at, found in candidates {
    invariant best.differences(target) <= fewest
    invariant every done in candidates[..at] { is_never_nearer(done, down, across, target, fewest) }

    spec before = fewest
    for top in down.first..down.end - found.height + 1 {
      invariant best.differences(target) <= fewest <= before
      invariant every row: Int, column: Int {
        if down.first <= row < top and across.holds(column, found.width) {
          fewest <= found.inside.differences_at(row, column, target)
        }
      }

      for left in across.first..across.end - found.width + 1 {
        invariant every column in across.first..left {
          fewest <= found.inside.differences_at(top, column, target)
        }

        laid = found.inside.moved(top, left)
        distance = laid.distance(target)
        if distance < fewest or (distance == fewest and wins_tie(laid, best)) {
          (best, fewest) = (laid, distance)
        }
      }
    }
  }

  best
}

// The one with more squares wins, or else the one that has the first square that they differ on.
fn wins_tie(one: Bitmap, other: Bitmap) -> Bool {
  (one.square_count(), one.rows[..]) > (other.square_count(), other.rows[..])
}

// `drawn` and `side` are the drawing's length and the patch's, and `place` is where it was put.
fn Span.new(drawn: Int, side: Int, place: Int?, mirrors: Bool) -> Span {
  first = if place == 0 { 1 } else { 0 }
  end = if place == side - drawn { drawn + 1 } else { drawn + 2 }
  Span { first, end, extent: Extent { longest: min(end - first, side), mirrors } }
}

// Returns the drawing with all the squares that can't be reached from its frame's edge.
fn with_holes_filled(drawing: Shape) -> Shape {
  var enclosed = Set<Square>()
  for row in -1..=drawing.height {
    for column in -1..=drawing.width { enclosed.add(Square { row, column }) }
  }

  drawn = Set.of(drawing.squares)
  var waiting: List<Square> = [Square { row: -1, column: -1 }]
  while waiting.pop() is some(square) {
    if not drawn.has(square) and enclosed.swap_remove(square) {
      for (neighbor, _) in square.sides() { waiting.push(neighbor) }
    }
  }

  Shape(enclosed.keys())
}

fn mirrors_down(shape: Shape) -> Bool {
  shape == Shape(shape.squares.map(square => Square { ..square, row: -square.row }))
}

fn mirrors_across(shape: Shape) -> Bool {
  shape == Shape(shape.squares.map(square => Square { ..square, column: -square.column }))
}
