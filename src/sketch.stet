// What a sketch is, and what it means for a pattern to show it. The claims on finding places, on
// plans and on flips all rest on `shows_all`.
import ./change { Change }
import ./pattern { Patch, Pattern }
import ./shape { Shape, Square, start_together }

// `corner` is where the top left of the shape has to lie, if the stitcher chose. If her drawing was
// swapped for another shape, `corner` and `shape` are the new one's, and `change` says how it
// differs.
pub data Sketch { name: Text?, corner: Square?, shape: Shape, change: Change? = none }

// It fits the patch, at its place if it has one.
pub fn Sketch.fits(self, patch: Patch) -> Bool {
  @shape.fits(patch, @corner else Square { row: 0, column: 0 })
}

// Every sketch is closed at its corner. That's the place that it was given, or else one where it's
// a shape of its own.
pub spec fn shows_all(pattern: Pattern, sketches: [Sketch], corners: [Square]) -> Bool {
  corners.size == sketches.size
    and every index, sketch in sketches {
      (sketch.corner is none or sketch.corner == corners[index])
        and sketch.shape.is_closed_in(pattern, corners[index])
    }
    and every index, sketch in sketches {
      every at, other in sketches {
        if sketch.corner is none and at != index {
          not start_together(sketch.shape, corners[index], other.shape, corners[at])
        }
      }
    }
}
