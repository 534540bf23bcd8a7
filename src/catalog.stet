// Finds the regions that a pattern's stitches enclose, and groups them by shape.
import ./pattern { Patch, Pattern }
import ./shape { Shape, Square }

// Squares that are joined through gaps, with no gap that leads off the patch. They're in reading
// order. A region that lies inside another is not part of it.
pub data Region { squares: List<Square> }

pub data Entry { shape: Shape, regions: List<Region> }

// Returns the entries with the largest shape first.
pub fn catalog(pattern: Pattern) -> List<Entry> {
  var by_shape = Map<Shape, List<Region>>()

  // A pattern repeats its shapes many times, so each way up is only worked out once.
  var canonical = Map<Shape, Shape>()
  for region in take regions(pattern) {
    shape = Shape(region.squares)
    by_shape.get_or_insert(canonical.get_or_insert_by(shape, () => shape.canonical()), [])
      .push(region)
  }

  var entries = List<Entry>()
  for shape, regions in take by_shape { entries.push(Entry { shape, regions }) }
  entries.sort_by(entry => -entry.shape.squares.size)
  entries
}

fn regions(pattern: Pattern) -> List<Region> {
  // This is one block, so that a patch too large for memory fails at once.
  var seen = List.filled(pattern.patch.height * pattern.patch.width, false)
  var found = List<Region>()
  for row in 0..pattern.patch.height {
    for column in 0..pattern.patch.width {
      if not seen[row * pattern.patch.width + column]
          and flood(pattern, Square { row, column }, edit seen) is some(region) {
        found.push(region)
      }
    }
  }

  found
}

// Marks every square that's joined to this one, and returns them if they're enclosed.
fn flood(pattern: Pattern, first: Square, edit seen: [Bool]) -> Region? {
  Patch { width, height } = pattern.patch
  var squares: List<Square> = [first], visited = 0, leaks = false
  seen[first.row * width + first.column] = true
  while visited < squares.size {
    for (next, edge) in squares[visited].sides() {
      if pattern.has_stitch(edge) { continue }
      if not (0 <= next.row < height and 0 <= next.column < width) {
        leaks = true
      } else if not seen[next.row * width + next.column] {
        seen[next.row * width + next.column] = true
        squares.push(next)
      }
    }

    visited += 1
  }

  if leaks { return none }
  squares.sort()
  Region { squares }
}

// Returns the position of the entry that has the region with this first square.
pub fn find_entry(entries: [Entry], first: Square) -> Int? {
  entries.find_where(entry => entry.regions.any(region => region.squares[0] == first))
}
