// Finds the regions that a pattern's stitches enclose, and groups them by shape.
part catalog_rules, catalog_proofs

import ./pattern { Patch, Pattern }
import ./shape as shapes { Shape, Square, are_copies }

// Squares that are joined through gaps, with no gap that leads off the patch. They're in reading
// order. A region that lies inside another is not part of it.
pub data Region { squares: List<Square> }

pub data Entry { shape: Shape, regions: List<Region> }

// Returns the entries with the largest shape first.
pub fn catalog(pattern: Pattern) -> List<Entry> {
  claim every entry in result { entry.lists_regions_of(pattern) }
  claim every entry in result { entry.is_drawn_as_it_lies() }
  claim every square: Square {
    if is_in_enclosure(pattern, square) {
      any entry in result { has_square(entry.regions, square) }
    }
  }

  claim every at, entry in result {
    every other_at, other in result { at == other_at or entry.has_nothing_like(other) }
  }

  found = regions(pattern)
  spec all = found
  var entries = List<Entry>()
  by_shape = grouped(found)
  spec groups = by_shape
  for shape, regions in take by_shape { entries.push(Entry { shape, regions }) }
  prove every at, entry in entries {
    every other_at, other in entries { at == other_at or entry.shape != other.shape }
  }

  entries.sort_by(entry => -entry.shape.squares.size)
  prove every entry in entries { is_group(entry.shape, entry.regions, all) }
  prove every shape, _ in groups {
    any entry in entries { entry.shape == shape }
  }

  prove every entry in entries {
    every other in entries {
      if entry.shape != other.shape { entry.has_nothing_like(other) }
    }
  } by {
    groups_have_nothing_alike(all, entry, other)
  }

  for edit entry in entries { entry.turn_as_it_lies() }
  entries
}

// Sketches aren't turned to fit, so a drawing only serves as one if it's a way up that the patch
// has.
fn Entry.turn_as_it_lies(edit self) {
  proved require @regions.size > 0
  proved require every region in @regions { are_copies(region.squares, @shape.squares) }
  claim @regions == old @regions and @is_drawn_as_it_lies()
  claim every region in @regions { are_copies(region.squares, @shape.squares) }

  spec before = @shape
  @shape = Shape(@regions[0].squares)
  proof shapes.copies_are_mutual(@regions[0].squares, before.squares)
  proof shapes.copy_of_a_copy(before.squares, @regions[0].squares, @shape.squares)
}

fn grouped(take found: List<Region>) -> Map<Shape, List<Region>> {
  proved require are_apart(found)
  claim every shape, group in result { is_group(shape, group, old found) }
  claim every region in old found {
    any _, group in result { group.has(region) }
  }

  var by_shape = Map<Shape, List<Region>>()

  // A pattern repeats its shapes many times, so each way up is only worked out once.
  var canonical = Map<Shape, Shape>()
  for at, region in take found {
    invariant every way_up, shape in canonical {
      are_copies(way_up.squares, shape.squares) and shape.is_canonical()
    }

    invariant every shape, group in by_shape { is_group(shape, group, (old found)[..at]) }
    invariant every done in (old found)[..at] {
      any _, group in by_shape { group.has(done) }
    }

    way_up = Shape(region.squares)
    shape = canonical.get_or_insert_by(way_up, () => way_up.canonical())
    proof shapes.copy_of_a_copy(region.squares, way_up.squares, shape.squares)
    by_shape.get_or_insert(shape, []).push(region)
  }

  by_shape
}

// Which squares a flood has reached, with a mark for each square of the patch in reading order.
type Seen { patch: Patch, marks: List<Bool> }
  claim @marks.size == @patch.height * @patch.width

fn Seen.new(patch: Patch) -> Seen {
  claim result.patch == patch and every square: Square { not result.covers(square) }

  Seen { patch, marks: List.filled(patch.height * patch.width, false) }
}

fn Seen.has(self, square: Square) -> Bool {
  proved require is_on(@patch, square)
  claim result == @covers(square)

  @marks[square.row * @patch.width + square.column]
}

fn Seen.add(edit self, square: Square) {
  proved require is_on(@patch, square)
  claim @patch == old @patch
  claim every other: Square {
    @covers(other) == (other == square or (old self).covers(other))
  }

  @marks[square.row * @patch.width + square.column] = true
}

fn regions(pattern: Pattern) -> List<Region> {
  claim every region in result { is_region(pattern, region.squares) }
  claim every square: Square {
    if is_in_enclosure(pattern, square) {
      any region in result { region.squares.has(square) }
    }
  }

  claim are_apart(result)

  var seen = Seen(pattern.patch), found = List<Region>()
  for row in 0..pattern.patch.height {
    invariant is_surveyed(pattern, seen, found)

    for column in 0..pattern.patch.width {
      invariant every square: Square {
        if is_on(pattern.patch, square)
            and (square.row < row or (square.row == row and square.column < column)) {
          seen.covers(square)
        }
      }

      first = Square { row, column }
      if not seen.has(first) and flood(pattern, first, edit seen) is some(region) {
        found.push(region)
      }
    }
  }

  found
}

// Marks every square that's joined to this one, and returns them if they're enclosed.
fn flood(pattern: Pattern, first: Square, edit seen: Seen) -> Region? {
  proved require seen.is_settled(pattern) and is_on(pattern.patch, first) and not seen.covers(first)
  claim seen.is_settled(pattern) and seen.covers(first)
  claim every square: Square {
    if (old seen).covers(square) { seen.covers(square) }
  }

  claim if result is some(region) { is_region(pattern, region.squares) }
  claim every square: Square {
    is_new = seen.covers(square) and not (old seen).covers(square)
    if result is some(region) {
      region.squares.has(square) == is_new
    } else {
      not (is_new and is_in_enclosure(pattern, square))
    }
  }

  Patch { width, height } = pattern.patch
  var squares: List<Square> = [first], visited = 0, leaks = false
  seen.add(first)
  while visited < squares.size {
    invariant 0 <= visited <= squares.size and is_flooded(pattern, old seen, seen, squares, first)
    invariant every done in squares[..visited] { seen.surrounds(pattern, done) }
    invariant if leaks {
      not is_in_enclosure(pattern, first)
    } else {
      every done in squares[..visited] { is_inland(pattern, done) }
    }

    square = squares[visited]
    sides = square.sides()
    for side, (next, edge) in sides {
      invariant visited < squares.size
        and squares[visited] == square
        and is_flooded(pattern, old seen, seen, squares, first)
      invariant every done in squares[..visited] { seen.surrounds(pattern, done) }
      invariant if leaks {
        not is_in_enclosure(pattern, first)
      } else {
        every done in squares[..visited] { is_inland(pattern, done) }
      }

      invariant every (other, _) in sides[..side] {
        if has_gap_between(pattern, square, other) {
          if is_on(pattern.patch, other) { seen.covers(other) } else { leaks }
        }
      }

      prove pattern.has_stitch(edge) != has_gap_between(pattern, square, next)
      if pattern.has_stitch(edge) { continue }
      if not (0 <= next.row < height and 0 <= next.column < width) {
        leaks = true
      } else if not seen.has(next) {
        seen.add(next)
        squares.push(next)
      }
    }

    visited += 1
  }

  if leaks { return none }
  prove is_enclosed(pattern, squares)
  squares.sort()
  Region { squares }
}

// Returns the position of the entry that has the region with this first square.
pub fn find_entry(entries: [Entry], first: Square) -> Int? {
  entries.find_where(entry => entry.regions.any(region => region.squares[0] == first))
}
