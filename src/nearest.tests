import random
import ./helpers { Motif, drawing_of, sewn_shapes, shape_of }
import ./pattern { Line, Start }
import ./sketch_file

const roomy = Patch { width: 21, height: 21 }

// Returns the nearest shape's drawing, and how far down and right of the sketch it lies.
fn nearest_to(text: Str, patch: Patch = roomy) -> (Text, Int, Int) {
  Laid { shape, offset } = nearest(patch, sketch_file.parse(text)[0])
  (drawing_of(shape), offset.row, offset.column)
}

test "of the shapes that are as near to a block, the largest is taken" {
  expect nearest_to("###\n###\n###") == (Motif.flower.drawing, -1, -1)
}

test "a tie in size goes to the shape with the first square" {
  expect nearest_to("##") == ("#", 0, 0)
  expect nearest_to("##\n##") == (Motif.cross.drawing, -1, -1)
}

test "the shape fits the patch, and stays on it if the drawing has a place" {
  expect nearest_to("###\n###\n###", Patch { width: 4, height: 9 }) == (Motif.tower.drawing, -1, 0)
  expect nearest_to("at row 1, column 5\n###\n###\n###") == (Motif.bridge.drawing, 0, -1)
  expect nearest_to("at row 5, column 19\n###\n###\n###") == (Motif.tower.drawing, -1, 0)
  expect nearest_to("at row 1, column 1\n##\n##") == (Motif.cross.drawing, 0, 0)
  expect nearest_to("##\n##", Patch { width: 2, height: 2 }) == ("#", 0, 0)
}

test "a hole is filled even if it touches the outside at a corner" {
  expect with_holes_filled(shape_of(".##\n#.#\n###")).drawing() == [".##", "###", "###"]
  expect with_holes_filled(shape_of("#.#\n#.#\n###")).drawing() == ["#.#", "#.#", "###"]
}

fn swap_all(text: Str, patch: Patch = roomy) -> List<Sketch> {
  swap_unstitchable(patch, sketch_file.parse(text))
}

test "a drawing that can be stitched is never changed, even if it has a hole or is large" {
  text = "{each(Motif.all).drawing}\n\n{".#".repeat(9)}.\n{"#".repeat(19)}\n{".#".repeat(9)}."
  expect swap_all(text) == sketch_file.parse(text)
}

test "a swapped sketch keeps its name, and its place moves with the new shape's corner" {
  [block, bar] = swap_all("block at row 3, column 8\n##\n##\n\n###") else panic("two were drawn")
  expect block.name == "block" and block.corner == Square { row: 1, column: 6 }
  expect block.change?.drawing() == [".+.", "+##", ".#-"]
  expect bar.corner is none and bar.change?.drawing() == [".+.", "###", ".+."]
}

test "a hole that can't be stitched is filled, and counts as added" {
  [holed] = swap_all("...#...\n..###..\n.#####.\n##..###\n.#####.\n..###..\n...#...")
    else panic("one was drawn")
  expect holed.change?.drawing()
    == ["...#...", "..###..", ".#####.", "##++###", ".#####.", "..###..", "...#..."]
}

test "the first sketch that doesn't fit or is too large is refused, and not fitting comes first" {
  (wide, tall) = ("#".repeat(14), "#\n".repeat(14))
  expect swap_all("##\n\n{each(wide, tall)}") fails TooLarge { index: 1 }
  expect swap_all(wide, Patch { width: 13, height: 13 }) fails Refusal.off_patch(0)
  expect swap_all("at row 1, column 21\n##") fails Refusal.off_patch(0)
  expect swap_all("at row 22, column 1\n#\n\n{wide}") fails Refusal.off_patch(0)
  expect swap_all("{wide}\n\nat row 22, column 1\n#") fails TooLarge { index: 0 }
  expect swap_all(each(wide[1..], tall[2..]))[0].change is not none
}

// The model below works from the rules that README.md gives for --nearest, on drawings as text.
type Picture = List<Text>

fn has_mark(picture: Picture, row: Int, column: Int) -> Bool {
  picture.get(row) is some(line) and line.get(column) == '#'
}

// Lets the outside spread through the sides of empty squares, until nothing changes.
fn model_filled(picture: Picture) -> Picture {
  var is_outside = picture.map(line => List.filled(line.size, false))
  loop {
    before = copy is_outside
    for y, line in picture {
      for x, mark in line.bytes {
        is_outside[y][x] = mark == '.'
          and [(y - 1, x), (y + 1, x), (y, x - 1), (y, x + 1)].any(((row, column)) => {
            before.get(row)?.get(column) != false
          })
      }
    }

    if is_outside == before {
      return before.map(line => line.map(is_out => if is_out { "." } else { "#" }).join(""))
    }
  }
}

fn model_mirrors(picture: Picture) -> (Bool, Bool) {
  (picture == picture.reversed(), picture.all(line => line.bytes == line.bytes.reversed()))
}

// Returns the squares of the nearest of these shapes, counted from the drawing's top left.
fn model_nearest(shapes: [Shape], patch: Patch, drawn: Sketch) -> List<Square> {
  picture = model_filled(drawn.shape.drawing())
  (height, width) = (picture.size, picture[0].size)
  size = picture.sum(line => line.count("#"))
  (down, across) = model_mirrors(picture)
  var best = List<Square>(), fewest = Int.max_value()
  for shape in shapes {
    if shape.width > patch.width or shape.height > patch.height { continue }
    if down or across {
      mirrors = model_mirrors(shape.drawing())
      if (down and not mirrors.0) or (across and not mirrors.1) { continue }
    }

    for top in -1..=height + 1 - shape.height {
      for left in -1..=width + 1 - shape.width {
        laid = shape.squares.map(one => Square { row: top + one.row, column: left + one.column })
        if drawn.corner is some(corner) and laid.any(one => {
          not (0 <= corner.row + one.row < patch.height
            and 0 <= corner.column + one.column < patch.width)
        }) {
          continue
        }

        kept = laid.count(one => has_mark(picture, one.row, one.column))
        differences = (laid.size - kept) + (size - kept)
        if differences > fewest or (differences == fewest and laid.size < best.size) { continue }
        is_tie = differences == fewest and laid.size == best.size
        unshared = (laid + best).filter(one => laid.has(one) != best.has(one))
        if not is_tie or laid.has(unshared.sorted()[0]) { (best, fewest) = (laid, differences) }
      }
    }
  }

  best
}

fn expect_as_model(shapes: [Shape], patch: Patch, drawn: Sketch) {
  Laid { shape, offset } = nearest(patch, drawn)
  expect shape.squares.map(one => {
    Square { row: offset.row + one.row, column: offset.column + one.column }
  }) == model_nearest(shapes, patch, drawn)
}

// Puts the drawing on a patch that has up to two squares to spare each way, with a place or none.
fn expect_as_model_somewhere(shapes: [Shape], shape: Shape, edit rng: random.Rng) {
  (spare_down, spare_across) = (rng.below(3), rng.below(3))
  patch = Patch { width: shape.width + spare_across, height: shape.height + spare_down }
  place = Square { row: rng.below(spare_down + 1), column: rng.below(spare_across + 1) }
  corner: Square? = if rng.below(3) == 0 { none } else { place }
  expect_as_model(shapes, patch, Sketch { name: none, corner, shape })
}

test "every drawing of up to 4x4 gets the model's shape" {
  set_time_limit(120s)
  shapes = sewn_shapes(6, 6)
  var rng = random.new(0), seen = Set<Shape>()
  for bits in 1..1 << 16 {
    spots = List.filled_by(16, at => at).filter(at => (bits >> at) & 1 == 1)
    shape = Shape(spots.map(at => Square { row: at / 4, column: at % 4 }))
    if seen.has(shape) or not shape.is_one_piece() { continue }
    seen.add(shape)
    expect_as_model(shapes, roomy, Sketch { name: none, corner: none, shape })
    expect_as_model_somewhere(shapes, shape, edit rng)
  }
}

// Wanders about a box, so that a short walk is thin, and a long one is solid or has holes. It
// mirrors each way about a third of the time.
fn scribble(width: Int, height: Int, edit rng: random.Rng) -> Shape {
  (down, across) = (rng.below(3) == 0, rng.below(3) == 0)
  var at = Square { row: height / 2, column: width / 2 }, squares = List<Square>()
  for _ in 0..=rng.below(4 * width * height) {
    for row in [at.row, if down { height - 1 - at.row } else { at.row }] {
      for column in [at.column, if across { width - 1 - at.column } else { at.column }] {
        squares.push(Square { row, column })
      }
    }

    (next, _) = at.sides()[rng.below(4)]
    if 0 <= next.row < height and 0 <= next.column < width { at = next }
  }

  Shape(squares)
}

test "scribbles of up to 9x9 get the model's shape" {
  set_time_limit(120s)
  shapes = sewn_shapes(11, 11)
  var rng = random.new(1)
  for _ in 0..1000 {
    (width, height) = (1 + rng.below(9), 1 + rng.below(9))
    expect_as_model_somewhere(shapes, scribble(width, height, edit rng), edit rng)
  }
}

test "scribbles of up to 13x13 get the model's shape" {
  set_time_limit(120s)
  shapes = sewn_shapes(15, 15)
  var rng = random.new(2)
  for _ in 0..12 {
    shape = scribble(13, 13, edit rng)
    expect_as_model(shapes, roomy, Sketch { name: none, corner: none, shape })
    expect_as_model_somewhere(shapes, shape, edit rng)
  }
}

test "every loop can be stitched, is one piece and has no holes" {
  set_time_limit(120s)
  any_loop = Extent { longest: 15, mirrors: false }
  for found in loops.all(any_loop, any_loop) {
    shape = Shape(found.inside.squares())
    picture = shape.drawing()
    expect shape.is_one_piece() and model_filled(picture) == picture

    var starts = Map<Line, Start>()
    for edge in shape.outline() {
      expect starts.get_or_insert(edge.line, edge.needed_start()) == edge.needed_start()
    }
  }
}
