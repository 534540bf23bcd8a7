// What several modules' tests share.
import random
import ./fill
import ./pattern { Direction, Patch, Pattern, Start }
import ./plan { Request }
import ./repeat { Repeat }
import ./shape { Shape, Square }
import ./sketch_file

// `sketches` is as in a file, and `rows` and `columns` are as on the command line.
pub fn request_for(
  width: Int,
  height: Int,
  sketches: Str = "",
  rows: Str = ".",
  columns: Str = ".",
  seed: Int? = none,
  tries: Int = 1000,
) -> Request {
  patch = Patch { width, height }
  given = [(Direction.row, rows), (Direction.column, columns)].flat_map(((direction, digits)) => {
    (Repeat.read(digits) else panic("that's a repeat")).demands(patch, direction)
  })

  Request { patch, sketches: sketch_file.parse(sketches), given, seed, tries }
}

// Reads 1 as a stitch, 0 as a gap and a dot as a free line.
pub fn starts_of(digits: Str) -> List<Start?> {
  digits.bytes.map(digit => match digit {
    '1' => Start.stitch
    '0' => Start.gap
    else => none
  })
}

pub fn digits_of(starts: [Start]) -> Text { starts.map(start => start.digit).join("") }

pub fn pattern_of(rows: Str, columns: Str) -> Pattern {
  Pattern {
    patch: Patch { width: columns.size - 1, height: rows.size - 1 },
    rows: starts_of(rows).map(start => start else panic("a row has no start")),
    columns: starts_of(columns).map(start => start else panic("a column has no start")),
  }
}

pub fn random_pattern(patch: Patch, seed: Int) -> Pattern {
  var rng = random.new(seed)
  rows = fill.shuffle(patch.height + 1, edit rng)
  Pattern { patch, rows, columns: fill.shuffle(patch.width + 1, edit rng) }
}

// Returns the squares that have a #. It doesn't go by the reader of sketches.
pub fn drawn_squares(lines: [Str]) -> List<Square> {
  var squares = List<Square>()
  for row, line in lines {
    for column, mark in line.bytes {
      if mark == '#' { squares.push(Square { row, column }) }
    }
  }

  squares
}

pub fn shape_of(drawing: Str) -> Shape { Shape(drawn_squares(drawing.lines())) }

// Draws a shape as a Motif is written, with its rows on lines of their own.
pub fn drawing_of(shape: Shape) -> Text { shape.drawing().join("\n") }

pub const long_name = "the big persimmon flower that goes over the worn part of the left knee, just under the old darn, in white"

// Shapes that can be stitched. The last three are the smallest that differ from their mirror
// images: left to right, top to bottom, and both ways.
pub table Motif | drawing: Str {
  dot           | "#"
  cross         | ".#.\n###\n.#."
  tower         | ".#.\n###\n.#.\n###\n.#."
  bridge        | ".#.#.\n#####\n.#.#."
  flower        | "..#..\n.###.\n#####\n.###.\n..#.."
  lattice       | ".#.#.\n#####\n.#.#.\n#####\n.#.#."
  fish          | "..#....\n.###.#.\n#######\n.###.#.\n..#...."
  bell          | "..#..\n.###.\n..#..\n.###.\n##.##\n.###.\n..#.."
  kite          | "..#....\n.###.#.\n#######\n.###.#.\n..#....\n.###...\n..#...."
}

// Returns a file that has a sketch of each motif.
pub fn file_of(motifs: [Motif]) -> Text { motifs.map(motif => motif.drawing).join("\n\n") }

// Returns every shape of up to this size whose outline is one loop of stitches. It tries every way
// to sew from the shape's first square, and knows nothing of how loops.stet finds them.
pub fn sewn_shapes(width: Int, height: Int) -> List<Shape> {
  var shapes = List<Shape>()
  for first_column in 0..width {
    var needle = Needle {
      first_column,
      rows: List.filled(height + 1, none),
      columns: List.filled(width + 1, none),
    }

    needle.rows[0] = first_column % 2
    needle.sew_column(0, first_column + 1, edit shapes)
  }

  shapes
}

// Once a line has a stitch, all of its stitches are at even places, or all are at odd ones.
type Needle {
  first_column: Int,
  rows: List<Int?>,
  columns: List<Int?>,
  left_sides: List<Square> = [],  // the square to the right of each stitch along a column
}

fn Needle.sew_column(edit self, row: Int, column: Int, edit shapes: List<Shape>) {
  if row == 0 and column < @first_column { return }
  before = @columns[column]
  for (along, next) in [(row - 1, row - 1), (row, row + 1)] {
    if 0 <= next < @rows.size and (before is none or before == along % 2) {
      @columns[column] = along % 2
      @left_sides.push(Square { row: along, column })
      @sew_row(next, column, edit shapes)
      _ = @left_sides.pop()
    }
  }

  @columns[column] = before
}

fn Needle.sew_row(edit self, row: Int, column: Int, edit shapes: List<Shape>) {
  if row == 0 and column == @first_column {
    // The same shape further right isn't another.
    if @columns[0] is not none { shapes.push(shape_between(@left_sides.sorted())) }
    return
  }

  before = @rows[row]
  for (along, next) in [(column - 1, column - 1), (column, column + 1)] {
    if 0 <= next < @columns.size and (before is none or before == along % 2) {
      @rows[row] = along % 2
      @sew_column(row, next, edit shapes)
    }
  }

  @rows[row] = before
}

// In reading order, the stitches go into the shape and out of it by turns.
fn shape_between(left_sides: [Square]) -> Shape {
  Shape(left_sides.chunks(2).list().flat_map(pair => {
    (first, end) = (pair[0], pair[1])
    List.filled_by(end.column - first.column, step => Square {
      ..first,
      column: first.column + step,
    })
  }))
}
