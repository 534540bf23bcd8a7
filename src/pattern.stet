// A patch of cloth, and the pattern of running stitches on it.
//
// Rows and columns are the lines that are stitched, and squares are the cloth between them. The
// code counts them from 0 at the top left, and only what a person reads counts from 1.

// These limits are the owner's. The largest patch takes about 750 MB of memory.
const max_side = 100_000
const max_area = 10_000_000

pub type Side = Int where 1 <= it <= max_side

// The size of a patch, in squares.
pub data Patch { width: Side, height: Side } where width * height <= max_area

pub type Direction = row | column

pub data Line { direction: Direction, index: Int }

// One square's length of a line, `along` squares from the line's left or top end.
pub data Edge { line: Line, along: Int }

pub table Start | digit: Str {
  stitch        | "1"
  gap           | "0"
}

pub data Pattern { patch: Patch, rows: List<Start>, columns: List<Start> }
  where rows.size == patch.height + 1 and columns.size == patch.width + 1

pub Patch is Shown {
  fn text(self) -> Text { "{@width}x{@height}" }
}

pub Patch is FromText {
  misfit = "must be a width and a height in squares, such as 25x17, with at most {max_side.with_commas()} on a side and {max_area.with_commas()} in all"

  fn read(text: Str) -> Patch? {
    (across, down) = text.cut('x')
    (width, height) = (try read_side(across), try read_side(try down))
    if width * height <= max_area { Patch { width, height } } else { none }
  }
}

fn read_side(digits: Str) -> Side? { Side.of(try digits.parse_digits(10)) }

// The border is stitched too, so there's one more line than there are squares.
pub fn Patch.line_count(self, direction: Direction) -> Size {
  match direction {
    :row => @height + 1
    :column => @width + 1
  }
}

pub fn Patch.line_length(self, direction: Direction) -> Side {
  match direction {
    :row => @width
    :column => @height
  }
}

pub fn Patch.has(self, edge: Edge) -> Bool {
  0 <= edge.line.index < @line_count(edge.line.direction)
    and 0 <= edge.along < @line_length(edge.line.direction)
}

pub fn Direction.crossing(self) -> Direction {
  match self {
    :row => :column
    :column => :row
  }
}

pub fn Start.opposite(self) -> Start {
  match self {
    :stitch => :gap
    :gap => :stitch
  }
}

pub fn Edge.on_row(row: Int, along: Int) -> Edge {
  Edge { line: Line { direction: :row, index: row }, along }
}

pub fn Edge.on_column(column: Int, along: Int) -> Edge {
  Edge { line: Line { direction: :column, index: column }, along }
}

// Returns the only start that puts a stitch on this edge.
pub fn Edge.needed_start(self) -> Start {
  if @along % 2 == 0 { :stitch } else { :gap }
}

pub fn Pattern.starts(self, direction: Direction) -> [Start] {
  match direction {
    :row => @rows
    :column => @columns
  }
}

// The claims' own word for a stitch, which takes numbers of any size.
pub spec fn Pattern.is_sewn(self, direction: Direction, index: Int, along: Int) -> Bool {
  (starts, length) = if direction == :row {
    (@rows, @patch.width)
  } else {
    (@columns, @patch.height)
  }

  0 <= index < starts.size
    and 0 <= along < length
    and (starts[index] == :stitch) == (along % 2 == 0)
}

// There are no stitches off the patch.
pub fn Pattern.has_stitch(self, edge: Edge) -> Bool {
  claim result == @is_sewn(edge.line.direction, edge.line.index, edge.along)

  @patch.has(edge) and @starts(edge.line.direction)[edge.line.index] == edge.needed_start()
}

// Every line begins as its start says, and then alternates to its end.
pub proof fn lines_alternate(pattern: Pattern, edge: Edge, next: Edge) {
  require pattern.patch.has(edge)
  claim if edge.along == 0 {
    pattern.has_stitch(edge) == (pattern.starts(edge.line.direction)[edge.line.index] == :stitch)
  }

  claim if pattern.patch.has(next) and next.line == edge.line and next.along == edge.along + 1 {
    pattern.has_stitch(next) != pattern.has_stitch(edge)
  }
}
