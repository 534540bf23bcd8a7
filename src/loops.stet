// Lists the shapes that can be stitched, are one piece and have no holes. The outline of each is
// one loop of stitches.
//
// Far too many patterns fit 15x15 squares to try them all, but only about 110,000 loops do. Gábor
// Pete showed, in "Corner percolation on Z² and the square root of 17", that there's just one loop
// for each pair of ridges with the same peak. A ridge is a list of levels that begins and ends at
// 0, stays above it in between, and goes up or down by 1 at each step. Give one ridge's levels to
// the rows of squares and the other's to the columns, and the loop goes around the squares whose
// two levels add up to more than the peak:
//
//         0 1 2 1 0
//       0 . . . . .
//       1 . . # . .
//       2 . # # # .
//       1 . . # . .
//       0 . . . . .
import ./shape { Square }

pub const max_size = 15

pub type Length = Int where 1 <= it <= max_size

// Squares, as a number for each row. The first column is the highest bit, so of two bitmaps, the
// greater is the one that has the first square in reading order that they differ on.
pub data Bitmap { rows: [u16; max_size] = [0; max_size] }

// The squares inside a loop, moved up and left as far as they go.
pub data Loop { width: Length, height: Length, inside: Bitmap }

// What's asked of a loop from top to bottom, or from left to right.
pub data Extent { longest: Length, mirrors: Bool }

type Ridge { levels: List<Int>, peak: Int }

pub fn all(down: Extent, across: Extent) -> List<Loop> {
  column_ridges = ridges(across)
  var found = List<Loop>()
  for rows in ridges(down) {
    for columns in column_ridges {
      if rows.peak == columns.peak { found.push(loop_of(rows, columns)) }
    }
  }

  found
}

// A loop mirrors just when its ridge does.
fn ridges(extent: Extent) -> List<Ridge> {
  var found = List<Ridge>(), waiting: List<Ridge> = [Ridge { levels: [0, 1], peak: 1 }]
  while waiting.pop() is some(ridge) {
    last = ridge.levels[ridge.levels.size - 1]
    if last > 0 {
      for next in [last - 1, last + 1] {
        // It needs room to come back down. The 0 at each end lies outside the loop.
        if ridge.levels.size + next <= extent.longest + 1 {
          waiting.push(Ridge { levels: ridge.levels + [next], peak: max(ridge.peak, next) })
        }
      }
    } else if not extent.mirrors or ridge.levels == ridge.levels.reversed() {
      found.push(ridge)
    }
  }

  found
}

// The high squares may have holes, and islands around them. So this follows just the one loop,
// from its first square, along a row and a column by turns.
fn loop_of(rows: Ridge, columns: Ridge) -> Loop {
  first_column = (columns.levels.find(columns.peak) else panic("a ridge has its peak")) - 1
  var inside = Bitmap {}, row = 0, column = first_column
  loop {
    goes_right = is_high(rows, columns, row - 1, column) != is_high(rows, columns, row, column)
    column += if goes_right { 1 } else { -1 }

    // A square is inside if an odd number of the loop's stitches are to its left.
    goes_down = is_high(rows, columns, row, column - 1) != is_high(rows, columns, row, column)
    inside.rows[if goes_down { row } else { row - 1 }] ^= u16.max_value() >> column
    row += if goes_down { 1 } else { -1 }

    if row == 0 and column == first_column {
      return Loop { width: columns.levels.size - 2, height: rows.levels.size - 2, inside }
    }
  }
}

fn is_high(rows: Ridge, columns: Ridge, row: Int, column: Int) -> Bool {
  rows.levels[row + 1] + columns.levels[column + 1] > rows.peak
}

fn column_bit(column: Int) -> u16 { u16(0x8000) >> column }

// Returns them in reading order.
pub fn Bitmap.squares(self) -> List<Square> {
  var squares = List<Square>()
  for row, bits in @rows {
    for column in 0..max_size {
      if bits & column_bit(column) != 0 { squares.push(Square { row, column }) }
    }
  }

  squares
}

pub fn Bitmap.add(edit self, square: Square) { @rows[square.row] |= column_bit(square.column) }

// The caller leaves room, so that no square falls off the bitmap.
pub fn Bitmap.moved(self, down: Int, right: Int) -> Bitmap {
  require 0 <= down < max_size and 0 <= right < max_size
  claim every row in 0..max_size { result.rows[row] == @row_at(row, down, right) }

  var moved = Bitmap {}
  for row in down..max_size { moved.rows[row] = @rows[row - down] >> right }
  moved
}

// Counts the squares that only one of the two has.
pub fn Bitmap.distance(self, other: Bitmap) -> Int {
  claim result == @differences(other)

  var count = 0
  for row in 0..max_size { count += (@rows[row] ^ other.rows[row]).count_ones() }
  count
}

// One of the bitmap's rows, once it has been moved.
spec fn Bitmap.row_at(self, row: Int, down: Int, right: Int) -> u16 {
  if 0 <= row - down < max_size and 0 <= right < 16 { @rows[row - down] >> right } else { 0 }
}

pub spec fn Bitmap.differences(self, other: Bitmap) -> Int {
  range_list(0, max_size).sum(row => (@rows[row] ^ other.rows[row]).count_ones())
}

// The differences once this bitmap has been moved.
pub spec fn Bitmap.differences_at(self, down: Int, right: Int, other: Bitmap) -> Int {
  range_list(0, max_size).sum(row => (@row_at(row, down, right) ^ other.rows[row]).count_ones())
}

pub fn Bitmap.square_count(self) -> Int { @rows.sum(bits => bits.count_ones()) }
