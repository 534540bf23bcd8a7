// The lines that a stitcher lists by their numbers on the guide, such as 3,8.
import ./pattern { Direction, Line, Patch }

pub type LineNumbers { numbers: List<Int> }

// The patch has no line with this number.
pub data NoSuchLine { direction: Direction, number: Int }

pub LineNumbers is Shown {
  fn text(self) -> Text { @numbers.map(number => "{number}").join(",") }
}

pub LineNumbers is FromText {
  misfit = "must be line numbers with commas between them, such as 3,8"

  fn read(text: Str) -> LineNumbers? {
    var numbers = List<Int>()
    for digits in text.split(',') { numbers.push(try digits.parse_digits(10)) }
    LineNumbers { numbers }
  }
}

pub fn LineNumbers.lines(self, patch: Patch, direction: Direction) -> List<Line> {
  claim succeeds == every number in @numbers { 1 <= number <= patch.line_count(direction) }
  claim if succeeds {
    result.size == @numbers.size and every at, line in result {
      line.direction == direction and line.index + 1 == @numbers[at]
    }
  }

  for number in @numbers {
    if not (1 <= number <= patch.line_count(direction)) { fail NoSuchLine { direction, number } }
  }

  @numbers.map(number => Line { direction, index: number - 1 })
}

test "lines are numbered from 1, up to the far border" {
  listed = LineNumbers.read("6,1,06") else panic("that's a list")
  patch = Patch { width: 5, height: 4 }
  expect listed.lines(patch, :column).map(line => line.index) == [5, 0, 5]
  expect listed.lines(patch, :row) fails NoSuchLine { direction: :row, number: 6 }
}

expect LineNumbers.read(each("", ",", "2,", ",2", "2,,4", "2, 4", "2-4", "+2", "-2", "２")) is none
