// The starts that a stitcher gives directly, such as 01.0, which repeat across the patch.
import ./forced { Demand }
import ./pattern { Direction, Line, Patch, Start }

// A line whose start is none is left free.
pub type Repeat { starts: List<Start?> } where starts.size > 0

pub Repeat is Shown {
  fn text(self) -> Text { @starts.map(start => start?.digit else ".").join("") }
}

pub Repeat is FromText {
  misfit = "must be 1 for a stitch, 0 for a gap and . for either, such as 01.0"

  fn read(text: Str) -> Repeat? {
    var starts = List<Start?>()
    for digit in text.bytes {
      starts.push(match digit {
        '1' => Start.stitch
        '0' => Start.gap
        '.' => none
        else => return none
      })
    }

    if starts.is_empty() { none } else { Repeat { starts } }
  }
}

pub fn Repeat.demands(self, patch: Patch, direction: Direction) -> List<Demand> {
  claim every demand in result {
    demand.is_given_on(patch)
      and demand.line.direction == direction
      and @starts[demand.line.index % @starts.size] == demand.start
  }

  claim every index in 0..patch.line_count(direction) {
    @starts[index % @starts.size] is none or any demand in result { demand.line.index == index }
  }

  var demands = List<Demand>()
  for index in 0..patch.line_count(direction) {
    if @starts[index % @starts.size] is some(start) {
      demands.push(Demand { line: Line { direction, index }, start, source: :given })
    }
  }

  demands
}

test "starts repeat to the last line, and a dot demands nothing" {
  repeat = Repeat.read("0.1") else panic("that's a repeat")
  demands = repeat.demands(Patch { width: 1, height: 3 }, :row)
  expect demands.map(demand => (demand.line.index, demand.start))
    == [(0, :gap), (2, :stitch), (3, :gap)]
}

expect Repeat.read(each("", "012", "1 0")) is none
