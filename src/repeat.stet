// The starts that a stitcher gives directly, such as 0110, which repeat across the patch.
import ./pattern { Start }

pub type Repeat { starts: List<Start> } where starts.size > 0

pub Repeat is Shown {
  fn text(self) -> Text { @starts.map(start => start.digit).join("") }
}

pub Repeat is FromText {
  misfit = "must be 1 for a stitch and 0 for a gap, such as 0110"

  fn read(text: Str) -> Repeat? {
    var starts = List<Start>()
    for digit in text.bytes {
      starts.push(match digit {
        '1' => :stitch
        '0' => :gap
        else => return none
      })
    }

    if starts.is_empty() { none } else { Repeat { starts } }
  }
}

pub fn Repeat.at(self, index: Size) -> Start { @starts[index % @starts.size] }

expect Repeat.read("011")?.at(each(0, 3, 6)) == :gap
expect Repeat.read(each("", "012", "1 0")) is none
