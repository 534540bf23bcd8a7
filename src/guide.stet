// Draws the stitching guide as an SVG image.
import markup
import ./pattern { Direction, Edge, Line, Pattern, Start }

const style: Html = embed "guide_style.svg"

// These are in pixels. The chart itself is drawn in squares, and then scaled.
const square = 20
const margin = 24
const heading_height = 76
const label_width = 44
const min_page_width = 660

pub fn draw(pattern: Pattern) -> Text {
  width = max(min_page_width, 2 * (margin + label_width) + pattern.patch.width * square)
  left = (width - pattern.patch.width * square) / 2
  top = heading_height + label_width
  height = top + pattern.patch.height * square + margin
  page: Html = """
    <svg xmlns="http://www.w3.org/2000/svg" width="{width}" height="{height}" viewBox="0 0 {width} {height}">
    {style}<rect class="paper" width="{width}" height="{height}"/>
    <text class="heading" x="{margin}" y="40">Hitomezashi, {pattern.patch.width} × {pattern.patch.height} squares</text>
    <text x="{margin}" y="62">Stitch each row from the left and each column from the top: ● starts with a stitch, ○ with a gap.</text>
    <g transform="translate({left} {top}) scale({square})">
    {chart(pattern)}</g>
    </svg>

    """

  page.xml()
}

fn chart(pattern: Pattern) -> Html {
  var grid = "", lines = List<Html>()
  for direction in Direction.all {
    for index, start in pattern.starts(direction) {
      line = Line { direction, index }
      grid.add(stroke(Edge { line, along: 0 }, pattern.patch.line_length(direction)))
      lines.push("{label(line, start)}<path class='thread' d='{stitches(pattern, line)}'/>\n")
    }
  }

  """
    <rect class="cloth" x="-.3" y="-.3" width="{pattern.patch.width}.6" height="{pattern.patch.height}.6" rx=".2"/>
    <path class="grid" d="{grid}"/>
    {lines}
    """
}

// A line's number, and a mark for how it starts.
fn label(line: Line, start: Start) -> Html {
  number = line.index + 1
  match line.direction {
    :row => "<text class='row' x='-1.15' y='{line.index}' dy='.16'>{number}</text><circle class='{start.name}' cx='-.75' cy='{line.index}' r='.18'/>"
    :column => "<text class='column' x='{line.index}' y='-1.2'>{number}</text><circle class='{start.name}' cx='{line.index}' cy='-.75' r='.18'/>"
  }
}

fn stitches(pattern: Pattern, line: Line) -> Text {
  var path = ""
  for along in 0..pattern.patch.line_length(line.direction) {
    edge = Edge { line, along }
    if pattern.has_stitch(edge) { path.add(stroke(edge)) }
  }

  path
}

fn stroke(edge: Edge, length: Int = 1) -> Text {
  match edge.line.direction {
    :row => "M{edge.along} {edge.line.index}h{length}"
    :column => "M{edge.line.index} {edge.along}v{length}"
  }
}
