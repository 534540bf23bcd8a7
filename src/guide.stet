// Draws the stitching guide as an SVG image: a chart of the patch, and below it the catalog.
import markup
import ./catalog { Entry }
import ./change { Change, Mark }
import ./pattern { Direction, Edge, Line, Pattern, Start }
import ./plan { Plan }
import ./shape { Square, moved_edge }
import ./sketch { Sketch }
import ./wording
import ./wrap { wrap, wrap_note }

// Every guide begins with this.
pub const opening = "<svg"

const style: Html = embed "guide_style.svg"

// Each is dark enough for white thread to show on it. The letters tell apart entries that share
// one.
const shades: List<Text> = [
  "#c8503c", "#3f8f8a", "#b98526", "#5578c0", "#9a5c9e", "#668f45",
  "#c4668a", "#3a93b8", "#a4683e", "#7468c4", "#8a8a3a", "#6f8196",
]

// These are in pixels. The chart and the catalog's pictures are drawn in squares, and then scaled.
const square_size = 20
const margin = 24
const heading_height = 90
const label_width = 44
const min_page_width = 720
const text_height = 18
const card_width = 134
const card_height = 160
const picture_size = 100
const key_item_width = 100

pub fn draw(sketches: [Sketch], plan: Plan, entries: [Entry]) -> Text {
  patch = plan.pattern.patch
  width = max(min_page_width, 2 * (margin + label_width) + patch.width * square_size)
  chart_left = (width - patch.width * square_size) / 2
  chart_top = heading_height + label_width
  catalog_top = chart_top + patch.height * square_size + 2 * margin
  catalog_width = width - 2 * margin
  notes = note_lines(sketches, plan, entries, catalog_width)
  (listing, catalog_height) = catalog_section(sketches, entries, notes, catalog_width)
  height = catalog_top + catalog_height + margin
  page: Html = """
    <svg xmlns="http://www.w3.org/2000/svg" width="{width}" height="{height}" viewBox="0 0 {width} {height}">
    {style}<rect class="paper" width="{width}" height="{height}"/>
    <text class="heading" x="{margin}" y="40">Hitomezashi, {patch.width} × {patch.height} squares</text>
    <text x="{margin}" y="62">Stitch each row from the left and each column from the top: ● starts with a stitch, ○ with a gap.</text>
    <text x="{margin}" y="80">Red starts are forced by what you asked for, and your sketches are edged in gold.</text>
    <g transform="translate({chart_left} {chart_top}) scale({square_size})">
    {chart(sketches, plan, entries)}</g>
    <g transform="translate({margin} {catalog_top})">
    {listing}</g>
    </svg>

    """

  page.xml()
}

fn chart(sketches: [Sketch], plan: Plan, entries: [Entry]) -> Html {
  pattern = plan.pattern
  var grid = "", lines = List<Html>()
  for direction in Direction.all {
    for index, start in pattern.starts(direction) {
      line = Line { direction, index }
      grid.add(stroke(Edge { line, along: 0 }, pattern.patch.line_length(direction)))
      mark = label(line, start, plan.forced.has(line))
      lines.push("{mark}<path class='thread' d='{stitches(pattern, line)}'/>\n")
    }
  }

  var sketched = ""
  for index, sketch in sketches {
    for edge in sketch.shape.outline() {
      sketched.add(stroke(moved_edge(edge, plan.corners[index])))
    }
  }

  """
    <rect class="cloth" x="-.3" y="-.3" width="{pattern.patch.width}.6" height="{pattern.patch.height}.6" rx=".2"/>
    {List.filled_by(entries.size, index => shading(entries[index], index))}<path class="grid" d="{grid}"/>
    <path class="sketched" d="{sketched}"/>
    {lines}
    """
}

// A line's number, and a mark for how it starts.
fn label(line: Line, start: Start, is_forced: Bool) -> Html {
  number = line.index + 1
  parts: Html = match line.direction {
    :row => "<text class='row' x='-1.15' y='{line.index}' dy='.16'>{number}</text><circle class='{start.name}' cx='-.75' cy='{line.index}' r='.18'/>"
    :column => "<text class='column' x='{line.index}' y='-1.2'>{number}</text><circle class='{start.name}' cx='{line.index}' cy='-.75' r='.18'/>"
  }

  "<g class='{if is_forced { "forced" } else { "free" }}'>{parts}</g>"
}

// Shades all of an entry's regions, and letters the first square of each.
fn shading(entry: Entry, index: Size) -> Html {
  letters = wording.entry_letters(index)
  var path = "", labels: Html = ""
  for region in entry.regions {
    path.add(area(region.squares))
    first = region.squares[0]
    labels.add("<text x='{first.column}.5' y='{first.row}.64'>{letters}</text>")
  }

  "<path class='region' fill='{shade(index)}' d='{path}'/>\n<g class='letters'>{labels}</g>\n"
}

fn shade(index: Size) -> Text { shades[index % shades.size] }

// Returns the lists of flipped lines and the sketches' notes, broken into lines that fit this
// width.
fn note_lines(sketches: [Sketch], plan: Plan, entries: [Entry], width: Int) -> List<Text> {
  var lines = wording.flip_lists(plan).flat_map(list => wrap(list, width))
  for index, note in wording.sketch_lines(sketches, plan, entries) {
    lines.append(wrap_note(note, sketches[index].name, width, margin))
  }

  lines
}

// Returns the drawing and its height.
fn catalog_section(sketches: [Sketch], entries: [Entry], notes: [Text], width: Int) -> (Html, Int) {
  var parts: Html = "<text class='heading'>{wording.catalog_total(entries)}</text>\n"
  for index, note in notes {
    parts.add("<text y='{4 + (index + 1) * text_height}'>{note}</text>\n")
  }

  var top = (notes.size + 1) * text_height
  for index, sketch in sketches {
    change = sketch.change else continue
    caption = wrap_note(wording.change_caption(sketches, index, change), sketch.name, width, margin)
    (drawing, height) = change_section(caption, change)
    parts.add("<g class='change' transform='translate(0 {top})'>{drawing}</g>\n")
    top += height
  }

  per_row = width / card_width
  for index, entry in entries {
    (x, y) = (index % per_row * card_width, top + index / per_row * card_height)
    parts.add("<g transform='translate({x} {y})'>{card(entry, index)}</g>\n")
  }

  (parts, top + entries.size.ceil_div(per_row) * card_height)
}

// Draws the caption, the picture and a key, one below another. Returns them and their height.
fn change_section(caption: [Text], change: Change) -> (Html, Int) {
  var parts: Html = "", squares: Html = "", key: Html = ""
  for index, line in caption {
    parts.add("<text y='{(index + 1) * text_height}'>{line}</text>\n")
  }

  for row, marks in change.marks {
    for column, mark in marks {
      squares.add(marked_square(mark, column * square_size, row * square_size))
    }
  }

  for index, (mark, words) in [
    (Mark.kept, "kept"),
    (:added, "added"),
    (:taken_away, "taken away"),
  ] {
    x = index * key_item_width
    key.add("{marked_square(mark, x, 0)}<text x='{x + square_size + 4}' y='14'>{words}</text>")
  }

  picture_top = caption.size * text_height + text_height / 2
  key_top = picture_top + change.marks.size * square_size + text_height
  parts.add("<g transform='translate(0 {picture_top})'>{squares}</g>\n")
  parts.add("<g transform='translate(0 {key_top})'>{key}</g>")
  (parts, key_top + square_size + text_height)
}

// The marks differ in darkness, in outline and in their signs, so that none of them needs color.
fn marked_square(mark: Mark, x: Int, y: Int) -> Html {
  look: Html = match mark {
    :kept => "<rect width='18' height='18' fill='#1d2b4a'/>"
    :added =>
      "<rect width='18' height='18' fill='#f2b90f'/><path d='M4 9h10M9 4v10' stroke-width='2'/>"
    :taken_away => "<rect width='18' height='18' fill='#fff' stroke-dasharray='3 3'/><path d='M4 9h10' stroke-width='2'/>"
    :neither => "<rect width='18' height='18' fill='none' stroke-opacity='.14'/>"
  }

  "<g class='{mark.name}' transform='translate({x} {y})' stroke='#1d2b4a'>{look}</g>"
}

fn card(entry: Entry, index: Size) -> Html {
  shape = entry.shape
  scale = min(F64(square_size), F64(picture_size) / F64(max(shape.width, shape.height)))
  outline = shape.outline().map(edge => stroke(edge)).join("")
  """
    <rect class="cloth" width="122" height="114" rx="4"/>
    <g transform="translate(61 57) scale({scale.to_fixed(5)}) translate({F64(shape.width) / -2.0} {F64(shape.height) / -2.0})">
    <path fill="{shade(index)}" d="{area(shape.squares)}"/><path class="outline" d="{outline}"/></g>
    <text class="count" y="131">{wording.entry_count(entry, index)}</text>
    <text y="146">{wording.entry_size(entry)}</text>
    """
}

// Covers squares that are in reading order, with a rectangle for each run of them.
fn area(squares: [Square]) -> Text {
  var path = "", length = 0
  for index, square in squares {
    length += 1
    if squares.get(index + 1) != Square { row: square.row, column: square.column + 1 } {
      path.add("M{square.column + 1 - length} {square.row}h{length}v1h-{length}z")
      length = 0
    }
  }

  path
}

fn stitches(pattern: Pattern, line: Line) -> Text {
  var path = ""
  for along in 0..pattern.patch.line_length(line.direction) {
    edge = Edge { line, along }
    if pattern.has_stitch(edge) { path.add(stroke(edge)) }
  }

  path
}

fn stroke(edge: Edge, length: Int = 1) -> Text {
  match edge.line.direction {
    :row => "M{edge.along} {edge.line.index}h{length}"
    :column => "M{edge.line.index} {edge.along}v{length}"
  }
}
