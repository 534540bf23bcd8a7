// These read the picture back, and compare it with what it should show.
import ./catalog { catalog }
import ./flip { flip }
import ./helpers { Motif, file_of, long_name, request_for, shape_of }
import ./nearest
import ./plan { Request }
import ./shape { Shape }
import ./wrap { measured_width }

// An element of the picture, with the text that it begins with.
data Element { name: Text, attributes: Map<Text, Text>, text: Text, children: List<Element> = [] }

fn read_svg(svg: Str) -> Element {
  var open = List<Element>()
  for piece in svg.split('<').list()[1..] {
    (tag, text) = piece.cut('>')
    if not tag.starts_with("/") {
      parts = tag.split_in(ascii_set("'\"")).list()
      var attributes = Map<Text, Text>()
      for at in 1..parts.size by 2 {
        attributes[parts[at - 1].words().list().reversed()[0].trim_suffix("=")] = parts[at]
      }

      open.push(Element { name: tag.cut(' ').0, attributes, text: text else "" })
    }

    if tag.starts_with("/") or tag.ends_with("/") {
      closed = open.pop() else panic("a tag closes nothing")
      if tag.starts_with("/") { expect tag[1..] == closed.name }
      if open.is_empty() { return closed }
      open[open.size - 1].children.push(closed)
    }
  }

  panic("the picture is never closed")
}

fn Element.get(self, attribute: Str) -> Text { @attributes.get(attribute) else "" }

fn Element.number(self, attribute: Str) -> F64 {
  @get(attribute).to_float() else panic("{attribute} isn't a number")
}

fn Element.named(self, name: Str) -> List<Element> { @children.filter(child => child.name == name) }

fn Element.of_class(self, class: Str) -> List<Element> {
  @children.filter(child => child.get("class") == class)
}

// Returns all that's inside it, at any depth, in the order that it's drawn.
fn Element.descendants(self) -> List<Element> {
  @children.flat_map(child => [child] + child.descendants())
}

// The numbers in its transform.
fn Element.placement(self) -> List<F64> {
  @get("transform").split_in(ascii_set("() ")).filter_map(part => part.to_float())
}

// Splits a path into its moves, each as the first three numbers in it.
fn moves(path: Str) -> List<(Int, Int, Int, Bool)> {
  path.split('M').filter(move => not move.is_empty()).map(move => {
    numbers = move.split_in(ascii_set(" hvz")).filter_map(part => part.to_int())
    (numbers[0], numbers[1], numbers[2], move.has('h'))
  })
}

// Returns the squares that a path fills.
fn painted_squares(path: Str) -> List<Square> {
  for move in path.split('M').list()[1..] {
    length = moves(move)[0].2
    expect move.ends_with("h{length}v1h-{length}z")
  }

  moves(path).flat_map(((x, y, length, _)) => {
    List.filled_by(length, step => Square { row: y, column: x + step })
  })
}

// A guide that has been read back, with what it was drawn from.
data Sample { sketches: List<Sketch>, made: Plan, entries: List<Entry>, page: Element }

// Takes the steps that the command does with --nearest.
fn Sample.of(asked: Request, flips: [Line] = []) -> Sample {
  sketches = nearest.swap_unstitchable(asked.patch, asked.sketches)
  made = flip(sketches, plan.plan(Request { ..asked, sketches }), flips)
  entries = catalog(made.pattern)
  Sample { sketches, made, entries, page: read_svg(draw(sketches, made, entries)) }
}

fn sample(width: Int, height: Int, seed: Int, sketches: Str = "", flips: [Line] = []) -> Sample {
  Sample.of(request_for(width, height, sketches, seed: seed), flips)
}

fn Sample.chart(self) -> Element { @page.named("g")[0] }
fn Sample.listing(self) -> Element { @page.named("g")[1] }
fn Sample.cards(self) -> List<Element> { @listing().named("g").filter(g => g.get("class") == "") }

type SmallSide = Int where 1 <= it <= 24

test "the chart has every start, stitch and region, and no others" (
  width: SmallSide,
  height: SmallSide,
  seed: Int,
) {
  drawn = Sample.of(request_for(width, height, seed: seed, tries: 0))
  (pattern, parts) = (drawn.made.pattern, drawn.page.descendants())

  marks = parts.filter(part => part.name == "circle")
  expect marks.map(mark => Start.from_name(mark.get("class")))
    == (pattern.rows + pattern.columns).map(start => some(start))

  var expected = List<(Int, Int, Int, Bool)>()
  for y, start in pattern.rows {
    for x in (if start == :stitch { 0 } else { 1 })..width by 2 { expected.push((x, y, 1, true)) }
  }

  for x, start in pattern.columns {
    for y in (if start == :stitch { 0 } else { 1 })..height by 2 { expected.push((x, y, 1, false)) }
  }

  threads = parts.filter(part => part.get("class") == "thread")
  expect threads.flat_map(path => moves(path.get("d"))) == expected

  shadings = parts.filter(part => part.name == "path" and part.get("class") == "region")
  expect shadings.size == drawn.entries.size
  for index, entry in drawn.entries {
    shaded = painted_squares(shadings[index].get("d"))
    expect shaded == entry.regions.flat_map(region => region.squares)
    expect parts.any(part => part.text == "{wording.entry_letters(index)} × {entry.regions.size}")
  }
}

test "a sketch is marked and listed, with its name escaped" {
  drawn = Sample.of(request_for(3, 3, "<b> & co at row 2, column 3\n{Motif.dot.drawing}", tries: 0))
  expect drawn.chart().of_class("sketched")[0].get("d") == "M2 1h1M2 2h1M2 1v1M3 1v1"
  expect drawn.listing()
    .named("text")[1].text
    .starts_with("sketch 1 (&lt;b&gt; &amp; co) is shape ")
  classes = drawn.page.descendants().filter(part => part.name == "g").map(g => g.get("class"))
  expect classes.filter(name => name != "" and name != "letters").join(" ")
    == "free forced forced free free free forced forced"
}

test "each line has its number and its start mark beside it, in red if it's forced" (
  width: SmallSide,
  height: SmallSide,
  seed: Int,
) {
  given = [Line { direction: :row, index: 1 }, Line { direction: :column, index: 0 }]
  (rows, columns) = (".0".pad_end(height + 1, '.'), "0".pad_end(width + 1, '.'))
  drawn = Sample.of(request_for(width, height, "", rows, columns, seed))
  var labeled = List<Line>()
  for label in drawn.chart().of_class("free") + drawn.chart().of_class("forced") {
    [number, mark] = label.children else panic("a label is a number and a mark")

    // Only where the mark lies tells a stitcher which line it's for.
    (x, y) = (mark.number("cx"), mark.number("cy"))
    expect (-1.0 < x < 0.0) != (-1.0 < y < 0.0)
    (direction, across, out) = if x < 0.0 { (Direction.row, "y", "x") } else { (:column, "x", "y") }
    index = mark.get("c{across}").to_int() else panic("a mark lies between two lines")
    line = Line { direction, index }
    labeled.push(line)

    expect mark.get("class") == drawn.made.pattern.starts(direction)[index].name
    expect number.text == "{index + 1}" and number.get("class") == direction.name
    expect number.get(across) == "{index}" and -2.0 < number.number(out) < -1.0
    expect (label.get("class") == "forced") == given.has(line)
  }

  expect labeled.size == width + height + 2 and Set.of(labeled).size == labeled.size
}

test "a stitch's mark is solid and a gap's is hollow, as the key says" {
  page = sample(1, 1, 0).page
  expect page.named("text").any(key => key.text.contains("● starts with a stitch, ○ with a gap"))
  rules = page.named("style")[0].text.lines()
  expect rules.has(".stitch \{ fill: currentColor }") and rules.has(".gap \{ fill: none }")
}

test "thread shows against the cloth, and forced starts are red" {
  rules = sample(1, 1, 0).page.named("style")[0].text.lines()
  expect rules.any(rule => rule.starts_with(".thread, .outline \{ fill: none; stroke: #fffdf6;"))
  expect rules.has(".cloth \{ fill: #1d2b4a }")
  expect rules.has(".forced \{ color: #c0321c }") and rules.has(".free \{ color: #1d2b4a }")
}

test "the headings, the cloth and the grid are those of the patch" {
  drawn = sample(19, 14, 2)
  total = drawn.entries.flat_map(entry => entry.regions).size
  expect drawn.page.of_class("heading")[0].text == "Hitomezashi, 19 × 14 squares"
  expect drawn.listing().of_class("heading")[0].text
    == "{total} closed shapes of {drawn.entries.size} kinds"

  cloth = drawn.chart().children[0]
  expect ["class", "x", "y", "width", "height"].map(name => cloth.get(name))
    == ["cloth", "-.3", "-.3", "19.6", "14.6"]
  expect moves(drawn.chart().of_class("grid")[0].get("d"))
    == List.filled_by(15, y => (0, y, 19, true)) + List.filled_by(20, x => (x, 0, 14, false))
}

// Returns the edges, as moves, that have one of these squares on just one side.
fn border(squares: [Square]) -> List<(Int, Int, Int, Bool)> {
  sides = squares.flat_map(square => {
    (x, y) = (square.column, square.row)
    [(x, y, 1, true), (x, y + 1, 1, true), (x, y, 1, false), (x + 1, y, 1, false)]
  })

  sides.filter(side => sides.count(other => other == side) == 1).sorted()
}

// Goes from each card to the chart by its letter, as a stitcher does.
fn Sample.expect_cards_match_chart(self) {
  cards = @cards()
  shadings = @chart().of_class("region")
  letterings = @chart().of_class("letters")
  expect cards.size == @entries.size
    and shadings.size == cards.size
    and letterings.size == cards.size
  var names = Set<Text>(), fills = List<Text>()
  for index, card in cards {
    [count, size] = card.named("text") else panic("a card has a count and a size")
    [area, outline] = card.named("g")[0].children else panic("a picture is filled and outlined")
    name = count.text.cut(' ').0
    names.add(name)
    fills.push(area.get("fill"))

    squares = painted_squares(area.get("d"))
    shape = Shape(squares)
    regions = @entries[index].regions
    expect squares == shape.squares and moves(outline.get("d")).sorted() == border(squares)
    expect shape == Shape(regions[0].squares)
    expect regions.all(region => Shape(region.squares).canonical() == shape.canonical())
    expect count.text == "{name} × {regions.size.with_commas()}"
    expect size.text.starts_with(
      "{shape.width}x{shape.height}, {squares.size.with_commas()} square"
    )

    expect shadings[index].get("fill") == area.get("fill")
    expect painted_squares(shadings[index].get("d")) == regions.flat_map(region => region.squares)
    letters = letterings[index].children
    expect letters.size == regions.size
    for at, letter in letters {
      (row, column) = (letter.get("y").cut('.').0.to_int(), letter.get("x").cut('.').0.to_int())
      expect letter.text == name
      expect regions[at].squares.any(square => row == square.row and column == square.column)
    }
  }

  // The shades only repeat once all twelve are used, and the letters never do.
  expect names.size == cards.size and Set.of(fills.first_items(12)).size == min(cards.size, 12)
}

// Nothing is cut off by the page, or hidden under something else.
fn Sample.expect_room(self) {
  patch = @made.pattern.patch
  (page_width, page_height) = (@page.number("width"), @page.number("height"))
  expect @page.get("viewBox") == "0 0 {page_width} {page_height}"
  [left, top, scale] = @chart().placement() else panic("the chart is moved and scaled")
  [listing_left, listing_top] = @listing().placement() else panic("the catalog is moved")
  expect left >= 2.0 * scale and left + F64(patch.width) * scale < page_width
  expect @page.named("text").all(text => text.number("y") < top - 2.0 * scale)
  expect top + F64(patch.height) * scale < listing_top < page_height

  var placed = List<(F64, F64)>()
  for index, card in @cards() {
    [x, y] = card.placement() else panic("a card is moved")
    cloth = card.of_class("cloth")[0]
    (width, height) = (cloth.number("width"), card.named("text")[1].number("y"))
    expect listing_left + x + width < page_width and listing_top + y + height < page_height
    expect placed.all(other => (other.0 - x).abs() > width or (other.1 - y).abs() > height)
    placed.push((x, y))

    [middle_x, middle_y, zoom, shift_x, shift_y] =
      card.named("g")[0].placement() else panic("a picture is centered and scaled")
    shape = @entries[index].shape
    expect (shift_x * -2.0, shift_y * -2.0) == (F64(shape.width), F64(shape.height))
    expect (middle_x * 2.0, middle_y * 2.0) == (width, cloth.number("height"))
    expect 0.0 < zoom * -shift_x < middle_x and zoom * -shift_y < middle_y
  }
}

test "each card pictures the regions that have its letter and its shade" (
  width: SmallSide,
  height: SmallSide,
  seed: Int,
) {
  drawn = sample(width, height, seed)
  drawn.expect_cards_match_chart()
  drawn.expect_room()
}

test "cards match the chart when the shades and the single letters have run out" {
  drawn = sample(251, 201, 3)
  expect drawn.entries.size > 26
  drawn.expect_cards_match_chart()
  drawn.expect_room()
}

test "each sketch is edged where it's said to be, and has the letter that's said" (seed: Int) {
  motifs = [Motif.tower, :dot, :cross]
  drawn = sample(21, 15, seed, file_of(motifs))
  letters = drawn.chart().of_class("letters").flat_map(group => group.children)
  notes = drawn.listing().named("text")[1..]
  expect notes.size == motifs.size
  var edges = List<(Int, Int, Int, Bool)>()
  for index, note in notes {
    ["sketch", number, "is", "shape", name, "at", "row", row, "column", column] =
      note.text.replace(",", "").words().list() else panic("a note names a shape and a place")
    (top, left) = (row.to_int() else panic("no row"), column.to_int() else panic("no column"))
    squares = drawn.sketches[index].shape.squares.map(square => {
      Square { row: top - 1 + square.row, column: left - 1 + square.column }
    })

    edges.append(border(squares))
    expect number == "{index + 1}"
    expect letters
        .filter(letter => squares.any(square => {
          letter.get("x").starts_with("{square.column}.")
            and letter.get("y").starts_with("{square.row}.")
        }))
        .map(letter => letter.text)
      == [name]
  }

  expect moves(drawn.chart().of_class("sketched")[0].get("d")).sorted() == edges.sorted()
}

fn unescaped(text: Str) -> Text {
  text
    .replace("&lt;", "<")
    .replace("&gt;", ">")
    .replace("&quot;", "\"")
    .replace("&#39;", "'")
    .replace("&amp;", "&")
}

// Each list of flipped lines and each note is there in full, on lines of its own that are on the
// page and clear of all else.
fn Sample.expect_readable_notes(self) {
  left = @listing().placement()[0]
  var notes =
    (wording.flip_lists(@made) + wording.sketch_lines(@sketches, @made, @entries)).reversed()
  var unread: Text = "", above = 0.0
  for line in @listing().named("text")[1..] {
    shown = unescaped(line.text)
    if unread.is_empty() {
      unread = notes.pop() else panic("a line is no part of a note")
    }

    expect not shown.is_empty() and unread.starts_with(shown)
    unread = unread.trim_prefix(shown).trim_start()

    right = left + shown.char_list().sum(char => measured_width(char))
    expect line.get("x") == "" and right < @page.number("width")
    expect line.number("y") - above >= 16.0
    above = line.number("y")
  }

  expect unread.is_empty() and notes.is_empty()
  expect @cards().all(card => card.placement()[1] > above + 4.0)
  @expect_room()
}

test "a long name doesn't push its note off the page" {
  name = each("{long_name}", "左膝のすり切れた所に白い糸で刺す大きな柿の花".repeat(4))
  sample(3, 3, 0, "{name}\n{Motif.cross.drawing}").expect_readable_notes()
}

table Piece | text: Str {
  word      | "knee "
  narrow    | "i"
  wide      | "W"
  escaped   | "<&"
  accented  | "e\u{301}"
  cyrillic  | "Щ"
  japanese  | "柿の花"
  emoji     | "🌸"
  digraph   | "Ǆ"
  widest    | "‱"
}

type Repeats = Int where 1 <= it <= 90
type Pieces = List<(Piece, Repeats)> where it.size <= 6

test "all of every note can be read, whatever its name is made of" (
  first: Pieces,
  second: Pieces,
  width: SmallSide,
) {
  opening = each("", "the patch on the left knee, with ")
  names = [first, second].map(pieces => {
    opening + pieces.map(run => run.0.text.repeat(run.1)).join("")
  })

  sketches = "{names[0]}\n#\n\nshort\n#\n\n{names[1]}\n#\n\n#"
  sample(3 * width + 4, 5, 0, sketches).expect_readable_notes()
}

test "all of a note can be read, wherever in it the page ends" {
  text = each(Piece.all).text
  for count in 1..150 {
    sample(1, 1, 0, "{text.repeat(count)}\n#").expect_readable_notes()
  }
}

test "all of a note can be read, whichever ASCII character fills it" {
  for code in 33..127 {
    char = Char(u8(code))
    if char != '#' {
      sample(1, 1, 0, "x{"{char}".repeat(200)}\n#").expect_readable_notes()
    }
  }
}

test "a short name of wide symbols doesn't push its note off the page" {
  drawn = sample(3, 3, 0, "{each("‱", "🌸").repeat(30)}\n#")
  expect drawn.listing().named("text")[1..].size > 1
  drawn.expect_readable_notes()
}

test "a name of 30 characters keeps its note on one line, if it's sure to fit" {
  name = each("W", "柿", "e\u{301}").repeat(30)
  drawn = sample(3, 3, 0, "{name} at row 1, column 1\n#\n\nat row 3, column 3\n#")
  expect drawn.listing().named("text")[1..].map(line => (line.get("y"), line.text)) == [
    ("22", "sketch 1 ({name}) is shape A, at row 1, column 1"),
    ("40", "sketch 2 is shape A, at row 3, column 3"),
  ]
  expect drawn.listing().named("g")[0].get("transform") == "translate(0 54)"
}

// Tells a square's mark from how it would look in black and white, and not from its class.
fn Element.seen_symbol(self) -> Text {
  box = @named("rect")[0]
  sign = @named("path").map(path => path.get("d")).join("")
  expect @get("stroke") == "#1d2b4a" and (box.get("width"), box.get("height")) == ("18", "18")
  match (box.get("fill")[..], sign.has('h'), sign.has('v')) {
    ("#1d2b4a", false, false) => "#"
    ("#f2b90f", true, true) => "+"
    ("#fff", true, false) => "-"
    ("none", false, false) => "."
    else => panic("a square isn't like any in the key")
  }
}

// Returns each change's caption and picture, having checked that its parts are on the page, and are
// clear of each other, the notes and the cards.
fn Sample.read_changes(self) -> List<(Text, List<Text>)> {
  [left, _] = @listing().placement() else panic("the catalog is moved")
  var used = @listing().named("text")[1..].map(text => text.number("y")).max() else 0.0
  var changes = List<(Text, List<Text>)>()
  for section in @listing().of_class("change") {
    [shift, top] = section.placement() else panic("a change is moved")
    expect shift == 0.0
    var caption = List<Text>()
    for line in section.named("text") {
      shown = unescaped(line.text)
      expect top + line.number("y") - used >= 16.0 and line.get("x") == ""
      expect left + shown.char_list().sum(char => measured_width(char)) < @page.number("width")
      used = top + line.number("y")
      caption.push(shown)
    }

    [picture, key] = section.named("g") else panic("a change has a picture and a key")
    var rows = List<Text>()
    for square in picture.children {
      [x, y] = square.placement() else panic("a square is moved")
      if x == 0.0 { rows.push("") }
      expect (x, y) == (F64(rows[rows.size - 1].size * 20), F64((rows.size - 1) * 20))
      expect left + x + 20.0 < @page.number("width")
      rows[rows.size - 1].add(square.seen_symbol())
    }

    (picture_top, key_top) = (top + picture.placement()[1], top + key.placement()[1])
    expect picture_top > used + 4.0 and key_top > picture_top + F64(rows.size * 20)
    expect key.children.map(part => if part.name == "g" { part.seen_symbol() } else { part.text })
      == ["#", "kept", "+", "added", "-", "taken away"]
    used = key_top + 20.0
    changes.push((caption.join(" "), rows))
  }

  expect @cards().all(card => card.placement()[1] > used + 4.0)
  @expect_readable_notes()
  changes
}

test "each changed sketch has its caption and its picture, and the others have none" {
  drawn = sample(15, 15, 0, "<ring>\n###\n#.#\n###\n\n#\n\nat row 2, column 2\n##\n##")
  expect drawn.read_changes() == [
    (
      "changed sketch 1 (<ring>): 5 added, 0 taken away",
      ["..+..", ".###.", "+#+#+", ".###.", "..+.."],
    ),
    ("changed sketch 3: 2 added, 1 taken away", [".+.", "+##", ".#-"]),
  ]
  drawn.expect_cards_match_chart()
}

test "a changed sketch is edged in gold around its new shape" {
  drawn = sample(5, 5, 0, "at row 2, column 2\n###\n###\n###")
  flower = shape_of(Motif.flower.drawing)
  expect moves(drawn.chart().of_class("sketched")[0].get("d")).sorted() == border(flower.squares)
}

test "the largest picture is on the page" {
  drawn = sample(15, 15, 0, "{"#".repeat(13)}\n".repeat(13))
  [(_, rows)] = drawn.read_changes() else panic("one sketch was changed")
  expect rows == drawn.sketches[0].change?.drawing() and rows.size == 15
}

test "all of a change's caption can be read, wherever in it the page ends" {
  text = each(Piece.all).text
  for count in 1..80 {
    name = text.repeat(count).trim()
    changes = sample(5, 5, 0, "{name}\n##\n\n##").read_changes()
    expect changes.map(((caption, _)) => caption.replace(" ", "")) == [
      "changedsketch1({name.replace(" ", "")}):0added,1takenaway",
      "changedsketch2:0added,1takenaway",
    ]
  }
}

test "the emoji that lie between kana and kanji aren't taken for either" {
  sample(3, 3, 0, "{"㊗".repeat(30)}\n##").expect_readable_notes()
}

test "the flipped lines are listed above the notes and the changes" {
  flips = [Line { direction: :column, index: 0 }, Line { direction: :row, index: 6 }]
  drawn = sample(7, 7, 0, "bar at row 4, column 4\n##", flips: flips)
  lines = drawn.listing().named("text")[1..].map(line => line.text)
  expect lines[..2] == ["flipped rows: 2, 7", "flipped columns: 1, 8"]
  expect lines.size == 3 and lines[2].starts_with("changed sketch 1 (bar) is shape ")
  expect drawn.read_changes().size == 1
  drawn.expect_cards_match_chart()
}

test "all of a long list of flipped lines can be read, wherever in it the page ends" {
  (direction, width, height) = each((Direction.row, 3, 120), (:row, 1, 1100), (:column, 121, 3))
  for count in 1..61 {
    flips = List.filled_by(count, index => Line { direction, index })
    sample(width, height, 0, flips: flips).expect_readable_notes()
  }
}

test "a list of flipped lines is broken only between its numbers" {
  drawn = sample(3, 199, 0, flips: List.filled_by(100, index => Line { direction: :row, index }))
  lines = drawn.listing().named("text")[1..].map(line => line.text)
  expect lines.size > 1
  expect lines.join(" ") == "flipped rows: " + List.filled_by(200, at => "{at + 1}").join(", ")
}
