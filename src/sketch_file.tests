import ./helpers { Motif, drawing_of }

fn read(text: Str) -> List<(Text?, Square?, Text)> {
  parse(text).map(sketch => (sketch.name, sketch.corner, drawing_of(sketch.shape)))
}

test "a blank line begins the next sketch" {
  expect read("// Mine.\nbig cross\n.#.\n###\n.#.\n\n#\n\nbar\n##")
    == [("big cross", none, Motif.cross.drawing), (none, none, "#"), ("bar", none, "##")]
  expect read(each("", "\n \n", "// Nothing yet.")).is_empty()
}

test "spaces, margins and Windows' line ends make no difference" {
  expect read(each(" #\n###\n #", "....\n..#\n.###...\n..#\n.", "\u{feff}.#\r\n### \r\n.#\r\n"))
    == [(none, none, Motif.cross.drawing)]
}

test "a place counts lines from 1" {
  corner = Square { row: 1, column: 4 }
  expect read("dot at row 2, column 5\n#") == [("dot", corner, "#")]
  expect read(each("at row 2,column 5\n#", "at  row 2 column 5\n#")) == [(none, corner, "#")]
}

test "a place that can't be read is not taken for a name" {
  place =
    each("", "2,5", "row 0, column 1", "row 1", "column 1, row 1", "row 99999999999, column 1")
  expect parse("dot at {place}\n#") fails Unreadable { line_number: 1, problem: :bad_place }
}

test "however a place is worded, the sketch goes there or the heading is refused" {
  name = each("", "cross ", "cross, ", "cross,", "cross (", "cross\u{a0}", "十字\u{3000}", "十字")
  lead = each("", "at ", "At ", "AT ", "on ", "@")
  place = each(
    "row 2, column 5",
    "Row 2, Column 5",
    "ROW 2 COLUMN 5",
    "column 5, row 2",
    "row 2, col 5",
    "row2,column5",
    "row: 2, column: 5",
    "row\u{a0}2, column\u{a0}5",
    "row ２, column ５",
  )

  sketches = parse("{name}{lead}{place}\n#") catch Unreadable(refusal) {
    expect refusal == Unreadable { line_number: 1, problem: :bad_place }
    return
  }

  expect sketches[0].corner == Square { row: 1, column: 4 }
}

// Every list of up to `max_size` of these choices.
fn every_list<T: Copy>(choices: [T], max_size: Int) -> List<List<T>> {
  if max_size == 0 { return [[]] }
  shorter = every_list(choices, max_size - 1)
  var lists: List<List<T>> = [[]]
  for first in choices {
    for rest in shorter { lists.push([first] + rest) }
  }

  lists
}

test "with no place, a heading is refused just when a word At comes right before a number" {
  ats: List<Text> = ["At", "AT", "aT"]
  numbers: List<Text> = ["5", "2,5", "2nd", "２，５"]
  others: List<Text> = ["Sun", "Cat", "At5", "(At", "B2", "-5"]
  space = each(" ", "\u{a0}", "\u{3000}")
  for words in every_list(ats + numbers + others, 3)[1..] {
    name = words.join(space)
    if any at in 1..words.size { ats.has(words[at - 1]) and numbers.has(words[at]) } {
      expect parse("{name}\n#") fails Unreadable { line_number: 1, problem: :bad_place }
    } else {
      expect read("{name}\n#") == [(name, none, "#")]
    }

    expect read("{name} at row 2, column 5\n#") == [(name, Square { row: 1, column: 4 }, "#")]
  }
}

test "a name may have rows, columns and numbers in it, as a summary's headings do" {
  name =
    each("top row", "row of 3", "arrow 2", "2 columns", "Sun At Noon", "AT × 2 (3x3, 5 squares)")
  expect read("{name}\n#") == [(name, none, "#")]
  expect read("row 1 dot at row 2, column 5\n#")
    == [("row 1 dot", Square { row: 1, column: 4 }, "#")]
}

test "mistakes are refused with their line" {
  expect parse("a\n#\n#x") fails Unreadable { line_number: 3, problem: :bad_mark }
  expect parse("\t#") fails Unreadable { line_number: 1, problem: :bad_mark }
  expect parse("a\u{1b}b\n#") fails Unreadable { line_number: 1, problem: :bad_name }
  expect parse(each("#\n\nlonely\n\n#", "#\n\n...")) fails Unreadable {
    line_number: 3,
    problem: :no_squares,
  }

  expect parse(each("a\n#.#", "a\n#.\n.#")) fails Unreadable { line_number: 1, problem: :in_pieces }
}

// Every row begins with a #, so any number of them make one piece.
table Typed | text: Str {
  short_row | "#"
  long_row  | "##"
  bad_row   | "#x"
  words     | "XXX"
  blank     | ""
  comment   | "// Mine."
}

data WrongLine { line_number: Int }

// What the stitcher meant: the lines between blank ones are one sketch, and only the first of them
// may be a name. A drawing's rows are on lines that follow one another. Fails with the first line
// that's wrong.
fn meant(lines: [Typed]) -> List<(Text?, Square?, Text)> {
  numbered = List.filled_by(lines.size, index => (index + 1, lines[index]))
  written = numbered.filter(line => line.1 != :comment)
  var sketches = List<(Text?, Square?, Text)>()
  for block in written.split_where(line => line.1 == :blank) {
    (top, first) = block.first() else continue
    rows = if first == :words { block[1..] } else { block }
    if rows.is_empty() or rows[0].1 == :words { fail WrongLine { line_number: top } }
    for index, (line_number, row) in rows {
      is_apart = line_number != rows[0].0 + index
      if is_apart or row is :bad_row | :words { fail WrongLine { line_number } }
    }

    width = if rows.any(row => row.1 == :long_row) { 2 } else { 1 }
    name: Text? = if first == :words { first.text } else { none }
    sketches.push((name, none, rows.map(row => row.1.text.pad_end(width, '.')).join("\n")))
  }

  sketches
}

test "every drawing is read whole, as one sketch, or the line that's wrong is named" {
  for lines in every_list(Typed.all, 6) {
    text = lines.map(line => line.text).join("\n")
    sketches = meant(lines) catch wrong {
      expect parse(text) fails Unreadable { line_number: wrong.line_number, .. }
      continue
    }

    expect read(text) == sketches
  }
}

test "a comment never joins two rows, whatever is in them" {
  rows: List<Text> = ["#", " #", "...", "# // a row"]
  (upper, lower) = (each(rows), each(rows))
  comments = each("//\n", " \t// #\n").repeat(each(1..=3))
  above = "{each("", "name\n", "#\n")}{upper}\n{comments}"
  expect parse("{above}{lower}\n#") fails Unreadable { line_number: above.count("\n") + 1, .. }
}

type Answer = sketches(List<Sketch>) | refused(Unreadable)

fn answer(text: Str) -> Answer {
  :sketches(parse(text) catch Unreadable(refusal) { return :refused(refusal) })
}

test "the kind of line ends makes no difference to the sketches, or to a refusal and its line" {
  for lines in every_list(Typed.all, 4) {
    expected = answer(lines.map(line => line.text).join("\n"))
    var texts: List<Text> = ["", "\u{feff}"]
    for line in lines {
      begun = texts.map(text => text + line.text)
      texts = begun.flat_map(text => {
        // An LF straight after a CR would be part of the same line end.
        ends = ["\r", "\r\n", "\n"].filter(end => end != "\n" or not text.ends_with("\r"))
        ends.map(end => text + end)
      })
    }

    for text in texts { expect answer(text) == expected }
  }
}

// Adding the comment to any line that isn't blank leaves the sketches, or the refusal, as they
// were.
fn expect_ignored(lines: [Text], comment: Str) {
  expected = answer(lines.join("\n"))
  for index, line in lines {
    if line.is_empty() { continue }
    var commented = copy lines
    commented[index].add(comment)
    expect answer(commented.join("\n")) == expected
  }
}

test "a comment's words never change the sketches" (words: Text) {
  lines: List<Text> = [
    "// Mine.",
    "a/b",
    "...",
    " #",
    "###",
    ".#.",
    "",
    "dot at row 2, column 5",
    "#",
  ]
  expect_ignored(lines, "{each("", " ", "\t")}//{words.replace("\r", "").replace("\n", "")}")
}

test "a comment that looks like a place or a row changes no sketch, and no refusal" {
  words = each("", " at row 2, column 2", " At 2,5", "#", ".", "/", " a // b", "\u{1b}\u{2028}#")
  for lines in every_list(Typed.all, 4) {
    expect_ignored(lines.map(line => line.text), "//{words}")
  }
}

test "any text is read or refused" (text: Text) {
  _ = parse(text) catch _ {}
}
