// Reads a file of sketches. Each is a drawing, which may have a heading above it:
//
//     cross at row 2, column 5
//     .#.
//     ###
//     .#.
//
// A comment runs from // to the end of its line.
import unicode
import ./shape { Shape, Square }
import ./sketch { Sketch }

pub table Problem | message: Str {
  bad_mark        | "a drawing has only # for the shape, and . or a space for the cloth around it"
  bad_name        | "a name can't have control characters"
  bad_place       | "a place is written as in: cross at row 2, column 5"
  no_blank_line   | "a drawing has only #, dots and spaces, and a blank line goes before a heading"
  rows_apart      | "a blank line goes between drawings, and a comment can't stand between a drawing's rows"
  no_squares      | "this sketch has no # in it"
  in_pieces       | "this sketch is in several pieces, so draw each as a sketch of its own"
}

pub data Unreadable { line_number: Int, problem: Problem }

// What one line of the file holds, once any comment is taken off its end.
type FileLine = blank | comment | heading(Str) | row(marks: Str)

// A sketch that's being read.
type Draft {
  line_number: Int,
  name: Text? = none,
  corner: Square? = none,
  row_count: Size = 0,
  last_row_line_number: Int? = none,
  squares: List<Square> = [],
}

pub fn parse(text: Str) -> List<Sketch> {
  var sketches = List<Sketch>(), draft: Draft? = none
  lf_text = with_lf_ends(text)
  for index, written in lf_text.lines() {
    (line, line_number) = (classify(written), index + 1)
    if draft is some(above) { above.check_next(line, line_number) }
    if line is :blank | :heading(_) and draft.take() is some(done) { sketches.push(done.finish()) }
    match line {
      :blank | :comment => {}
      :heading(heading) => draft = parse_heading(heading, line_number)
      :row(marks) => {
        var current = draft.take() else Draft { line_number }
        current.add_row(marks, line_number)
        draft = current
      }
    }
  }

  if draft is some(done) { sketches.push(done.finish()) }
  sketches
}

// `lines` doesn't end a line at a bare CR. This also drops a byte-order mark.
fn with_lf_ends(text: Str) -> Text {
  text.trim_prefix("\u{feff}").replace("\r\n", "\n").replace("\r", "\n")
}

fn classify(line: Str) -> FileLine {
  (written, comment) = line.cut_text("//")
  content = written.trim()
  if content.is_empty() {
    return if comment is none { :blank } else { :comment }
  }

  if content.has('#') or content.starts_with(".") { return :row(written.trim_end()) }
  :heading(content)
}

fn parse_heading(heading: Str, line_number: Int) -> Draft {
  words = heading.words().list()
  at = words.find_last_where(word => word == "at") else words.size
  name = words[..at].join(" ")
  if name.char_list().any(char => char.is_unsafe_to_print()) {
    fail Unreadable { line_number, problem: :bad_name }
  }

  var draft = Draft { line_number }
  if not name.is_empty() { draft.name = name }
  if at < words.size {
    draft.corner = parse_place(words[at + 1..].join(" "))
      else fail Unreadable { line_number, problem: :bad_place }
  } else if names_a_line(name) or has_at_before_number(name) {
    fail Unreadable { line_number, problem: :bad_place }
  }

  draft
}

// A heading such as "At Row 2" was meant as a place. If it passed for a name, the sketch would
// quietly go somewhere else.
fn names_a_line(heading: Str) -> Bool {
  plain = unicode.nfkc(heading).lower_ascii()
  ["row", "column"].any(noun => {
    parts = plain.split_text(noun).list()
    any at in 1..parts.size {
      parts[at - 1].bytes.last() is not some('a'..='z')
        and parts[at].trim_chars(ascii_set(" :")).get(0) is some('0'..='9')
    }
  })
}

// So was one such as "cross At 2,5".
fn has_at_before_number(heading: Str) -> Bool {
  words = unicode.words(heading)
  any index in 1..words.size {
    words[index - 1].equals_no_case_ascii("at") and unicode.is_digit(words[index].char_list()[0])
  }
}

fn parse_place(place: Str) -> Square? {
  spaced = place.replace(",", " ")
  ["row", row, "column", column] = spaced.words().list() else return none
  Square { row: try parse_line_number(row), column: try parse_line_number(column) }
}

// People count lines from 1. No patch has more of them than a u32 can count.
fn parse_line_number(digits: Str) -> Size? {
  Size.of(Int(try u32.of(try digits.parse_digits(10))) - 1)
}

// Refuses a line that may not follow a row, unless a blank line comes between them.
fn Draft.check_next(self, line: FileLine, line_number: Int) {
  last_row = @last_row_line_number else return
  match line {
    :blank | :comment => {}

    // Words just below a drawing may be a mistyped row of it.
    :heading(_) => fail Unreadable { line_number, problem: :no_blank_line }

    // Only comments can lie between, and they may have been meant to part two drawings.
    :row(_) => if line_number != last_row + 1 {
      fail Unreadable { line_number, problem: :rows_apart }
    }
  }
}

fn Draft.add_row(edit self, marks: Str, line_number: Int) {
  for column, mark in marks.bytes {
    match mark {
      '#' => @squares.push(Square { row: @row_count, column })
      '.' | ' ' => {}
      else => fail Unreadable { line_number, problem: :bad_mark }
    }
  }

  @row_count += 1
  @last_row_line_number = line_number
}

fn Draft.finish(self) -> Sketch {
  if @squares.is_empty() {
    fail Unreadable { line_number: @line_number, problem: :no_squares }
  }

  shape = Shape(@squares)
  if not shape.is_one_piece() {
    fail Unreadable { line_number: @line_number, problem: :in_pieces }
  }

  Sketch { name: @name, corner: @corner, shape }
}
