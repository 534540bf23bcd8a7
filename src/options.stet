// The command line, and the request that it makes. The comments on `Options` are shown by --help.
import cli
import io
import ./forced { Demand }
import ./line_numbers { LineNumbers }
import ./pattern { Line, Patch }
import ./plan { Request }
import ./repeat { Repeat }
import ./sketch { Sketch }
import ./sketch_file { Unreadable }
import ./stop { Stop }

// Finds a hitomezashi pattern that has the shapes you sketch, and draws its stitching guide as SVG.
pub data Options {
  size: Patch,            // the patch's width and height in squares, such as 25x17
  sketches: cli.File?,    // shapes drawn with # and ., with a blank line between them
  out: cli.File?,         // save the guide here, and print a summary instead
  rows: Repeat?,          // how the rows start, repeated: 1 is a stitch, 0 a gap and . either
  columns: Repeat?,       // the same for the columns
  seed: Int?,             // fill the free lines at random, instead of echoing the forced ones
  tries: Size = 100_000,  // how many dead ends the search for places may meet
  nearest: Bool,          // swap a drawing that can't be stitched for the nearest shape that can

  // start these rows and their mirror images the other way, as in 3,8
  flip_rows: List<LineNumbers>,
  flip_columns: List<LineNumbers>,  // the same for the columns
}

pub Options is cli.Cli {
  size as "SIZE",
  sketches as "SKETCHES",
  out as "-o --out FILE",
  rows as "--rows STARTS",
  columns as "--columns STARTS",
  flip_rows as "--flip-rows LINES",
  flip_columns as "--flip-columns LINES"
}

pub fn Options.lines_to_flip(self) -> List<Line> {
  var lines = List<Line>()
  {
    for rows in @flip_rows { lines.append(rows.lines(@size, :row)) }
    for columns in @flip_columns { lines.append(columns.lines(@size, :column)) }
  } catch missing {
    fail Stop.no_such_line(@size, missing)
  }

  lines
}

pub fn Options.read_request(self) -> Request {
  var given = List<Demand>()
  if @rows is some(rows) { given.append(rows.demands(@size, :row)) }
  if @columns is some(columns) { given.append(columns.demands(@size, :column)) }
  Request { patch: @size, sketches: @read_sketches(), given, seed: @seed, tries: @tries }
}

fn Options.read_sketches(self) -> List<Sketch> {
  file = @sketches else return []
  sketch_file.parse(io.read_text(file.path())) catch Unreadable(mistake) {
    fail Stop.unreadable(file.text(), mistake)
  }
}
