// The command: reads its options and the sketches, and writes the guide.
import cli
import io
import system
import ./catalog { catalog }
import ./flip { flip }
import ./forced { Demand }
import ./guide
import ./line_numbers { LineNumbers }
import ./nearest { TooLarge }
import ./pattern { Line, Patch }
import ./plan { Refusal, Request }
import ./repeat { Repeat }
import ./saving
import ./sketch { Sketch, Unreadable }
import ./stop { Stop, bad_input_code }
import ./summary
import ./wording

// Finds a hitomezashi pattern that has the shapes you sketch, and draws its stitching guide as SVG.
data Options {
  size: Patch,            // the patch's width and height in squares, such as 25x17
  sketches: cli.File?,    // shapes drawn with # and ., with a blank line between them
  out: cli.File?,         // save the guide here, and print a summary instead
  rows: Repeat?,          // how the rows start, repeated: 1 is a stitch, 0 a gap and . either
  columns: Repeat?,       // the same for the columns
  seed: Int?,             // fill the free lines at random, instead of echoing the forced ones
  tries: Size = 100_000,  // how many dead ends the search for places may meet
  nearest: Bool,          // swap a drawing that can't be stitched for the nearest shape that can

  // start these rows and their mirror images the other way, as in 3,8
  flip_rows: List<LineNumbers>,
  flip_columns: List<LineNumbers>,  // the same for the columns
}

Options is cli.Cli {
  size as "SIZE",
  sketches as "SKETCHES",
  out as "-o --out FILE",
  rows as "--rows STARTS",
  columns as "--columns STARTS",
  flip_rows as "--flip-rows LINES",
  flip_columns as "--flip-columns LINES"
}

// The only file that's ever written is one that `may_save_to` has allowed.
claim never uses files except [files.read, io.save_or_print]

claim before io.save_or_print(out, _) {
  if out is some(path) { last saving.may_save_to(path) returned true }
}

fn lines_to_flip(options: Options) -> List<Line> {
  var lines = List<Line>()
  for rows in options.flip_rows { lines.append(rows.lines(options.size, :row)) }
  for columns in options.flip_columns { lines.append(columns.lines(options.size, :column)) }
  lines
}

fn read_sketches(options: Options) -> List<Sketch> {
  file = options.sketches else return []
  sketch.parse(io.read_text(file.path())) catch Unreadable(mistake) {
    fail Stop.unreadable(file.text(), mistake)
  }
}

fn with_nearest_shapes(request: Request) -> Request {
  sketches = nearest.swap_unstitchable(request.patch, request.sketches) catch e {
    fail match e {
      Refusal(refusal) => Stop.no_plan(request, refusal)
      TooLarge(refusal) => Stop.too_large(request.sketches, refusal)
    }
  }

  Request { ..request, sketches }
}

fn run(options: Options) {
  claim if not options.nearest { nearest.swap_unstitchable never called }

  patch = options.size
  listed = lines_to_flip(options) catch e { fail Stop.no_such_line(patch, e) }
  saving.check_out_file(options.out, options.sketches)

  var given = List<Demand>()
  if options.rows is some(rows) { given.append(rows.demands(patch, :row)) }
  if options.columns is some(columns) { given.append(columns.demands(patch, :column)) }

  asked = Request {
    patch,
    sketches: read_sketches(options),
    given,
    seed: options.seed,
    tries: options.tries,
  }

  request = if options.nearest { with_nearest_shapes(asked) } else { asked }
  found = plan.plan(request) catch refusal { fail Stop.no_plan(request, refusal) }
  made = flip(request.sketches, found, listed) catch e {
    fail Stop.would_open(request.sketches, found, listed, e)
  }

  entries = catalog(made.pattern)
  svg = guide.draw(request.sketches, made, entries)

  saving.save_or_print(svg, options.out, options.sketches)
  if options.out is not none {
    io.write_stdout(summary.describe(request.sketches, made, entries))
  }

  if made.gave_up_on_mirror {
    io.print_error("onestitch: {wording.mirror_warning(request)}")
  }
}

fn main() -> u8 {
  options = cli.read<Options>("onestitch") catch e { return cli.report(e) }
  run(options) catch e {
    return match e {
      Stop(stop) => io.report(stop.exit_code(), "onestitch: {system.unquoted_line(stop.message())}")
      io.Error(error) => io.report(bad_input_code, "onestitch: {error}")
    }
  }

  0
}
