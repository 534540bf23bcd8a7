// The command: reads its options, and writes the guide.
import cli
import io
import ./guide
import ./pattern { Patch, Pattern }
import ./repeat { Repeat }

// Draws a hitomezashi stitching guide.
data Options {
  size: Patch,      // the patch's width and height in squares, such as 25x17
  out: cli.File?,   // save the guide here, instead of printing it
  rows: Repeat,     // how the rows start, repeated: 1 is a stitch and 0 a gap
  columns: Repeat,  // the same for the columns
}

Options is cli.Cli {
  size as "SIZE", out as "-o --out FILE", rows as "--rows STARTS", columns as "--columns STARTS"
}

fn main() -> u8 {
  options = cli.read<Options>("onestitch") catch e { return cli.report(e) }
  pattern = Pattern {
    patch: options.size,
    rows: List.filled_by(options.size.line_count(:row), index => options.rows.at(index)),
    columns: List.filled_by(options.size.line_count(:column), index => options.columns.at(index)),
  }

  io.save_or_print(options.out?.path(), add => add(guide.draw(pattern))) catch e {
    return io.report(2, "onestitch: {e}")
  }

  0
}
