// Chooses starts for the lines that nothing forces, so that the pattern mirrors.
import random
import ./pattern { Edge, Pattern, Start }

// Two of a side's `count` lines are mirror images if they're equally far from the two ends of the
// part that mirrors, which is all of an odd side, and all but the last square of an even one.
pub spec fn are_images(first: Int, second: Int, count: Int) -> Bool {
  squares = count - 1
  span = if squares % 2 == 1 { squares } else { squares - 1 }
  0 <= first <= span and span - second == first
}

// Returns the line that mirrors this one, among `count` lines.
//
// A pattern can't mirror about a line, since the lines that cross it have a stitch on one side and
// a gap on the other. So if there's a middle line, the last line is left out to move the mirror off
// it.
fn mirror(index: Int, count: Size) -> Size? {
  require 0 <= index < count
  claim every other in 0..count { (result == other) == are_images(index, other, count) }

  Size.of(count - count % 2 - 1 - index)
}

// A line that has no mirror image stands for its own.
pub fn mirror_or_self(index: Int, count: Size) -> Int { mirror(index, count) else index }

pub fn is_mirrored(starts: [Start]) -> Bool {
  every index, start in starts { start == starts[mirror_or_self(index, starts.size)] }
}

// Gives each free line its mirror image's start. Where both are free, they take the start that's
// proposed for the first of them.
pub fn complete(forced: [Start?], proposed: [Start]) -> List<Start> {
  require proposed.size == forced.size
  claim result.size == forced.size
  claim every index, start in forced {
    if start is some(kept) { result[index] == kept }
  }

  claim every index, start in forced {
    every image in 0..forced.size {
      if start is none and are_images(index, image, forced.size) { result[index] == result[image] }
    }
  }

  List.filled_by(forced.size, index => {
    image = mirror_or_self(index, forced.size)
    forced[index] else forced[image] else proposed[min(index, image)]
  })
}

// Proposes starts that repeat each run of forced lines back and forth across the free lines beside
// it, as a kaleidoscope would. Returns none if there's nothing to repeat.
pub fn echo(forced: [Start?]) -> List<Start>? {
  known = List.filled_by(forced.size, index => {
    forced[index] else forced[mirror_or_self(index, forced.size)]
  })

  first_known = try known.find_where(start => start is not none)
  var starts = List<Start>(), run = List<Start>(), free_lines = 0
  for start in known[first_known..] {
    if start is some(kept) {
      if free_lines > 0 { run.clear() }
      free_lines = 0
      run.push(kept)
      starts.push(kept)
    } else {
      starts.push(reflected(run, run.size + free_lines))
      free_lines += 1
    }
  }

  first_run = known[first_known..].split_where(start => start is none)[0].filter_map(start => start)
  List.filled_by(first_known, index => reflected(first_run, index - first_known)) + starts
}

// Reads a run as if it stood between two mirrors, so that any index has a start.
fn reflected(run: [Start], index: Int) -> Start {
  require run.size > 0

  within = index.floor_mod(2 * run.size)
  run[min(within, 2 * run.size - 1 - within)]
}

// Proposes starts at random.
pub fn shuffle(count: Size, edit rng: random.Rng) -> List<Start> {
  List.filled_by(count, _ => if rng.below(2) == 0 { Start.stitch } else { Start.gap })
}

// If two columns are mirror images and start alike, then so are their stitches, and every row is
// its own image in the same mirror. This is why matching starts make a symmetric picture.
pub proof fn matching_columns_mirror(pattern: Pattern, left: Size, right: Size, row: Size) {
  require left < pattern.columns.size and mirror(left, pattern.columns.size) == right
  require pattern.columns[left] == pattern.columns[right]
  claim pattern.has_stitch(Edge.on_column(left, row))
    == pattern.has_stitch(Edge.on_column(right, row))
  claim if right > 0 {
    pattern.has_stitch(Edge.on_row(row, left)) == pattern.has_stitch(Edge.on_row(row, right - 1))
  }
}
