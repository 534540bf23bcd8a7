// What several modules' tests share.
import random
import ./fill
import ./pattern { Patch, Pattern, Start }

// Builds a pattern from its starts, where 1 is a stitch.
pub fn pattern_of(rows: Str, columns: Str) -> Pattern {
  Pattern {
    patch: Patch { width: columns.size - 1, height: rows.size - 1 },
    rows: rows.bytes.map(start_of),
    columns: columns.bytes.map(start_of),
  }
}

fn start_of(digit: u8) -> Start {
  if digit == '1' { :stitch } else { :gap }
}

pub fn random_pattern(patch: Patch, seed: Int) -> Pattern {
  var rng = random.new(seed)
  rows = fill.shuffle(patch.height + 1, edit rng)
  Pattern { patch, rows, columns: fill.shuffle(patch.width + 1, edit rng) }
}

pub const long_name = "the big persimmon flower that goes over the worn part of the left knee, just under the old darn, in white"

// Shapes that can be stitched. The last three are the smallest that differ from their mirror
// images: left to right, top to bottom, and both ways.
pub table Motif | drawing: Str {
  dot           | "#"
  cross         | ".#.\n###\n.#."
  tower         | ".#.\n###\n.#.\n###\n.#."
  bridge        | ".#.#.\n#####\n.#.#."
  flower        | "..#..\n.###.\n#####\n.###.\n..#.."
  lattice       | ".#.#.\n#####\n.#.#.\n#####\n.#.#."
  fish          | "..#....\n.###.#.\n#######\n.###.#.\n..#...."
  bell          | "..#..\n.###.\n..#..\n.###.\n##.##\n.###.\n..#.."
  kite          | "..#....\n.###.#.\n#######\n.###.#.\n..#....\n.###...\n..#...."
}
