import ./helpers { Motif, drawing_of, pattern_of, random_pattern }
import ./pattern { Start }

fn listed(pattern: Pattern) -> List<(Text, Int)> {
  catalog(pattern).map(entry => (drawing_of(entry.shape), entry.regions.size))
}

test "a gap in the border leaves a square open" {
  expect listed(pattern_of("11", "11")) == [("#", 1)]
  expect listed(pattern_of(each("01", "10"), "11")).is_empty()
  expect listed(pattern_of("11", each("01", "10"))).is_empty()
}

test "linked crosses" {
  expect listed(pattern_of("01100110", "01100110")) == [(Motif.cross.drawing, 4), ("#", 1)]
}

test "a flower's eye is a region of its own" {
  expect listed(pattern_of("101101", "101101"))
    == [("..#..\n.###.\n##.##\n.###.\n..#..", 1), ("#", 1)]
}

// The model below works from the spec's words, and shares no code with the catalog.
type Picture = List<List<Bool>>

fn is_sewn(start: Start, along: Int) -> Bool {
  var sewn = start == :stitch
  for _ in 0..along { sewn = not sewn }
  sewn
}

// Numbers every square, and lets the lower number spread through each gap until nothing changes.
// The cloth around the patch is 0.
fn model_labels(pattern: Pattern) -> List<List<Int>> {
  (width, height) = (pattern.patch.width, pattern.patch.height)
  var labels = List.filled_by(height, y => List.filled_by(width, x => 1 + y * width + x))
  loop {
    before = copy labels
    for y in 0..height {
      for x in 0..width {
        for (sewn, other_y, other_x) in [
          (is_sewn(pattern.rows[y], x), y - 1, x),
          (is_sewn(pattern.rows[y + 1], x), y + 1, x),
          (is_sewn(pattern.columns[x], y), y, x - 1),
          (is_sewn(pattern.columns[x + 1], y), y, x + 1),
        ] {
          if not sewn {
            labels[y][x] = min(labels[y][x], labels.get(other_y)?.get(other_x) else 0)
          }
        }
      }
    }

    if labels == before { return labels }
  }
}

fn turned(picture: Picture) -> Picture {
  List.filled_by(picture[0].size, x => picture.reversed().map(line => line[x]))
}

fn cropped(picture: Picture) -> Picture {
  turned(picture.filter(line => line.has(true))).filter(line => line.has(true))
}

fn is_copy(first: Picture, second: Picture) -> Bool {
  var image = copy first
  for _ in 0..4 {
    if image == second or image.reversed() == second { return true }
    image = turned(image)
  }

  false
}

// Returns each group of copies, with each copy as its squares.
fn model(pattern: Pattern) -> List<List<List<Square>>> {
  labels = model_labels(pattern)
  var members = Map<Int, List<Square>>()
  for row, line in labels {
    for column, label in line {
      if label != 0 {
        members.get_or_insert(label, []).push(Square { row, column })
      }
    }
  }

  var pictures = List<Picture>(), groups = List<List<List<Square>>>()
  for label, squares in members {
    picture = cropped(labels.map(line => line.map(other => other == label)))
    if pictures.find_where(known => is_copy(known, picture)) is some(index) {
      groups[index].push(squares)
    } else {
      pictures.push(picture)
      groups.push([squares])
    }
  }

  groups.sorted()
}

fn expect_model(pattern: Pattern) {
  expect catalog(pattern).map(entry => entry.regions.map(region => region.squares)).sorted()
    == model(pattern)
}

test "every pattern on a 5x5 patch matches the model" {
  for rows in 0..64 {
    for columns in 0..64 {
      expect_model(pattern_of(rows.to_radix(2, 6), columns.to_radix(2, 6)))
    }
  }
}

type SmallSide = Int where 1 <= it <= 16

test "any small pattern matches the model" (width: SmallSide, height: SmallSide, seed: Int) {
  expect_model(random_pattern(Patch { width, height }, seed))
}

test "large patterns, which have lopsided shapes, match the model" {
  expect_model(random_pattern(Patch { width: 48, height: 41 }, each(0..8)))
}

// Pete showed that a hitomezashi loop has an odd width and height. Defant and Kravitz showed that
// its length is an odd multiple of 4, and that its area is odd. So each hole flips both of those.
test "shapes obey the known theorems" {
  for entry in catalog(random_pattern(Patch { width: 120, height: 120 }, each(0..8))) {
    shape = entry.shape
    expect shape.width % 2 == 1 and shape.height % 2 == 1
    expect shape.outline().size % 8 == 4 * (shape.squares.size % 2)
  }
}
