import ./catalog { catalog }
import ./helpers { Motif, pattern_of }
import ./sketch

fn request(width: Int, height: Int, text: Str) -> Request {
  Request { patch: Patch { width, height }, sketches: sketch.parse(text), tries: 1_000_000 }
}

fn digits(starts: [Start]) -> Text { starts.map(start => start.digit).join("") }

fn mirrors(starts: [Start]) -> Bool {
  paired = starts[..starts.size / 2 * 2]
  paired == paired.reversed()
}

test "a lone cross echoes into linked crosses" {
  pattern = plan(request(11, 11, Motif.cross.drawing)).pattern
  expect (digits(pattern.rows), digits(pattern.columns)) == ("011001100110", "011001100110")
}

test "a shape that can't be stitched is refused with its own line" {
  expect plan(request(9, 9, "#\n\n##")) fails :unstitchable(1, Line { direction: :row, index: 0 })
  expect plan(request(9, 9, "#\n#")) fails :unstitchable(0, Line { direction: :column, index: 0 })
}

test "a hole may be drawn, if it's the one that the outline makes" {
  expect plan(request(5, 5, "..#\n.###\n##.##\n.###\n..#")).pattern
    == pattern_of("101101", "101101")

  // This outline makes a hole in the shape of a cross.
  expect plan(
    request(7, 7, "...#\n..###\n.#####\n###.###\n.#####\n..###\n...#")
  ) fails :unstitchable(0, _)
}

test "a shape has to lie on the patch" {
  expect plan(request(2, 9, Motif.cross.drawing)) fails :off_patch(0)
  expect plan(
    request(3, 3, each("at row 4, column 1\n#", "at row 1, column 4\n#"))
  ) fails :off_patch(0)
  expect plan(request(3, 3, "at row 3, column 3\n#")).corners == [Square { row: 2, column: 2 }]
}

test "shapes with no place for them are refused" {
  expect plan(request(1, 1, "#\n\n#")) fails :no_room(1)
  expect plan(
    request(5, 5, "{Motif.flower.drawing}\n\n{Motif.lattice.drawing}")
  ) fails :conflict_anywhere(_)
}

type Offset = Int where 0 <= it <= 2
type TinySide = Int where 3 <= it <= 5
data Wish { motif: Motif, corner: (Offset, Offset)? }
type Wishes = List<Wish> where it.size <= 4

fn written(wishes: [Wish]) -> Text {
  wishes
    .map(wish => {
      place = if wish.corner is some((row, column)) {
        "at row {row + 1}, column {column + 1}"
      } else {
        ""
      }

      "{place}\n{wish.motif.drawing}\n"
    })
    .join("")
}

// The model tries every pattern, and reads the drawings itself. It shares no code with the search.
fn is_drawn(lines: [Str], y: Int, x: Int) -> Bool { lines.get(y)?.get(x) == '#' }

fn model_shows(pattern: Pattern, lines: [Str], top: Int, left: Int) -> Bool {
  if top + lines.size > pattern.patch.height or left + lines[0].size > pattern.patch.width {
    return false
  }

  for y in 0..=lines.size {
    for x in 0..=lines[0].size {
      here = is_drawn(lines, y, x)
      row_sewn = (pattern.rows[top + y] == :stitch) == ((left + x) % 2 == 0)
      column_sewn = (pattern.columns[left + x] == :stitch) == ((top + y) % 2 == 0)
      if here != is_drawn(lines, y - 1, x) and not row_sewn { return false }
      if here != is_drawn(lines, y, x - 1) and not column_sewn { return false }
    }
  }

  true
}

// Each wish with a place is there, and each motif has a spare copy for every wish without one.
fn model_grants(pattern: Pattern, wishes: [Wish]) -> Bool {
  wishes.all(wish => {
    lines = wish.motif.drawing.lines()
    if wish.corner is some((top, left)) {
      model_shows(pattern, lines, top, left)
    } else {
      var spare = 0
      for top in 0..pattern.patch.height {
        for left in 0..pattern.patch.width {
          is_spoken_for = wishes.any(
            other => other.motif == wish.motif
              and other.corner is some((y, x))
              and y == top
              and x == left
          )
          if model_shows(pattern, lines, top, left) and not is_spoken_for { spare += 1 }
        }
      }

      spare >= wishes.count(other => other == wish)
    }
  })
}

fn expect_model(width: Int, height: Int, wishes: [Wish]) {
  var possible = false, can_mirror = false
  for rows in 0..2.pow(height + 1) {
    for columns in 0..2.pow(width + 1) {
      pattern = pattern_of(rows.to_radix(2, height + 1), columns.to_radix(2, width + 1))
      if model_grants(pattern, wishes) {
        possible = true
        if mirrors(pattern.rows) and mirrors(pattern.columns) { can_mirror = true }
      }
    }
  }

  made = plan(request(width, height, written(wishes))) catch Refusal(refusal) {
    expect not possible and refusal is not :gave_up
    return
  }

  expect model_grants(made.pattern, wishes)
  expect (mirrors(made.pattern.rows) and mirrors(made.pattern.columns)) == can_mirror
}

test "sketches are refused only if no pattern has them, and mirror if any does" (
  width: TinySide,
  height: TinySide,
  wishes: Wishes,
) {
  expect_model(width, height, wishes)
}

test "every pair of motifs on a 7x5 patch matches the model" {
  set_time_limit(120s)
  expect_model(7, 5, [
    Wish { motif: each(Motif.all), corner: none },
    Wish { motif: each(Motif.all), corner: none },
  ])
}

type RoomySide = Int where 20 <= it <= 31

test "each sketch is a region of its own in the catalog" (
  width: RoomySide,
  height: RoomySide,
  motifs: [Motif; 4],
  seed: Int?,
) {
  asked = Request {
    ..request(width, height, motifs.map(motif => motif.drawing).join("\n\n")),
    seed,
  }

  made = plan(asked)
  var unclaimed =
    catalog(made.pattern).flat_map(entry => entry.regions.map(region => region.squares))
  for index, wanted in asked.sketches {
    first = wanted.shape.first_square(made.corners[index])
    found = Shape(
      unclaimed.remove(unclaimed.find_where(squares => squares[0] == first) else panic("no region"))
    )
    expect Set.of(found.outline()).has_all(Set.of(wanted.shape.outline()))
  }
}
