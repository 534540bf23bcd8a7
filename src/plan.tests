import ./catalog { catalog }
import ./helpers { Motif, digits_of, file_of, pattern_of, request_for }

fn mirrors(starts: [Start]) -> Bool {
  paired = starts[..starts.size / 2 * 2]
  paired == paired.reversed()
}

test "a lone cross echoes into linked crosses" {
  pattern = plan(request_for(11, 11, Motif.cross.drawing)).pattern
  expect (digits_of(pattern.rows), digits_of(pattern.columns)) == ("011001100110", "011001100110")
}

test "a shape that can't be stitched is refused with its own line" {
  (wide, tall) = (request_for(9, 9, "#\n\n##"), request_for(9, 9, "#\n#"))
  expect plan(wide) fails :unstitchable(1, Line { direction: :row, index: 0 })
  expect plan(tall) fails :unstitchable(0, Line { direction: :column, index: 0 })
}

test "a hole may be drawn, if it's the one that the outline makes" {
  expect plan(request_for(5, 5, "..#\n.###\n##.##\n.###\n..#")).pattern
    == pattern_of("101101", "101101")

  // This outline makes a hole in the shape of a cross.
  expect plan(
    request_for(7, 7, "...#\n..###\n.#####\n###.###\n.#####\n..###\n...#")
  ) fails :unstitchable(0, _)
}

test "a shape has to lie on the patch" {
  expect plan(request_for(2, 9, Motif.cross.drawing)) fails :off_patch(0)
  expect plan(
    request_for(3, 3, each("at row 4, column 1\n#", "at row 1, column 4\n#"))
  ) fails :off_patch(0)
  expect plan(request_for(3, 3, "at row 3, column 3\n#")).corners == [Square { row: 2, column: 2 }]
}

test "shapes with no place for them are refused" {
  expect plan(request_for(1, 1, "#\n\n#")) fails :no_room(1)
  expect plan(
    request_for(5, 5, "{Motif.flower.drawing}\n\n{Motif.lattice.drawing}")
  ) fails :conflict_anywhere(_)
}

type Offset = Int where 0 <= it <= 2
type TinySide = Int where 3 <= it <= 5
data Wish { motif: Motif, corner: (Offset, Offset)? }
type Wishes = List<Wish> where it.size <= 4

// `rows` and `columns` are as on the command line.
data Trial { width: Int, height: Int, wishes: List<Wish>, rows: Text = ".", columns: Text = "." }

fn written(wishes: [Wish]) -> Text {
  wishes
    .map(wish => {
      place = if wish.corner is some((row, column)) {
        "at row {row + 1}, column {column + 1}"
      } else {
        ""
      }

      "{place}\n{wish.motif.drawing}\n\n"
    })
    .join("")
}

fn Trial.plan(self, tries: Int = 1_000_000) -> Plan {
  plan(request_for(@width, @height, written(@wishes), @rows, @columns, tries: tries))
}

// The model tries every pattern, and reads the drawings itself. It shares no code with the search.
data Need { line: Line, is_stitch: Bool }

fn need(direction: Direction, index: Int, is_stitch: Bool) -> Need {
  Need { line: Line { direction, index }, is_stitch }
}

fn is_drawn(lines: [Str], y: Int, x: Int) -> Bool { lines.get(y)?.get(x) == '#' }

// Returns none if the motif would be off the patch.
fn Trial.needs(self, motif: Motif, top: Int, left: Int) -> List<Need>? {
  lines = motif.drawing.lines()
  if not (0 <= top <= @height - lines.size and 0 <= left <= @width - lines[0].size) { return none }
  var needs = List<Need>()
  for y in 0..=lines.size {
    for x in 0..=lines[0].size {
      here = is_drawn(lines, y, x)
      if here != is_drawn(lines, y - 1, x) { needs.push(need(:row, top + y, (left + x) % 2 == 0)) }
      if here != is_drawn(lines, y, x - 1) {
        needs.push(need(:column, left + x, (top + y) % 2 == 0))
      }
    }
  }

  needs
}

fn Trial.given(self) -> List<Need> {
  var needs = List<Need>()
  for (direction, digits, last) in [
    (Direction.row, @rows, @height),
    (Direction.column, @columns, @width),
  ] {
    for index, digit in digits.repeat(last + 1).bytes[..last + 1] {
      if digit != '.' { needs.push(need(direction, index, digit == '1')) }
    }
  }

  needs
}

fn allows(starts: [Start], direction: Direction, needs: [Need]) -> Bool {
  needs.all(
    need => need.line.direction != direction
      or (starts[need.line.index] == :stitch) == need.is_stitch
  )
}

// One way to start all the rows, or all the columns. `places` has a set of bits for each wish, with
// a bit for each square where these starts would let its top left corner go.
data Half { mirrors: Bool, places: List<u64> }

fn Trial.bit(self, top: Int, left: Int) -> u64 { u64(1) << (top * @width + left) }

// Returns every different half that keeps the given starts.
fn Trial.halves(self, direction: Direction) -> List<Half> {
  count = 1 + if direction == :row { @height } else { @width }
  given = @given()
  needs = @wishes.map(wish => {
    List.filled_by(@height * @width, at => @needs(wish.motif, at / @width, at % @width))
  })

  var halves = Set<Half>()
  for number in 0..2.pow(count) {
    starts = List.filled_by(count, index => Start.all[(number >> index) % 2])
    if not allows(starts, direction, given) { continue }
    places = needs.map(by_square => {
      var bits = u64(0)
      for at, here in by_square {
        if here is some(needed) and allows(starts, direction, needed) { bits |= u64(1) << at }
      }

      bits
    })

    halves.add(Half { mirrors: mirrors(starts), places })
  }

  halves.keys()
}

// Each wish with a place is there, and each motif has a spare copy for every wish without one.
fn Trial.is_granted(self, rows: Half, columns: Half) -> Bool {
  for index, wish in @wishes {
    var spare = rows.places[index] & columns.places[index]
    if wish.corner is some((top, left)) {
      if spare & @bit(top, left) == 0 { return false }
    } else {
      for other in @wishes {
        if other.motif == wish.motif and other.corner is some((top, left)) {
          spare &= ~@bit(top, left)
        }
      }

      if spare.count_ones() < @wishes.count(other => other == wish) { return false }
    }
  }

  true
}

// Mirroring left to right counts for more than top to bottom.
fn symmetry(rows_mirror: Bool, columns_mirror: Bool) -> Int {
  2 * Int(columns_mirror) + Int(rows_mirror)
}

// Returns none if no pattern grants the wishes.
fn Trial.best_symmetry(self) -> Int? {
  var best: Int? = none
  all_columns = @halves(:column)
  for rows in @halves(:row) {
    for columns in all_columns {
      if @is_granted(rows, columns) {
        best = max(best else 0, symmetry(rows.mirrors, columns.mirrors))
      }
    }
  }

  best
}

// Returns what a wish needs at this corner, which has to be one that it may have.
fn Trial.needs_at(self, index: Int, corner: Square) -> List<Need> {
  wish = @wishes[index]
  if wish.corner is some((top, left)) { expect corner == Square { row: top, column: left } }
  @needs(wish.motif, corner.row, corner.column) else panic("that's off the patch")
}

fn Trial.expect_real(self, disagreement: Disagreement, has_places: Bool) {
  Disagreement { first, second } = disagreement
  expect first.line == second.line and first.start != second.start
  for demand in [first, second] {
    needs = match demand.source {
      :given => @given()
      :sketch(index, corner) => {
        expect not has_places or @wishes[index].corner is not none
        @needs_at(index, corner)
      }
    }

    expect needs.has(Need { line: demand.line, is_stitch: demand.start == :stitch })
  }
}

fn Trial.expect_refusal(self, refusal: Refusal) {
  match refusal {
    :conflict(disagreement) => @expect_real(disagreement, has_places: true)
    :conflict_anywhere(disagreement) => @expect_real(disagreement, has_places: false)
    :off_patch(index) => {
      (top, left) = @wishes[index].corner else (0, 0)
      expect @needs(@wishes[index].motif, top, left) is none
    }
    :no_room(index) => {
      lines = @wishes[index].motif.drawing.lines()
      places = (@height - lines.size + 1) * (@width - lines[0].size + 1)

      // Only copies that want the same place can crowd each other out with no line in dispute.
      copies = @wishes.count(wish => wish.motif == @wishes[index].motif)
      expect @wishes[index].corner is none and places == 1 and copies > 1
    }
    :unstitchable(_, _) | :gave_up =>
      panic("every motif can be stitched, and there are tries to spare")
  }
}

fn Trial.expect_plan(self, made: Plan) {
  var needs = @given(), places = List<(Motif, Square)>()
  for index, wish in @wishes {
    needs.append(@needs_at(index, made.corners[index]))
    places.push((wish.motif, made.corners[index]))
  }

  for index, wish in @wishes {
    expect wish.corner is not none or places.count(place => place == places[index]) == 1
  }

  for direction in Direction.all {
    starts = made.pattern.starts(direction)
    expect allows(starts, direction, needs)
    images = starts[..starts.size / 2 * 2].reversed()
    for index, start in starts {
      line = Line { direction, index }
      expect made.forced.has(line) == needs.any(need => need.line == line)
      expect made.forced.has(line) or (images.get(index) else start) == start
    }
  }
}

fn Trial.expect_model(self) {
  best = @best_symmetry()
  made = @plan() catch Refusal(refusal) {
    expect best is none
    @expect_refusal(refusal)
    return
  }

  @expect_plan(made)
  expect best == symmetry(mirrors(made.pattern.rows), mirrors(made.pattern.columns))
  expect not made.gave_up_on_mirror
}

test "sketches are refused only if no pattern has them, and mirror if any does" (
  width: TinySide,
  height: TinySide,
  wishes: Wishes,
) {
  Trial { width, height, wishes }.expect_model()
}

test "every pair of motifs on a 7x5 patch, a 7x9 one and a 9x7 one matches the model" {
  set_time_limit(120s)
  (width, height) = each((7, 5), (7, 9), (9, 7))
  wishes = [each(Motif.all), each(Motif.all)].map(motif => Wish { motif, corner: none })
  Trial { width, height, wishes }.expect_model()
}

test "a motif that fills its patch matches the model, with any other before or after it" {
  set_time_limit(120s)
  filling = Wish { motif: each(Motif.all), corner: none }
  lines = filling.motif.drawing.lines()
  other = Wish { motif: each(Motif.all), corner: each(none, (0, 0), (0, 1), (0, 2)) }
  wishes = each([filling, other], [other, filling])
  Trial { width: lines[0].size, height: lines.size, wishes }.expect_model()
}

test "a patch takes as many copies as the model says, and no more" {
  set_time_limit(120s)
  (motif, width, height) = each((Motif.dot, 5, 4), (Motif.cross, 9, 7), (Motif.tower, 8, 8))
  pinned = List.filled(each(0, 1), Wish { motif, corner: (1, 1) })
  wishes = List.filled(each(1..=8), Wish { motif, corner: none }) + pinned
  Trial { width, height, wishes }.expect_model()
}

test "ten flowers on 21x21 mirror both ways" {
  flowers = request_for(21, 21, "{Motif.flower.drawing}\n\n".repeat(10), tries: 100_000)
  pattern = plan(flowers).pattern
  expect mirrors(pattern.rows) and mirrors(pattern.columns)
}

// Most of these can nearly be stitched, since the motifs fit and few starts are given.
fn random_trial(seed: Int) -> Trial {
  var rng = random.new(seed)
  (width, height) = (1 + rng.below(8), 1 + rng.below(8))
  (wide, high) = if rng.below(2) == 0 { (width, height) } else { (7 + width % 2, 7 + height % 2) }
  fitting = Motif.all.filter(motif => {
    motif.drawing.lines().size <= high and motif.drawing.lines()[0].size <= wide
  })

  var wishes = List<Wish>()
  for _ in 0..=rng.below(3) {
    motif = fitting[rng.below(fitting.size)]
    if rng.below(4) == 0 {
      wishes.push(Wish {
        motif,
        corner: (Offset(rng.below(min(high, 3))), Offset(rng.below(min(wide, 3)))),
      })
    } else {
      wishes.grow_by(if motif is :dot | :cross { 1 + rng.below(4) } else { 1 }, Wish {
        motif,
        corner: none,
      })
    }
  }

  given = List.filled_by(2, _ => {
    List.filled_by(1 + rng.below(9), _ => ["0", "1"].get(rng.below(12)) else ".").join("")
  })

  Trial { width: wide, height: high, wishes, rows: given[0], columns: given[1] }
}

test "lopsided motifs, repeated ones and given starts match the model" {
  set_time_limit(120s)
  random_trial(each(0..600)).expect_model()
}

test "with few tries, a plan is the best or says that it may not be, and a refusal is still real" {
  set_time_limit(120s)
  trial = random_trial(each(0..300))
  best = trial.best_symmetry()
  for tries in [0, 1, 3] {
    made = trial.plan(tries) catch Refusal(refusal) {
      if refusal is not :gave_up {
        expect best is none
        trial.expect_refusal(refusal)
      }

      continue
    }

    trial.expect_plan(made)
    found = symmetry(mirrors(made.pattern.rows), mirrors(made.pattern.columns))
    expect if made.gave_up_on_mirror { found < symmetry(true, true) } else { best == found }
  }
}

// Keeps the wishes whose bits are set. The two bits after theirs keep the rows and the columns.
fn Trial.part(self, bits: Int) -> Trial {
  var wishes = List<Wish>()
  for index, wish in @wishes {
    if (bits >> index) % 2 == 1 { wishes.push(wish) }
  }

  Trial {
    ..self,
    wishes,
    rows: if (bits >> @wishes.size) % 2 == 1 { @rows } else { "." },
    columns: if (bits >> @wishes.size) / 2 == 1 { @columns } else { "." },
  }
}

// Some part of the trial is impossible, and giving up either side of the conflict would mend it.
fn Trial.expect_fair_blame(self) {
  _ = @plan() catch Refusal(refusal) {
    :conflict_anywhere(Disagreement { first, second }) = refusal else return
    sides = [first, second].map(demand => match demand.source {
      :given => 1 << (@wishes.size + Int(demand.line.direction))
      :sketch(index, _) => 1 << index
    })

    expect any bits in 0..4 << @wishes.size {
      sides.all(side => bits & side != 0)
        and @part(bits).best_symmetry() is none
        and sides.all(side => @part(bits - side).best_symmetry() is not none)
    }

    return
  }
}

test "of any three motifs, only those that are part of the conflict are blamed" {
  set_time_limit(120s)
  fitting = Motif.all.filter(motif => motif.drawing.lines().size <= 5)
  wishes = List.filled_by(3, _ => Wish { motif: each(fitting), corner: none })
  Trial { width: 7, height: 5, wishes }.expect_fair_blame()
}

test "sketches with places and given starts are only blamed if they're part of the conflict" {
  set_time_limit(120s)
  random_trial(each(0..600)).expect_fair_blame()
}

type RoomySide = Int where 20 <= it <= 31

test "each sketch is a region of its own in the catalog" (
  width: RoomySide,
  height: RoomySide,
  motifs: [Motif; 4],
  seed: Int?,
) {
  asked = request_for(width, height, file_of(motifs), seed: seed, tries: 1_000_000)
  made = plan(asked)
  var unclaimed =
    catalog(made.pattern).flat_map(entry => entry.regions.map(region => region.squares))
  for index, wanted in asked.sketches {
    first = wanted.shape.first_square(made.corners[index])
    found = Shape(
      unclaimed.remove(unclaimed.find_where(squares => squares[0] == first) else panic("no region"))
    )
    expect Set.of(found.outline()).has_all(Set.of(wanted.shape.outline()))
  }
}
