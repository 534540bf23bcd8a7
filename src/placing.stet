// Searches for places where the sketches agree on every line.
//
// A shape forces each row and column that it touches. Moving it one square across flips the starts
// that it needs of its rows, and moving it one down flips those of its columns. Apart from that,
// rows and columns don't affect each other, so the search chooses a shape's rows and its columns in
// separate steps. It takes first the steps that have few choices, or have often had none.
import ./fill { mirror }
import ./forced { Forced }
import ./pattern { Direction, Patch, Start }
import ./shape { Shape, Square }
import ./sketch { Sketch }

// `placed` has the top left corner of each sketch.
pub type Outcome = placed(List<Square>) | impossible | gave_up

// `gave_up_on_mirror` is true if a search for places that mirror better ran out of tries.
pub data Placement { outcome: Outcome, gave_up_on_mirror: Bool }

// Where a shape's first row or column goes, and whether the starts that it needs are flipped.
type Slot { offset: Int, flipped: Bool }

// The starts that a shape needs in one direction, when it's in the patch's top left corner.
type Strip { starts: List<Start?> }

// Each pair in this module is indexed by a Direction. `kind` is the position of the first piece
// that has this shape.
type Piece { shape: Shape, kind: Size, strips: [Strip; 2] }

// The pieces, and the slots that each has so far.
type Board { pieces: List<Piece>, slots: List<[Slot?; 2]> }

// A piece's choice of a slot, when its other strip has the slot `crossing`.
type Step { kind: Size, direction: Direction, crossing: Slot? }

// A choice that was searched in full, and led nowhere. Pieces of one shape can trade places, so it
// would lead nowhere for the others too. Without these, ten copies are tried in 10! orders.
type DeadEnd { step: Step, slot: Slot }

// While `mirrored` is true, each line starts as its mirror image does.
type Lines { starts: List<Start?>, mirrored: Bool }

type Search {
  board: Board,
  lines: [Lines; 2],
  taken: Set<Square>,       // the first square of each piece that has both of its slots
  weights: List<[Int; 2]>,  // A strip's weight grows each time that it's left with no slot.
  dead_ends: List<DeadEnd> = [],
  tries_left: Int = 0,
}

// Places each sketch that has no place yet, as near the middle as it can, and as a shape of its
// own. Each sketch has to agree with itself, and `forced` has to include those that have a place.
//
// It looks first for places that let the whole pattern mirror, and then settles for less. Each of
// those searches gives up after `tries` dead ends, since some would otherwise run for years.
pub fn place(patch: Patch, forced: Forced, sketches: [Sketch], tries: Int) -> Placement {
  board = Board(sketches)
  var outcome = Outcome.impossible, gave_up_on_mirror = false
  for (rows_mirror, columns_mirror) in [
    (true, true),
    (false, true),
    (true, false),
    (false, false),
  ] {
    rows = Lines.of(forced.starts(:row, patch.line_count(:row)), rows_mirror) else continue
    columns =
      Lines.of(forced.starts(:column, patch.line_count(:column)), columns_mirror) else continue
    var search = Search(board, [rows, columns])
    outcome = search.run_with_restarts(tries)
    if outcome is :placed(_) { break }
    if outcome is :gave_up { gave_up_on_mirror = true }
  }

  Placement { outcome, gave_up_on_mirror }
}

fn Search.new(board: Board, lines: [Lines; 2]) -> Search {
  var taken = Set<Square>()
  for index in 0..board.pieces.size {
    if board.first_square(index) is some(square) { taken.add(square) }
  }

  Search { board, lines, taken, weights: List.filled(board.pieces.size, [1, 1]) }
}

// One bad early choice can hide behind millions of later ones. So the search starts again, for a
// little longer each time, and what it has learned about the strips changes its order.
fn Search.run_with_restarts(edit self, tries: Int) -> Outcome {
  var unspent = tries, allowance = 50
  loop {
    @tries_left = min(unspent, allowance)
    unspent -= @tries_left
    @dead_ends.clear()
    outcome = @run()
    if outcome is not :gave_up or unspent == 0 { return outcome }
    allowance += allowance / 4
  }
}

// Unless it places every piece, this leaves the board and the lines where they were.
fn Search.run(edit self) -> Outcome {
  (index, direction, slots) = @tightest_step() else return :placed(
    List.filled_by(
      @board.pieces.size,
      at => @board.corner(at) else panic("every piece has its slots"),
    )
  )

  axis = Int(direction)
  if slots.is_empty() { @weights[index][axis] += 1 }
  before = copy @lines[axis]
  for slot in slots {
    @lines[axis].settle(@board.pieces[index].strips[axis], slot)
    @board.slots[index][axis] = slot
    first_square = @board.first_square(index)
    if first_square is some(square) { @taken.add(square) }

    known = @dead_ends.size
    outcome = @run()
    if outcome is :placed(_) { return outcome }

    // The dead ends that were found below may depend on this slot.
    @dead_ends.truncate(known)
    if first_square is some(square) { _ = @taken.swap_remove(square) }
    @board.slots[index][axis] = none
    @lines[axis] = before
    if outcome is :gave_up or @tries_left <= 0 { return :gave_up }
    @tries_left -= 1
    @dead_ends.push(DeadEnd { step: @board.step(index, direction), slot })
  }

  :impossible
}

// Returns the piece and direction that have the fewest slots left for their weight, with those
// slots, nearest the middle first. Returns none when every piece is placed.
fn Search.tightest_step(self) -> (Int, Direction, List<Slot>)? {
  var tightest: (Int, Direction, List<Slot>)? = none, fewest = Int.max_value(), its_weight = 1
  var weighed = List<(Step, Int)>()
  for index, piece in @board.pieces {
    for direction in Direction.all {
      if @board.slots[index][Int(direction)] is not none { continue }
      weight = @weights[index][Int(direction)]

      // Copies of a shape that face the same step have the same slots, so only a heavier one can
      // win.
      step = @board.step(index, direction)
      if piece.kind != index and weighed.any(other => other.0 == step and other.1 >= weight) {
        continue
      }

      weighed.push((step, weight))

      enough = if tightest is none { fewest } else { (fewest * weight).ceil_div(its_weight) }
      var slots = @open_slots(index, direction, enough)
      if slots.size < enough {
        its_weight = weight
        fewest = slots.size
        middle = @middle_slot(piece, direction)
        slots.sort_by(slot => ((slot.offset - middle.offset).abs(), slot.flipped != middle.flipped))
        tightest = (index, direction, slots)
      }
    }
  }

  tightest
}

// Returns the slot that a piece would have in the middle of the patch.
fn Search.middle_slot(self, piece: Piece, direction: Direction) -> Slot {
  (axis, crossing) = (Int(direction), Int(direction.crossing()))
  Slot {
    offset: @lines[axis].middle_offset(piece.strips[axis]),
    flipped: is_odd(@lines[crossing].middle_offset(piece.strips[crossing])),
  }
}

// Stops looking once it has found `enough`.
fn Search.open_slots(self, index: Int, direction: Direction, enough: Int) -> List<Slot> {
  lines = @lines[Int(direction)]
  piece = @board.pieces[index]
  strip = piece.strips[Int(direction)]
  step = @board.step(index, direction)
  var slots = List<Slot>()
  for offset in 0..=lines.starts.size - strip.starts.size {
    if slots.size >= enough { break }
    for flipped in [false, true] {
      slot = Slot { offset, flipped }
      if @suits_crossing_slot(piece, step, slot)
          and lines.admits(strip, slot)
          and not @dead_ends.has(DeadEnd { step, slot }) {
        slots.push(slot)
      }
    }
  }

  slots
}

// A piece's two slots have to describe one place, which no other piece has.
fn Search.suits_crossing_slot(self, piece: Piece, step: Step, slot: Slot) -> Bool {
  crossing = step.crossing else return true
  corner = match step.direction {
    :row => Square { row: slot.offset, column: crossing.offset }
    :column => Square { row: crossing.offset, column: slot.offset }
  }

  slot.flipped == is_odd(crossing.offset)
    and crossing.flipped == is_odd(slot.offset)
    and not @taken.has(piece.shape.first_square(corner))
}

fn is_odd(number: Int) -> Bool { number % 2 == 1 }

fn Board.new(sketches: [Sketch]) -> Board {
  pieces = List.filled_by(sketches.size, index => {
    shape = sketches[index].shape
    Piece {
      shape,
      kind: sketches.find_where(other => other.shape == shape) else index,
      strips: [Strip(shape, :row), Strip(shape, :column)],
    }
  })

  Board { pieces, slots: sketches.map(sketch => slots_at(sketch.corner)) }
}

fn slots_at(place: Square?) -> [Slot?; 2] {
  corner = place else return [none, none]
  [
    Slot { offset: corner.row, flipped: is_odd(corner.column) },
    Slot { offset: corner.column, flipped: is_odd(corner.row) },
  ]
}

fn Board.step(self, index: Int, direction: Direction) -> Step {
  Step { kind: @pieces[index].kind, direction, crossing: @slots[index][Int(direction.crossing())] }
}

fn Board.corner(self, index: Int) -> Square? {
  Square {
    row: (try @slots[index][Int(Direction.row)]).offset,
    column: (try @slots[index][Int(Direction.column)]).offset,
  }
}

fn Board.first_square(self, index: Int) -> Square? {
  @pieces[index].shape.first_square(try @corner(index))
}

fn Strip.new(shape: Shape, direction: Direction) -> Strip {
  squares = if direction == :row { shape.height } else { shape.width }
  var starts: List<Start?> = List.filled(squares + 1, none)
  for edge in shape.outline() {
    if edge.line.direction == direction { starts[edge.line.index] = edge.needed_start() }
  }

  Strip { starts }
}

fn Strip.start(self, index: Int, slot: Slot) -> Start? {
  start = try @starts[index]
  if slot.flipped { start.opposite() } else { start }
}

// Returns none if the lines are to mirror, and those that are forced don't.
fn Lines.of(forced: [Start?], mirrored: Bool) -> Lines? {
  var lines = Lines { starts: List.filled(forced.size, none), mirrored }
  for index, start in forced {
    needed = start else continue
    if lines.starts[index] == needed.opposite() { return none }
    lines.set(index, needed)
  }

  lines
}

// Returns the line that has to start as this one does, which may be itself.
fn Lines.partner(self, index: Int) -> Int {
  if @mirrored { mirror(index, @starts.size) else index } else { index }
}

fn Lines.middle_offset(self, strip: Strip) -> Int { (@starts.size - strip.starts.size) / 2 }

fn Lines.admits(self, strip: Strip, slot: Slot) -> Bool {
  for index in 0..strip.starts.size {
    needed = strip.start(index, slot) else continue
    if @starts[slot.offset + index] == needed.opposite() { return false }

    // A strip that lies across the mirror has to agree with its own image.
    image = @partner(slot.offset + index) - slot.offset
    if 0 <= image < index and strip.start(image, slot) == needed.opposite() { return false }
  }

  true
}

fn Lines.settle(edit self, strip: Strip, slot: Slot) {
  for index in 0..strip.starts.size {
    if strip.start(index, slot) is some(start) { @set(slot.offset + index, start) }
  }
}

fn Lines.set(edit self, index: Int, start: Start) {
  @starts[index] = start
  @starts[@partner(index)] = start
}
