// Searches for places where the sketches agree on every line.
//
// A shape forces each row and column that it touches. Moving it one square across inverts the
// starts that it needs of its rows, and moving it one down inverts those of its columns. Apart from
// that, rows and columns don't affect each other, so the search chooses a shape's rows and its
// columns in separate steps. It takes first the steps that have few choices, or have often had
// none.
part placing_proofs

import ./fill { mirror_or_self }
import ./forced { Forced }
import ./pattern { Direction, Edge, Patch, Pattern, Start }
import ./shape { Shape, Square }
import ./sketch { Sketch, shows_all }

// `placed` has the top left corner of each sketch.
pub type Outcome = placed(List<Square>) | impossible | gave_up

// `gave_up_on_mirror` is true if a search for places that mirror better ran out of tries.
pub data Placement { outcome: Outcome, gave_up_on_mirror: Bool }

// Where a shape's first row or column goes. It's `inverted` if it needs the opposite starts to its
// strip's, as it does when its other offset is odd.
type Slot { offset: Int, inverted: Bool }

// The starts that a shape needs in one direction, when it's in the patch's top left corner.
type Strip { starts: List<Start?> }

// Each pair in this module is indexed by a Direction. `kind` is the position of the first piece
// that has this shape.
type Piece { shape: Shape, kind: Size, strips: [Strip; 2] }

// The pieces, and the slots that each has so far.
type Board { pieces: List<Piece>, slots: List<[Slot?; 2]>, goal: ProofOnly<Goal> }
  claim is_set_up(@pieces, @slots, @goal.sketches)

// A piece's choice of a slot, when its other strip has the slot `crossing`.
type Step { kind: Size, direction: Direction, crossing: Slot? }

// A choice that was searched in full, and led nowhere. Pieces of one shape can trade places, so it
// would lead nowhere for the others too. Without these, ten copies are tried in 10! orders.
type DeadEnd { step: Step, slot: Slot }

// While `mirrored` is true, each line starts as its mirror image does.
type Lines { starts: List<Start?>, mirrored: Bool }

type Search {
  board: Board,
  lines: [Lines; 2],
  taken: Set<Square>,       // the first square of each piece that has both of its slots
  weights: List<[Int; 2]>,  // A strip's weight grows each time that it's left with no slot.
  dead_ends: List<DeadEnd> = [],
  tries_left: Int = 0,
}

// No pattern that keeps the forced starts shows all the sketches.
pub spec fn has_no_places(patch: Patch, forced: Forced, sketches: [Sketch]) -> Bool {
  every pattern: Pattern, corners: List<Square> {
    not (pattern.patch == patch
      and forced.is_kept_by(pattern)
      and shows_all(pattern, sketches, corners))
  }
}

// Places each sketch that has no place yet, as near the middle as it can, and as a shape of its
// own. Each sketch has to agree with itself, and `forced` has to include those that have a place.
//
// It looks first for places that let the whole pattern mirror, and then settles for less. Each of
// those searches gives up after `tries` dead ends, since some would otherwise run for years.
pub fn place(patch: Patch, forced: Forced, sketches: [Sketch], tries: Int) -> Placement {
  claim if result.outcome is :impossible { has_no_places(patch, forced, sketches) }
  claim if result.outcome is :gave_up {
    any sketch in sketches { sketch.corner is none }
  }

  var gave_up_on_mirror = false
  for mirrored in [[true, true], [false, true], [true, false]] {
    outcome = search(patch, forced, sketches, mirrored, tries)
    if outcome is :placed(_) { return Placement { outcome, gave_up_on_mirror } }
    if outcome is :gave_up { gave_up_on_mirror = true }
  }

  Placement { outcome: search(patch, forced, sketches, [false, false], tries), gave_up_on_mirror }
}

// Returns false if there are places, or if the tries ran out.
pub fn is_hopeless(patch: Patch, forced: Forced, sketches: [Sketch], tries: Int) -> Bool {
  search(patch, forced, sketches, [false, false], tries) is :impossible
}

fn search(
  patch: Patch,
  forced: Forced,
  sketches: [Sketch],
  mirrored: [Bool; 2],
  tries: Int,
) -> Outcome {
  claim if result is :impossible and mirrored == [false, false] {
    has_no_places(patch, forced, sketches)
  }

  claim if result is :gave_up {
    any sketch in sketches { sketch.corner is none }
  }

  rows = Lines.of(forced.starts(:row, patch.line_count(:row)), mirrored[0]) else return :impossible
  columns =
    Lines.of(forced.starts(:column, patch.line_count(:column)), mirrored[1]) else return :impossible
  var state = Search(Board(sketches, [rows, columns]), [rows, columns])
  state.run_with_restarts(tries)
}

fn Search.new(board: Board, lines: [Lines; 2]) -> Search {
  proved require board.goal.lines == lines
  claim identical(result.board, board) and result.is_sound()

  var taken = Set<Square>()
  for index in 0..board.pieces.size {
    if board.first_square(index) is some(square) { taken.add(square) }
  }

  Search { board, lines, taken, weights: List.filled(board.pieces.size, [1, 1]) }
}

// One bad early choice can hide behind millions of later ones. So the search starts again, for a
// little longer each time, and what it has learned about the strips changes its order.
fn Search.run_with_restarts(edit self, tries: Int) -> Outcome {
  proved require @is_sound()
  claim if result is :impossible { (old @board).has_no_answer() }
  claim if result is :gave_up { not (old @board).is_full() }

  var unspent = tries, allowance = 50
  loop {
    // A run that gives up leaves the board as it was, so each one searches the whole problem.
    invariant identical(@board, old @board) and @is_sound()

    @tries_left = min(unspent, allowance)
    unspent -= @tries_left
    @dead_ends.clear()
    outcome = @run()
    if outcome is not :gave_up or unspent == 0 { return outcome }
    allowance += allowance / 4
  }
}

// Unless it places every piece, this leaves the board and the lines where they were.
fn Search.run(edit self) -> Outcome {
  proved require @is_sound()
  claim if result is :impossible { (old @board).has_no_answer() }
  claim if result is :gave_up { not (old @board).is_full() }
  claim if result is not :placed(_) {
    identical(@board, old @board) and @lines == old @lines and (old @taken).has_all(@taken)
  }

  claim if result is not :placed(_) { (old @dead_ends).is_prefix_of(@dead_ends) and @is_sound() }

  (index, direction, slots) = @tightest_step() else return :placed(
    List.filled_by(
      @board.pieces.size,
      at => @board.corner(at) else panic("every piece has its slots"),
    )
  )

  axis = Int(direction)
  if slots.is_empty() { @weights[index][axis] += 1 }
  before = copy @lines[axis]
  spec board = @board
  for at, slot in slots {
    invariant identical(@board, board) and @lines == old @lines and (old @taken).has_all(@taken)
    invariant (old @dead_ends).is_prefix_of(@dead_ends) and @is_sound()
    invariant every tried in slots[..at] { board.rules_out(index, direction, tried) }

    spec ends = @dead_ends
    spec taken = @taken
    @lines[axis].settle(@board.pieces[index].strips[axis], slot)
    @board.slots[index][axis] = slot
    first_square = @board.first_square(index)
    if first_square is some(square) { @taken.add(square) }

    spec next = @board
    proof lines_stay_sound(board, next, old @lines, @lines, index, direction, slot)
    proof dead_ends_stay_dead(board, next, ends, index, direction, slot)
    prove @board.accounts_for(@taken)
    known = @dead_ends.size
    outcome = @run()
    if outcome is :placed(_) { return outcome }

    // The dead ends that were found below may depend on this slot.
    @dead_ends.truncate(known)
    if first_square is some(square) { _ = @taken.swap_remove(square) }
    @board.slots[index][axis] = none
    @lines[axis] = before
    prove identical(@board, board) and @lines == old @lines and @dead_ends == ends
    prove taken.has_all(@taken)
    prove @is_sound()
    if outcome is :gave_up or @tries_left <= 0 { return :gave_up }
    @tries_left -= 1
    proof failed_slot_is_ruled_out(board, next, index, direction, slot)
    proof copies_trade_places(board, index, DeadEnd { step: board.step(index, direction), slot })
    @dead_ends.push(DeadEnd { step: @board.step(index, direction), slot })
  }

  proof no_slot_no_answer(board, index, direction)
  :impossible
}

// Returns the piece and direction that have the fewest slots left for their weight, with those
// slots, nearest the middle first. Returns none when every piece is placed.
fn Search.tightest_step(self) -> (Int, Direction, List<Slot>)? {
  proved require @is_sound()
  claim if result is some((index, direction, slots)) { @board.has_choices(index, direction, slots) }

  var tightest: (Int, Direction, List<Slot>)? = none, fewest = Int.max_value(), its_weight = 1
  var weighed = List<(Step, Int)>()
  for index, piece in @board.pieces {
    invariant if tightest is some((best, way, choices)) { @board.has_choices(best, way, choices) }

    for direction in Direction.all {
      if @board.slots[index][Int(direction)] is not none { continue }
      weight = @weights[index][Int(direction)]

      // Copies of a shape that face the same step have the same slots, so only a heavier one can
      // win.
      step = @board.step(index, direction)
      if piece.kind != index and weighed.any(other => other.0 == step and other.1 >= weight) {
        continue
      }

      weighed.push((step, weight))

      enough = if tightest is none { fewest } else { (fewest * weight).ceil_div(its_weight) }
      var slots = @open_slots(index, direction, enough)
      if slots.size < enough {
        its_weight = weight
        fewest = slots.size
        middle = @middle_slot(piece, direction)
        slots.sort_by(
          slot => ((slot.offset - middle.offset).abs(), slot.inverted != middle.inverted)
        )
        tightest = (index, direction, slots)
      }
    }
  }

  tightest
}

// Returns the slot that a piece would have in the middle of the patch.
fn Search.middle_slot(self, piece: Piece, direction: Direction) -> Slot {
  (axis, crossing) = (Int(direction), Int(direction.crossing()))
  Slot {
    offset: @lines[axis].middle_offset(piece.strips[axis]),
    inverted: is_odd(@lines[crossing].middle_offset(piece.strips[crossing])),
  }
}

// Stops looking once it has found `enough`.
fn Search.open_slots(self, index: Int, direction: Direction, enough: Int) -> List<Slot> {
  proved require @is_sound() and @board.is_open(index, direction)
  claim if result.size < enough { @board.has_choices(index, direction, result) }

  last =
    @lines[Int(direction)].starts.size - @board.pieces[index].strips[Int(direction)].starts.size
  var slots = List<Slot>()
  for offset in 0..last + 1 {
    invariant every slot: Slot {
      if 0 <= slot.offset < offset { slots.has(slot) or @board.rules_out(index, direction, slot) }
    }

    if slots.size >= enough { return slots }
    for inverted in [false, true] {
      slot = Slot { offset, inverted }
      if @allows(index, direction, slot) { slots.push(slot) }
    }
  }

  slots
}

fn Search.allows(self, index: Int, direction: Direction, slot: Slot) -> Bool {
  proved require @is_sound() and @board.is_open(index, direction)
  claim result or @board.rules_out(index, direction, slot)

  piece = @board.pieces[index]
  step = @board.step(index, direction)
  proof misfit_is_ruled_out(@board, @lines, index, direction, slot)
  @suits_crossing_slot(index, step, slot)
    and @lines[Int(direction)].admits(piece.strips[Int(direction)], slot)
    and not @dead_ends.has(DeadEnd { step, slot })
}

// A piece's two slots have to describe one place, which no other piece has.
fn Search.suits_crossing_slot(self, index: Int, step: Step, slot: Slot) -> Bool {
  proved require @board.accounts_for(@taken) and @board.is_open(index, step.direction)
  proved require step.crossing == @board.slots[index][Int(step.direction.crossing())]
  claim result or @board.rules_out(index, step.direction, slot)

  crossing = step.crossing else return true
  corner = match step.direction {
    :row => Square { row: slot.offset, column: crossing.offset }
    :column => Square { row: crossing.offset, column: slot.offset }
  }

  slot.inverted == is_odd(crossing.offset)
    and crossing.inverted == is_odd(slot.offset)
    and not @taken.has(@board.pieces[index].shape.first_square(corner))
}

fn is_odd(number: Int) -> Bool { number % 2 == 1 }

fn Board.new(sketches: [Sketch], lines: [Lines; 2]) -> Board {
  claim result.goal.sketches == sketches and result.goal.lines == lines
  claim if every sketch in sketches { sketch.corner is not none } { result.is_full() }
  claim every pattern: Pattern, corners: List<Square> {
    if result.goal.is_met_by(pattern, corners) { result.is_answer(pattern, corners) }
  }

  pieces = List.filled_by(sketches.size, index => {
    shape = sketches[index].shape
    Piece {
      shape,
      kind: sketches.find_where(other => other.shape == shape) else index,
      strips: [Strip(shape, :row), Strip(shape, :column)],
    }
  })

  Board {
    pieces,
    slots: sketches.map(sketch => slots_at(sketch.corner)),
    goal: proof_only(Goal { sketches, lines }),
  }
}

fn slots_at(place: Square?) -> [Slot?; 2] {
  corner = place else return [none, none]
  [
    Slot { offset: corner.row, inverted: is_odd(corner.column) },
    Slot { offset: corner.column, inverted: is_odd(corner.row) },
  ]
}

fn Board.step(self, index: Int, direction: Direction) -> Step {
  Step { kind: @pieces[index].kind, direction, crossing: @slots[index][Int(direction.crossing())] }
}

fn Board.corner(self, index: Int) -> Square? {
  Square {
    row: (try @slots[index][Int(Direction.row)]).offset,
    column: (try @slots[index][Int(Direction.column)]).offset,
  }
}

fn Board.first_square(self, index: Int) -> Square? {
  @pieces[index].shape.first_square(try @corner(index))
}

fn Strip.new(shape: Shape, direction: Direction) -> Strip {
  claim result.is_of(shape, direction)

  squares = if direction == :row { shape.height } else { shape.width }
  var starts: List<Start?> = List.filled(squares + 1, none)
  for edge in shape.outline() {
    if edge.line.direction == direction { starts[edge.line.index] = edge.needed_start() }
  }

  Strip { starts }
}

fn Strip.start(self, index: Int, slot: Slot) -> Start? {
  start = try @starts[index]
  if slot.inverted { start.opposite() } else { start }
}

// Returns none if the lines are to mirror, and those that are forced don't.
fn Lines.of(forced: [Start?], mirrored: Bool) -> Lines? {
  claim every starts: List<Start> {
    if (Lines { starts: forced, mirrored }).are_kept_by(starts) {
      result is some(made) and made.are_kept_by(starts)
    }
  }

  var lines = Lines { starts: List.filled(forced.size, none), mirrored }
  for index, start in forced {
    needed = start else continue
    if lines.starts[index] == needed.opposite() { return none }
    lines.set(index, needed)
  }

  lines
}

// Returns the line that has to start as this one does, which may be itself.
fn Lines.partner(self, index: Int) -> Int {
  if @mirrored { mirror_or_self(index, @starts.size) } else { index }
}

fn Lines.middle_offset(self, strip: Strip) -> Int { (@starts.size - strip.starts.size) / 2 }

fn Lines.admits(self, strip: Strip, slot: Slot) -> Bool {
  claim result or every starts: List<Start> {
    not (@are_kept_by(starts) and strip.is_kept_by(starts, slot))
  }

  for index in 0..strip.starts.size {
    needed = strip.start(index, slot) else continue
    if @starts[slot.offset + index] == needed.opposite() { return false }

    // A strip that lies across the mirror has to agree with its own image.
    image = @partner(slot.offset + index) - slot.offset
    if 0 <= image < index and strip.start(image, slot) == needed.opposite() { return false }
  }

  true
}

fn Lines.settle(edit self, strip: Strip, slot: Slot) {
  claim every starts: List<Start> {
    if (old self).are_kept_by(starts) and strip.is_kept_by(starts, slot) { @are_kept_by(starts) }
  }

  for index in 0..strip.starts.size {
    if strip.start(index, slot) is some(start) { @set(slot.offset + index, start) }
  }
}

fn Lines.set(edit self, index: Int, start: Start) {
  @starts[index] = start
  @starts[@partner(index)] = start
}
