// Why the search never misses an arrangement.
//
// An answer is a pattern and a corner for each sketch that meet the goal, and agree with the slots
// that have been chosen so far. All else that the search keeps is true of every answer, so a slot
// that it passes over is in none of them.
part of placing

// `lines` are as they were before any slot was chosen.
spec data Goal { sketches: List<Sketch>, lines: [Lines; 2] }

spec fn Lines.are_kept_by(self, starts: [Start]) -> Bool {
  starts.size == @starts.size
    and (every index, start in @starts { start is none or start == starts[index] })
    and every index, start in starts {
      every other, image in starts {
        if @mirrored and fill.are_images(index, other, starts.size) { start == image }
      }
    }
}

spec fn keeps(pattern: Pattern, lines: [Lines; 2]) -> Bool {
  lines[0].are_kept_by(pattern.rows) and lines[1].are_kept_by(pattern.columns)
}

spec fn Goal.is_met_by(self, pattern: Pattern, corners: [Square]) -> Bool {
  keeps(pattern, @lines) and shows_all(pattern, @sketches, corners)
}

// Some edge of the shape's border needs each start that the strip has.
spec fn Strip.is_of(self, shape: Shape, direction: Direction) -> Bool {
  @starts.size == 1 + (if direction == :row { shape.height } else { shape.width })
    and every index, start in @starts {
      start is none or any edge: Edge {
        shape.is_border(edge)
          and edge.line.direction == direction
          and edge.line.index == index
          and (start == Start.stitch) == (edge.along % 2 == 0)
      }
    }
}

spec fn Strip.is_kept_by(self, starts: [Start], slot: Slot) -> Bool {
  0 <= slot.offset <= starts.size - @starts.size and every index, start in @starts {
    start is none or (start == starts[slot.offset + index]) != slot.inverted
  }
}

spec fn is_set_up(pieces: [Piece], slots: [[Slot?; 2]], sketches: [Sketch]) -> Bool {
  pieces.size == sketches.size and slots.size == sketches.size and every index, piece in pieces {
    piece.shape == sketches[index].shape
      and piece.kind < sketches.size
      and piece.shape == sketches[piece.kind].shape
      and piece.strips[0].is_of(piece.shape, :row)
      and piece.strips[1].is_of(piece.shape, :column)
      and (sketches[index].corner is none
        or (slots[index][0] is not none and slots[index][1] is not none))
  }
}

// A piece that has this slot, or none yet, may end up with this corner.
spec fn leads_to(chosen: Slot?, direction: Direction, corner: Square) -> Bool {
  slot = chosen else return true
  slot.offset == corner.offset(direction)
    and slot.inverted == (corner.offset(direction.crossing()) % 2 == 1)
}

spec fn Board.is_answer(self, pattern: Pattern, corners: [Square]) -> Bool {
  @goal.is_met_by(pattern, corners) and every index, pair in @slots {
    leads_to(pair[0], :row, corners[index]) and leads_to(pair[1], :column, corners[index])
  }
}

spec fn Board.has_no_answer(self) -> Bool {
  every pattern: Pattern, corners: List<Square> { not @is_answer(pattern, corners) }
}

spec fn Board.is_full(self) -> Bool {
  every pair in @slots { pair[0] is not none and pair[1] is not none }
}

spec fn Board.is_open(self, index: Int, direction: Direction) -> Bool {
  0 <= index < @slots.size and @slots[index][Int(direction)] is none
}

spec fn Board.rules_out(self, index: Int, direction: Direction, slot: Slot) -> Bool {
  opaque
  every pattern: Pattern, corners: List<Square> {
    not (@is_answer(pattern, corners)
      and 0 <= index < corners.size
      and leads_to(slot, direction, corners[index]))
  }
}

// The strip is still to be placed, and every answer has it in one of these slots.
spec fn Board.has_choices(self, index: Int, direction: Direction, slots: [Slot]) -> Bool {
  @is_open(index, direction)
    and every slot: Slot { slots.has(slot) or @rules_out(index, direction, slot) }
}

// The piece is of the step's kind, and can still go wherever a piece that faces the step can.
spec fn Board.can_face(self, index: Int, step: Step) -> Bool {
  if not @is_open(index, step.direction) { return false }
  crossing = @slots[index][Int(step.direction.crossing())]
  @pieces[index].kind == step.kind and (crossing is none or crossing == step.crossing)
}

spec fn DeadEnd.covers(self, corner: Square) -> Bool {
  leads_to(@slot, @step.direction, corner)
    and leads_to(@step.crossing, @step.direction.crossing(), corner)
}

spec fn Board.is_dead(self, end: DeadEnd) -> Bool {
  opaque
  every pattern: Pattern, corners: List<Square> {
    every index, corner in corners {
      not (@is_answer(pattern, corners) and @can_face(index, end.step) and end.covers(corner))
    }
  }
}

spec fn Board.implies(self, lines: [Lines; 2]) -> Bool {
  opaque
  every pattern: Pattern, corners: List<Square> {
    if @is_answer(pattern, corners) { keeps(pattern, lines) }
  }
}

spec fn Board.accounts_for(self, taken: Set<Square>) -> Bool {
  every square in taken {
    any index, pair in @slots {
      first = @pieces[index].shape.squares[0]
      pair[0] is some(row)
        and pair[1] is some(column)
        and square.row == row.offset + first.row
        and square.column == column.offset + first.column
    }
  }
}

spec fn Search.is_sound(self) -> Bool {
  @board.implies(@lines)
    and @board.accounts_for(@taken)
    and every end in @dead_ends { @board.is_dead(end) }
}

// The board is `earlier` with one more slot chosen.
spec fn Board.follows(self, earlier: Board, index: Int, direction: Direction, slot: Slot) -> Bool {
  earlier.is_open(index, direction)
    and identical(@goal, earlier.goal)
    and identical(@pieces, earlier.pieces)
    and @slots[index][Int(direction)] == slot
    and @slots[index][Int(direction.crossing())] == earlier.slots[index][Int(direction.crossing())]
    and every at, pair in @slots { at == index or pair == earlier.slots[at] }
}

proof fn misfit_is_ruled_out(
  board: Board,
  lines: [Lines; 2],
  index: Int,
  direction: Direction,
  slot: Slot,
) {
  require board.implies(lines), board.is_open(index, direction)
  claim board.rules_out(index, direction, slot) or any starts: List<Start> {
    lines[Int(direction)].are_kept_by(starts)
      and board.pieces[index].strips[Int(direction)].is_kept_by(starts, slot)
  }

  prove every pattern: Pattern, corners: List<Square> {
    if board.is_answer(pattern, corners) and leads_to(slot, direction, corners[index]) {
      lines[Int(direction)].are_kept_by(pattern.starts(direction))
        and board.pieces[index].strips[Int(direction)].is_kept_by(pattern.starts(direction), slot)
    }
  }
}

proof fn answers_narrow(board: Board, next: Board, index: Int, direction: Direction, slot: Slot) {
  require next.follows(board, index, direction, slot)
  claim every pattern: Pattern, corners: List<Square> {
    next.is_answer(pattern, corners)
      == (board.is_answer(pattern, corners) and leads_to(slot, direction, corners[index]))
  }
}

proof fn lines_stay_sound(
  board: Board,
  next: Board,
  lines: [Lines; 2],
  settled: [Lines; 2],
  index: Int,
  direction: Direction,
  slot: Slot,
) {
  require next.follows(board, index, direction, slot), board.implies(lines)
  require settled[Int(direction.crossing())] == lines[Int(direction.crossing())]
  require every starts: List<Start> {
    if lines[Int(direction)].are_kept_by(starts)
        and board.pieces[index].strips[Int(direction)].is_kept_by(starts, slot) {
      settled[Int(direction)].are_kept_by(starts)
    }
  }

  claim next.implies(settled)

  answers_narrow(board, next, index, direction, slot)
  prove every pattern: Pattern, corners: List<Square> {
    if next.is_answer(pattern, corners) { keeps(pattern, settled) }
  }
}

proof fn dead_ends_stay_dead(
  board: Board,
  next: Board,
  ends: [DeadEnd],
  index: Int,
  direction: Direction,
  slot: Slot,
) {
  require next.follows(board, index, direction, slot), every end in ends { board.is_dead(end) }
  claim every end in ends { next.is_dead(end) }

  answers_narrow(board, next, index, direction, slot)
}

proof fn failed_slot_is_ruled_out(
  board: Board,
  next: Board,
  index: Int,
  direction: Direction,
  slot: Slot,
) {
  require next.follows(board, index, direction, slot), next.has_no_answer()
  claim board.rules_out(index, direction, slot)
}

// If an answer had another copy at the dead end, trading the two would put this one there.
proof fn copies_trade_places(board: Board, index: Int, end: DeadEnd) {
  require board.is_open(index, end.step.direction),
    end.step == board.step(index, end.step.direction)
  require board.rules_out(index, end.step.direction, end.slot)
  claim board.is_dead(end)

  prove every pattern: Pattern, corners: List<Square> {
    every other, corner in corners {
      if board.is_answer(pattern, corners)
          and board.can_face(other, end.step)
          and end.covers(corner) {
        false
      }
    }
  } by {
    traded = corners.with_item_at(other, corners[index]).with_item_at(index, corner)
    prove board.is_answer(pattern, traded)
  }
}

proof fn no_slot_no_answer(board: Board, index: Int, direction: Direction) {
  require board.is_open(index, direction),
    every slot: Slot { board.rules_out(index, direction, slot) }
  claim board.has_no_answer()

  prove every pattern: Pattern, corners: List<Square> {
    if board.is_answer(pattern, corners) { false }
  } by {
    corner = corners[index]
    prove board.rules_out(index, direction, Slot {
      offset: corner.offset(direction),
      inverted: corner.offset(direction.crossing()) % 2 == 1,
    })
  }
}
