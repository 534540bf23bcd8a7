// Finds what to blame for an impossible request. It first narrows the request down to the sketches
// and given starts that make it so, since a refusal that named any other would have the stitcher
// give up something for nothing. Then it finds a line that those disagree on.
part of plan

// Something that the stitcher could leave out of her request.
type Party = given(Direction) | sketch(index: Int)

// Finds a line to blame when no places would do. It gives each culprit's sketch in turn its best
// place, until one of them disagrees even there.
fn explain(request: Request, fixed: [Demand]) -> Refusal {
  proved require all_fit(request), every demand in fixed { was_made(request, demand) }
  claim is_true_of(request, result) and result is not :gave_up

  parties = culprits(request, fixed)
  var so_far = made_by(parties, fixed), taken = Set<Square>()
  for sketch in sketches_of(parties, request) {
    if sketch.corner is some(corner) { taken.add(sketch.shape.first_square(corner)) }
  }

  for index, sketch in request.sketches {
    invariant every demand in so_far { was_made(request, demand) }

    if sketch.corner is not none or not parties.has(:sketch(index)) { continue }
    forced = deduce(so_far) catch e { return :conflict_anywhere(e) }
    corner = best_corner(request.patch, forced, taken, sketch.shape) else return :no_room(index)
    taken.add(sketch.shape.first_square(corner))
    so_far.append(demands(sketch.shape, index, corner))
  }

  _ = deduce(so_far) catch e { return :conflict_anywhere(e) }
  panic("the search would have found these places")
}

// Returns parties that can't all be satisfied, but could be without any one of them. A party stays
// in if the tries run out before it's cleared.
fn culprits(request: Request, fixed: [Demand]) -> Set<Party> {
  everyone = Direction.all.map(direction => Party.given(direction))
    + List.filled_by(request.sketches.size, index => Party.sketch(index))

  // There are fewer than two searches for each party, and they share the tries.
  hurried = Request { ..request, tries: request.tries / everyone.size }
  var accused = Set.of(everyone)
  clear(hurried, fixed, everyone, edit accused)
  accused
}

// Drops each suspect that the other accused would conflict without. Most are innocent, so it tries
// many at once.
fn clear(request: Request, fixed: [Demand], suspects: [Party], edit accused: Set<Party>) {
  others = accused.difference(Set.of(suspects))
  forced = deduce(made_by(others, fixed)) catch _ { panic("the fixed demands agree") }
  if placing.is_hopeless(request.patch, forced, sketches_of(others, request), request.tries) {
    accused = others
  } else if suspects.size > 1 {
    clear(request, fixed, suspects[suspects.size / 2..], edit accused)
    clear(request, fixed, suspects[..suspects.size / 2], edit accused)
  }
}

// Returns the place where the fewest of a shape's stitches are ruled out. It passes over a place
// where the shape is stitched already, for a sketch that has taken it.
fn best_corner(patch: Patch, forced: Forced, taken: Set<Square>, shape: Shape) -> Square? {
  claim if result is some(corner) { shape.lies_on(patch, corner) }

  outline = shape.outline()
  var best: Square? = none, fewest = Int.max_value()
  for row in 0..=patch.height - shape.height {
    for column in 0..=patch.width - shape.width {
      corner = Square { row, column }
      missing = outline.count(edge => forced.rules_out(moved_edge(edge, corner)))
      if missing == 0 and not taken.has(shape.first_square(corner)) { return corner }
      if 0 < missing < fewest { (best, fewest) = (corner, missing) }
    }
  }

  best
}

fn made_by(parties: Set<Party>, fixed: [Demand]) -> List<Demand> {
  claim every demand in result { fixed.has(demand) }

  fixed.filter(demand => match demand.source {
    :given => parties.has(:given(demand.line.direction))
    :sketch(index, _) => parties.has(:sketch(index))
  })
}

fn sketches_of(parties: Set<Party>, request: Request) -> List<Sketch> {
  var sketches = List<Sketch>()
  for index, sketch in request.sketches {
    if parties.has(:sketch(index)) { sketches.push(sketch) }
  }

  sketches
}
