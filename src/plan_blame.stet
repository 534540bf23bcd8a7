// Narrows an impossible request down to the sketches and given starts that make it so. A refusal
// that named any other would have the stitcher give up something for nothing.
part of plan

// Something that the stitcher could leave out of her request.
type Party = given(Direction) | sketch(index: Int)

// Returns parties that can't all be satisfied, but could be without any one of them. A party stays
// in if the tries run out before it's cleared.
fn culprits(request: Request, fixed: [Demand]) -> Set<Party> {
  everyone = Direction.all.map(direction => Party.given(direction))
    + List.filled_by(request.sketches.size, index => Party.sketch(index))

  // There are fewer than two searches for each party, and they share the tries.
  hurried = Request { ..request, tries: request.tries / everyone.size }
  var accused = Set.of(everyone)
  clear(hurried, fixed, everyone, edit accused)
  accused
}

// Drops each suspect that the other accused would conflict without. Most are innocent, so it tries
// many at once.
fn clear(request: Request, fixed: [Demand], suspects: [Party], edit accused: Set<Party>) {
  others = accused.difference(Set.of(suspects))
  forced = deduce(made_by(others, fixed)) catch _ { panic("the fixed demands agree") }
  if placing.is_hopeless(request.patch, forced, sketches_of(others, request), request.tries) {
    accused = others
  } else if suspects.size > 1 {
    clear(request, fixed, suspects[suspects.size / 2..], edit accused)
    clear(request, fixed, suspects[..suspects.size / 2], edit accused)
  }
}

fn made_by(parties: Set<Party>, fixed: [Demand]) -> List<Demand> {
  claim every demand in result { fixed.has(demand) }

  fixed.filter(demand => match demand.source {
    :given => parties.has(:given(demand.line.direction))
    :sketch(index, _) => parties.has(:sketch(index))
  })
}

fn sketches_of(parties: Set<Party>, request: Request) -> List<Sketch> {
  var sketches = List<Sketch>()
  for index, sketch in request.sketches {
    if parties.has(:sketch(index)) { sketches.push(sketch) }
  }

  sketches
}
