// Lemmas for plan's claims, and the terms that only they and its helpers use.
part of plan

spec fn all_fit(request: Request) -> Bool {
  every sketch in request.sketches { fits_alone(request.patch, sketch) }
}

// Lines that are off the patch have no start to disagree with.
spec fn agrees(pattern: Pattern, demand: Demand) -> Bool {
  pattern.starts(demand.line.direction).get(demand.line.index) is none or meets(pattern, demand)
}

spec fn demands_all(demands: [Demand], shape: Shape, corner: Square) -> Bool {
  every edge: Edge {
    if shape.is_border(edge) {
      any demand in demands { stitches(demand.line, demand.start, edge, corner) }
    }
  }
}

proof fn met_demands_close(pattern: Pattern, demands: [Demand], shape: Shape, corner: Square) {
  require shape.lies_on(pattern.patch, corner), demands_all(demands, shape, corner)
  require every demand in demands { agrees(pattern, demand) }
  claim shape.is_closed_in(pattern, corner)
}

proof fn true_refusal_is_final(request: Request, refusal: Refusal) {
  about is_true_of(request, refusal)

  require is_true_of(request, refusal),
    refusal is :unstitchable(_, _) | :off_patch(_) | :conflict(_)

  claim is_impossible(request)
}

proof fn nothing_else_was_ruled_out(request: Request, fixed: [Demand], settled: Forced) {
  require every demand in fixed { was_made(request, demand) and is_fixed(request, demand) }
  require every line, kept in settled.by_line { kept.line == line and fixed.has(kept) }
  require placing.has_no_places(request.patch, settled, request.sketches)
  claim is_impossible(request)
}
