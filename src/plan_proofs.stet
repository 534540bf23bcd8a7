// Lemmas for plan's claims, and the terms that only they and its helpers use.
part of plan

spec fn demands_all(demands: [Demand], shape: Shape, corner: Square) -> Bool {
  every edge: Edge {
    if shape.is_border(edge) {
      any demand in demands { stitches(demand.line, demand.start, edge, corner) }
    }
  }
}

proof fn met_demands_close(pattern: Pattern, demands: [Demand], shape: Shape, corner: Square) {
  require shape.lies_on(pattern.patch, corner), demands_all(demands, shape, corner)
  require every demand in demands { meets(pattern, demand) }
  claim shape.is_closed_in(pattern, corner)
}
