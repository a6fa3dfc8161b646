// The steps behind reach.stet's claims.
part of reach

// Every cell that's one step from this one has been found.
spec fn has_neighbors(lobby: Lobby, found: Map<Cell, List<Heading>>, cell: Cell) -> Bool {
  every heading: Heading {
    if can_step(lobby, cell, heading) { found.has(cell.next(heading)) }
  }
}

proof fn walks_stay_within(lobby: Lobby, found: Map<Cell, List<Heading>>, steps: [Heading]) {
  require found.has(lobby.bellhop) and every cell, _ in found { has_neighbors(lobby, found, cell) }
  claim if walk_end(lobby, steps) is some(end) { found.has(end) }

  if steps.size > 0 { walks_stay_within(lobby, found, steps[..steps.size - 1]) }
}

proof fn no_step_is_blocked(lobby: Lobby, steps: [Heading], count: Int) {
  require walk_end(lobby, steps) is not none and 0 <= count <= steps.size
  claim walk_end(lobby, steps[..count]) is not none

  if count < steps.size { no_step_is_blocked(lobby, steps[..steps.size - 1], count) }
}

pub proof fn walking_reaches(lobby: Lobby, steps: [Heading], cell: Cell) {
  require walk_end(lobby, steps) == cell
  claim can_reach(lobby, cell)
}

pub proof fn a_step_reaches(lobby: Lobby, from: Cell, heading: Heading) {
  require can_reach(lobby, from) and can_step(lobby, from, heading)
  claim can_reach(lobby, from.next(heading))

  prove every walk: Walk {
    if walk_end(lobby, walk.steps) == from { can_reach(lobby, from.next(heading)) }
  } by {
    walking_reaches(lobby, walk.steps + [heading], from.next(heading))
  }
}
