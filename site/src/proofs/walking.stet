// Walking changes no answer about a lobby, since a step can be taken back for free.
part of clearing

pub proof fn a_walk_stays_hopeless(before: Lobby, steps: [Heading], after: Lobby) {
  require cannot_be_cleared(before) and reach.walks_to(before, steps, after)
  claim cannot_be_cleared(after)

  last = steps.last() else return
  spec earlier = steps[..steps.size - 1]
  prove every between: Lobby {
    if reach.walks_to(before, earlier, between) and is_step(between, last, after) {
      cannot_be_cleared(after)
    }
  } by {
    a_walk_stays_hopeless(before, earlier, between)
    a_move_stays_hopeless(between, after)
  }
}

proof fn a_step_keeps_the_reach(before: Lobby, heading: Heading, after: Lobby, steps: [Heading]) {
  require is_step(before, heading, after)
  claim if walk_end(before, steps) is some(cell) { can_reach(after, cell) }

  if steps.size == 0 {
    reach.walking_reaches(after, [], after.bellhop)
    reach.a_step_reaches(after, after.bellhop, heading.reversed())
  } else if walk_end(before, steps) is not none
      and walk_end(before, steps[..steps.size - 1]) is some(from) {
    a_step_keeps_the_reach(before, heading, after, steps[..steps.size - 1])
    reach.a_step_reaches(after, from, steps[steps.size - 1])
  }
}

proof fn a_step_keeps_a_route(
  before: Lobby,
  heading: Heading,
  after: Lobby,
  route: [Push],
  end: Lobby,
) {
  require is_step(before, heading, after) and route.size > 0 and leads_to(before, route, end)
  claim leads_to(after, route, end)

  spec earlier = route[..route.size - 1]
  if route.size == 1 {
    prove every walk: reach.Walk {
      if walk_end(before, walk.steps) == route[0].from { can_reach(after, route[0].from) }
    } by {
      a_step_keeps_the_reach(before, heading, after, walk.steps)
    }
  } else {
    prove every between: Lobby {
      if leads_to(before, earlier, between) { leads_to(after, earlier, between) }
    } by {
      a_step_keeps_a_route(before, heading, after, earlier, between)
    }
  }
}

proof fn no_play_is_shorter(start: Lobby, pushes: Int, positions: [Position]) {
  require needs_at_least(start, pushes) and is_play(start, positions)
  claim every now in positions { not now.lobby.is_cleared() or now.pushes >= pushes }
}

proof fn a_step_keeps_the_answer(before: Lobby, heading: Heading, after: Lobby, answer: Answer) {
  require is_step(before, heading, after) and is_right(before, answer)
  claim is_right(after, answer)

  :route(route) = answer else {
    a_move_stays_hopeless(before, after)
    return
  }

  if route.size > 0 {
    prove every end: Lobby {
      if leads_to(before, route, end) { leads_to(after, route, end) }
    } by {
      a_step_keeps_a_route(before, heading, after, route, end)
    }
  }

  prove every play: Play {
    if is_play(after, play.positions) {
      every now in play.positions { not now.lobby.is_cleared() or now.pushes >= route.size }
    }
  } by {
    no_play_is_shorter(before, route.size, [Position { lobby: before }] + play.positions)
  }
}

pub proof fn a_play_keeps_the_answer(start: Lobby, positions: [Position], at: Int, answer: Answer) {
  require is_play(start, positions) and 0 <= at < positions.size
  claim positions[at].pushes >= 0
  claim if positions[at].pushes == 0 {
    is_right(positions[at].lobby, answer) == is_right(start, answer)
  }

  if at == 0 { return }
  a_play_keeps_the_answer(start, positions, at - 1, answer)
  spec before = positions[at - 1].lobby
  spec after = positions[at].lobby
  if positions[at].pushes == 0 {
    prove every heading: Heading {
      if is_step(before, heading, after) { is_right(after, answer) == is_right(before, answer) }
    } by {
      if is_right(before, answer) {
        // The step carries an answer forward, and the reverse step carries one back.
        a_step_keeps_the_answer(before, heading, after, answer)
      } else if is_right(after, answer) {
        a_step_keeps_the_answer(after, heading.reversed(), before, answer)
      }
    }
  }
}

// With no pushes made he has only walked, and can walk back. So a route from the start is one from
// here, and it's only hopeless here if it was at the start.
pub proof fn walking_keeps_the_answer(start: Lobby, now: Position, answer: Answer) {
  require game.is_reached(start, now) and now.pushes == 0
  claim is_right(now.lobby, answer) == is_right(start, answer)

  prove every play: Play {
    if is_play(start, play.positions) and play.positions.last() == now {
      is_right(now.lobby, answer) == is_right(start, answer)
    }
  } by {
    a_play_keeps_the_answer(start, play.positions, play.positions.size - 1, answer)
  }
}
