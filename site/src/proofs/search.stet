// What a Search keeps true of the nodes that it has found, and why that makes its answer right.
// It's done with the first `done` of them, and the rest are waiting.
part of solver

// The first node is the start, and each has a real route. The search stops short of a cleared
// lobby.
spec fn are_reached(start: Lobby, found: [Node]) -> Bool {
  found.size > 0
    and found[0].lobby == start
    and found[0].route.size == 0
    and (every node in found {
      leads_to(start, node.route, node.lobby) and are_one_floor(start, node.lobby)
    })
    and every i in 1..found.size { not found[i].lobby.is_cleared() }
}

// No waiting node has a shorter route than one before it, or is two pushes behind any other.
spec fn are_breadth_first(found: [Node], done: Int) -> Bool {
  every i in max(done, 0)..found.size {
    every j in 0..found.size {
      found[j].route.size <= found[i].route.size + if j > i { 1 } else { 0 }
    }
  }
}

spec fn is_fingerprint(key: Fingerprint, lobby: Lobby) -> Bool {
  key.bellhop == lobby.bellhop
    and key.loads.size == lobby.loads.size
    and key.poses.size == lobby.doors.size
    and (every i in 0..lobby.loads.size { key.loads[i] == place(lobby.loads[i]) })
    and every i in 0..lobby.doors.size { key.poses[i] == pose(lobby.doors[i]) }
}

proof fn fingerprints_tell_apart(key: Fingerprint, one: Lobby, other: Lobby) {
  require are_one_floor(one, other) and is_fingerprint(key, one) and is_fingerprint(key, other)
  claim are_twins(one, other)
}

spec fn has_twin(found: [Node], lobby: Lobby, pushes: Int) -> Bool {
  any node in found { are_twins(node.lobby, lobby) and node.route.size <= pushes }
}

spec fn keeps_twins(before: [Node], after: [Node]) -> Bool {
  every lobby: Lobby {
    every pushes: Int {
      if has_twin(before, lobby, pushes) { has_twin(after, lobby, pushes) }
    }
  }
}

// Wherever one more push could lead from this node, the search has been there as cheaply.
spec fn is_expanded(found: [Node], node: Node) -> Bool {
  every push: Push {
    every after: Lobby {
      if can_reach(node.lobby, push.from) and could_follow(node.lobby, push, after) {
        has_twin(found, after, node.route.size + 1)
      }
    }
  }
}

spec fn are_expanded(start: Lobby, found: [Node], done: Int) -> Bool {
  (if start.is_cleared() { done == 0 and found.size == 1 })
    and every i in 0..min(done, found.size) { is_expanded(found, found[i]) }
}

// Wherever this push could lead, one of the successors looks the same.
spec fn is_allowed_for(lobby: Lobby, push: Push, successors: [Successor]) -> Bool {
  every after: Lobby {
    if could_follow(lobby, push, after) {
      any next in successors { are_twins(next.lobby, after) }
    }
  }
}

spec fn are_successors(lobby: Lobby, successors: [Successor]) -> Bool {
  (every next in successors { is_walk_and_push(lobby, next.push, next.lobby) })
    and every push: Push {
      if can_reach(lobby, push.from) { is_allowed_for(lobby, push, successors) }
    }
}

proof fn one_push_further(start: Lobby, node: Node, next: Successor) {
  require leads_to(start, node.route, node.lobby) and not node.lobby.is_cleared()
  require is_walk_and_push(node.lobby, next.push, next.lobby)
  claim leads_to(start, node.route + [next.push], next.lobby)
  claim are_one_floor(node.lobby, next.lobby)
}

proof fn finding_loses_nothing(start: Lobby, found: [Node], done: Int, node: Node) {
  require 0 <= done <= found.size and are_expanded(start, found, done) and not start.is_cleared()
  claim keeps_twins(found, found + [node]) and are_expanded(start, found + [node], done)
}

proof fn successors_are_enough(found: [Node], node: Node, next: [Successor]) {
  require are_successors(node.lobby, next)
  require every it in next { has_twin(found, it.lobby, node.route.size + 1) }
  claim is_expanded(found, node)

  prove every it in next {
    every after: Lobby {
      if are_twins(it.lobby, after) { has_twin(found, after, node.route.size + 1) }
    }
  } by {
    prove every other in found {
      if are_twins(other.lobby, it.lobby) { are_twins(other.lobby, after) }
    } by {
      twins.twins_of_twins(other.lobby, it.lobby, after)
    }
  }
}

// The player could have got here by walking about in this node's lobby, for no fewer pushes.
spec fn stands_for(node: Node, now: Position) -> Bool {
  look_alike(node.lobby, now.lobby)
    and can_reach(node.lobby, now.lobby.bellhop)
    and node.route.size <= now.pushes
}

// The search has been to this position, or else hasn't yet looked that many pushes ahead.
spec fn is_covered(found: [Node], done: Int, now: Position) -> Bool {
  (any node in found { stands_for(node, now) })
    or (0 <= done < found.size and now.pushes > found[done].route.size)
}

proof fn a_twin_stands_for(found: [Node], now: Position) {
  require has_twin(found, now.lobby, now.pushes)
  claim any node in found { stands_for(node, now) }
}

proof fn a_step_stays_with_its_node(
  node: Node,
  before: Position,
  heading: Heading,
  after: Position,
) {
  require stands_for(node, before)
    and is_step(before.lobby, heading, after.lobby)
    and after.pushes == before.pushes
  claim stands_for(node, after)

  prove lobby.can_step(node.lobby, before.lobby.bellhop, heading)

  reach.a_step_reaches(node.lobby, before.lobby.bellhop, heading)
}

// A step stays with its node. A push from a node that's done comes to another node, and a push from
// one that's waiting goes beyond what has been searched.
proof fn a_move_stays_covered(
  start: Lobby,
  found: [Node],
  done: Int,
  before: Position,
  after: Position,
) {
  require 0 <= done <= found.size
    and are_breadth_first(found, done)
    and are_expanded(start, found, done)
  require is_covered(found, done, before) and game.follows(before, after)
  claim is_covered(found, done, after)

  prove every i in 0..found.size {
    every heading: Heading {
      if stands_for(found[i], before)
          and is_step(before.lobby, heading, after.lobby)
          and after.pushes == before.pushes {
        stands_for(found[i], after)
      }
    }
  } by {
    a_step_stays_with_its_node(found[i], before, heading, after)
  }

  prove every i in 0..done {
    every heading: Heading {
      if stands_for(found[i], before)
          and pushes_to(before.lobby, heading, after.lobby)
          and after.pushes == before.pushes + 1 {
        any node in found { stands_for(node, after) }
      }
    }
  } by {
    prove could_follow(found[i].lobby, Push { from: before.lobby.bellhop, heading }, after.lobby)
    prove has_twin(found, after.lobby, found[i].route.size + 1)
    a_twin_stands_for(found, after)
  }
}

proof fn a_play_stays_covered(
  start: Lobby,
  found: [Node],
  done: Int,
  positions: [Position],
  at: Int,
) {
  require 0 <= done <= found.size
    and are_reached(start, found)
    and are_breadth_first(found, done)
    and are_expanded(start, found, done)
  require is_play(start, positions) and 0 <= at < positions.size
  claim is_covered(found, done, positions[at]) and positions[at].pushes >= 0

  if at == 0 {
    a_twin_stands_for(found, positions[0])
  } else {
    a_play_stays_covered(start, found, done, positions, at - 1)
    a_move_stays_covered(start, found, done, positions[at - 1], positions[at])
  }
}

// The player could have got here by walking about in some node's lobby.
spec fn is_among(found: [Node], now: Lobby) -> Bool {
  any node in found {
    look_alike(node.lobby, now) and can_reach(node.lobby, now.bellhop)
  }
}

proof fn a_twin_is_among(found: [Node], now: Lobby, pushes: Int) {
  require has_twin(found, now, pushes)
  claim is_among(found, now)
}

// Once the search is done with every node, no move leads away from them.
proof fn a_move_stays_among(found: [Node], before: Lobby, after: Lobby) {
  require every node in found { is_expanded(found, node) }
  require is_among(found, before) and is_move(before, after)
  claim is_among(found, after)

  prove every node in found {
    every heading: Heading {
      if look_alike(node.lobby, before)
          and can_reach(node.lobby, before.bellhop)
          and is_step(before, heading, after) {
        look_alike(node.lobby, after) and can_reach(node.lobby, after.bellhop)
      }
    }
  } by {
    prove lobby.can_step(node.lobby, before.bellhop, heading)
    reach.a_step_reaches(node.lobby, before.bellhop, heading)
  }

  prove every node in found {
    every heading: Heading {
      if look_alike(node.lobby, before)
          and can_reach(node.lobby, before.bellhop)
          and pushes_to(before, heading, after) {
        is_among(found, after)
      }
    }
  } by {
    prove could_follow(node.lobby, Push { from: before.bellhop, heading }, after)
    a_twin_is_among(found, after, node.route.size + 1)
  }
}

proof fn a_ramble_stays_among(start: Lobby, found: [Node], lobbies: [Lobby], at: Int) {
  require are_reached(start, found) and are_expanded(start, found, found.size)
  require is_ramble(start, lobbies) and 0 <= at < lobbies.size
  claim is_among(found, lobbies[at])

  if at == 0 {
    a_twin_is_among(found, start, 0)
  } else {
    a_ramble_stays_among(start, found, lobbies, at - 1)
    a_move_stays_among(found, lobbies[at - 1], lobbies[at])
  }
}

proof fn nothing_is_missed(start: Lobby, found: [Node]) {
  require are_reached(start, found) and are_expanded(start, found, found.size)
  claim cannot_be_cleared(start)

  prove every ramble: Ramble {
    every at in 0..ramble.lobbies.size {
      if is_ramble(start, ramble.lobbies) { is_among(found, ramble.lobbies[at]) }
    }
  } by {
    a_ramble_stays_among(start, found, ramble.lobbies, at)
  }
}

// No node is cleared, so a play that clears the lobby has gone beyond the first one that's waiting.
proof fn nothing_nearer_is_missed(start: Lobby, found: [Node], done: Int) {
  require 0 <= done <= found.size
    and are_reached(start, found)
    and are_breadth_first(found, done)
    and are_expanded(start, found, done)
  claim needs_at_least(start, 0)
  claim if done == found.size { cannot_be_cleared(start) }
  claim if done < found.size and not start.is_cleared() {
    needs_at_least(start, found[done].route.size + 1)
  }

  if done == found.size { nothing_is_missed(start, found) }

  prove every play: Play {
    every at in 0..play.positions.size {
      if is_play(start, play.positions) {
        is_covered(found, done, play.positions[at]) and play.positions[at].pushes >= 0
      }
    }
  } by {
    a_play_stays_covered(start, found, done, play.positions, at)
  }

  prove every node in found {
    every now: Position {
      if stands_for(node, now) and now.lobby.is_cleared() { node.lobby.is_cleared() }
    }
  }
}
