// Where the bellhop can get to without a push, and what he can push from there.
import ./chain { Reaction }
import ./grid { Cell, Heading }
import ./lobby { Lobby, can_step, is_floor, is_step, only_bellhop_moved, pushes_to }

part proofs/reach

// A place to stand, and the side of it that has the wing to lean on.
pub data Push { from: Cell, heading: Heading }

// Where these steps take him, or none if one of them is blocked.
pub spec fn walk_end(lobby: Lobby, steps: [Heading]) -> Cell? {
  claim if result is some(cell) { is_floor(lobby.doors, cell) }

  last = steps.last() else return lobby.bellhop
  from = try walk_end(lobby, steps[..steps.size - 1])
  if can_step(lobby, from, last) { from.next(last) } else { none }
}

// Unlike a List, this may be any length.
pub spec data Walk { steps: List<Heading> }

pub spec fn can_reach(lobby: Lobby, cell: Cell) -> Bool {
  any walk: Walk { walk_end(lobby, walk.steps) == cell }
}

// The shortest walk to each cell that he can reach, including his own.
pub fn walks(lobby: Lobby) -> Map<Cell, List<Heading>> {
  claim every cell, steps in result { walk_end(lobby, steps) == cell }
  claim every cell: Cell { result.has(cell) == can_reach(lobby, cell) }

  var found = Map<Cell, List<Heading>>(), waiting = Deque<Cell>()
  found[lobby.bellhop] = []
  waiting.push_back(lobby.bellhop)
  while waiting.pop_front() is some(cell) {
    invariant found.has(lobby.bellhop) and every queued in waiting { found.has(queued) }
    invariant every end, steps in found { walk_end(lobby, steps) == end }
    invariant every end, _ in found { waiting.items().has(end) or has_neighbors(lobby, found, end) }

    for at, heading in Heading.all {
      invariant found.has(lobby.bellhop)
        and found.has(cell)
        and every queued in waiting { found.has(queued) }
      invariant every end, steps in found { walk_end(lobby, steps) == end }
      invariant every end, _ in found {
        end == cell or waiting.items().has(end) or has_neighbors(lobby, found, end)
      }

      invariant every tried in Heading.all[..at] {
        if can_step(lobby, cell, tried) { found.has(cell.next(tried)) }
      }

      next = cell.next(heading)
      if found.has(next) or not lobby.is_open(cell, heading) { continue }
      found[next] = (found.get(cell) else panic("a cell waits only once it's found")) + [heading]
      waiting.push_back(next)
    }
  }

  prove every walk: Walk {
    if walk_end(lobby, walk.steps) is some(end) { found.has(end) }
  } by {
    walks_stay_within(lobby, found, walk.steps)
  }

  prove every end, steps in found { can_reach(lobby, end) } by {
    walking_reaches(lobby, steps, end)
  }

  found
}

// The rules allow each of these steps in turn, and they leave the lobby `end`.
pub spec fn walks_to(start: Lobby, steps: [Heading], end: Lobby) -> Bool {
  last = steps.last() else return end == start
  any before: Lobby {
    walks_to(start, steps[..steps.size - 1], before) and is_step(before, last, end)
  }
}

// Takes the bellhop along a walk that nothing blocks, such as one from `walks`.
pub fn follow(edit lobby: Lobby, steps: [Heading]) {
  proved require walk_end(lobby, steps) is not none
  claim lobby.bellhop == walk_end(old lobby, steps) and only_bellhop_moved(old lobby, lobby)
  claim walks_to(old lobby, steps, lobby)

  for at, heading in steps {
    invariant lobby.bellhop == walk_end(old lobby, steps[..at])
      and only_bellhop_moved(old lobby, lobby)
    invariant walks_to(old lobby, steps[..at], lobby)

    proof no_step_is_blocked(old lobby, steps, at + 1)

    // Both specs take a walk's last step off, so they need to know that this leaves the walk so
    // far.
    prove steps[..at + 1][..at] == steps[..at]
    _ = lobby.walk(heading)
  }
}

// These are the arrows that the page offers.
pub fn pushes(lobby: Lobby) -> List<Push> {
  claim every push: Push {
    result.has(push) == (can_reach(lobby, push.from) and has_a_wing(lobby, push))
  }

  var found = List<Push>()
  cells = walks(lobby).keys()
  for at, from in cells {
    invariant every push: Push {
      found.has(push) == (cells[..at].has(push.from) and has_a_wing(lobby, push))
    }

    for side, heading in Heading.all {
      invariant every push: Push {
        found.has(push)
          == (has_a_wing(lobby, push)
            and (cells[..at].has(push.from)
              or (push.from == from and Heading.all[..side].has(push.heading))))
      }

      if lobby.turn_by(from, heading) is not none { found.push(Push { from, heading }) }
    }
  }

  found
}

pub spec fn has_a_wing(lobby: Lobby, push: Push) -> Bool {
  any door in lobby.doors { door.blocks(push.from, push.heading) }
}

// He can walk to the push, it doesn't jam, and it leaves the lobby `after`.
pub spec fn is_walk_and_push(before: Lobby, push: Push, after: Lobby) -> Bool {
  can_reach(before, push.from) and any there: Lobby {
    there.bellhop == push.from
      and only_bellhop_moved(before, there)
      and pushes_to(there, push.heading, after)
  }
}

// Walks there and pushes. The result is none if he can't get there, or finds no wing.
pub fn make_push(edit lobby: Lobby, push: Push) -> Reaction? {
  claim if result is some(:turns(_)) { is_walk_and_push(old lobby, push, lobby) }

  follow(edit lobby, try walks(lobby).get(push.from))
  lobby.push(push.heading)
}
