// Where the bellhop can get to without a push, and what he can push from there.
import ./chain { Reaction }
import ./grid { Cell, Heading }
import ./lobby { Lobby }

// A place to stand, and the side of it that has the wing to lean on.
pub data Push { from: Cell, heading: Heading }

// The shortest walk to each cell that he can reach, including his own.
pub fn walks(lobby: Lobby) -> Map<Cell, List<Heading>> {
  var found = Map<Cell, List<Heading>>(), waiting = Deque<Cell>()
  found[lobby.bellhop] = []
  waiting.push_back(lobby.bellhop)
  while waiting.pop_front() is some(cell) {
    for heading in Heading.all {
      next = cell.next(heading)
      if found.has(next) or not lobby.is_open(cell, heading) { continue }
      found[next] = (found.get(cell) else panic("a cell waits only once it's found")) + [heading]
      waiting.push_back(next)
    }
  }

  found
}

pub fn pushes(lobby: Lobby) -> List<Push> {
  var found = List<Push>()
  for from, _ in walks(lobby) {
    for heading in Heading.all {
      if lobby.turn_by(from, heading) is not none { found.push(Push { from, heading }) }
    }
  }

  found
}

// Walks there and pushes. The result is none if he can't get there, or finds no wing.
pub fn make_push(edit lobby: Lobby, push: Push) -> Reaction? {
  for heading in try walks(lobby).get(push.from) { _ = lobby.walk(heading) }
  lobby.push(push.heading)
}
