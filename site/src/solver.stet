// A breadth-first search for the fewest pushes that clear a lobby. It works a little at a time, so
// that the page can go on drawing.
import ./door { Door }
import ./grid { Heading }
import ./lobby { Lobby }
import ./reach { Push }

pub type Answer = route(List<Push>) | hopeless

data Position { lobby: Lobby, route: List<Push> }

pub type Search { waiting: Deque<Position>, seen: Set<Text> }

pub fn Search.new(take lobby: Lobby) -> Search {
  var search = Search { waiting: Deque(), seen: Set.of([fingerprint(lobby)]) }
  search.waiting.push_back(Position { lobby, route: [] })
  search
}

// Tries about this many more pushes. The result is none if that wasn't enough.
pub fn Search.advance(edit self, pushes: Int) -> Answer? {
  var tried = 0
  while tried < pushes {
    position = @waiting.pop_front() else return :hopeless
    if position.lobby.is_cleared() { return :route(position.route) }
    for (push, lobby) in successors(position.lobby) {
      tried += 1
      if lobby.is_cleared() { return :route(position.route + [push]) }
      key = fingerprint(lobby)
      if @seen.has(key) { continue }
      @seen.add(key)
      @waiting.push_back(Position { lobby, route: position.route + [push] })
    }
  }

  none
}

// Each push that doesn't jam, and the lobby that it leaves.
fn successors(lobby: Lobby) -> List<(Push, Lobby)> {
  var found = List<(Push, Lobby)>()
  for from, walk in reach.walks(lobby) {
    for heading in Heading.all {
      if lobby.turn_by(from, heading) is none { continue }
      var next = lobby
      for step in walk { _ = next.walk(step) }
      if next.push(heading) is some(:turns(_)) { found.push((Push { from, heading }, next)) }
    }
  }

  found
}

pub fn solve(lobby: Lobby) -> Answer {
  var search = Search(lobby)
  loop {
    if search.advance(1000) is some(answer) { return answer }
  }
}

// Two positions that look alike have the same fingerprint.
fn fingerprint(lobby: Lobby) -> Text {
  var key = "{lobby.bellhop.x},{lobby.bellhop.y};"
  for load in lobby.loads {
    key.add(if load.is_delivered { ";" } else { "{load.cell.x},{load.cell.y};" })
  }

  for door in lobby.doors { key.add("{pose(door)}") }
  key
}

// A bar looks the same after a half turn, and a cross after any turn.
fn pose(door: Door) -> Int {
  match door.wings {
    :two => Int(door.facing) % 2
    :three => Int(door.facing)
    :four => 0
  }
}
