// A breadth-first search for the fewest pushes that clear a lobby. It works a little at a time, so
// that the page can go on drawing.
import ./chain { Turn }
import ./door { Door }
import ./grid { Heading }
import ./lobby { Lobby, is_push, only_bellhop_moved }
import ./reach { Push, can_reach, walk_end }

pub type Answer = route(List<Push>) | hopeless

// He can walk to the push, it doesn't jam, and it leaves the lobby `after`.
pub spec fn is_walk_and_push(before: Lobby, push: Push, after: Lobby) -> Bool {
  can_reach(before, push.from) and any there: Lobby {
    there.bellhop == push.from
      and only_bellhop_moved(before, there)
      and pushes_to(there, push.heading, after)
  }
}

pub spec fn pushes_to(before: Lobby, heading: Heading, after: Lobby) -> Bool {
  any turns: List<Turn> { is_push(before, heading, turns, after) }
}

// The game allows each of these pushes in turn, and they leave the lobby `end`.
pub spec fn leads_to(start: Lobby, route: [Push], end: Lobby) -> Bool {
  last = route.last() else return end == start
  any before: Lobby {
    leads_to(start, route[..route.size - 1], before)
      and not before.is_cleared()
      and is_walk_and_push(before, last, end)
  }
}

pub spec fn clears(start: Lobby, route: [Push]) -> Bool {
  any end: Lobby { leads_to(start, route, end) and end.is_cleared() }
}

// A lobby that the search has come to, and the way there.
data Node { lobby: Lobby, route: List<Push> }

pub type Search { pub readonly start: ProofOnly<Lobby>, waiting: Deque<Node>, seen: Set<Text> }
  claim every node in @waiting { leads_to(@start, node.route, node.lobby) }

pub fn Search.new(take lobby: Lobby) -> Search {
  claim result.start == lobby

  Search {
    start: proof_only(lobby),
    seen: Set.of([fingerprint(lobby)]),
    waiting: Deque.of([Node { lobby, route: [] }]),
  }
}

// Tries about this many more pushes. The result is none if that wasn't enough.
pub fn Search.advance(edit self, pushes: Int) -> Answer? {
  claim @start == old @start
  claim if result is some(:route(route)) { clears(@start, route) }

  var tried = 0
  while tried < pushes {
    // A node stays in the queue until it's done with, so asking again gives the same answer.
    node = @waiting.first() else return :hopeless
    if node.lobby.is_cleared() { return :route(node.route) }
    next = successors(node.lobby)
    if next.first_where(it => it.lobby.is_cleared()) is some(last) {
      proof one_push_further(@start, node, last)
      return :route(node.route + [last.push])
    }

    tried += next.size
    @move_on(next)
  }

  none
}

// Replaces the first node in the queue with those of its successors that are new.
fn Search.move_on(edit self, take next: List<Successor>) {
  proved require @waiting.first() is some(first)
    and not first.lobby.is_cleared()
    and every it in next { is_walk_and_push(first.lobby, it.push, it.lobby) }
  claim @start == old @start

  node = @waiting.pop_front() else panic("there's a node to move on from")
  for successor in take next {
    invariant @start == old @start
      and every other in @waiting { leads_to(@start, other.route, other.lobby) }

    key = fingerprint(successor.lobby)
    if @seen.has(key) { continue }
    @seen.add(key)
    proof one_push_further(@start, node, successor)
    Successor { push, lobby } = take successor
    @waiting.push_back(Node { lobby, route: node.route + [push] })
  }
}

proof fn one_push_further(start: Lobby, node: Node, next: Successor) {
  require leads_to(start, node.route, node.lobby) and not node.lobby.is_cleared()
  require is_walk_and_push(node.lobby, next.push, next.lobby)
  claim leads_to(start, node.route + [next.push], next.lobby)

  prove (node.route + [next.push])[..node.route.size] == node.route
}

// A push that doesn't jam, and the lobby that it leaves.
data Successor { push: Push, lobby: Lobby }

fn successors(lobby: Lobby) -> List<Successor> {
  claim every next in result { is_walk_and_push(lobby, next.push, next.lobby) }

  var found = List<Successor>()
  for from, walk in reach.walks(lobby) {
    for heading in Heading.all {
      push = Push { from, heading }
      if after_push(lobby, walk, push) is some(after) {
        found.push(Successor { push, lobby: after })
      }
    }
  }

  found
}

// This is none if there's no wing there, or the push jams.
fn after_push(lobby: Lobby, walk: [Heading], push: Push) -> Lobby? {
  proved require walk_end(lobby, walk) == push.from and can_reach(lobby, push.from)
  claim if result is some(after) { is_walk_and_push(lobby, push, after) }

  if lobby.turn_by(push.from, push.heading) is none { return none }
  var next = lobby
  for at, step in walk {
    invariant only_bellhop_moved(lobby, next)
    invariant if walk_end(lobby, walk[..at]) is some(cell) { next.bellhop == cell }

    prove walk[..at + 1][..at] == walk[..at]
    _ = next.walk(step)
  }

  spec there = next
  :turns(turns) = try next.push(push.heading) else return none
  prove is_push(there, push.heading, turns, next)
  prove pushes_to(there, push.heading, next)
  next
}

pub fn solve(lobby: Lobby) -> Answer {
  claim if result is :route(route) { clears(lobby, route) }

  var search = Search(lobby)
  loop {
    if search.advance(1000) is some(answer) { return answer }
  }
}

// Two positions that look alike have the same fingerprint.
fn fingerprint(lobby: Lobby) -> Text {
  var key = "{lobby.bellhop.x},{lobby.bellhop.y};"
  for load in lobby.loads {
    key.add(if load.is_delivered { ";" } else { "{load.cell.x},{load.cell.y};" })
  }

  for door in lobby.doors { key.add("{pose(door)}") }
  key
}

// A bar looks the same after a half turn, and a cross after any turn.
fn pose(door: Door) -> Int {
  match door.wings {
    :two => Int(door.facing) % 2
    :three => Int(door.facing)
    :four => 0
  }
}
