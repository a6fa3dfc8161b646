// A breadth-first search for the fewest pushes that clear a lobby. It works a little at a time, so
// that the page can go on drawing.
import ./clearing {
  Answer, Ramble, cannot_be_cleared, is_move, is_ramble, is_right, leads_to, needs_at_least,
}
import ./door { Door }
import ./game { Play, Position, is_play }
import ./grid { Cell, Heading }
import ./lobby { Lobby, is_step, only_bellhop_moved, pushes_to }
import ./reach { Push, can_reach, is_walk_and_push, walk_end }
import ./twins { are_one_floor, are_twins, could_follow, look_alike, place }

part proofs/search

// A lobby that the search has come to, and the way there.
data Node { lobby: Lobby, route: List<Push> }

pub type Search {
  pub readonly start: ProofOnly<Lobby>,
  // Every node that has been in the queue. The search is done with those that have left it.
  found: ProofOnly<List<Node>>,
  waiting: Deque<Node>,
  seen: Set<Fingerprint>,
}
  claim @waiting.size <= @found.size and @waiting.items() == @found[@found.size - @waiting.size..]
  claim are_reached(@start, @found)
  claim are_breadth_first(@found, @found.size - @waiting.size)
  claim are_expanded(@start, @found, @found.size - @waiting.size)
  claim every key in @seen {
    any node in @found { is_fingerprint(key, node.lobby) }
  }

pub fn Search.new(take lobby: Lobby) -> Search {
  claim result.start == lobby

  first = Node { lobby, route: [] }
  Search {
    start: proof_only(first.lobby),
    found: proof_only([first]),
    seen: Set.of([fingerprint(first.lobby)]),
    waiting: Deque.of([first]),
  }
}

// Tries about this many more pushes. The result is none if that wasn't enough.
pub fn Search.advance(edit self, pushes: Int) -> Answer? {
  claim @start == old @start
  claim if result is some(answer) { is_right(@start, answer) }

  var tried = 0
  while tried < pushes {
    proof nothing_nearer_is_missed(@start, @found, @found.size - @waiting.size)

    // A node stays in the queue until it's done with, so asking again gives the same answer.
    node = @waiting.first() else return :hopeless
    if node.lobby.is_cleared() { return :route(node.route) }
    next = successors(node.lobby)
    if next.first_where(it => it.lobby.is_cleared()) is some(last) {
      proof one_push_further(@start, node, last)
      return :route(node.route + [last.push])
    }

    tried += next.size
    @move_on(next)
  }

  none
}

// Replaces the first node in the queue with those of its successors that are new.
fn Search.move_on(edit self, take next: List<Successor>) {
  proved require @waiting.size > 0 and not @waiting[0].lobby.is_cleared()
  proved require are_successors(@waiting[0].lobby, next)
    and every it in next { not it.lobby.is_cleared() }
  claim @start == old @start

  spec node = @waiting[0]
  for at, successor in take next {
    invariant @start == old @start and @waiting.size > 0 and @waiting[0] == node

    // Each successor so far is in the queue, or looks like a node that has been.
    invariant every i in 0..at { has_twin(@found, (old next)[i].lobby, node.route.size + 1) }

    @note(successor)
  }

  proof successors_are_enough(@found, node, old next)
  _ = @waiting.pop_front()
}

// Queues a successor of the first node, unless one that looks the same has been found.
fn Search.note(edit self, take next: Successor) {
  proved require @waiting.size > 0 and not @waiting[0].lobby.is_cleared()
  proved require is_walk_and_push(@waiting[0].lobby, next.push, next.lobby)
    and not next.lobby.is_cleared()
  claim @start == old @start and @waiting.size > 0 and @waiting[0] == old @waiting[0]
  claim has_twin(@found, next.lobby, @waiting[0].route.size + 1)
  claim keeps_twins(old @found, @found)

  proof one_push_further(@start, @waiting[0], next)
  key = fingerprint(next.lobby)
  if @seen.has(key) {
    prove every node in @found {
      if is_fingerprint(key, node.lobby) { are_twins(node.lobby, next.lobby) }
    } by {
      fingerprints_tell_apart(key, node.lobby, next.lobby)
    }

    return
  }

  @seen.add(key)
  node = Node { route: @waiting[0].route + [next.push], lobby: take next.lobby }
  proof finding_loses_nothing(@start, @found, @found.size - @waiting.size, node)
  @found = proof_only(@found + [node])
  @waiting.push_back(node)
}

// A push that doesn't jam, and the lobby that it leaves.
data Successor { push: Push, lobby: Lobby }

fn successors(lobby: Lobby) -> List<Successor> {
  claim are_successors(lobby, result)

  var found = List<Successor>()
  walks = reach.walks(lobby)
  for from, walk in walks {
    invariant every next in found { is_walk_and_push(lobby, next.push, next.lobby) }
    invariant every push: Push {
      if can_reach(lobby, push.from) and not _rest.has(push.from) {
        is_allowed_for(lobby, push, found)
      }
    }

    spec before = found
    for at, heading in Heading.all {
      invariant every push: Push {
        if is_allowed_for(lobby, push, before)
            or (push.from == from and Heading.all[..at].has(push.heading)) {
          is_allowed_for(lobby, push, found)
        }
      }

      push = Push { from, heading }
      if after_push(lobby, walk, push) is some(after) {
        found.push(Successor { push, lobby: after })
      }
    }
  }

  found
}

// This is none if there's no wing there, or the push jams.
fn after_push(lobby: Lobby, walk: [Heading], push: Push) -> Lobby? {
  proved require walk_end(lobby, walk) == push.from and can_reach(lobby, push.from)
  claim if result is some(after) { is_walk_and_push(lobby, push, after) }
  claim every other: Lobby {
    if could_follow(lobby, push, other) { result is some(after) and are_twins(after, other) }
  }

  if lobby.turn_by(push.from, push.heading) is none {
    proof twins.no_wing_no_push(lobby, push)
    return none
  }

  var next = lobby
  reach.follow(edit next, walk)
  spec there = next
  match try next.push(push.heading) {
    :jam(jam) => {
      proof twins.a_jam_stops_twins(lobby, push, there, jam)
      none
    }
    :turns(turns) => {
      proof twins.a_push_keeps_twins(lobby, push, there, turns, next)
      next
    }
  }
}

pub fn solve(lobby: Lobby) -> Answer {
  claim is_right(lobby, result)

  var search = Search(lobby)
  loop {
    if search.advance(1000) is some(answer) { return answer }
  }
}

// All that can differ between two positions on one floor, as far as a player could tell.
data Fingerprint { bellhop: Cell, loads: List<Cell?>, poses: List<Int> }

fn fingerprint(lobby: Lobby) -> Fingerprint {
  claim is_fingerprint(result, lobby)

  Fingerprint {
    bellhop: lobby.bellhop,
    loads: lobby.loads.map(place),
    poses: lobby.doors.map(pose),
  }
}

// A bar looks the same after a half turn, and a cross after any turn.
fn pose(door: Door) -> Int {
  match door.wings {
    :two => Int(door.facing) % 2
    :three => Int(door.facing)
    :four => 0
  }
}
