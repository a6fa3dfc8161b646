// A breadth-first search for the fewest pushes that clear a lobby. It works a little at a time, so
// that the page can go on drawing.
import ./chain { Jam, Turn }
import ./door { Door }
import ./game { Play, Position, is_play }
import ./grid { Cell, Heading }
import ./lobby { Load, Lobby, is_jammed, is_push, is_step, only_bellhop_moved, pushes_to }
import ./reach { Push, can_reach, walk_end }

part proofs/twins
part proofs/search
part proofs/walking

pub type Answer = route(List<Push>) | hopeless

// He can walk to the push, it doesn't jam, and it leaves the lobby `after`.
pub spec fn is_walk_and_push(before: Lobby, push: Push, after: Lobby) -> Bool {
  can_reach(before, push.from) and any there: Lobby {
    there.bellhop == push.from
      and only_bellhop_moved(before, there)
      and pushes_to(there, push.heading, after)
  }
}

// The game allows each of these pushes in turn, and they leave the lobby `end`.
pub spec fn leads_to(start: Lobby, route: [Push], end: Lobby) -> Bool {
  last = route.last() else return end == start
  any before: Lobby {
    leads_to(start, route[..route.size - 1], before)
      and not before.is_cleared()
      and is_walk_and_push(before, last, end)
  }
}

pub spec fn clears(start: Lobby, route: [Push]) -> Bool {
  any end: Lobby { leads_to(start, route, end) and end.is_cleared() }
}

// Nobody could clear the lobby in fewer pushes than this, however they played.
pub spec fn needs_at_least(start: Lobby, pushes: Int) -> Bool {
  every play: Play {
    if is_play(start, play.positions) {
      every now in play.positions { not now.lobby.is_cleared() or now.pushes >= pushes }
    }
  }
}

// One step or one push takes one lobby to the other.
pub spec fn is_move(before: Lobby, after: Lobby) -> Bool {
  any heading: Heading {
    is_step(before, heading, after) or pushes_to(before, heading, after)
  }
}

// A play that keeps no count, so that there's always room for another push at its front.
pub spec data Ramble { lobbies: List<Lobby> }

pub spec fn is_ramble(start: Lobby, lobbies: [Lobby]) -> Bool {
  lobbies.first() == start and every i in 1..lobbies.size { is_move(lobbies[i - 1], lobbies[i]) }
}

pub spec fn cannot_be_cleared(start: Lobby) -> Bool {
  every ramble: Ramble {
    if is_ramble(start, ramble.lobbies) {
      every now in ramble.lobbies { not now.is_cleared() }
    }
  }
}

// The same, in the game's terms.
pub proof fn no_play_clears_it(start: Lobby, positions: [Position]) {
  require cannot_be_cleared(start) and is_play(start, positions)
  claim every now in positions { not now.lobby.is_cleared() }

  no_ramble_clears_it(start, positions.map(now => now.lobby))
}

pub proof fn a_move_stays_hopeless(before: Lobby, after: Lobby) {
  require cannot_be_cleared(before) and is_move(before, after)
  claim cannot_be_cleared(after)

  prove every ramble: Ramble {
    if is_ramble(after, ramble.lobbies) {
      every now in ramble.lobbies { not now.is_cleared() }
    }
  } by {
    no_ramble_clears_it(before, [before] + ramble.lobbies)
  }
}

pub proof fn looking_alike_stays_hopeless(one: Lobby, twin: Lobby) {
  require cannot_be_cleared(one) and one.looks_like(twin) and one.bellhop == twin.bellhop
  claim cannot_be_cleared(twin)

  prove every ramble: Ramble {
    every at in 0..ramble.lobbies.size {
      if is_ramble(twin, ramble.lobbies) { not ramble.lobbies[at].is_cleared() }
    }
  } by {
    a_ramble_has_hopeless_twins(one, twin, ramble.lobbies, at)
  }
}

// What the page tells the player, on the search's word.
pub spec fn is_right(start: Lobby, answer: Answer) -> Bool {
  match answer {
    :route(route) => clears(start, route) and needs_at_least(start, route.size)
    :hopeless => cannot_be_cleared(start)
  }
}

// With no pushes made he has only walked, and can walk back to the start.
pub proof fn walking_keeps_the_answer(start: Lobby, now: Position, answer: Answer) {
  require game.is_reached(start, now) and now.pushes == 0 and is_right(start, answer)
  claim is_right(now.lobby, answer)

  prove every play: Play {
    if is_play(start, play.positions) and play.positions.last() == now {
      is_right(now.lobby, answer)
    }
  } by {
    a_play_keeps_the_answer(start, play.positions, play.positions.size - 1, answer)
  }
}

// It can be done in this many pushes, and it can't be done in fewer.
pub spec fn is_par(start: Lobby, par: Int) -> Bool {
  needs_at_least(start, par)
    and any route: List<Push> { route.size == par and clears(start, route) }
}

// A lobby that the search has come to, and the way there.
data Node { lobby: Lobby, route: List<Push> }

pub type Search {
  pub readonly start: ProofOnly<Lobby>,
  // Every node that has been in the queue. The search is done with those that have left it.
  found: ProofOnly<List<Node>>,
  waiting: Deque<Node>,
  seen: Set<Fingerprint>,
}
  claim @waiting.size <= @found.size and @waiting.items() == @found[@found.size - @waiting.size..]
  claim are_reached(@start, @found)
  claim are_breadth_first(@found, @found.size - @waiting.size)
  claim are_expanded(@start, @found, @found.size - @waiting.size)
  claim every key in @seen {
    any node in @found { is_fingerprint(key, node.lobby) }
  }

pub fn Search.new(take lobby: Lobby) -> Search {
  claim result.start == lobby

  first = Node { lobby, route: [] }
  Search {
    start: proof_only(first.lobby),
    found: proof_only([first]),
    seen: Set.of([fingerprint(first.lobby)]),
    waiting: Deque.of([first]),
  }
}

// Tries about this many more pushes. The result is none if that wasn't enough.
pub fn Search.advance(edit self, pushes: Int) -> Answer? {
  claim @start == old @start
  claim if result is some(answer) { is_right(@start, answer) }

  var tried = 0
  while tried < pushes {
    proof nothing_nearer_is_missed(@start, @found, @found.size - @waiting.size)

    // A node stays in the queue until it's done with, so asking again gives the same answer.
    node = @waiting.first() else return :hopeless
    if node.lobby.is_cleared() { return :route(node.route) }
    next = successors(node.lobby)
    if next.first_where(it => it.lobby.is_cleared()) is some(last) {
      proof one_push_further(@start, node, last)
      return :route(node.route + [last.push])
    }

    tried += next.size
    @move_on(next)
  }

  none
}

// Replaces the first node in the queue with those of its successors that are new.
fn Search.move_on(edit self, take next: List<Successor>) {
  proved require @waiting.size > 0 and not @waiting[0].lobby.is_cleared()
  proved require are_successors(@waiting[0].lobby, next)
    and every it in next { not it.lobby.is_cleared() }
  claim @start == old @start

  spec node = @waiting[0]
  for at, successor in take next {
    invariant @start == old @start and @waiting.size > 0 and @waiting[0] == node

    // Each successor so far is in the queue, or looks like a node that has been.
    invariant every i in 0..at { has_twin(@found, (old next)[i].lobby, node.route.size + 1) }

    @note(successor)
  }

  proof successors_are_enough(@found, node, old next)
  _ = @waiting.pop_front()
}

// Queues a successor of the first node, unless one that looks the same has been found.
fn Search.note(edit self, take next: Successor) {
  proved require @waiting.size > 0 and not @waiting[0].lobby.is_cleared()
  proved require is_walk_and_push(@waiting[0].lobby, next.push, next.lobby)
    and not next.lobby.is_cleared()
  claim @start == old @start and @waiting.size > 0 and @waiting[0] == old @waiting[0]
  claim has_twin(@found, next.lobby, @waiting[0].route.size + 1)
  claim keeps_twins(old @found, @found)

  proof one_push_further(@start, @waiting[0], next)
  key = fingerprint(next.lobby)
  if @seen.has(key) {
    prove every node in @found {
      if is_fingerprint(key, node.lobby) { are_twins(node.lobby, next.lobby) }
    } by {
      fingerprints_tell_apart(key, node.lobby, next.lobby)
    }

    return
  }

  @seen.add(key)
  node = Node { route: @waiting[0].route + [next.push], lobby: take next.lobby }
  proof finding_loses_nothing(@start, @found, @found.size - @waiting.size, node)
  @found = proof_only(@found + [node])
  @waiting.push_back(node)
}

// A push that doesn't jam, and the lobby that it leaves.
data Successor { push: Push, lobby: Lobby }

fn successors(lobby: Lobby) -> List<Successor> {
  claim are_successors(lobby, result)

  var found = List<Successor>()
  walks = reach.walks(lobby)
  for from, walk in walks {
    invariant every next in found { is_walk_and_push(lobby, next.push, next.lobby) }
    invariant every push: Push {
      if can_reach(lobby, push.from) and not _rest.has(push.from) {
        is_allowed_for(lobby, push, found)
      }
    }

    spec before = found
    for at, heading in Heading.all {
      invariant every push: Push {
        if is_allowed_for(lobby, push, before)
            or (push.from == from and Heading.all[..at].has(push.heading)) {
          is_allowed_for(lobby, push, found)
        }
      }

      push = Push { from, heading }
      if after_push(lobby, walk, push) is some(after) {
        found.push(Successor { push, lobby: after })
      }
    }
  }

  found
}

// This is none if there's no wing there, or the push jams.
fn after_push(lobby: Lobby, walk: [Heading], push: Push) -> Lobby? {
  proved require walk_end(lobby, walk) == push.from and can_reach(lobby, push.from)
  claim if result is some(after) { is_walk_and_push(lobby, push, after) }
  claim every other: Lobby {
    if could_follow(lobby, push, other) { result is some(after) and are_twins(after, other) }
  }

  if lobby.turn_by(push.from, push.heading) is none {
    proof no_wing_no_push(lobby, push)
    return none
  }

  var next = lobby
  for at, step in walk {
    invariant only_bellhop_moved(lobby, next)
    invariant if walk_end(lobby, walk[..at]) is some(cell) { next.bellhop == cell }

    prove walk[..at + 1][..at] == walk[..at]
    _ = next.walk(step)
  }

  spec there = next
  match try next.push(push.heading) {
    :jam(jam) => {
      proof a_jam_stops_twins(lobby, push, there, jam)
      none
    }
    :turns(turns) => {
      proof a_push_keeps_twins(lobby, push, there, turns, next)
      prove pushes_to(there, push.heading, next)
      next
    }
  }
}

pub fn solve(lobby: Lobby) -> Answer {
  claim is_right(lobby, result)

  var search = Search(lobby)
  loop {
    if search.advance(1000) is some(answer) { return answer }
  }
}

// All that can differ between two positions on one floor, as far as a player could tell.
data Fingerprint { bellhop: Cell, loads: List<Cell?>, poses: List<Int> }

fn fingerprint(lobby: Lobby) -> Fingerprint {
  claim is_fingerprint(result, lobby)

  Fingerprint {
    bellhop: lobby.bellhop,
    loads: lobby.loads.map(place),
    poses: lobby.doors.map(pose),
  }
}

fn place(load: Load) -> Cell? {
  if load.is_delivered { none } else { load.cell }
}

// A bar looks the same after a half turn, and a cross after any turn.
fn pose(door: Door) -> Int {
  match door.wings {
    :two => Int(door.facing) % 2
    :three => Int(door.facing)
    :four => 0
  }
}
