// What a push would do, for showing before it's made.
import ./chain { Jam, Turn }
import ./clearing
import ./grid { Cell, Corner, Spin }
import ./lobby { Lobby, Party }
import ./reach { Push, can_reach }

part proofs/forecast

pub data Hop { to: Cell, spin: Spin }

// The ride that someone would get, with a hop for each door that carries them. The bellhop has no
// party.
pub data Trail { party: Party?, from: Cell, hops: List<Hop> }

pub type Forecast = smooth(turns: List<Turn>, strikes: List<Corner>, trails: List<Trail>) | jam(Jam)

// This is none if there's no wing to push there.
pub fn of(lobby: Lobby, push: Push) -> Forecast? {
  match chain.react(lobby.doors, try lobby.turn_by(push.from, push.heading)) {
    :jam(jam) => :jam(jam)
    :turns(turns) => :smooth(turns, strikes(lobby, turns), trails(lobby, push.from, turns))
  }
}

fn strikes(lobby: Lobby, turns: [Turn]) -> List<Corner> {
  var corners = Set<Corner>()
  for order, turn in turns {
    if chain.first_strike(lobby.doors, turns[..order], turn) is some(corner) { corners.add(corner) }
  }

  corners.keys()
}

fn trails(lobby: Lobby, bellhop: Cell, turns: [Turn]) -> List<Trail> {
  var all: List<Trail> = [Trail { party: none, from: bellhop, hops: hops(lobby, bellhop, turns) }]
  for load in lobby.loads {
    if not load.is_delivered {
      all.push(Trail { party: load.party, from: load.cell, hops: hops(lobby, load.cell, turns) })
    }
  }

  all.filter(trail => not trail.hops.is_empty())
}

fn hops(lobby: Lobby, from: Cell, turns: [Turn]) -> List<Hop> {
  var found = List<Hop>(), cell = from
  for turn in turns {
    door = lobby.doors[turn.door]
    if not door.covers(cell) { continue }
    cell = door.carry(cell, turn.spin)
    found.push(Hop { to: cell, spin: turn.spin })
  }

  found
}

// Two chains of strikes from the door that he'd lean on drive one door both ways.
pub spec fn jams(lobby: Lobby, push: Push) -> Bool {
  lobby.turn_by(push.from, push.heading) is some(turn)
    and any jam: Jam { chain.is_jam(lobby.doors, jam) and jam.one[0] == turn }
}

pub fn would_jam(lobby: Lobby, push: Push) -> Bool {
  claim result == jams(lobby, push)

  turn = lobby.turn_by(push.from, push.heading) else return false
  :turns(turns) = chain.react(lobby.doors, turn) else return true
  prove every jam: Jam { not (chain.is_jam(lobby.doors, jam) and jam.one[0] == turn) } by {
    if chain.is_jam(lobby.doors, jam) and jam.one[0] == turn {
      chain.jams_are_unavoidable(lobby.doors, turn, turns, jam)
    }
  }

  false
}

pub spec fn every_push_jams(lobby: Lobby) -> Bool {
  every push: Push {
    if can_reach(lobby, push.from) and reach.has_a_wing(lobby, push) { jams(lobby, push) }
  }
}

pub fn is_stuck(lobby: Lobby) -> Bool {
  claim result == every_push_jams(lobby)

  reach.pushes(lobby).all(push => would_jam(lobby, push))
}

// What the player is warned of before a push.
pub type Risk = jam | every_push_jams_after

pub fn risk_of(lobby: Lobby, push: Push) -> Risk? {
  claim (result == :jam) == jams(lobby, push)
  claim if result == :every_push_jams_after {
    any after: Lobby {
      reach.is_walk_and_push(lobby, push, after)
        and every_push_jams(after)
        and clearing.cannot_be_cleared(after)
    }
  }

  if would_jam(lobby, push) { return :jam }
  var after = copy lobby
  if reach.make_push(edit after, push) is not some(:turns(_)) { return none }
  if after.is_cleared() or not is_stuck(after) { return none }
  proof being_stuck_is_hopeless(after)
  :every_push_jams_after
}
