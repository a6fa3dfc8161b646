// What it means to clear a lobby, to be its par, and to be hopeless. Nothing here searches.
import ./game { Game, Play, Position, is_play }
import ./grid { Heading }
import ./lobby { Lobby, is_step, pushes_to }
import ./reach { Push, can_reach, is_walk_and_push, walk_end }

part proofs/walking

// The game allows each of these pushes in turn, and they leave the lobby `end`.
pub spec fn leads_to(start: Lobby, route: [Push], end: Lobby) -> Bool {
  last = route.last() else return end == start
  any before: Lobby {
    leads_to(start, route[..route.size - 1], before)
      and not before.is_cleared()
      and is_walk_and_push(before, last, end)
  }
}

pub spec fn clears(start: Lobby, route: [Push]) -> Bool {
  any end: Lobby { leads_to(start, route, end) and end.is_cleared() }
}

// Nobody could clear the lobby in fewer pushes than this, however they played.
pub spec fn needs_at_least(start: Lobby, pushes: Int) -> Bool {
  every play: Play {
    if is_play(start, play.positions) {
      every now in play.positions { not now.lobby.is_cleared() or now.pushes >= pushes }
    }
  }
}

// One step or one push takes one lobby to the other.
pub spec fn is_move(before: Lobby, after: Lobby) -> Bool {
  any heading: Heading {
    is_step(before, heading, after) or pushes_to(before, heading, after)
  }
}

// A play that keeps no count, so that there's always room for another push at its front.
pub spec data Ramble { lobbies: List<Lobby> }

pub spec fn is_ramble(start: Lobby, lobbies: [Lobby]) -> Bool {
  lobbies.first() == start and every i in 1..lobbies.size { is_move(lobbies[i - 1], lobbies[i]) }
}

pub spec fn cannot_be_cleared(start: Lobby) -> Bool {
  every ramble: Ramble {
    if is_ramble(start, ramble.lobbies) {
      every now in ramble.lobbies { not now.is_cleared() }
    }
  }
}

pub proof fn no_ramble_clears_it(start: Lobby, lobbies: [Lobby]) {
  require cannot_be_cleared(start) and is_ramble(start, lobbies)
  claim every now in lobbies { not now.is_cleared() }
}

// The same, in the game's terms.
pub proof fn no_play_clears_it(start: Lobby, positions: [Position]) {
  require cannot_be_cleared(start) and is_play(start, positions)
  claim every now in positions { not now.lobby.is_cleared() }

  no_ramble_clears_it(start, positions.map(now => now.lobby))
}

pub proof fn a_move_stays_hopeless(before: Lobby, after: Lobby) {
  require cannot_be_cleared(before) and is_move(before, after)
  claim cannot_be_cleared(after)

  prove every ramble: Ramble {
    if is_ramble(after, ramble.lobbies) {
      every now in ramble.lobbies { not now.is_cleared() }
    }
  } by {
    no_ramble_clears_it(before, [before] + ramble.lobbies)
  }
}

pub type Answer = route(List<Push>) | hopeless

// What the page tells the player, on the search's word.
pub spec fn is_right(start: Lobby, answer: Answer) -> Bool {
  match answer {
    :route(route) => clears(start, route) and needs_at_least(start, route.size)
    :hopeless => cannot_be_cleared(start)
  }
}

// It can be done in this many pushes, and it can't be done in fewer.
pub spec fn is_par(start: Lobby, par: Int) -> Bool {
  needs_at_least(start, par)
    and any route: List<Push> { route.size == par and clears(start, route) }
}

// Whatever was taken back along the way, nobody clears a floor in fewer pushes than it needs.
pub proof fn no_game_beats_par(played: Game, par: Int) {
  require is_par(played.start.lobby, par) and played.now.lobby.is_cleared()
  claim played.now.pushes >= par
}
