// Why a lobby in which every push jams is a dead end.
part of forecast

spec fn has_only_walked(start: Lobby, now: Lobby) -> Bool {
  lobby.only_bellhop_moved(start, now) and can_reach(start, now.bellhop)
}

proof fn a_jammed_push_is_never_made(
  start: Lobby,
  now: Lobby,
  heading: grid.Heading,
  turns: [Turn],
  after: Lobby,
) {
  require every_push_jams(start) and has_only_walked(start, now)
  claim not lobby.is_push(now, heading, turns, after)

  if lobby.is_push(now, heading, turns, after)
      and start.turn_by(now.bellhop, heading) is some(turn) {
    lobby.leans_on_one_door(now, heading, turn, turns[0])
    prove every jam: Jam { not (chain.is_jam(start.doors, jam) and jam.one[0] == turn) } by {
      if chain.is_jam(start.doors, jam) and jam.one[0] == turn {
        chain.jams_are_unavoidable(start.doors, turn, turns, jam)
      }
    }
  }
}

proof fn he_can_only_walk(start: Lobby, lobbies: [Lobby], at: Int) {
  require every_push_jams(start) and clearing.is_ramble(start, lobbies) and 0 <= at < lobbies.size
  claim has_only_walked(start, lobbies[at])

  if at == 0 {
    reach.walking_reaches(start, [], start.bellhop)
  } else {
    he_can_only_walk(start, lobbies, at - 1)
    spec before = lobbies[at - 1]
    prove every heading: grid.Heading {
      every turns: List<Turn> { not lobby.is_push(before, heading, turns, lobbies[at]) }
    } by {
      a_jammed_push_is_never_made(start, before, heading, turns, lobbies[at])
    }

    prove every heading: grid.Heading {
      if lobby.is_step(before, heading, lobbies[at]) { can_reach(start, lobbies[at].bellhop) }
    } by {
      reach.a_step_reaches(start, before.bellhop, heading)
    }
  }
}

proof fn being_stuck_is_hopeless(start: Lobby) {
  require every_push_jams(start) and not start.is_cleared()
  claim clearing.cannot_be_cleared(start)

  prove every ramble: clearing.Ramble {
    every at in 0..ramble.lobbies.size {
      if clearing.is_ramble(start, ramble.lobbies) { has_only_walked(start, ramble.lobbies[at]) }
    }
  } by {
    he_can_only_walk(start, ramble.lobbies, at)
  }
}
