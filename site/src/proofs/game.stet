// The steps behind game.stet's claims.
part of game

proof fn the_start_is_reached(start: Position) {
  require start.pushes == 0
  claim is_reached(start.lobby, start)

  a_play_reaches(start.lobby, [start], start)
}

proof fn a_move_reaches(start: Lobby, before: Position, after: Position) {
  require is_reached(start, before) and not before.lobby.is_cleared() and follows(before, after)
  claim is_reached(start, after)

  prove every play: Play {
    if is_play_to(start, play.positions, before) { is_reached(start, after) }
  } by {
    a_play_reaches(start, play.positions + [after], after)
  }
}

proof fn a_walk_reaches(start: Lobby, before: Position, steps: [Heading], after: Position) {
  require is_reached(start, before) and not before.lobby.is_cleared()
  require reach.walks_to(before.lobby, steps, after.lobby) and after.pushes == before.pushes
  claim is_reached(start, after) and not after.lobby.is_cleared()

  last = steps.last() else return
  spec earlier = steps[..steps.size - 1]
  prove every between: Lobby {
    if reach.walks_to(before.lobby, earlier, between) and is_step(between, last, after.lobby) {
      is_reached(start, after) and not after.lobby.is_cleared()
    }
  } by {
    a_walk_reaches(start, before, earlier, Position { ..before, lobby: between })
    a_move_reaches(start, Position { ..before, lobby: between }, after)
  }
}

proof fn a_play_reaches(start: Lobby, positions: [Position], end: Position) {
  require is_play_to(start, positions, end)
  claim is_reached(start, end)
}
