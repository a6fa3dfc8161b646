// The steps behind game.stet's claims.
part of game

proof fn the_start_is_reached(start: Position) {
  require start.pushes == 0
  claim is_reached(start.lobby, start)

  a_play_reaches(start.lobby, [start], start)
}

proof fn a_move_reaches(start: Lobby, before: Position, after: Position) {
  require is_reached(start, before) and not before.lobby.is_cleared() and follows(before, after)
  claim is_reached(start, after)

  prove every play: Play {
    if is_play_to(start, play.positions, before) { is_reached(start, after) }
  } by {
    a_play_reaches(start, play.positions + [after], after)
  }
}

proof fn a_play_reaches(start: Lobby, positions: [Position], end: Position) {
  require is_play_to(start, positions, end)
  claim is_reached(start, end)
}
