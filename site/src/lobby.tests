import ./helpers { lobby_of }

fn cells_of(lobby: Lobby) -> List<(Int, Int)> {
  lobby.loads.map(load => (load.cell.x, load.cell.y))
}

test "the bellhop is stopped by a wing, a guest and the edge of the floor" {
  var lobby = lobby_of("""
    @ . . .
     │   ─
    S . . .
    """)
  expect not lobby.walk(each(Heading.east, Heading.south, Heading.north))
  expect lobby.bellhop == Cell { x: 0, y: 0 }
}

test "a struck door passes a guest on, and the elevator takes her" {
  var lobby = lobby_of("""
    @ S
     ┼
    . . .
       ┼
      1 .
    """)
  expect lobby.push(:east)
    == :turns([Turn { door: 0, spin: :clockwise }, Turn { door: 1, spin: :counterclockwise }])
  expect lobby.bellhop == Cell { x: 1, y: 0 } and cells_of(lobby) == [(1, 2)] and lobby.is_cleared()
}

test "another party's elevator is only floor, and so is one that's passed in mid-push" {
  var lobby = lobby_of("""
    @ S
     ┼
    . 1 .
       ┼
      2 .
    """)
  _ = lobby.push(:east)
  expect cells_of(lobby) == [(1, 2)] and not lobby.is_cleared()
}

test "a jam moves nothing" {
  start = lobby_of("""
    @ S . .
     ┼   ┼
    . . . .
       ┼
      . 1
    """)
  var lobby = copy start
  expect lobby.push(:east) is some(:jam(_)) and lobby == start
}

test "there's nothing to push where there's no wing" {
  var lobby = lobby_of("@ .\n │\n. .")
  expect lobby.push(:south) is none
}
