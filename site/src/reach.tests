import ./helpers { lobby_of }

const two_bars = """
  @ . . .
   ─   │
  . . S .
  """

test "he walks until a wing stops him, and can push each wing on the way" {
  lobby = lobby_of(two_bars)
  expect walks(lobby).keys().map(cell => (cell.x, cell.y)) == [(0, 0), (1, 0), (2, 0)]
  expect pushes(lobby).map(push => (push.from.x, push.heading))
    == [(0, :south), (1, :south), (2, :east)]
}

test "each walk that's found takes him to its cell, and moves nothing else" {
  start = lobby_of(two_bars)
  for cell, steps in walks(start) {
    var lobby = copy start
    follow(edit lobby, steps)
    expect lobby.bellhop == cell and lobby.doors == start.doors and lobby.loads == start.loads
  }
}

test "a push that's out of reach does nothing" {
  var lobby = lobby_of(two_bars)
  expect make_push(edit lobby, Push { from: Cell { x: 3, y: 0 }, heading: :west }) is none
  expect lobby == lobby_of(two_bars)
}
