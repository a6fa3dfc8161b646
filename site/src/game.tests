import ./floors
import ./helpers { lobby_of }

fn gallery() -> Game {
  Game((floors.numbered(3) else panic("there's a third floor")).lobby())
}

test "only a push counts, and Undo and Redo take the count with them" {
  var game = gallery()
  expect game.go(:east) is :pushed([_]) and game.go(:east) == :walked and game.now.pushes == 1
  game.undo()
  expect game.now == gallery().now and not game.can_undo()
  game.redo()
  expect game.now.pushes == 1 and not game.can_redo()
}

test "starting over can be undone" {
  var game = gallery()
  _ = game.go(:east)
  after_push = copy game.now
  game.restart()
  game.restart()
  expect game.now == gallery().now
  game.undo()
  expect game.now == after_push
}

type Act = go(Heading) | undo | redo | restart
type FloorIndex = Int where 0 <= it < 15

// The claims look one step back. This looks all the way, with a plain list each way as its model.
test "a game agrees with a plain record of its positions" (floor: FloorIndex, acts: [Act]) {
  start = Position { lobby: floors.all[floor].lobby() }
  var game = Game(start.lobby), now = copy start, past = List<Position>(), future = List<Position>()
  for act in acts {
    before = copy now
    match act {
      :go(heading) => {
        _ = game.go(heading)
        is_blocked = not now.lobby.is_cleared() and not now.lobby.walk(heading)
        if is_blocked and now.lobby.push(heading) is some(:turns(_)) { now.pushes += 1 }
      }
      :restart => {
        game.restart()
        if now.pushes > 0 { now = copy start }
      }
      :undo => {
        game.undo()
        if past.pop() is some(earlier) { future.push(replace(edit now, earlier)) }
      }
      :redo => {
        game.redo()
        if future.pop() is some(later) { past.push(replace(edit now, later)) }
      }
    }

    if act is :go(_) | :restart and now.pushes != before.pushes {
      past.push(before)
      future.clear()
    }

    expect game.now == now
    expect (game.can_undo(), game.can_redo()) == (not past.is_empty(), not future.is_empty())
  }

  for earlier in reverse past {
    game.undo()
    expect game.now == earlier
  }
}

test "Undo goes back a thousand pushes, and Restart goes back from any number" {
  var game = Game(lobby_of("@ .\n ┼\n. .\n\n    S 1\n     ┼"))
  for push in 0..1005 { _ = game.go([Heading.east, :south, :west, :north][push % 4]) }

  expect game.now.pushes == 1005
  while game.can_undo() { game.undo() }
  expect game.now.pushes == 5
  game.restart()
  expect game.now.pushes == 0
}
