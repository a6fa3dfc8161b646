import ./floors
import ./helpers { FloorIndex, lobby_of }

fn gallery() -> Game {
  Game((floors.numbered(3) else panic("there's a third floor")).lobby())
}

test "only a push counts, and Undo and Redo take the count with them" {
  var game = gallery()
  expect game.go(:east) is :pushed([_]) and game.go(:east) == :walked and game.now.pushes == 1
  game.undo()
  expect game.now == gallery().now and not game.can_undo()
  game.redo()
  expect game.now.pushes == 1 and not game.can_redo()
}

test "starting over can be undone" {
  var game = gallery()
  _ = game.go(:east)
  after_push = copy game.now
  game.restart()
  game.restart()
  expect game.now == gallery().now
  game.undo()
  expect game.now == after_push
}

type Act = go(Heading) | undo | redo | restart

// A step for Undo or Redo, with the turn that began its push. A restart has none.
data Step { position: Position, turn: Turn? }

fn wings(lobby: Lobby) -> List<List<Heading>> {
  lobby.doors.map(door => Heading.all.filter(heading => door.has_wing(heading)))
}

// This is none unless walking about in `earlier` could give what a player sees in `later`.
fn walk_to_match(earlier: Position, later: Lobby) -> Position? {
  if earlier.lobby.loads != later.loads or wings(earlier.lobby) != wings(later) { return none }
  var there = copy earlier
  for heading in try reach.walks(earlier.lobby).get(later.bellhop) { _ = there.lobby.walk(heading) }
  there
}

// The claims look one step back. This looks all the way, with a plain list each way as its model.
test "a game agrees with a plain record of its positions" (floor: FloorIndex, acts: [Act]) {
  start = Position { lobby: floors.all[floor].lobby() }
  var game = Game(start.lobby), now = copy start, past = List<Step>(), future = List<Step>()
  for act in acts {
    before = copy now
    match act {
      :go(heading) => {
        _ = game.go(heading)
        is_blocked = not now.lobby.is_cleared() and not now.lobby.walk(heading)
        if is_blocked and now.lobby.push(heading) is some(:turns(turns)) {
          opposite = Turn { door: turns[0].door, spin: turns[0].spin.reversed() }
          if past.last() is some(last)
              and last.turn == opposite
              and walk_to_match(last.position, now.lobby) is some(there) {
            now = there
            _ = past.pop()
            future.push(Step { position: before, turn: opposite })
          } else {
            now.pushes += 1
            past.push(Step { position: before, turn: turns[0] })
            future.clear()
          }
        }
      }
      :restart => {
        game.restart()
        if now.pushes > 0 {
          now = copy start
          past.push(Step { position: before, turn: none })
          future.clear()
        }
      }
      :undo => {
        game.undo()
        if past.pop() is some(earlier) {
          now = earlier.position
          future.push(Step { position: before, turn: earlier.turn })
        }
      }
      :redo => {
        game.redo()
        if future.pop() is some(later) {
          now = later.position
          past.push(Step { position: before, turn: later.turn })
        }
      }
    }

    expect game.now == now
    expect (game.can_undo(), game.can_redo()) == (not past.is_empty(), not future.is_empty())
    expect game.future == future.map(step => step.position)
  }

  for earlier in reverse past {
    game.undo()
    expect game.now == earlier.position
  }
}

test "Undo goes back a thousand pushes, and Restart goes back from any number" {
  var game = Game(lobby_of("@ .\n ┼\n. .\n\n    S 1\n     ┼"))
  for push in 0..1005 { _ = game.go([Heading.east, :south, :west, :north][push % 4]) }

  expect game.now.pushes == 1005
  while game.can_undo() { game.undo() }
  expect game.now.pushes == 5
  game.restart()
  expect game.now.pushes == 0
}

test "a push that Undo has forgotten can't be taken back" {
  var game = Game(lobby_of("@ .\n ┼\n. .\n\n    S 1\n     ┼"))
  for push in 0..1001 { _ = game.go([Heading.east, :south, :west, :north][push % 4]) }
  for push in reverse 1..1001 {
    expect game.go([Heading.west, :north, :east, :south][push % 4]) is :took_back(_)
  }

  expect (game.now.pushes, game.past.size, game.future.size) == (1, 0, 1000)
  expect game.go(:west) is :pushed(_) and game.now.pushes == 2
}

test "a push that Redo brought back can be taken back, wherever he had walked to before Redo" {
  var game = Game((try floors.numbered(8)).lobby())
  expect game.go(:west) == :walked and game.go(:south) is :pushed(_)
  game.undo()
  expect game.go(:east) == :walked
  game.redo()
  expect game.go(:north) is :took_back(_) and game.now.pushes == 0
  expect game.now.lobby.bellhop == Cell { x: 1, y: 0 }
}
