import ./floors

fn gallery() -> Game {
  Game((floors.numbered(3) else panic("there's a third floor")).lobby())
}

test "only a push counts, and Undo and Redo take the count with them" {
  var game = gallery()
  expect game.go(:east) is :pushed([_]) and game.go(:east) == :walked and game.now.pushes == 1
  game.undo()
  expect game.now == gallery().now and not game.can_undo()
  game.redo()
  expect game.now.pushes == 1 and not game.can_redo()
}

test "starting over can be undone" {
  var game = gallery()
  _ = game.go(:east)
  after_push = copy game.now
  game.restart()
  game.restart()
  expect game.now == gallery().now
  game.undo()
  expect game.now == after_push
}
