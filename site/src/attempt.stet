// A game in the form that's saved. It has the moves and not the lobbies, so whatever has been
// written there, the only way to get a game back is to play it.
import json { Json }
import ./floors { Floor }
import ./game { Game, Move }
import ./grid { Cell }

// `places` has the bellhop's x and y in each position that Undo and Redo can give, oldest first,
// and `at` says which of them the game is in.
pub data Attempt { plan: Text, moves: List<Move>, places: List<(Int, Int)>, at: Size }
Attempt is Json { is_saved = true }

pub fn of(floor: Floor, game: Game) -> Attempt {
  Attempt {
    plan: floor.plan,
    moves: game.moves,
    places: game.past.map(place) + [place(game.now)] + game.future.map(place).reversed(),
    at: game.past.size,
  }
}

fn place(position: game.Position) -> (Int, Int) {
  (position.lobby.bellhop.x, position.lobby.bellhop.y)
}

// This is none if the attempt is at another plan, can't be played, or has nothing left to do.
pub fn Attempt.resume(self, floor: Floor) -> Game? {
  claim if result is some(resumed) {
    @plan == floor.plan
      and resumed.start.lobby == floor.lobby()
      and not resumed.now.lobby.is_cleared()
  }

  if @plan != floor.plan or @at >= @places.size { return none }
  var resumed = Game(floor.lobby())
  for move in @moves {
    if not make(edit resumed, move) { return none }
  }

  // Going back through the steps leaves the bellhop where he stood in each.
  if @places.size > resumed.past.size + 1 { return none }
  for i, (x, y) in reverse @places {
    if not resumed.walk_to(Cell { x, y }) { return none }
    if i > 0 { resumed.undo() }
  }

  resumed.forget_past()
  for _ in 0..@at { resumed.redo() }

  if resumed.now.lobby.is_cleared() { none } else { resumed }
}

// Returns false if the rules don't allow it. Every saved push was counted, even one that took
// another back before that was free.
fn make(edit played: Game, move: Move) -> Bool {
  claim played.start == old played.start

  match move {
    :push(x, y, heading) =>
      played.walk_to(Cell { x, y }) and played.go(heading, may_take_back: false) is :pushed(_)
    :restart => {
      if not played.can_restart() { return false }
      played.restart()
      true
    }
  }
}
