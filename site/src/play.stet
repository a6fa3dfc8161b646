// The game that's being played, and everything that the player can do to it.
import ./floors { Floor }
import ./game { Game }
import ./grid { Cell, Heading }
import ./reach { Push }
import ./words

pub var floor = floors.all[0]
pub var game = Game(@floor.lobby())

// What the last move did, in words.
pub var report = ""

pub live lobby = @game.now.lobby

pub fn open(chosen: Floor) {
  @floor = chosen
  @game = Game(chosen.lobby())
  settle()
}

pub fn go(heading: Heading) {
  before = copy @lobby
  outcome = @game.go(heading)
  if outcome != :stayed { @report = words.outcome_report(outcome, before, @lobby) }
}

// Returns false if he can't get there.
pub fn walk_to(cell: Cell) -> Bool {
  if @lobby.is_cleared() { return false }
  walk = reach.walks(@lobby).get(cell) else {
    @report = "The bellhop can't walk there from here."
    return false
  }

  for heading in walk { go(heading) }
  true
}

pub fn make_push(push: Push) {
  if walk_to(push.from) { go(push.heading) }
}

pub fn undo() {
  @game.undo()
  settle()
}

pub fn redo() {
  @game.redo()
  settle()
}

pub fn restart() {
  @game.restart()
  settle()
}

// Forgets what was being shown about the position before.
fn settle() { @report = "" }
