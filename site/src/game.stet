// One attempt at a floor: the lobby as it stands, the pushes so far, and the way back.
import extra/undo
import ./chain { Jam, Turn }
import ./grid { Heading }
import ./lobby { Load, Lobby, can_step, faces_a_wing, is_jammed, is_push, is_step, pushes_to }

pub data Position { lobby: Lobby, pushes: Int = 0 }

// One step or one push takes a game from one position to the other.
pub spec fn follows(before: Position, after: Position) -> Bool {
  any heading: Heading {
    (is_step(before.lobby, heading, after.lobby) and after.pushes == before.pushes)
      or (pushes_to(before.lobby, heading, after.lobby) and after.pushes == before.pushes + 1)
  }
}

// Unlike a List, this may be any length.
pub spec data Play { positions: List<Position> }

// A player could start on this lobby, and go through these positions.
pub spec fn is_play(start: Lobby, positions: [Position]) -> Bool {
  positions.first() == Position { lobby: start, pushes: 0 }
    and every i in 1..positions.size { follows(positions[i - 1], positions[i]) }
}

// What came of trying to go one way.
pub type Outcome = walked | pushed(List<Turn>) | jammed(Jam) | bumped(Load) | stayed

pub type Game { start: Position, pub readonly now: Position, history: undo.History<Position> }
  claim @start.pushes == 0 and @history.max_steps > 0

pub fn Game.new(lobby: Lobby) -> Game {
  claim result.start == Position { lobby, pushes: 0 } and result.now == result.start
  claim not result.can_undo() and not result.can_redo()

  Game { start: Position { lobby }, now: Position { lobby }, history: undo.History<Position>.new() }
}

// The bellhop pushes if there's a wing that way, and otherwise tries to walk.
pub fn Game.go(edit self, heading: Heading) -> Outcome {
  // He walks or pushes whenever the rules let him, until the floor is cleared.
  spec was = old @now.lobby
  claim (result == :walked) == (not was.is_cleared() and can_step(was, was.bellhop, heading))
  claim (result is :pushed(_) | :jammed(_)) == (not was.is_cleared() and faces_a_wing(was, heading))

  // The lobby afterward, and what's reported, are what `Lobby.walk` or `Lobby.push` gives.
  claim match result {
    :walked => is_step(was, heading, @now.lobby)
    :pushed(turns) => is_push(was, heading, turns, @now.lobby)
    :jammed(jam) => is_jammed(was, heading, jam)
    :bumped(load) => not was.is_cleared() and was.load_on(was.bellhop.next(heading)) == load
    :stayed => was.is_cleared() or not lobby.is_floor(was.doors, was.bellhop.next(heading))
  }

  // Walking is free, and so is a jam.
  claim @now.pushes == old @now.pushes + if result is :pushed(_) { 1 } else { 0 }
  claim result is :walked | :pushed(_) or identical(@now, old @now)

  // So the search, which allows for every play, allows for whatever happens here.
  claim if result is :walked | :pushed(_) { follows(old @now, @now) }

  // Only a push is a step for Undo, which goes back to just before it.
  claim if result is :pushed(_) {
    is_one_step_on(old self, self)
  } else {
    identical(@history, old @history)
  }

  claim @start == old @start

  if @now.lobby.is_cleared() { return :stayed }
  if @now.lobby.walk(heading) { return :walked }
  before = copy @now
  match @now.lobby.push(heading) {
    some(:turns(turns)) => {
      @now.pushes += 1
      @history.record(before)
      :pushed(turns)
    }
    some(:jam(jam)) => :jammed(jam)
    none => if @now.lobby.load_on(@now.lobby.bellhop.next(heading)) is some(load) {
      :bumped(load)
    } else {
      :stayed
    }
  }
}

pub fn Game.can_undo(self) -> Bool { @history.can_undo() }
pub fn Game.can_redo(self) -> Bool { @history.can_redo() }
pub fn Game.can_restart(self) -> Bool { @now.pushes > 0 }

pub fn Game.undo(edit self) {
  claim @now == undone(old self).now
  claim if old @can_undo() {
    @can_redo() and redone(self) == old self
  } else {
    identical(self, old self)
  }

  claim @start == old @start

  @history.undo(edit @now)
}

pub fn Game.redo(edit self) {
  claim @now == redone(old self).now
  claim if old @can_redo() {
    @can_undo() and undone(self).now == old @now
  } else {
    identical(self, old self)
  }

  claim @start == old @start

  @history.redo(edit @now)
}

// Starting over is a step like any other, so a slip of the finger can be undone.
pub fn Game.restart(edit self) {
  claim if old @now.pushes > 0 {
    @now == @start and is_one_step_on(old self, self)
  } else {
    identical(self, old self)
  }

  claim @start == old @start

  if @can_restart() { @history.record(replace(edit @now, @start)) }
}

// Undo would go back to `before`, and there's nothing to redo.
spec fn is_one_step_on(before: Game, after: Game) -> Bool {
  after.can_undo() and undone(after).now == before.now and not after.can_redo()
}

// A claim can't make a call that edits, so it asks these what's one step back or forward.
fn undone(take game: Game) -> Game {
  game.history.undo(edit game.now)
  game
}

fn redone(take game: Game) -> Game {
  game.history.redo(edit game.now)
  game
}
