// One attempt at a floor: the lobby as it stands, the pushes so far, and the way back.
import json { Json }
import ./chain { Jam, Turn }
import ./grid { Cell, Heading }
import ./lobby { Load, Lobby, can_step, faces_a_wing, is_jammed, is_push, is_step, pushes_to }
import ./reach { can_reach }

part proofs/game

pub data Position { lobby: Lobby, pushes: Int = 0 }

// One step or one push takes a game from one position to the other.
pub spec fn follows(before: Position, after: Position) -> Bool {
  any heading: Heading {
    (is_step(before.lobby, heading, after.lobby) and after.pushes == before.pushes)
      or (pushes_to(before.lobby, heading, after.lobby) and after.pushes == before.pushes + 1)
  }
}

// Unlike a List, this may be any length.
pub spec data Play { positions: List<Position> }

// A player could start on this lobby, and go through these positions.
pub spec fn is_play(start: Lobby, positions: [Position]) -> Bool {
  positions.first() == Position { lobby: start, pushes: 0 }
    and every i in 1..positions.size { follows(positions[i - 1], positions[i]) }
}

// Legal moves lead from the start to this position, in exactly its count of pushes.
pub spec fn is_reached(start: Lobby, position: Position) -> Bool {
  any play: Play { is_play_to(start, play.positions, position) }
}

// Nobody moves once the floor is cleared.
spec fn is_play_to(start: Lobby, positions: [Position], end: Position) -> Bool {
  is_play(start, positions)
    and positions.last() == end
    and every i in 0..positions.size - 1 { not positions[i].lobby.is_cleared() }
}

// What came of trying to go one way.
pub type Outcome =
  | walked
  | pushed(List<Turn>)
  | took_back(List<Turn>)
  | jammed(Jam)
  | bumped(Load)
  | stayed

// What Undo takes back. A push is made from the cell at x and y.
pub type Move = push(x: Int, y: Int, heading: Heading) | restart
Move is Json

const max_undo_steps = 1000

// Undo goes to the last position of `past`, and Redo to the last of `future`.
pub type Game {
  pub readonly start: Position,
  pub readonly now: Position,
  pub readonly past: List<Position> = [],
  pub readonly future: List<Position> = [],
  // These lead from the start to the oldest position, and then from each to the next.
  pub readonly moves: List<Move> = [],
}
  claim @start.pushes == 0 and @moves.size >= @past.size + @future.size
  // However a game was come by, it has no position that couldn't have been played.
  claim is_reached(@start.lobby, @now)
  claim every position in @past { is_reached(@start.lobby, position) }
  claim every position in @future { is_reached(@start.lobby, position) }
  claim @now.pushes >= 0 and counts_lead_to(@past, @now) and counts_lead_from(@now, @future)

// A step adds one push to the count, unless it's a restart.
spec fn counts_on(before: Position, after: Position) -> Bool {
  before.pushes >= 0 and (after.pushes == before.pushes + 1 or after.pushes == 0)
}

spec fn counts_lead_to(past: [Position], now: Position) -> Bool {
  (if past.last() is some(earlier) { counts_on(earlier, now) })
    and every i in 1..past.size { counts_on(past[i - 1], past[i]) }
}

spec fn counts_lead_from(now: Position, future: [Position]) -> Bool {
  (if future.last() is some(later) { counts_on(now, later) })
    and every i in 1..future.size { counts_on(future[i], future[i - 1]) }
}

pub fn Game.new(lobby: Lobby) -> Game {
  claim result.start == Position { lobby, pushes: 0 } and result.now == result.start
  claim not result.can_undo() and not result.can_redo()

  start = Position { lobby }
  proof the_start_is_reached(start)
  Game { start, now: start }
}

// The bellhop pushes if there's a wing that way, and otherwise tries to walk. A push that takes the
// last one back counts as an Undo, unless `may_take_back` is false.
pub fn Game.go(edit self, heading: Heading, may_take_back: Bool = true) -> Outcome {
  // He walks or pushes whenever the rules let him, until the floor is cleared.
  spec was = old @now.lobby
  claim (result == :walked) == (not was.is_cleared() and can_step(was, was.bellhop, heading))
  claim (result is :pushed(_) | :took_back(_) | :jammed(_))
    == (not was.is_cleared() and faces_a_wing(was, heading))

  // The lobby afterward, and what's reported, are what `Lobby.walk` or `Lobby.push` gives.
  claim match result {
    :walked => is_step(was, heading, @now.lobby)
    :pushed(turns) => is_push(was, heading, turns, @now.lobby)
    :took_back(turns) => any after: Lobby {
      is_push(was, heading, turns, after)
        and takes_back(old self, turns[0], after)
        and @now.lobby.looks_like(after)
        and @now.lobby.bellhop == after.bellhop
    }
    :jammed(jam) => is_jammed(was, heading, jam)
    :bumped(load) => not was.is_cleared() and was.load_on(was.bellhop.next(heading)) == load
    :stayed => was.is_cleared() or not lobby.is_floor(was.doors, was.bellhop.next(heading))
  }

  // Nobody is charged for taking a push back.
  claim if result is :took_back(_) { may_take_back and is_one_step_back(old self, self) }
  claim if result is :pushed(turns) and may_take_back {
    not takes_back(old self, turns[0], @now.lobby)
  }

  // Walking is free, and so is a jam.
  claim result is :took_back(_)
    or @now.pushes == old @now.pushes + if result is :pushed(_) { 1 } else { 0 }
  claim result is :walked | :pushed(_) | :took_back(_) or identical(@now, old @now)

  // So the search, which allows for every play, allows for whatever happens here.
  claim if result is :walked | :pushed(_) { follows(old @now, @now) }

  // Only a push is a step for Undo, which goes back to just before it.
  claim if result is :pushed(_) {
    is_one_step_on(old self, self)
  } else {
    result is :took_back(_) or identical(self, Game { ..old self, now: @now })
  }

  claim @start == old @start

  if @now.lobby.is_cleared() { return :stayed }
  if @now.lobby.walk(heading) { return :walked }
  var pushed = copy @now.lobby
  match pushed.push(heading) {
    some(:turns(turns)) => {
      if may_take_back and @take_back(turns[0], pushed) { return :took_back(turns) }
      next = Position { lobby: pushed, pushes: @now.pushes + 1 }
      proof a_move_reaches(@start.lobby, @now, next)
      @step_to(next, :push(@now.lobby.bellhop.x, @now.lobby.bellhop.y, heading))
      :pushed(turns)
    }
    some(:jam(jam)) => :jammed(jam)
    none => if @now.lobby.load_on(@now.lobby.bellhop.next(heading)) is some(load) {
      :bumped(load)
    } else {
      :stayed
    }
  }
}

// Presses Undo, and walks to where the doors left him, if that gives the lobby `after`. The doors
// often leave some other lobby, and coming to that for free could beat par. A push that clears the
// floor always counts.
fn Game.take_back(edit self, turn: Turn, after: Lobby) -> Bool {
  claim result == takes_back(old self, turn, after)
  claim if result {
    is_one_step_back(old self, self)
      and @now.lobby.looks_like(after)
      and @now.lobby.bellhop == after.bellhop
  } else {
    identical(self, old self)
  }

  claim @start == old @start

  if @last_push() != Turn { ..turn, spin: turn.spin.reversed() } { return false }
  earlier = @past[@past.size - 1].lobby
  if after.is_cleared()
      or not earlier.looks_like(after)
      or not reach.walks(earlier).has(after.bellhop) {
    return false
  }

  @undo()
  @walk_to(after.bellhop)
}

// The door and the spin of the push that Undo would take back. This is none if it has no step, or
// would take back a restart.
fn Game.last_push(self) -> Turn? {
  earlier = try @past.last()
  :push(x, y, heading) = @moves[@moves.size - @future.size - 1] else return none
  earlier.lobby.turn_by(Cell { x, y }, heading)
}

// Returns false if the rules don't allow it.
pub fn Game.walk_to(edit self, cell: Cell) -> Bool {
  spec was = old @now.lobby
  claim result == (was.bellhop == cell or (not was.is_cleared() and can_reach(was, cell)))
  claim @now.lobby.bellhop == if result { cell } else { was.bellhop }
  claim lobby.only_bellhop_moved(was, @now.lobby) and @now.pushes == old @now.pushes
  claim identical(self, Game { ..old self, now: @now })

  if @now.lobby.bellhop == cell { return true }
  if @now.lobby.is_cleared() { return false }
  steps = reach.walks(@now.lobby).get(cell) else return false
  spec before = @now
  reach.follow(edit @now.lobby, steps)
  proof a_walk_reaches(@start.lobby, before, steps, @now)
  true
}

fn Game.step_to(edit self, take next: Position, move: Move) {
  proved require is_reached(@start.lobby, next) and counts_on(@now, next)

  @moves.truncate(@moves.size - @future.size)
  @moves.push(move)
  @future.clear()
  @past.push(replace(edit @now, next))
  if @past.size > max_undo_steps {
    _ = @past.remove(0)

    // Once a restart can't be undone, the moves up to it lead nowhere.
    forgotten = @moves.size - @past.size
    if @moves[forgotten - 1] == :restart { @moves.remove_range(0, forgotten) }
  }
}

pub fn Game.forget_past(edit self) {
  claim identical(self, Game { ..old self, past: [] })

  @past.clear()
}

pub fn Game.can_undo(self) -> Bool { not @past.is_empty() }
pub fn Game.can_redo(self) -> Bool { not @future.is_empty() }
pub fn Game.can_restart(self) -> Bool { @now.pushes > 0 }

pub fn Game.undo(edit self) {
  claim if old @can_undo() {
    @past + [@now] == old @past and @future == old @future + [old @now]
  } else {
    identical(self, old self)
  }

  claim @start == old @start

  if @past.pop() is some(earlier) { @future.push(replace(edit @now, earlier)) }
}

pub fn Game.redo(edit self) {
  claim if old @can_redo() {
    @future + [@now] == old @future and @past == old @past + [old @now]
  } else {
    identical(self, old self)
  }

  claim @start == old @start

  if @future.pop() is some(later) { @past.push(replace(edit @now, later)) }
}

// Starting over is a step like any other, so a slip of the finger can be undone.
pub fn Game.restart(edit self) {
  claim if old @now.pushes > 0 {
    @now == @start and is_one_step_on(old self, self)
  } else {
    identical(self, old self)
  }

  claim @start == old @start

  proof the_start_is_reached(@start)
  if @can_restart() { @step_to(@start, :restart) }
}

// Undo would go back to `before`, and on through its steps, and there's nothing to redo.
spec fn is_one_step_on(before: Game, after: Game) -> Bool {
  forgotten = if before.past.size < 1000 { 0 } else { 1 }
  after.past == before.past[forgotten..] + [before.now] and not after.can_redo()
}

// The turn is the last push's, the other way round. It has put everything back, and has left the
// bellhop where he could have walked to before.
spec fn takes_back(game: Game, turn: Turn, after: Lobby) -> Bool {
  game.last_push() is some(last)
    and last.door == turn.door
    and last.spin != turn.spin
    and game.past.last() is some(earlier)
    and earlier.lobby.looks_like(after)
    and can_reach(earlier.lobby, after.bellhop)
    and not after.is_cleared()
}

// It's just as Undo would have left it, apart from where the bellhop is.
spec fn is_one_step_back(before: Game, after: Game) -> Bool {
  before.past.last() is some(earlier)
    and after.past + [earlier] == before.past
    and after.future == before.future + [before.now]
    and after.now.pushes == earlier.pushes
    and lobby.only_bellhop_moved(earlier.lobby, after.now.lobby)
}
