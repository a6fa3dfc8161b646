// The moves that have been made but not yet shown. The game never waits for the drawing, which
// catches up a beat at a time. Doors turn one after another, so two wings never sweep one cell at
// once.
import ./chain { Jam, Turn }
import ./game { Outcome }
import ./grid { Corner, Heading }
import ./lobby { Lobby, is_at_elevator }

// A turn's `order` is its place in its chain, and `spark` is where its door was struck.
pub type Motion =
  | step(Heading)
  | turn(turn: Turn, order: Int, spark: Corner?)
  | strain(Jam)
  | ascent

// One motion, and the lobby that it starts from.
pub data Beat { lobby: Lobby, motion: Motion }

table milliseconds(motion: Motion) -> F64 {
  :step(_)       => 110.0
  :turn(_, 0, _) => 330.0
  :turn(_, _, _) => 250.0
  :strain(_)     => 480.0
  :ascent        => 600.0
}

// The beats that show what came of going this way from `before`.
pub fn beats_of(before: Lobby, heading: Heading, outcome: Outcome) -> List<Beat> {
  match outcome {
    :walked => [Beat { lobby: before, motion: :step(heading) }]
    :jammed(jam) => [Beat { lobby: before, motion: :strain(jam) }]
    :pushed(turns) | :took_back(turns) => beats_of_turns(before, turns)
    :bumped(_) | :stayed => []
  }
}

fn beats_of_turns(before: Lobby, turns: [Turn]) -> List<Beat> {
  var beats = List<Beat>(), lobby = before
  for order, turn in turns {
    spark = chain.first_strike(before.doors, turns[..order], turn)
    beats.push(Beat { lobby, motion: :turn(turn, order, spark) })
    lobby.turn(turn)
  }

  if lobby.loads.any(load => not load.is_delivered and is_at_elevator(lobby.elevators, load)) {
    beats.push(Beat { lobby, motion: :ascent })
  }

  beats
}

// `progress` is how far through the first beat it is, from 0 to 1.
pub type Reel { pub readonly beats: List<Beat> = [], pub readonly progress: F64 = 0.0 }

pub fn Reel.new() -> Reel { Reel {} }
pub fn Reel.add(edit self, take beats: List<Beat>) { @beats.append(beats) }
pub fn Reel.is_idle(self) -> Bool { @beats.is_empty() }
pub fn Reel.is_only_walking(self) -> Bool { @beats.all(beat => beat.motion is :step(_)) }

// Moves on by this many milliseconds. It hurries through a backlog, so that fast fingers don't
// wait.
pub fn Reel.advance(edit self, elapsed: F64) {
  beat = @beats.first() else return
  haste = 1.0 + F64(max(@beats.size - 4, 0)) * 0.12
  @progress += elapsed * haste / milliseconds(beat.motion)
  if @progress >= 1.0 {
    _ = @beats.remove(0)
    @progress = 0.0
  }
}
