// Where everything is drawn at one instant, which may be partway through a beat.
import math { pi }
import ./chain { Jam, Turn }
import ./grid { Spin }
import ./layout { Point, center_of, point_of }
import ./lobby { Lobby, is_at_elevator }
import ./reel { Beat }

// `rise` is how far up in its elevator a load has gone, from 0 to 1.
pub data Pose { place: Point, rise: F64 }

// The flash where a wing has just struck, whose `age` goes from 0 to 1.
pub data Spark { place: Point, age: F64 }

// `angles` and `loads` are in the order of the lobby's doors and loads.
pub data Scene { angles: List<F64>, bellhop: Point, loads: List<Pose>, spark: Spark? = none }

pub fn at_rest(lobby: Lobby) -> Scene {
  Scene {
    angles: lobby.doors.map(door => layout.degrees_of(door.facing)),
    bellhop: center_of(lobby.bellhop),
    loads: lobby.loads.map(load => Pose {
      place: center_of(load.cell),
      rise: if load.is_delivered { 1.0 } else { 0.0 },
    }),
  }
}

pub fn during(beat: Beat, progress: F64) -> Scene {
  lobby = beat.lobby
  var scene = at_rest(lobby)
  match beat.motion {
    :step(heading) =>
      scene.bellhop += (center_of(lobby.bellhop.next(heading)) - scene.bellhop) * progress
    :turn(turn, _, spark) => {
      scene.swing(lobby, turn, 90.0 * eased(progress))
      scene.spark = spark.map(corner => Spark { place: point_of(corner), age: progress })
    }
    :strain(jam) => scene.shudder(jam, progress)
    :ascent => for i, load in lobby.loads {
      if not load.is_delivered and is_at_elevator(lobby.elevators, load) {
        scene.loads[i].rise = progress
      }
    }
  }

  scene
}

// Turns one door partway, with everyone in it.
fn Scene.swing(edit self, lobby: Lobby, turn: Turn, amount: F64) {
  door = lobby.doors[turn.door]
  (pivot, degrees) = (point_of(door.pivot), amount * sign(turn.spin))
  @angles[turn.door] += degrees
  if door.covers(lobby.bellhop) { @bellhop = @bellhop.turned_about(pivot, degrees) }
  for i, load in lobby.loads {
    if door.covers(load.cell) and not load.is_delivered {
      @loads[i].place = @loads[i].place.turned_about(pivot, degrees)
    }
  }
}

// Each door in a jam tries to turn, and springs back.
fn Scene.shudder(edit self, jam: Jam, progress: F64) {
  lean = 9.0 * (progress * 3.0 * pi).sin() * (1.0 - progress)
  for turn in jam.turns() { @angles[turn.door] += lean * sign(turn.spin) }

  // The torn door's two leans cancel out, and it rattles.
  @angles[jam.torn_door()] += 4.0 * (progress * 10.0 * pi).sin() * (1.0 - progress)
}

pub fn sign(spin: Spin) -> F64 {
  if spin == :clockwise { 1.0 } else { -1.0 }
}

fn eased(progress: F64) -> F64 { progress * progress * (3.0 - 2.0 * progress) }
