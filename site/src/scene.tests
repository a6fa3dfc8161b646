import ./floors
import ./game { Game }
import ./grid { Heading }
import ./helpers { FloorIndex }

fn distance(a: Point, b: Point) -> F64 {
  ((a.x - b.x) * (a.x - b.x) + (a.y - b.y) * (a.y - b.y)).sqrt()
}

fn riders(scene: Scene) -> List<Point> {
  scene.loads.filter(pose => pose.rise < 1.0).map(pose => pose.place) + [scene.bellhop]
}

fn have_same_riders(a: Scene, b: Scene) -> Bool {
  (one, other) = (riders(a), riders(b))
  one.size == other.size and every i in 0..one.size { distance(one[i], other[i]) < 0.01 }
}

fn look_alike(a: Scene, b: Scene) -> Bool {
  have_same_riders(a, b)
    and every i in 0..a.angles.size { ((a.angles[i] - b.angles[i]) * pi / 180.0).cos() > 0.9999 }
}

// Points all along every wing, as it's drawn.
fn wing_points(lobby: Lobby, scene: Scene) -> List<Point> {
  var points = List<Point>()
  for i, door in lobby.doors {
    pivot = point_of(door.pivot)
    swing = scene.angles[i] - layout.degrees_of(door.facing)
    for wing in Heading.all.filter(heading => door.has_wing(heading)) {
      for tenth in 0..=9 {
        points.push(
          (pivot + (point_of(door.pivot.next(wing)) - pivot) * (F64(tenth) / 10.0)).turned_about(
            pivot, swing,
          )
        )
      }
    }
  }

  points
}

fn have_same_wings(lobby: Lobby, a: Scene, b: Scene) -> Bool {
  points = wing_points(lobby, b)
  wing_points(lobby, a).all(point => points.any(other => distance(point, other) < 0.01))
}

// A figure is about 28 units from its middle to its edge.
fn has_room(lobby: Lobby, scene: Scene) -> Bool {
  (places, wings) = (riders(scene), wing_points(lobby, scene))
  every i, place in places {
    (every j in 0..i { distance(place, places[j]) > 56.0 })
      and every point in wings { distance(place, point) > 28.0 }
  }
}

test "the beats join up, end where the game is, and draw nobody on a wing or a neighbor" (
  floor: FloorIndex,
  headings: [Heading],
) {
  var game = Game(floors.all[floor].lobby())
  var shown = at_rest(game.now.lobby)
  for heading in headings {
    before = copy game.now.lobby
    outcome = game.go(heading)
    for beat in reel.beats_of(before, heading, outcome) {
      expect look_alike(shown, during(beat, 0.0))
      for fifth in 1..5 { expect has_room(beat.lobby, during(beat, F64(fifth) / 5.0)) }
      shown = during(beat, 1.0)
    }

    // Taking a push back gives the doors Undo's angles, so a cross's wings may change places.
    rest = at_rest(game.now.lobby)
    if outcome is :took_back(_) {
      expect have_same_riders(shown, rest) and have_same_wings(game.now.lobby, shown, rest)
      shown = rest
    } else {
      expect look_alike(shown, rest)
    }
  }
}
