import ./door { Wings }
import ./grid { Heading }

fn door_at(x: Int, y: Int, wings: Wings = :four, facing: Heading = :north) -> Door {
  Door { pivot: Corner { x, y }, wings, facing }
}

fn clockwise(door: Int) -> Turn { Turn { door, spin: :clockwise } }
fn counterclockwise(door: Int) -> Turn { Turn { door, spin: :counterclockwise } }

fn blamed(jam: Jam) -> List<Int> { jam.from_fork().ring().map(turn => turn.door) }

test "a row of doors turns in alternate directions, until a wing misses" {
  doors = [door_at(1, 1), door_at(3, 1), door_at(5, 1), door_at(7, 1, wings: :two)]
  expect react(doors, clockwise(1))
    == :turns([clockwise(1), counterclockwise(0), counterclockwise(2)])
}

test "a loop of four doors turns, and each door only once" {
  doors = [door_at(1, 1), door_at(3, 1), door_at(3, 3), door_at(1, 3)]
  expect react(doors, clockwise(0))
    == :turns([clockwise(0), counterclockwise(1), counterclockwise(3), clockwise(2)])
}

test "doors turn in the order that they're struck, and only then by their letters" {
  doors = [door_at(1, 1), door_at(3, 1), door_at(9, 1), door_at(5, 1), door_at(7, 1)]
  :turns(turns) = react(doors, clockwise(3)) else panic("it should turn")
  expect turns.map(turn => turn.door) == [3, 1, 4, 0, 2]
}

test "a loop of three jams, and the doors that lead to it aren't blamed" {
  doors = [door_at(1, 1), door_at(3, 1), door_at(5, 1), door_at(7, 1), door_at(6, 2)]
  :jam(jam) = react(doors, clockwise(0)) else panic("it should jam")
  expect blamed(jam) == [2, 4, 3] and jam.torn_door() == 4
}

test "a loop of five jams too" {
  doors = [door_at(1, 1), door_at(3, 1), door_at(4, 2), door_at(2, 4), door_at(1, 3), door_at(4, 4)]
  expect react(doors, clockwise(0)) is :turns(_)

  // With one door in place of the two at the bottom right, the ring is odd.
  odd = [
    door_at(1, 1),
    door_at(3, 1),
    door_at(4, 2),
    door_at(3, 3, wings: :two, facing: :east),
    door_at(1, 3),
  ]
  :jam(jam) = react(odd, clockwise(0)) else panic("it should jam")
  expect blamed(jam).sorted() == [0, 1, 2, 3, 4]
}

// Few places, so that the doors often touch.
type Place = Int where 0 <= it < 13

fn doors_from(choices: [(Place, Wings, Heading)]) -> List<Door> {
  var doors = Map<Place, Door>()
  for (place, wings, facing) in choices {
    doors[place] = door_at(place * 2 % 5 + 1, place * 2 / 5 + 1, wings: wings, facing: facing)
  }

  doors.values()
}

// Every way that each door is driven, found by going over all the pairs until nothing changes.
fn all_driven(doors: [Door], push: Turn) -> Set<Turn> {
  var driven = Set.of([push])
  for _ in 0..2 * doors.size {
    for driver in copy driven {
      for door, other in doors {
        if not doors[driver.door].strikes(driver.spin, other) { continue }
        driven.add(Turn { door, spin: driver.spin.reversed() })
      }
    }
  }

  driven
}

test "a push agrees with a slow model, and a jam's loop has no door twice" (
  choices: [(Place, Wings, Heading)],
  spin: Spin,
) {
  doors = doors_from(choices)
  for door in 0..doors.size {
    driven = all_driven(doors, Turn { door, spin })
    is_torn = any i in 0..doors.size {
      driven.has(clockwise(i)) and driven.has(counterclockwise(i))
    }

    match react(doors, Turn { door, spin }) {
      :turns(turns) =>
        expect not is_torn and turns.size == driven.size and turns.all(turn => driven.has(turn))
      :jam(jam) => {
        ring = blamed(jam)
        expect is_torn and ring.has(jam.torn_door())
        expect ring.size >= 3 and ring.size % 2 == 1 and Set.of(ring).size == ring.size
      }
    }
  }
}
