fn at(column: Int, row: Int) -> Spot { Spot { column, row } }

fn front_door() -> Blueprint {
  var blueprint = Blueprint()
  blueprint.stamp(at(1, 1), :door(:four, :north))
  blueprint.stamp(at(0, 0), :bellhop)
  blueprint.stamp(at(2, 0), :load(:guest, :sapphire))
  blueprint.stamp(at(0, 2), :elevator(:sapphire))
  blueprint
}

// Links that people have sent must go on working, whatever order their marks are in.
expect from_code(each("bbhaaacaiaco", "bbhcaiacoaaa")) == front_door()
expect front_door().code() == "bbhcaiacoaaa"
expect plan.read(front_door().plan()) == plan.read("@ S\n ┼\n1 .")

test "a damaged code is refused" {
  expect from_code(each("bb", "bbz", "aaa", "dbh", "zzh", "bbhbba", "é!")) is none
}

test "a door that's stamped twice turns, and a guest moves" {
  var blueprint = front_door()
  for _ in 0..2 { blueprint.stamp(at(1, 1), :door(:three, :north)) }
  blueprint.stamp(at(2, 2), :load(:guest, :sapphire))
  expect plan.read(blueprint.plan()) == plan.read("@ .\n ├\n1 S")
}

test "rubbing out a door takes only what it alone held up" {
  var blueprint = front_door()
  blueprint.stamp(at(3, 3), :door(:two, :north))
  blueprint.stamp(at(2, 2), :bellhop)
  blueprint.stamp(at(1, 1), :blank)
  expect plan.read(blueprint.plan()) == plan.read("\n\n  @ .\n   │") and blueprint.lack() == :load
}

// Each stamp picks a mark, and one of the places where it can go.
fn drawn(stamps: [(u8, u8)]) -> Blueprint {
  var blueprint = front_door()
  for (kind, choice) in stamps {
    mark = plan.marks.get(Int(kind) % (plan.marks.size + 1)) else :blank
    places = blueprint.spots_for(mark)
    if not places.is_empty() { blueprint.stamp(places[Int(choice) % places.size], mark) }
  }

  blueprint
}

test "whatever is drawn comes back from its code, and can be played if it lacks nothing" (
  stamps: [(u8, u8)],
) {
  blueprint = drawn(stamps)
  expect from_code(blueprint.code()) == blueprint
  if blueprint.lack() is none {
    lobby = plan.read(blueprint.plan()) else panic("it should be playable")
    expect lobby.doors == blueprint.doors() and not lobby.is_cleared()
    expect lobby.elevators == blueprint.elevators()
    expect blueprint.marks.get(at(2 * lobby.bellhop.x, 2 * lobby.bellhop.y)) == :bellhop
    expect lobby.loads.size == blueprint.marks.count((_, mark) => mark is :load(_, _))
    for load in lobby.loads {
      expect blueprint.marks.get(at(2 * load.cell.x, 2 * load.cell.y))
        == :load(load.kind, load.party)
    }
  }
}

test "wherever a code is cut, the only floor that it can give is the whole one" (
  stamps: [(u8, u8)],
) {
  blueprint = drawn(stamps)
  code = blueprint.code()
  for size in 0..code.size { expect from_link(code[..size]) is none }
  if blueprint.lack() is none { expect from_link(code) == blueprint }
}
