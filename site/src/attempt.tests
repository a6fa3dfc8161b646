import ./grid { Heading }
import ./helpers { FloorIndex }

type Act = go(Heading) | undo | redo | restart

fn play(floor: Floor, acts: [Act]) -> Game {
  var played = Game(floor.lobby())
  for act in acts {
    match act {
      :go(heading) => _ = played.go(heading)
      :undo => played.undo()
      :redo => played.redo()
      :restart => played.restart()
    }
  }

  played
}

fn read_back(floor: Floor, played: Game) -> Game? {
  (try json.try_decode<Attempt>(json.encode(of(floor, played)))).resume(floor)
}

test "a game that isn't cleared comes back whole, with all its steps" (
  at: FloorIndex,
  acts: [Act],
) {
  floor = floors.all[at]
  for count in 0..=acts.size {
    played = play(floor, acts[..count])
    expect read_back(floor, played)
      == if played.now.lobby.is_cleared() { none } else { some(played) }
  }
}

test "the bellhop is back where he walked to before an Undo or a Redo" {
  floor = floors.all[2]
  played = play(floor, [:go(:east), :go(:east), :go(:east), :undo, :go(:west), :redo, :undo, :undo])
  expect played.future.map(place) == [(3, 1), (1, 1)] and read_back(floor, played) == played
}

test "a clearing push that has been undone can still be redone" {
  played = play(floors.all[0], [:go(:east), :go(:south), :undo])
  expect played.future[0].lobby.is_cleared() and read_back(floors.all[0], played) == played
}

// These take the bellhop round and round the gallery's first door, which never clears that floor.
const gallery = floors.all[2]

fn pushes(count: Size) -> List<Act> {
  List.filled_by(count, i => Act.go([Heading.north, :east, :south, :west][i % 4]))
}

test "a game that's longer than Undo's thousand steps comes back with just those" {
  undos = each(0, 3, 1000)
  played = play(gallery, pushes(1005) + List.filled(undos, Act.undo))
  expect played.now.pushes == 1005 - undos and played.past.size == 1000 - undos
  expect read_back(gallery, played) == played
}

test "steps that Undo has forgotten stay forgotten, though there's room for them again" {
  played = play(gallery, pushes(1004) + List.filled(10, Act.undo) + [:go(:south)])
  expect played.past.size == 991 and read_back(gallery, played) == played
}

test "what came before a restart is saved only for as long as Undo can go back to it" {
  (after, moves) = each((999, 1007), (1000, 1000), (1001, 1001))
  played = play(gallery, pushes(7) + [:restart] + pushes(after))
  expect played.moves.size == moves and read_back(gallery, played) == played
}

test "an attempt that doesn't fit its floor is refused" {
  floor = floors.all[4]
  good = Attempt { plan: floor.plan, moves: [:push(1, 1, :north)], places: [(1, 1), (1, 0)], at: 1 }
  expect good.resume(floor)?.now.pushes == 1
  bad = each(
    Attempt { ..good, plan: floors.all[5].plan },
    Attempt { ..good, moves: [:push(1, 1, :east)] },   // That's a walk.
    Attempt { ..good, moves: [:push(2, 0, :east)] },   // That jams.
    Attempt { ..good, moves: [:push(0, 1, :north)] },  // He can't get there.
    Attempt { ..good, moves: [:restart] + good.moves },
    Attempt { ..good, moves: [] },
    Attempt { ..good, places: [(1, 1), (9, 9)] },
    Attempt { ..good, places: [] },
    Attempt { ..good, at: 2 },
  )
  expect bad.resume(floor) is none
}

test "whatever moves and places are saved, reading them doesn't panic" (
  at: FloorIndex,
  saved: Attempt,
) {
  _ = Attempt { ..saved, plan: floors.all[at].plan }.resume(floors.all[at])
}
