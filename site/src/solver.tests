import ./floors
import ./grid { Cell }
import ./helpers { lobby_of }

test "the shorter way round is found" {
  lobby = lobby_of("@ 1\n ┼\n. S")
  expect solve(lobby) == :route([Push { from: Cell { x: 0, y: 0 }, heading: :south }])
}

test "a lobby whose only pushes jam is hopeless" {
  expect solve(lobby_of("@ S . .\n ┼   ┼\n. . . .\n   ┼\n  . 1")) == :hopeless
}

test "a search that's cut short has no answer yet, and can go on" {
  var search = Search(lobby_of("@ S\n ┼\n1 ."))
  expect search.advance(1) is none
  expect search.advance(10) is some(:route([_, _]))
}

// The fewest pushes, by a search that compares whole lobbies and so needs no fingerprints.
fn plain_par(start: Lobby) -> Int? {
  var seen = Set.of([start]), frontier: List<Lobby> = [start], pushes = 0
  while not frontier.is_empty() {
    if frontier.any(lobby => lobby.is_cleared()) { return pushes }
    for lobby in replace(edit frontier, []) {
      for push in reach.pushes(lobby) {
        var next = lobby
        _ = reach.make_push(edit next, push)
        if seen.has(next) { continue }
        seen.add(next)
        frontier.push(next)
      }
    }

    pushes += 1
  }

  none
}

type SmallFloor = Int where 0 <= it < 6

test "the search agrees with a plain one, wherever the player has got to" (
  floor: SmallFloor,
  choices: [u8],
) {
  var lobby = floors.all[floor].lobby()
  for choice in choices {
    pushes = reach.pushes(lobby)
    _ = reach.make_push(edit lobby, pushes[Int(choice) % pushes.size])
  }

  expect plain_par(lobby) == if solve(lobby) is :route(route) { some(route.size) } else { none }
}

test "each way that a T can face has its own fingerprint" {
  prints = ["┴", "├", "┬", "┤"].map(door => fingerprint(lobby_of("@ .\n {door}")))
  expect Set.of(prints).size == 4
}

test "a search that has found its route gives it again" {
  var search = Search(lobby_of("@ 1\n ┼\n. S"))
  answer = search.advance(100)
  expect answer is some(:route([_])) and search.advance(100) == answer
}
