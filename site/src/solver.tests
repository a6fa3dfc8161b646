import ./grid { Cell }
import ./helpers { lobby_of }

test "the shorter way round is found" {
  lobby = lobby_of("@ 1\n ┼\n. S")
  expect solve(lobby) == :route([Push { from: Cell { x: 0, y: 0 }, heading: :south }])
}

test "a lobby whose only pushes jam is hopeless" {
  expect solve(lobby_of("@ S . .\n ┼   ┼\n. . . .\n   ┼\n  . 1")) == :hopeless
}

test "a search that's cut short has no answer yet, and can go on" {
  var search = Search(lobby_of("@ S\n ┼\n1 ."))
  expect search.advance(1) is none
  expect search.advance(10) is some(:route([_, _]))
}
