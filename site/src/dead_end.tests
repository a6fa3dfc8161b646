import ./floors
import ./game { Game }
import ./grid { Heading }
import ./helpers { FloorIndex }
import ./solver

test "a dead end has the wording that's true of it, and says nothing of the position before" {
  (floor, heading, times, notice) =
    each((11, Heading.south, 1, Notice.every_push_jams), (14, Heading.north, 3, Notice.hopeless))
  var game = Game((try floors.numbered(floor)).lobby())
  for _ in 0..times { _ = game.go(heading) }
  expect solver.solve(game.now.lobby) == :hopeless
  found = DeadEnd { lobby: game.now.lobby }
  expect found.notice(game.now.lobby) == notice
  game.undo()
  expect found.notice(game.now.lobby) is none and found.follow_to(game.now.lobby) is none
}

test "a dead end is known again when a cross has turned, but not when a T has" {
  (door, is_known) = each((7, true), (3, false))
  var game = Game((try floors.numbered(11)).lobby())
  _ = game.go(:south)
  (found, lobby) = (DeadEnd { lobby: game.now.lobby }, game.now.lobby)
  var doors = copy lobby.doors
  doors[door] = doors[door].turned(:clockwise)
  turned = try Lobby.of(doors, lobby.elevators, lobby.loads, lobby.bellhop)
  expect turned != lobby and (found.notice(turned) is not none) == is_known
}

// The claims would let it lose track of him.
test "a dead end follows the bellhop through any walks, jams and pushes" (
  floor: FloorIndex,
  headings: [Heading],
) {
  var game = Game(floors.all[floor].lobby())
  var known: DeadEnd? = none
  for heading in headings {
    is_push = game.go(heading) is :pushed(_) | :took_back(_)
    lobby = game.now.lobby
    if known is some(before) {
      now = if is_push { try before.follow_to(lobby) } else { before }
      outcomes = reach.pushes(lobby).map(push => {
        var after = copy lobby
        reach.make_push(edit after, push)
      })

      is_jammed = outcomes.all(outcome => outcome is some(:jam(_)))
      expect now.notice(lobby) == if is_jammed { :every_push_jams } else { :hopeless }
      known = now
    } else if is_push and solver.Search(lobby).advance(400) == :hopeless {
      known = DeadEnd { lobby }
    }
  }
}
