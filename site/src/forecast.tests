import ./floors
import ./helpers { FloorIndex }

test "a forecast comes true" (floor: FloorIndex, choices: [u8]) {
  var lobby = floors.all[floor].lobby()
  for choice in choices {
    pushes = reach.pushes(lobby)
    push = pushes[Int(choice) % pushes.size]
    before = copy lobby
    reaction = reach.make_push(edit lobby, push)
    foreseen = of(before, push) else panic("there's a wing there")
    match foreseen {
      :jam(jam) => expect reaction == :jam(jam)
      :smooth(turns, _, trails) => {
        expect reaction == :turns(turns) and end_of(trails, push.from) == lobby.bellhop
        for i, load in before.loads {
          expect load.is_delivered or end_of(trails, load.cell) == lobby.loads[i].cell
        }
      }
    }
  }
}

// The claims say that a warning is true, and this says that none is left out.
test "a push is warned of just when it jams, or leaves only jams on a floor that isn't cleared" (
  floor: FloorIndex,
  choices: [u8],
) {
  var lobby = floors.all[floor].lobby()
  for choice in choices {
    pushes = reach.pushes(lobby)
    push = pushes[Int(choice) % pushes.size]
    risk = risk_of(lobby, push)
    expect (risk == :jam) == (reach.make_push(edit lobby, push) is some(:jam(_)))
    is_trapped = reach.pushes(lobby).all(next => of(lobby, next) is some(:jam(_)))
    expect risk == :jam or (risk is not none) == (is_trapped and not lobby.is_cleared())
  }
}

fn end_of(trails: [Trail], from: Cell) -> Cell {
  trail = trails.first_where(trail => trail.from == from) else return from
  trail.hops[trail.hops.size - 1].to
}
