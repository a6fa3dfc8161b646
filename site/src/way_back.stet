// Finds the latest of Undo's steps that the floor can be cleared from.
import ./clearing { clears }
import ./concierge
import ./game { Game, Position }
import ./lobby { Lobby }
import ./reach { Push }

// How many times to press Undo, or none if no step will do, so that it has to restart.
pub fn count_steps(take game: Game) -> Int? {
  proved require game.now.pushes > 0
  spec steps = (old game).past
  claim if result is some(count) {
    1 <= count <= steps.size and will_do(steps[steps.size - count])
  }

  // Either way Pushes goes down, and each press of Undo takes back one push.
  spec pushes = (old game).now.pushes
  claim match result {
    some(count) => steps[steps.size - count].pushes == pushes - count
    none => pushes > 0
  }

  // A step is only passed over once the concierge has been asked about it, and has found no way.
  spec passed = if result is some(count) { steps[steps.size - count + 1..] } else { steps[..] }
  claim every step in passed {
    step.pushes != 0 and any concierge.think(asked) returned answer {
      asked == step.lobby and answer is not some(:route(_))
    }
  }

  // Someone who's lost comes back to the same lobby again and again.
  var tried = Set<Lobby>()
  for at, step in reverse game.past {
    invariant if at < steps.size {
      steps[at].pushes == pushes - (steps.size - at) and steps[at].pushes > 0
    }

    if step.pushes == 0 { return game.past.size - at }
    if tried.has(step.lobby) { continue }
    if await concierge.think(step.lobby) is some(:route(_)) { return game.past.size - at }
    tried.add(step.lobby)

    // A short search doesn't wait for a frame, but a thousand of them would freeze the page.
    _ = await Window.next_frame()
  }

  none
}

// A step with no pushes needs no search, by `clearing.walking_keeps_the_answer`.
spec fn will_do(step: Position) -> Bool {
  step.pushes == 0 or any route: List<Push> { clears(step.lobby, route) }
}
