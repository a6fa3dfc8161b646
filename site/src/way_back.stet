// Finds the latest of Undo's steps that the floor can be cleared from.
import ./concierge
import ./game { Position }
import ./lobby { Lobby }
import ./reach { Push }
import ./solver { clears }

// How many times to press Undo, or none if no step will do. Undo goes to the last of `past`.
pub fn count_steps(take past: List<Position>) -> Int? {
  spec steps = old past
  claim if result is some(count) {
    1 <= count <= steps.size and will_do(steps[steps.size - count])
  }

  // A step is only passed over once the concierge has been asked about it, and has found no way.
  spec passed = if result is some(count) { steps[steps.size - count + 1..] } else { steps[..] }
  claim every step in passed {
    step.pushes != 0 and any concierge.think(asked) returned answer {
      asked == step.lobby and answer is not some(:route(_))
    }
  }

  // Someone who's lost comes back to the same lobby again and again.
  var tried = Set<Lobby>()
  for at, step in reverse past {
    if step.pushes == 0 { return past.size - at }
    if tried.has(step.lobby) { continue }
    if await concierge.think(step.lobby) is some(:route(_)) { return past.size - at }
    tried.add(step.lobby)

    // A short search doesn't wait for a frame, but a thousand of them would freeze the page.
    _ = await Window.next_frame()
  }

  none
}

spec fn will_do(step: Position) -> Bool {
  step.pushes == 0 or any route: List<Push> { clears(step.lobby, route) }
}
