// The player's own design for the thirteenth floor, and what the concierge makes of it.
import json { Json }
import storage
import ./blueprint { Blueprint, Lack, Spot }
import ./clearing
import ./concierge
import ./floors { Floor }
import ./plan { Mark }

// Three doors and one guest, so that there's something to change.
const first_draft = "hddffbjfceeaegikeo"

// Storage puts aside a saved text that isn't one of these, before it saves over it.
type Code = Text where blueprint.from_code(it) is not none

const max_undo_steps = 1000

// The way back and forward from the design whose code is `at`. These aren't Codes, since it would
// take seconds to test a thousand, so each is tested when its turn comes.
data Steps { at: Text = "", past: List<Text> = [], future: List<Text> = [] }
Steps is Json

// The blueprint is kept as its code. Undo would erase another tab's work, so that ends the steps.
// A tab that was frozen hasn't heard of that work, so each edit begins by reading the draft again.
live saved = storage.slot("draft", Code(first_draft), on.outside_change: keep(Steps {}))

// Each tab has its own steps. Another may have changed the design while this one wasn't loaded.
live saved_steps = storage.slot("draft-steps", Steps {}, area: :session)
var steps = if @saved_steps.value.at == @saved.value { @saved_steps.value } else { Steps {} }

pub live design = blueprint.from_code(@saved.value) else panic("a Code can be read")
pub live can_undo = next_of(@steps.past) is not none
pub live can_redo = next_of(@steps.future) is not none

fn next_of(codes: [Text]) -> Code? { Code.of(try codes.last()) }

pub fn stamp(spot: Spot, mark: Mark) {
  @saved.read_again()
  var changed = copy @design
  changed.stamp(spot, mark)
  save(changed)
}

pub fn clear() {
  @saved.read_again()
  save(Blueprint())
}

fn save(changed: Blueprint) {
  if changed == @design { return }
  var past = @steps.past + [@saved.value]
  if past.size > max_undo_steps { _ = past.remove(0) }
  move_to(changed.code(), past, [])
}

pub fn undo() {
  @saved.read_again()
  earlier = next_of(@steps.past) else return
  move_to(earlier, @steps.past[..@steps.past.size - 1], @steps.future + [@saved.value])
}

pub fn redo() {
  @saved.read_again()
  later = next_of(@steps.future) else return
  move_to(later, @steps.past + [@saved.value], @steps.future[..@steps.future.size - 1])
}

fn move_to(code: Code, take past: List<Text>, take future: List<Text>) {
  @saved.set(code)
  keep(Steps { at: code, past, future })
}

fn keep(take steps: Steps) {
  @steps = steps

  // If there was no room for the design, a reload finds the one before, and needs that one's steps.
  if not @saved.has_failed { @saved_steps.set(@steps) }
}

pub const own_story = "This one is your own design. Press 13 to go back to the drawing board."

pub type Verdict = pending | lacks(Lack) | hopeless | too_hard | sound(Floor)

// A floor can only be played once it has been solved, since that's where its par comes from.
pub fn inspect(take design: Blueprint, story: Str) -> Verdict {
  claim if result is :sound(floor) {
    floor.plan == (old design).plan() and clearing.is_par(floor.lobby(), floor.par)
  }

  claim if result == :hopeless {
    plan.read((old design).plan()) is some(start) and clearing.cannot_be_cleared(start)
  }

  if design.lack() is some(lack) { return :lacks(lack) }
  lobby = plan.read(design.plan()) else panic("a blueprint that lacks nothing can be read")
  match await concierge.think(lobby) {
    none => :too_hard
    some(:hopeless) => :hopeless
    some(:route(route)) => :sound(Floor {
      number: floors.missing,
      name: "The Missing Floor",
      story,
      par: route.size,
      plan: design.plan(),
    })
  }
}
