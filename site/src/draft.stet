// The player's own design for the thirteenth floor, and what the concierge makes of it.
import storage
import extra/undo
import ./blueprint { Blueprint, Lack, Spot }
import ./concierge
import ./floors { Floor }
import ./plan { Mark }
import ./solver

// Three doors and one guest, so that there's something to change.
const first_draft = "hddffbjfceeaegikeo"

// Storage puts aside a saved text that isn't one of these, before it saves over it.
type Code = Text where blueprint.from_code(it) is not none

// The blueprint is kept as its code. Undo would erase another tab's work, so that ends the history.
// A tab that was frozen hasn't heard of that work, so each edit begins by reading the draft again.
live saved = storage.slot("draft", Code(first_draft), on.outside_change: @history.clear())
var history = undo.History<Text>.new()

pub live design = blueprint.from_code(@saved.value) else panic("a Code can be read")
pub live can_undo = @history.can_undo()
pub live can_redo = @history.can_redo()

pub fn stamp(spot: Spot, mark: Mark) {
  @saved.read_again()
  var changed = copy @design
  changed.stamp(spot, mark)
  save(changed)
}

pub fn clear() {
  @saved.read_again()
  save(Blueprint())
}

fn save(changed: Blueprint) {
  if changed == @design { return }
  @history.record(@saved.value)
  @saved.set(changed.code())
}

pub fn undo() {
  @saved.read_again()
  var code = copy @saved.value
  if @history.undo(edit code) { @saved.set(code) }
}

pub fn redo() {
  @saved.read_again()
  var code = copy @saved.value
  if @history.redo(edit code) { @saved.set(code) }
}

pub type Verdict = pending | lacks(Lack) | hopeless | too_hard | sound(Floor)

// A floor can only be played once it has been solved, since that's where its par comes from.
pub fn inspect(take design: Blueprint, story: Str) -> Verdict {
  claim if result is :sound(floor) {
    floor.plan == (old design).plan() and solver.is_par(floor.lobby(), floor.par)
  }

  claim if result == :hopeless {
    plan.read((old design).plan()) is some(start) and solver.cannot_be_cleared(start)
  }

  if design.lack() is some(lack) { return :lacks(lack) }
  lobby = plan.read(design.plan()) else panic("a blueprint that lacks nothing can be read")
  match await concierge.think(lobby) {
    none => :too_hard
    some(:hopeless) => :hopeless
    some(:route(route)) => :sound(Floor {
      number: floors.missing,
      name: "The Missing Floor",
      story,
      par: route.size,
      plan: design.plan(),
    })
  }
}
