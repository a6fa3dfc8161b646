// Where this tab is while its address has no link, so that a reload can come back there.
import json { Json }
import ./floors { Floor }
import ./progress

// A design is known by its code.
pub type Place = numbered(Int) | drawing_board | own_design(Text) | sent_design(Text)
Place is Json { is_saved = true }

const key = "place"

pub var place = recall() else :numbered(progress.last_floor.number)

fn recall() -> Place? { json.try_decode<Place>(try Storage.get(:session, key)) }

// This is the floor that was last opened, if the place isn't a numbered one.
pub fn Place.numbered_floor(self) -> Floor {
  (if self is :numbered(number) { floors.numbered(number) } else { none }) else progress.last_floor
}

pub fn move_to(take next: Place) { @place = next }

task remember {
  restart on @place

  // It can't write over a result, the design or an attempt.
  claim before Storage.set(area, written, _) { area == :session and written == "place" }

  // With no room for this place, a reload mustn't go to the one before.
  if not Storage.set(:session, key, json.encode(@place)) { _ = Storage.set(:session, key, none) }
}
