// Where this tab is while its address has no link, so that a reload, Back or Forward can come back
// there.
import json { Json }
import ./floors { Floor }
import ./progress

// A design is known by its code.
pub type Place = numbered(Int) | drawing_board | own_design(Text) | sent_design(Text)
Place is Json { is_saved = true }

const place_key = "place"
const outside_key = "place-outside-link"

// These only differ after a refused link, which can leave a friend's floor open with no link.
pub var place = recall(place_key) else :numbered(progress.last_floor.number)
var last_outside_link = recall(outside_key) else :numbered(progress.last_floor.number)

// This is the floor that was last opened, if the place isn't a numbered one.
pub fn Place.numbered_floor(self) -> Floor {
  (if self is :numbered(number) { floors.numbered(number) } else { none }) else progress.last_floor
}

pub fn move_to(next: Place) {
  @place = next
  if next is not :sent_design(_) { @last_outside_link = next }
}

pub fn enter_link() { @place = @last_outside_link }

task remember {
  restart on @place, @last_outside_link

  // It can't write over a result, the design or an attempt.
  claim before Storage.set(_, key, _) { key == "place" or key == "place-outside-link" }

  keep(place_key, @place)
  keep(outside_key, @last_outside_link)
}

fn keep(key: Str, kept: Place) {
  // With no room for this place, a reload mustn't go to the one before.
  if not Storage.set(:session, key, json.encode(kept)) { _ = Storage.set(:session, key, none) }
}

fn recall(key: Str) -> Place? { json.try_decode<Place>(try Storage.get(:session, key)) }

// A link with a query loads a second copy of the page. Back may then wake the first, as it was
// left.
task catch_up {
  loop {
    await Window.wait_for(["visibilitychange"])
    if recall(place_key) is some(kept) { @place = kept }
    if recall(outside_key) is some(kept) { @last_outside_link = kept }
  }
}
