// Where this tab is. That leads, and lift.stet brings the screen into line with it.
import json { Json }
import ./floors { Floor }
import ./links
import ./progress

// A design is known by its code.
pub type Place = numbered(Int) | drawing_board | own_design(Text) | sent_design(Text)
Place is Json { is_saved = true }

const place_key = "place"
const home_key = "place-outside-link"

// Where the tab last was outside a link, which is where Back or Forward out of one goes.
var home = recall(home_key) else :numbered(progress.last_floor.number)

// A reload or a refused link leaves the tab where it was, even on a friend's floor with no link in
// the address. That only lasts until its next move or link.
var stopover: Place? = recall(place_key) else :numbered(progress.last_floor.number)

live place_without_link: Place = @stopover else @home

pub live place: Place = if links.code is some(code) {
  :sent_design(code)
} else {
  @place_without_link
}

// The tab's own numbered floor, or else the one that was last opened in any tab.
pub fn numbered_floor() -> Floor {
  :numbered(number) = @place_without_link else return progress.last_floor
  floors.numbered(number) else progress.last_floor
}

// This takes any link out of the address.
pub fn move_to(next: Place) {
  if next is :sent_design(_) {
    @stopover = next
  } else {
    @home = next
    @stopover = none
  }

  links.leave()
}

task end_stopover {
  restart on links.code

  if links.code is not none { @stopover = none }
}

task remember {
  restart on @place_without_link, @home

  // It can't write over a result, the design or an attempt.
  claim before Storage.set(_, key, _) { key == "place" or key == "place-outside-link" }

  keep(place_key, @place_without_link)
  keep(home_key, @home)
}

fn keep(key: Str, kept: Place) {
  // With no room for this place, a reload mustn't go to the one before.
  if not Storage.set(:session, key, json.encode(kept)) { _ = Storage.set(:session, key, none) }
}

fn recall(key: Str) -> Place? { json.try_decode<Place>(try Storage.get(:session, key)) }

// A link with a query loads a second copy of the page. Back may then wake the first, as it was
// left.
task catch_up {
  loop {
    await Window.wait_for(["visibilitychange"])
    @stopover = recall(place_key) else @place_without_link
    @home = recall(home_key) else @home
  }
}
