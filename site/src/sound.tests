import test_tabs { BrowserTab, open_tab, wait }
import ./floors
import ./game { Game }
import ./grid { Heading }
import ./steps { press_all, press_arrow }

type MuteSpeaker {}

MuteSpeaker is Speaker {
  fn wake(self) {}
  fn ring(self, _note: Note) {}
}

with test_tabs, Speaker = MuteSpeaker {}

fn pitches() -> List<F64> { Speaker.ring.calls.map(call => call.args.note.frequency) }

fn open_loud_floor(name: Str) -> BrowserTab {
  tab = open_tab("/")
  tab.click("Floor {name}")
  tab
}

test "a chain climbs the scale, and a delivery rings the elevator's bell" {
  press_all(open_loud_floor("2, The Vestibule"), "down right")
  expect pitches() == [261.6, 293.7, 261.6, 293.7, 1318.5, 1046.5]
}

test "steps tick and a jam growls, until the sound is turned off" {
  tab = open_loud_floor("5, The Triangle Bar")
  press_all(tab, "right up right")
  expect pitches() == [150.0, 150.0, 98.0, 104.0]
  tab.click("Sound")
  press_all(tab, "right left down")
  expect pitches().size == 4
}

test "with reduced motion a long walk is one tick, and not all its steps at once" {
  set_time_limit(120s)
  tab = open_loud_floor("5, The Triangle Bar")
  tab.set_reduced_motion(true)
  tab.click("Push door B clockwise from column 3, row 1")
  expect pitches() == [150.0, 98.0, 104.0]
}

type Headings = List<Heading> where it.size <= 6

test "each step, turn, jam and delivery is heard just once, however fast the keys come" (
  headings: Headings,
) {
  set_time_limit(120s)
  tab = open_loud_floor("5, The Triangle Bar")
  tab.set_frame_rate(10)
  var game = Game(floors.all[4].lobby()), notes = 0
  for heading in headings {
    press_arrow(tab, heading)
    notes += match game.go(heading) {
      :walked => 1
      :pushed(turns) | :took_back(turns) => turns.size
        + if game.now.lobby.is_cleared() { 2 } else { 0 }
      :jammed(_) => 2
      :bumped(_) | :stayed => 0
    }
  }

  wait(20s)
  expect pitches().size == notes
}
