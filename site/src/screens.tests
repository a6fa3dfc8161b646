// Tests that what the player needs is on the screen, with nothing over it.
import test_tabs { BoundingBox, BrowserTab, css, wait }
import ./steps { click_floor, open_hotel, report, score }

with test_tabs

fn open_sized(width: Int, height: Int) -> BrowserTab {
  tab = open_hotel()
  tab.resize(width, height)
  tab.set_reduced_motion(true)
  tab
}

fn fits(box: BoundingBox, width: Int, height: Int) -> Bool {
  0.0 <= box.x
    and box.x + box.width <= F64(width)
    and 0.0 <= box.y
    and box.y + box.height <= F64(height)
}

fn message_box(tab: BrowserTab, words: Str) -> BoundingBox {
  tab.bounding_box(css(".toast, .report", showing: words))
}

const copied = "The link is copied. Whoever opens it can play this floor."

test "the message after Copy link leaves Play uncovered" {
  set_time_limit(120s)
  tab = open_sized(1280, 800)
  tab.click("Floor 13, build your own")
  wait(1s)
  tab.click("Copy link")
  wait(1s)
  expect not message_box(tab, copied).overlaps(tab.bounding_box("Play"))
}

test "on a phone held sideways, a jam's loop, its words and the buttons are all on the screen" {
  set_time_limit(120s)
  tab = open_sized(844, 390)
  click_floor(tab, 11)
  for key in ["down", "up"] { tab.press(key) }
  expect report(tab) == "Jammed! Doors B, D and F make a loop that drives F both ways."
  expect score(tab)[0] == "1" and tab.count(css("[data-door]")) == 8
  for part in ["[data-door]", ".score", ".report", ".loop", ".controls button"] {
    expect tab.bounding_boxes(css(part)).all(box => fits(box, 844, 390))
  }
}
