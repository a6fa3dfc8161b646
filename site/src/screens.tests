// Tests that what the player needs is on the screen, with nothing over it.
import test_tabs { BoundingBox, BrowserTab, css, wait }
import ./designs
import ./floors
import ./steps {
  click_board, click_floor, follow_link, hopeless_notice, jams_notice, notice, open_hotel, report,
  score,
}

with test_tabs

fn open_sized(width: Int, height: Int) -> BrowserTab {
  tab = open_hotel()
  tab.resize(width, height)
  tab.set_reduced_motion(true)
  tab
}

fn fits(box: BoundingBox, width: Int, height: Int) -> Bool {
  0.0 <= box.x
    and box.x + box.width <= F64(width)
    and 0.0 <= box.y
    and box.y + box.height <= F64(height)
}

// There are this many of these parts. Each is on the screen, and none lies over another.
fn expect_apart_on_screen(tab: BrowserTab, parts: Str, count: Int, width: Int, height: Int) {
  boxes = tab.bounding_boxes(parts)
  expect boxes.size == count and boxes.filter(box => not fits(box, width, height)) == []
  expect every i in 0..boxes.size { not boxes[..i].any(box => box.overlaps(boxes[i])) }
}

// The buttons that a message lies over.
fn covered(tab: BrowserTab, words: Str, buttons: Str) -> List<BoundingBox> {
  messages = tab.bounding_boxes(css(".toast, .report", showing: words))
  tab.bounding_boxes(buttons).filter(box => messages.any(message => message.overlaps(box)))
}

const copied = "The link is copied. Whoever opens it can play this floor."

test "the message after Copy link leaves Play uncovered" {
  set_time_limit(120s)
  tab = open_sized(1280, 800)
  click_board(tab)
  tab.click("Copy link")
  wait(1s)
  expect covered(tab, copied, "Play") == []
}

test "on a phone held sideways, a jam's loop, its words and the buttons are all on the screen" {
  set_time_limit(120s)
  tab = open_sized(844, 390)
  click_floor(tab, 11)
  for key in ["down", "up"] { tab.press(key) }
  expect report(tab) == "Jammed! Doors B, D and F make a loop that drives F both ways."
  expect score(tab)[0] == "1" and tab.count(css("[data-door]")) == 8
  for part in ["[data-door]", ".score", ".report", ".loop", ".controls button"] {
    expect tab.bounding_boxes(css(part)).all(box => fits(box, 844, 390))
  }
}

// Laptops, a tablet, upright phones and sideways ones.
const screens = [
  (1280, 800), (1024, 600), (768, 1024), (390, 800), (375, 553), (844, 390), (667, 375),
]

// The places on the board and the arrows in a lobby are buttons too.
fn expect_nothing_covered(tab: BrowserTab, words: Str) {
  wait(1s)
  expect covered(tab, words, css("main :is(button, [role=button])")) == []
}

test "no message covers a button of the drawing board or of a lobby" {
  set_time_limit(120s)
  (width, height) = screens[each(0..screens.size)]
  tab = open_sized(width, height)
  click_board(tab)
  for _ in 0..3 { tab.click("Copy link") }
  expect_nothing_covered(tab, copied)
  click_floor(tab, 1)
  follow_link(tab, designs.damaged)
  expect_nothing_covered(tab, "That link is damaged")
}

test "every floor's lobby, count, words and buttons are on the screen at once, and apart" {
  set_time_limit(120s)
  (width, height) = screens[each(0..screens.size)]
  tab = open_sized(width, height)
  for floor in floors.all {
    click_floor(tab, floor.number)

    // A hint takes the most words, but on a hard floor it takes long too.
    for key in (if floor.par <= 5 { "h" } else { "down right" }).words() { tab.press(key) }
    wait(200ms)
    parts = css(".room > svg, .score, .report, .controls button")
    expect_apart_on_screen(tab, parts, 7, width, height)

    // A cell is large enough for a finger.
    expect tab.bounding_boxes(css(".tile"))[0].width >= 36.0
  }
}

fn expect_way_back_in_view(tab: BrowserTab, width: Int, height: Int) {
  parts = css(".room > svg, .score, .notice, .way-out button, .report, .controls button")
  expect_apart_on_screen(tab, parts, 9, width, height)
}

test "the notice and Way back are on the screen with the rest, and never move the lobby" {
  set_time_limit(120s)
  sizes = screens[..] + [(320, 640), (568, 320), (900, 570)]
  (width, height) = sizes[each(0..sizes.size)]
  tab = open_sized(width, height)
  for (floor, keys, said) in [(11, "down up", jams_notice), (16, "left down h", hopeless_notice)] {
    click_floor(tab, floor)
    lobby = tab.bounding_box(css(".room > svg"))
    for key in keys.words() { tab.press(key) }
    wait(500ms)
    expect notice(tab) == said and tab.bounding_box(css(".room > svg")) == lobby
    expect_way_back_in_view(tab, width, height)
    tab.click("Way back")
    expect notice(tab) == "" and tab.bounding_box(css(".room > svg")) == lobby
  }
}

test "a preview's warning is on the screen, and clear of the notice and the words" {
  set_time_limit(120s)
  (width, height) = screens[each(0..screens.size)]
  tab = open_sized(width, height)
  click_floor(tab, 14)
  for key in ["down", "right"] { tab.press(key) }
  tab.focus(css(":not(.handle) + .handle"))
  warning = tab.bounding_box(css(".foresight"))
  others = tab.bounding_boxes(css(".story, .notice, .report, .stage button"))
  expect notice(tab) == hopeless_notice and fits(warning, width, height)
  expect others.filter(box => box.overlaps(warning)) == []
}

test "on a short phone held upright, a jam's words, the notice, Way back and the buttons all show" {
  set_time_limit(120s)
  tab = open_sized(375, 553)
  click_floor(tab, 14)
  lobby = tab.bounding_box(css(".room > svg"))
  for key in "up right up left down down".words() { tab.press(key) }
  wait(500ms)
  expect report(tab).starts_with("Jammed!") and notice(tab) == hopeless_notice
  expect_way_back_in_view(tab, 375, 553)
  expect tab.bounding_box(css(".room > svg")) == lobby
}

// Floor 1 has the longest story, 5 a name that's nearly too long for its line, and 11 the most
// rows.
test "every upright phone from 375x553 up has all that's needed on the screen, fit for a finger" {
  set_time_limit(120s)
  (floor, keys) = each((1, "h"), (5, "up down"), (11, "down up"))
  tab = open_sized(375, 553)
  click_floor(tab, floor)
  for key in keys.words() { tab.press(key) }
  wait(500ms)
  for width in [375, 393, 430] {
    for height in 553..=932 by 26 {
      tab.resize(width, height)
      parts = css(".stage header, .room > svg, .way-out, .report, .controls")
      expect_apart_on_screen(tab, parts, 5, width, height)
      expect tab.bounding_boxes(css(".stage button")).all(box => box.height >= 44.0)
      expect tab.bounding_boxes(css(".tile"))[0].width >= 36.0
    }
  }
}

test "words that take three lines of a short phone move neither the lobby nor the buttons" {
  set_time_limit(120s)
  tab = open_sized(375, 553)

  // One push sends three suitcases up.
  follow_link(tab, "bbhfbhjbhnbhealecoiamkapmanmcqaaa")
  wait(500ms)
  parts = css(".room > svg, .report, .controls")
  before = tab.bounding_boxes(parts)
  tab.press("right")
  expect report(tab).size > 100 and tab.bounding_boxes(parts) == before
  expect before.all(box => fits(box, 375, 553))
}
