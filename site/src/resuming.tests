// Tests that a half-played floor is found as it was left.
import test_tabs { BrowserTab, css, wait }
import ./steps { click_floor, open_floor, open_hotel, place_of, press_all, report, score }

with test_tabs

// His column and row, which count from 1.
fn bellhop(tab: BrowserTab) -> (F64, F64) {
  (x, y) = place_of(tab, "The bellhop")
  ((x + 50.0) / 100.0, (y + 50.0) / 100.0)
}

fn follow(tab: BrowserTab, code: Str) {
  tab.visit("/#plan={code}")
  wait(1s)
}

fn play_draft(tab: BrowserTab) {
  tab.click("Floor 13, build your own")
  wait(1s)
  tab.click("Play")
}

// The first is the design that the drawing board starts with. They differ in one door.
const par_three = "hddffbjfckeoegieea"
const par_five = "hddffdjfckeoegieea"

test "a reload finds a floor as it was left, with its steps for Undo" {
  suitcase = css(`[aria-label="Colonel Sapphire's suitcase"]`)
  tab = open_floor(14)
  press_all(tab, "right left down up")
  tab.reload()
  expect score(tab)[0] == "3" and bellhop(tab) == (5.0, 3.0) and tab.count(suitcase) == 0
  press_all(tab, "h")
  expect report(tab).ends_with("You can finish in 8 pushes.")
  for _ in 0..3 { tab.click("Undo") }
  expect score(tab)[0] == "0" and tab.count(suitcase) == 1 and tab.is_disabled("Undo")
}

test "other floors, the drawing board and a floor's own button leave its attempt alone" {
  tab = open_floor(7)
  press_all(tab, "right left z")
  click_floor(tab, 2)
  tab.click("Floor 13, build your own")
  for _ in 0..2 { click_floor(tab, 7) }
  expect score(tab)[0] == "1" and bellhop(tab) == (5.0, 3.0)
  tab.click("Redo")
  expect score(tab)[0] == "2" and bellhop(tab) == (4.0, 3.0)
  press_all(tab, "r")
  tab.reload()
  expect score(tab)[0] == "0"
  tab.click("Undo")
  expect score(tab)[0] == "2"
}

test "a resumed floor can be cleared, and then starts afresh" {
  tab = open_hotel()
  press_all(tab, "right")
  tab.reload()
  press_all(tab, "down")
  expect tab.is_visible("Cleared in 2 pushes. It can't be done in fewer.")
  expect tab.count(css("#stars-1 .earned")) == 3
  if each(true, false) {
    tab.reload()
  } else {
    tab.click("Floor 13, build your own")
    click_floor(tab, 1)
  }

  expect score(tab) == ["0", "2", "2"] and bellhop(tab) == (1.0, 1.0) and tab.is_disabled("Undo")
}

test "a link's floor is resumed, but not by a design that differs in one door" {
  tab = open_hotel()
  follow(tab, par_five)
  press_all(tab, "down right")
  tab.reload()
  wait(1s)
  press_all(tab, "h")
  expect score(tab)[..2] == ["2", "5"] and report(tab).ends_with("You can finish in 3 pushes.")
  follow(tab, par_three)
  expect score(tab)[..2] == ["0", "3"] and tab.is_disabled("Undo")
}

test "floor 13 has one attempt, at the design last moved on, from the board or a link" {
  tab = open_hotel()
  play_draft(tab)
  press_all(tab, "right")
  follow(tab, par_five)
  follow(tab, par_three)
  expect score(tab)[..2] == ["1", "3"]
  follow(tab, par_five)
  press_all(tab, "down right")
  play_draft(tab)
  expect score(tab)[..2] == ["0", "3"]
}

test "tabs on different floors keep both attempts" {
  (one, other) = (open_floor(3), open_floor(7))
  press_all(one, "right")
  press_all(other, "right left")
  expect one.texts(css("h2")) == ["The Gallery"] and score(one)[0] == "1"
  third = open_floor(3)
  expect score(third)[0] == "1"
  click_floor(third, 7)
  expect score(third)[0] == "2"
}

test "on one floor, each tab goes on with its own game, and the last to move is kept" {
  (one, other) = (open_floor(6), open_floor(6))
  press_all(other, "down")
  expect score(one)[0] == "0"

  // A jam, a hint and the floor's own button aren't moves.
  press_all(one, "left h")
  click_floor(one, 6)
  expect score(one)[0] == "0" and score(open_floor(6))[0] == "1"
  press_all(one, "down left")
  expect score(other)[0] == "1" and score(open_floor(6))[0] == "2"
}

test "a push that's still being animated counts as made" {
  tab = open_floor(2)
  tab.press("down")
  wait(100ms)
  tab.reload()
  expect score(tab)[0] == "1" and place_of(tab, "Colonel Sapphire") == (250.0, 150.0)
}

test "a hint, a jam's marks and the words aren't kept" {
  tab = open_floor(11)
  press_all(tab, "down up")
  expect report(tab).starts_with("Jammed!") and tab.count(css(".loop")) == 1
  click_floor(tab, 1)
  press_all(tab, "right h")
  expect tab.count(css(".hinted")) == 1
  for floor in [11, 1] {
    click_floor(tab, floor)
    expect score(tab)[0] == "1" and report(tab) == "" and tab.count(css(".loop, .hinted")) == 0
  }
}

test "play goes on while storage is full, and another floor's button still loses nothing" {
  tab = open_floor(7)
  press_all(tab, "right")
  tab.set_storage_full(true)
  press_all(tab, "left")
  click_floor(tab, 2)
  click_floor(tab, 7)
  expect score(tab)[0] == "2"
}
