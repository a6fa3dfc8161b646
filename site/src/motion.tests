// Tests for players who have asked their device for less motion.
import test_tabs { BrowserTab, css, wait }
import ./floors
import ./reach
import ./words
import ./steps { angle_of, click_floor, hold_key, open_floor, place_of, report, score }
import ./chain

with test_tabs

fn open_still_floor(number: Int) -> BrowserTab {
  tab = open_floor(number)
  tab.set_reduced_motion(true)
  tab
}

test "a push is drawn at its end at once, and nothing moves afterward" {
  set_time_limit(120s)
  tab = open_still_floor(2)
  tab.press("down")
  always(() => is_after_first_push(tab), () => wait(700ms))
  expect is_after_first_push(tab) and report(tab) == "Door B set off A." and score(tab)[0] == "1"
}

fn is_after_first_push(tab: BrowserTab) -> Bool {
  (angle_of(tab, "A"), angle_of(tab, "B")) == (90.0, 270.0)
    and place_of(tab, "Colonel Sapphire") == (250.0, 150.0)
    and place_of(tab, "The bellhop") == (150.0, 250.0)
    and tab.count(css(".spark")) == 0
    and tab.count(css(".handle")) > 0
}

test "a jam is marked, and its doors don't shudder" {
  set_time_limit(120s)
  tab = open_still_floor(5)
  for key in ["right", "up", "right"] { tab.press(key) }
  always(() => ["A", "B", "C"].all(door => angle_of(tab, door) == 90.0), () => wait(500ms))
  expect place_of(tab, "The bellhop") == (250.0, 50.0) and score(tab)[0] == "0"
  expect tab.texts(css(".culprit")) == ["B", "A", "C"] and report(tab).starts_with("Jammed!")
}

test "the last push shows the ending at once, and the result is kept" {
  set_time_limit(120s)
  tab = open_still_floor(1)
  tab.press("right")
  tab.press("down")
  expect tab.is_visible("Impeccable service") and tab.count(css(".load")) == 0
  expect score(tab) == ["2", "2", "2"]
}

test "a double click on an arrow still pushes once" {
  set_time_limit(120s)
  tab = open_still_floor(each(1, 2))
  tab.double_click(css(".handle[aria-label*='A clockwise']"))
  wait(1s)
  expect score(tab)[0] == "1"
}

test "the key that makes the last push doesn't also press the ending's button" {
  set_time_limit(120s)
  tab = open_still_floor(1)
  tab.press("right")
  tab.focus("Push door A clockwise from column 2, row 1")
  tab.press(each("enter", "space"))
  wait(1s)
  expect tab.texts(css("h2")) == ["The Front Door"] and tab.is_visible("Impeccable service")
}

test "a double click or a held key pushes once, where the same arrow is there afterward" {
  set_time_limit(120s)
  tab = open_still_floor(5)
  arrow = "Push door A counterclockwise from column 2, row 2"
  if each(true, false) { tab.double_click(arrow) } else { hold_key(tab, arrow, "enter") }
  wait(1s)
  expect score(tab)[0] == "1" and tab.count(arrow) == 1
}

test "however one of a floor's first arrows is pressed, it makes its one push, unless that jams" {
  set_time_limit(120s)
  gesture = each("double click", "enter", "space")
  tab = open_still_floor(1)
  for floor in floors.all {
    lobby = floor.lobby()
    click_floor(tab, floor.number)
    for push in reach.pushes(lobby) {
      turn = lobby.turn_by(push.from, push.heading) else panic("an arrow is on a wing")
      arrow = words.push_name(push, turn)
      if gesture == "double click" {
        tab.double_click(arrow)
      } else {
        hold_key(tab, arrow, gesture)
      }

      expect score(tab)[0] == if chain.react(lobby.doors, turn) is :jam(_) { "0" } else { "1" }
      tab.press("r")
      wait(600ms)
    }
  }
}
