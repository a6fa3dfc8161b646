import test_tabs { becomes_true, css, wait }
import ./designs
import ./floors
import ./steps { click_push, open_floor, open_link, press_all, report, score }

with test_tabs

test "following the hints clears a floor at par" {
  set_time_limit(120s)
  floor = floors.all[each(0, 4, 9)]
  tab = open_floor(floor.number)
  for left in reverse 1..=floor.par {
    tab.click("Hint")
    expect becomes_true(10s, () => tab.count(css(".hinted")) == 1)
    expect report(tab).ends_with("You can finish in {left.with_noun("push", "pushes")}.")
    tab.click(css(".hinted"))
    wait(4s)
  }

  expect tab.is_visible("Impeccable service") and score(tab)[0] == "{floor.par}"
  expect tab.is_disabled("Hint")
}

test "a hint stays through a walk, and goes with a push" {
  tab = open_floor(5)
  press_all(tab, "h right")
  expect report(tab) == "Push A counterclockwise at the green arrow. You can finish in 3 pushes."
  expect tab.name_of(css(".hinted")) == "Push door A counterclockwise from column 2, row 2"
  press_all(tab, "down")
  expect tab.count(css(".hinted")) == 0
}

test "a hint that's still being worked out is dropped when the floor changes" {
  tab = open_floor(16)
  tab.click("Hint")
  expect report(tab) == "The concierge is thinking…"
  tab.click("Floor 1, The Front Door")
  wait(10s)
  expect report(tab) == "" and tab.count(css(".hinted")) == 0
}

test "the concierge says when there's no way left" {
  tab = open_floor(5)
  press_all(tab, "up down h")
  expect report(tab) == "This can't be cleared any more. Undo, or restart."
  expect tab.count(css(".hinted")) == 0
}

test "no floor is too much for the concierge at its start" {
  var search = Search(floors.all[each(0..floors.all.size)].lobby())
  expect search.advance(max_pushes) is some(:route(_))
}

test "a jam's report goes with its marks, and the hint's words come back" {
  tab = open_floor(5)
  press_all(tab, "h right up right")
  expect report(tab).starts_with("Jammed!")
  press_all(tab, "left")
  expect report(tab).starts_with("Push A counterclockwise") and tab.count(css(".loop")) == 0
}

test "a concierge who gives up says so, marks no arrow, and can help again after Undo" {
  set_time_limit(120s)
  tab = open_link(designs.trap)
  click_push(tab, "G counterclockwise from column 1, row 5")
  tab.click("Hint")
  wait(1s)
  expect report(tab) == "The concierge is thinking…"
  wait(10s)
  expect report(tab) == "The concierge can't see a way from here. Try undoing a few pushes."
  expect tab.count(css(".hinted")) == 0 and score(tab)[..2] == ["1", "2"]
  press_all(tab, "z h")
  expect report(tab).ends_with("You can finish in 2 pushes.") and tab.count(css(".hinted")) == 1
}

test "a push or Undo during a long search drops it, so no word comes about a lobby that's gone" {
  set_time_limit(120s)
  tab = open_link(designs.trap)
  click_push(tab, "G counterclockwise from column 1, row 5")
  tab.click("Hint")
  wait(500ms)
  expect report(tab) == "The concierge is thinking…"
  (key, said) = each(("z", ""), ("right", "Door G turned alone."))
  tab.press(key)
  wait(10s)
  expect report(tab) == said and tab.count(css(".hinted")) == 0
}

test "a hint goes with Undo, Redo and Restart, since it was about another position" {
  (keys, last_key) = each(("up h", "z"), ("up z h", "y"), ("up h", "r"))
  tab = open_floor(5)
  press_all(tab, keys)
  expect tab.count(css(".hinted")) == 1
  press_all(tab, last_key)
  expect tab.count(css(".hinted")) == 0 and report(tab) == ""
}
