// Tests that pushing a door back counts as an Undo.
import test_tabs { BrowserTab, becomes_true, css, wait }
import ./designs
import ./steps {
  angle_of, bellhop, click_push, follow_link, hopeless_notice, notice, open_floor, open_hotel,
  open_link, press_slowly, report, score,
}

with test_tabs

const took_back = "Took that push back."

test "a push that's taken back costs no star" {
  tab = open_hotel()
  press_slowly(tab, "right left")
  expect score(tab)[0] == "0" and report(tab) == took_back
  expect tab.is_disabled("Undo") and tab.is_enabled("Redo")
  press_slowly(tab, "right")
  expect score(tab)[0] == "1" and report(tab) == "Door A turned alone." and tab.is_disabled("Redo")
  press_slowly(tab, "down")
  expect tab.is_visible("Cleared in 2 pushes. It can't be done in fewer.")
  expect tab.count(css(".ending .earned")) == 3 and score(tab) == ["2", "2", "2"]
}

test "several can be taken back in a row, and Redo brings each back" {
  tab = open_floor(8)
  press_slowly(tab, "left down down down left")
  expect score(tab)[0] == "2"
  press_slowly(tab, "right up")
  expect score(tab)[0] == "1"
  press_slowly(tab, "up up")
  expect score(tab)[0] == "0" and bellhop(tab) == (2.0, 1.0)
  for _ in 0..2 { tab.click("Redo") }
  expect score(tab)[0] == "2" and tab.is_disabled("Redo")
}

test "from another wing, the doors turn and carry the bellhop, and he stays where they leave him" {
  tab = open_floor(4)
  press_slowly(tab, "right right down")
  expect score(tab)[0] == "2"
  press_slowly(tab, "up up")
  tab.press("left")
  var turning = List<Str>()
  for _ in 0..20 {
    wait(50ms)
    for door in ["A", "B", "C"] {
      angle = angle_of(tab, door)
      if angle != (angle / 90.0).round() * 90.0 and not turning.has(door) { turning.push(door) }
    }
  }

  expect turning == ["B", "A", "C"] and score(tab)[0] == "1" and bellhop(tab) == (1.0, 2.0)
  tab.reload()
  expect score(tab)[0] == "1" and bellhop(tab) == (1.0, 2.0)
  tab.click("Redo")
  expect score(tab)[0] == "2"
}

test "a jam and a reload in between make no difference, and a dead end is still one" {
  tab = open_floor(14)
  press_slowly(tab, "up right up left")
  expect score(tab)[0] == "2"
  press_slowly(tab, "down down")
  expect report(tab) == "Jammed! Doors C, D and F make a loop that drives C both ways."
  tab.reload()
  press_slowly(tab, "up right")
  expect score(tab)[0] == "1" and report(tab) == took_back and notice(tab) == hopeless_notice
  tab.click("Way back")
  wait(2s)
  expect score(tab)[0] == "0" and report(tab) == "Took back 1 push. It can be cleared from here."
}

test "after a restart there's no push to take back" {
  tab = open_hotel()
  press_slowly(tab, "right r down")
  expect score(tab)[0] == "1" and report(tab) == "Door A turned alone."
  tab.click("Undo")
  expect score(tab)[0] == "0"
  tab.click("Undo")
  expect score(tab)[0] == "1"
}

test "a push of another door counts, though it turns the last one back" {
  tab = open_floor(7)
  press_slowly(tab, "left up right right left")
  expect score(tab)[0] == "2" and report(tab) == "Door B set off D."
}

test "it works by a click on floor 13, with Warnings off" {
  tab = open_hotel()
  tab.click("Warnings")
  follow_link(tab, designs.par_five)
  click_push(tab, "B counterclockwise from column 3, row 3")
  click_push(tab, "B clockwise from column 3, row 4")
  expect score(tab)[0] == "0" and report(tab) == took_back
  tab.click("Hint")
  wait(2s)
  expect report(tab).ends_with("You can finish in 5 pushes.")
}

test "a push back that doesn't put everything back counts, with its usual words" {
  (floor, keys, pushes, said) = each(
    (2, "up down", "2", "Door A set off B."),         // The bellhop couldn't have walked there.
    (5, "up down", "2", "Door A set off C."),         // A wing is elsewhere.
    (12, "down up", "2", "Door C set off A and E."),  // A guest is elsewhere.
    (7, "right left", "2", "Door D set off B."),      // A guest has gone up.
    // This would beat par.
    (2, "up left right", "3", "Door A set off B. Colonel Sapphire went up."),
  )
  tab = open_floor(floor)
  press_slowly(tab, keys)
  expect score(tab)[0] == pushes and report(tab) == said and tab.is_disabled("Redo")
}

test "a cross that doesn't turn back makes no difference, since it looks the same" {
  tab = open_floor(8)
  press_slowly(tab, "left down down left right down")
  expect score(tab)[0] == "1" and report(tab) == took_back and bellhop(tab) == (2.0, 4.0)
  tab.reload()
  expect score(tab)[0] == "1" and bellhop(tab) == (2.0, 4.0) and tab.is_enabled("Redo")
}

test "an attempt from before this was free keeps its count, and its pushes can be taken back" {
  tab = open_hotel()
  moves = `[{"push":[0,0,"east"]},{"push":[1,0,"west"]}]`
  tab.store(
    :local,
    "attempt-1",
    `{"plan":"@ S\n ┼\n1 .","moves":` + moves + `,"places":[[0,0],[1,0],[0,0]],"at":2}`,
  )
  tab.reload()
  expect score(tab)[0] == "2" and tab.is_disabled("Redo")
  press_slowly(tab, "right")
  expect score(tab)[0] == "1" and report(tab) == took_back
  tab.reload()
  press_slowly(tab, "y")
  expect score(tab)[0] == "2"
}

test "the notice doesn't blink, even where a cross doesn't turn back" {
  tab = open_link("jbeddhhdbjfckgiicoiea")
  press_slowly(tab, "left")
  always(() => notice(tab) != "", () => press_slowly(tab, "up down right"))
  expect score(tab)[0] == "1" and report(tab) == took_back
}

test "a hint in between makes no difference, and goes with the push" {
  tab = open_hotel()
  press_slowly(tab, "right h")
  expect tab.count(css(".hinted")) == 1
  press_slowly(tab, "left")
  expect score(tab)[0] == "0" and report(tab) == took_back and tab.count(css(".hinted")) == 0
}

test "it cancels Way back, as any push does" {
  set_time_limit(120s)
  tab = open_link(designs.trap)
  tab.click("Warnings")
  click_push(tab, "G counterclockwise from column 1, row 5")
  press_slowly(tab, "right left h")
  expect becomes_true(10s, () => tab.is_visible("Way back"))
  tab.click("Way back")
  expect report(tab) == "The concierge is thinking…" and score(tab)[0] == "2"
  tab.press("up")
  wait(10s)
  expect score(tab)[0] == "1" and report(tab) == took_back
}

test "it works by a tap, and a double click takes back just one push" {
  set_time_limit(120s)
  tab = open_floor(3)
  tab.set_reduced_motion(true)
  press_slowly(tab, "up right")
  tab.double_click("Push door A counterclockwise from column 2, row 1")
  wait(1s)
  expect score(tab)[0] == "1" and report(tab) == took_back
  tab.tap("Push door A counterclockwise from column 1, row 1")
  expect score(tab)[0] == "0" and report(tab) == took_back
}
