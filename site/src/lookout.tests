import test_tabs { BrowserTab, becomes_true, css, wait }
import ./designs
import ./steps {
  click_board, click_floor, click_push, hopeless_notice, jams_notice, notice, open_floor,
  open_hotel, open_link, press_all, report, score,
}

with test_tabs

fn are_doors_still(tab: BrowserTab) -> Bool { tab.count(css(".handle")) > 0 }

test "the notice waits for the doors to stop, and then comes within a second" {
  (floor, keys, said) = each(
    (11, "down", jams_notice),
    (14, "up up up", hopeless_notice),
    (16, "left down", hopeless_notice),
  )
  tab = open_floor(floor)
  for key in keys.words() { tab.press(key) }
  always(
    () => are_doors_still(tab) or notice(tab) == "",
    () => { expect becomes_true(5s, () => are_doors_still(tab)) },
  )
  expect becomes_true(1s, () => notice(tab) == said)
}

test "the notice stands beside the words and a jam's marks, and goes and comes with Undo and Redo" {
  tab = open_floor(11)
  press_all(tab, "down")
  expect report(tab) == "Door G set off E, H, C, F and D." and notice(tab) == jams_notice
  always(() => notice(tab) == jams_notice, () => press_all(tab, "up"))
  expect report(tab) == "Jammed! Doors B, D and F make a loop that drives F both ways."
  expect tab.count(css(".loop")) == 1
  tab.press("z")
  always(() => notice(tab) == "", () => wait(2s))
  press_all(tab, "y")
  expect score(tab)[0] == "1" and notice(tab) == jams_notice
}

// A screen reader would say it again if it went even for a frame.
test "the notice never blinks, through walks, pushes, hints, previews and the floor's own button" {
  tab = open_floor(16)
  press_all(tab, "left down")
  always(
    () => notice(tab) == hopeless_notice,
    () => {
      press_all(tab, "up right h")
      expect report(tab) == "This can't be cleared any more. Undo, or restart."
      tab.hover(css(":not(.handle) + .handle"))
      expect tab.count(css(".preview")) == 1
      click_floor(tab, 16)
      wait(1s)
    },
  )
  expect score(tab)[0] == "2"
}

test "a further push changes the wording, with no gap between" {
  tab = open_floor(14)
  press_all(tab, "down right")
  expect notice(tab) == hopeless_notice
  always(() => notice(tab) != "", () => press_all(tab, "up"))
  expect score(tab)[0] == "2" and notice(tab) == jams_notice
  always(() => notice(tab) != "", () => press_all(tab, "z"))
  expect score(tab)[0] == "1" and notice(tab) == hopeless_notice
}

test "a resumed floor is checked, and no other floor gets its notice" {
  tab = open_floor(11)
  press_all(tab, "down")
  tab.reload()
  expect becomes_true(1s, () => notice(tab) == jams_notice)
  click_floor(tab, 14)
  always(() => notice(tab) == "", () => wait(2s))
  click_floor(tab, 11)
  expect becomes_true(1s, () => notice(tab) == jams_notice)
  click_board(tab)
  click_floor(tab, 11)
  expect becomes_true(1s, () => notice(tab) == jams_notice)
}

test "a walk while the concierge is checking doesn't lose his answer" {
  tab = open_floor(16)
  press_all(tab, "left down z")
  tab.press("y")

  // He's still at work, since this check takes five frames.
  expect notice(tab) == ""
  press_all(tab, "up")
  expect notice(tab) == hopeless_notice and score(tab)[0] == "1"
}

test "an answer about a position that's been left is dropped" {
  tab = open_floor(16)
  always(
    () => notice(tab) == "",
    () => {
      press_all(tab, "left")
      tab.press("down")
      wait(each(0ms, 30ms, 200ms))
      expect not are_doors_still(tab)
      press_all(tab, "z")
      press_all(tab, "up")
      press_all(tab, "h")
    },
  )
  expect score(tab)[0] == "1" and report(tab).ends_with("You can finish in 10 pushes.")
}

test "a cleared floor has no notice, though every push there jams" {
  tab = open_link(designs.par_one)
  always(() => notice(tab) == "", () => press_all(tab, "up"))
  expect tab.is_visible("Cleared in 1 push. It can't be done in fewer.")
}

test "Warnings start on, are remembered, and check the position when they're turned back on" {
  tab = open_floor(11)
  expect tab.attribute("Warnings", "aria-pressed") == "true"
  tab.click("Warnings")
  tab.reload()
  expect tab.attribute("Warnings", "aria-pressed") == "false"
  always(
    () => notice(tab) == "",
    () => {
      press_all(tab, "down")
      expect tab.count(css(".way-out button")) == 0
      press_all(tab, "h")
    },
  )
  expect tab.is_visible("Way back")
  expect report(tab) == "This can't be cleared any more. Undo, or restart."
  tab.click("Warnings")
  expect becomes_true(1s, () => notice(tab) == jams_notice) and score(tab)[0] == "1"
}

test "turning Warnings off, in this tab or another, takes the notice away or keeps it from coming" {
  tab = open_floor(11)
  other = if each(true, false) { tab } else { open_hotel() }
  tab.press("down")
  wait(each(100ms, 4s))
  other.click("Warnings")
  always(() => notice(tab) == "", () => wait(4s))
  other.click("Warnings")
  expect becomes_true(1s, () => notice(tab) == jams_notice)
}

test "there's no notice where the concierge gives up" {
  set_time_limit(120s)
  tab = open_link(designs.trap)
  always(
    () => notice(tab) == "",
    () => {
      click_push(tab, "G counterclockwise from column 1, row 5")
      wait(10s)
    },
  )
  expect score(tab)[0] == "1"
}
