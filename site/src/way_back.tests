import test_tabs { BrowserTab, becomes_true, css, wait }
import ./designs
import ./steps {
  bellhop, click_board, click_floor, click_push, follow_link, hopeless_notice, jams_notice, notice,
  open_floor, open_link, press_all, report, score,
}

with test_tabs

const thinking = "The concierge is thinking…"
const took_back_one = "Took back 1 push. It can be cleared from here."
const given_up = "The concierge can't see a way from here. Try undoing a few pushes."

fn is_offered(tab: BrowserTab) -> Bool { tab.count(css(".way-out button")) == 1 }

test "B takes back the push that made a dead end, with a jam's marks, and Redo brings it back" {
  tab = open_floor(11)
  press_all(tab, "down up")
  expect notice(tab) == jams_notice and is_offered(tab) and tab.count(css(".loop")) == 1
  press_all(tab, "b")
  expect score(tab)[0] == "0" and report(tab) == took_back_one
  expect notice(tab) == "" and not is_offered(tab) and tab.count(css(".loop")) == 0
  press_all(tab, "y")
  expect score(tab)[0] == "1" and notice(tab) == jams_notice
}

test "Way back goes to the latest step that can be cleared, in the kept attempt too" {
  tab = open_floor(14)
  press_all(tab, "right left down up")
  said = report(tab)
  press_all(tab, "b")
  expect score(tab)[0] == "3" and notice(tab) == "" and not is_offered(tab) and report(tab) == said
  press_all(tab, "left up up")
  expect score(tab)[0] == "4" and notice(tab) == hopeless_notice
  press_all(tab, "down left")
  tab.reload()
  expect becomes_true(1s, () => notice(tab) == hopeless_notice) and score(tab)[0] == "6"
  tab.click("Way back")
  wait(2s)
  expect score(tab)[0] == "3" and bellhop(tab) == (4.0, 2.0) and tab.count(css(".hinted")) == 0
  expect report(tab) == "Took back 3 pushes. It can be cleared from here."
  tab.reload()
  press_all(tab, "h")
  expect score(tab)[0] == "3" and report(tab).ends_with("You can finish in 8 pushes.")
  expect not is_offered(tab)
  press_all(tab, "y y y")
  expect score(tab)[0] == "6" and bellhop(tab) == (3.0, 2.0) and notice(tab) == hopeless_notice
}

test "with Warnings off, only a hint offers Way back, until more than a walk has happened" {
  tab = open_floor(16)
  tab.click("Warnings")
  press_all(tab, "left down")
  press_all(tab, "b")
  expect score(tab)[0] == "1" and not is_offered(tab)
  press_all(tab, "h")
  press_all(tab, "up")
  click_floor(tab, 16)
  expect score(tab)[0] == "1" and is_offered(tab) and notice(tab) == ""
  (key, pushes) = each(("right", "2"), ("z", "0"), ("r", "0"), ("b", "0"))
  press_all(tab, key)
  expect score(tab)[0] == pushes and not is_offered(tab)
}

test "floor 13 has the notice and the way back too, and they cost no stars" {
  tab = open_link(designs.par_one)
  tab.click(css(".handle[aria-label*='B counterclockwise']"))
  wait(4s)
  expect notice(tab) == jams_notice
  press_all(tab, "b")
  expect score(tab)[0] == "0" and report(tab) == took_back_one
  press_all(tab, "up")
  expect tab.is_visible("Impeccable service") and not is_offered(tab)
}

test "a hint that's given up offers Way back, with no notice" {
  set_time_limit(120s)
  tab = open_link(designs.trap)
  click_push(tab, "G counterclockwise from column 1, row 5")
  tab.click("Hint")
  always(() => notice(tab) == "", () => wait(10s))
  expect report(tab) == given_up
  tab.click("Way back")
  expect score(tab)[0] == "0" and report(tab) == took_back_one
}

test "a step that the concierge gives up on is passed over, and nothing moves while he thinks" {
  set_time_limit(120s)
  tab = open_link(designs.trap)
  tab.click("Warnings")
  click_push(tab, "G counterclockwise from column 1, row 5")
  press_all(tab, "right h")
  expect becomes_true(10s, () => report(tab) == given_up)
  place = bellhop(tab)
  tab.click("Way back")
  always(
    () => report(tab) == thinking and score(tab)[0] == "2" and bellhop(tab) == place,
    () => wait(5s),
  )
  wait(5s)
  expect score(tab)[0] == "0" and report(tab) == "Took back 2 pushes. It can be cleared from here."
}

// The step at Pushes 1 takes the concierge five frames, which is longer than a key press.
fn start_thinking() -> BrowserTab {
  tab = open_floor(16)
  press_all(tab, "left down right up z")
  expect score(tab)[0] == "2" and tab.is_enabled("Redo")
  tab.press("b")
  expect report(tab) == thinking and score(tab)[0] == "2"
  tab
}

test "a push, Undo, Redo and Restart each cancel it" {
  (key, pushes) = each(("up", "3"), ("z", "1"), ("y", "3"), ("r", "0"))
  tab = start_thinking()
  press_all(tab, key)
  expect score(tab)[0] == pushes and report(tab) != thinking and not report(tab).starts_with("Took")
}

test "leaving the floor cancels it, for another floor, the drawing board or a link" {
  set_time_limit(120s)
  tab = start_thinking()
  kept = tab.stored(:local, "attempt-16")
  match each("floor", "board", "link") {
    "floor" => click_floor(tab, 1)
    "board" => click_board(tab)
    else => follow_link(tab, designs.endless)
  }

  wait(2s)
  expect tab.stored(:local, "attempt-16") == kept and not report(tab).starts_with("Took")
}

test "the other arrow keys, a hint, B again, the floor's own button and the switch don't cancel it" {
  tab = start_thinking()
  match each("right", "down", "left", "h", "b", "own floor", "switch") {
    "own floor" => click_floor(tab, 16)
    "switch" => tab.click("Warnings")
    key => tab.press(key)
  }

  wait(2s)
  expect score(tab)[0] == "0" and report(tab) == "Took back 2 pushes. It can be cleared from here."
}

test "once Undo has forgotten every step that would do, it restarts, and that can be undone" {
  set_time_limit(120s)
  tab = open_floor(14)
  press_all(tab, "up up up")
  for _ in 0..250 {
    for key in ["right", "down", "left", "up"] { tab.press(key) }
  }

  expect score(tab)[0] == "1001" and notice(tab) == hopeless_notice
  tab.click("Way back")
  expect becomes_true(1s, () => report(tab) == "Back at the start.") and score(tab)[0] == "0"
  press_all(tab, "z")
  expect score(tab)[0] == "1001" and notice(tab) == hopeless_notice
}

// From a step beside the start of each of these, a search takes longer than the concierge will.
const par_six = "jjbbbbffbbfbhdchhclhcjbbnfcfbcnjcldbkgieeokanogqgca"
const par_seven = "ldclhcdhcjfbffcnfbhhcfjbbfcddbhdbfbbjjbnjbmikcgqkgnmea"

fn wait_for_lobby(tab: BrowserTab) {
  expect becomes_true(10s, () => tab.count(css(".waiting")) == 0)
}

fn ask_for_hint(tab: BrowserTab) {
  tab.press("h")
  expect becomes_true(10s, () => report(tab) != thinking)
}

test "after a restart and a walk, a hint finds par, and B doesn't go back into the game before" {
  set_time_limit(120s)
  tab = open_link(par_six)
  wait_for_lobby(tab)

  // The unasked checks would take most of the time.
  tab.click("Warnings")
  press_all(tab, "up down down down")
  expect score(tab)[0] == "2"
  press_all(tab, "r right")
  ask_for_hint(tab)
  said = report(tab)
  expect not is_offered(tab)
  press_all(tab, "b")
  expect score(tab)[0] == "0" and bellhop(tab) == (5.0, 2.0) and report(tab) == said
  expect said.ends_with("You can finish in 6 pushes.") and tab.count(css(".hinted")) == 1
  press_all(tab, "z")
  expect score(tab)[0] == "2"
}

test "after a walk from the start, following the hints clears the floor at par" {
  set_time_limit(480s)
  tab = open_link(par_seven)
  wait_for_lobby(tab)
  tab.click("Warnings")
  press_all(tab, "down")
  for left in reverse 1..=7 {
    ask_for_hint(tab)
    expect report(tab).ends_with("You can finish in {left.with_noun("push", "pushes")}.")
    expect not is_offered(tab)
    tab.click(css(".hinted"))
    wait(4s)
  }

  expect tab.is_visible("Cleared in 7 pushes. It can't be done in fewer.")
}
