// Tests that go all over the hotel.
import test_tabs { css, wait }
import ./steps { click_board, open_floor, open_hotel, score }

with test_tabs

// A shortest solution of each floor, from a separate program that shares no code with this one.
// Each push is the bellhop's x and y, and the first letter of the way that he pushes.
const solutions: List<(Int, Text)> = [
  (1, "00e 10s"),
  (2, "11s 12e"),
  (3, "01e 21e 41n"),
  (4, "11n 10w 00s 01e"),
  (5, "11n 21s 22w"),
  (6, "31s 22w 12n 30s 32e"),
  (7, "32e 42w 22w 12n 10w 00s"),
  (8, "10s 23e 23n 12s 20e 20s"),
  (9, "23e 33n 31w 21n 10s 21e 41s"),
  (10, "21w 11n 11w 21s 30w 30s 22w 22n"),
  (11, "32n 24e 34w 13n 12w 43e 53n 52w"),
  (12, "11s 12n 11s 12e 31n 43e 31n 42e 62n"),
  (14, "23e 43s 44n 32w 32s 32w 32s 34e 34n 24w 24n"),
  (15, "55w 35w 25n 24e 14n 12n 11e 21n 22w 23s 25e"),
  (16, "44n 24n 22n 31s 33e 43s 43w 11n 10s 11w 01e"),
]

// The arrow that's drawn in that cell, pointing that way.
fn arrow(push: Str) -> Text {
  (x, y) = (Int(push[0] - '0') * 100 + 50, Int(push[1] - '0') * 100 + 50)
  quarters = "nesw".bytes.find(push[2]) else panic("that isn't a heading")
  css(".handle[transform='translate({x}.0 {y}.0) rotate({quarters * 90})']")
}

test "the whole hotel can be cleared at par, from the front door to the penthouse" {
  set_time_limit(120s)
  tab = open_hotel()
  tab.set_frame_rate(20)
  for (floor, solution) in solutions {
    expect tab.texts(css(".stage .eyebrow")) == ["Floor {floor}"]
    for push in solution.words() {
      tab.click(arrow(push))
      wait(5s)
    }

    pushes = "{solution.words().list().size}"
    expect score(tab) == [pushes, pushes, pushes] and tab.is_visible("Impeccable service")
    if floor < 16 { tab.click("Going up") }
  }

  expect tab.is_visible("That's the top of the hotel. You have 45 of its 45 stars.")
}

test "the widest floor, the help and the drawing board fit a small phone" {
  set_time_limit(120s)
  tab = open_floor(12)
  tab.resize(340, 700)
  expect not tab.overflows_horizontally(css("html"))
  click_board(tab)
  expect not tab.overflows_horizontally(css("html"))
  tab.click("How to play")
  expect not tab.overflows_horizontally(css("dialog"))
}

test "a tap pushes, and a touch that's interrupted leaves nothing behind" {
  set_time_limit(120s)
  tab = open_hotel()
  tab.finger_down(css(".room > svg"), 90.0, 50.0)
  expect tab.count(css(".preview")) == 1
  tab.cancel_touch()
  expect tab.count(css(".preview")) == 0 and score(tab)[0] == "0"
  tab.tap("Push door A clockwise from column 1, row 1")
  wait(1s)
  expect tab.count(css(".preview")) == 0 and score(tab)[0] == "1"
}

test "nothing that's pressed at random breaks the page" {
  set_time_limit(120s)
  open_floor(each(5, 10)).run_random_steps(40)
}
