// Tests that a tab keeps its place in the hotel.
import test_tabs { BrowserTab, css, wait }
import ./steps { click_floor, open_floor, open_hotel, press_all, score }

with test_tabs

const board = "The Drawing Board"
const missing = "The Missing Floor"

fn heading(tab: BrowserTab) -> Text { tab.texts(css("h2")).join("") }

fn go_to_board(tab: BrowserTab) {
  tab.click("Floor 13, build your own")
  wait(200ms)
}

test "a reload keeps each tab on its own floor, and a new tab opens the one last opened" {
  one = open_floor(3)
  press_all(one, "right")
  other = open_floor(7)
  one.reload()
  expect heading(one) == "The Gallery" and score(one)[0] == "1"
  other.reload()
  expect heading(other) == "The Tea Room" and heading(open_hotel()) == "The Tea Room"
}

test "a reload stays on the board, or on my design until another tab changes that" {
  tab = open_floor(5)
  go_to_board(tab)
  tab.reload()
  expect heading(tab) == board
  tab.click("Play")
  press_all(tab, "right")
  tab.reload()
  expect heading(tab) == missing and score(tab)[..2] == ["1", "3"]
  other = open_hotel()
  expect heading(other) == "The Triangle Bar"
  go_to_board(other)
  other.click("Clear")
  tab.reload()
  expect heading(tab) == board and tab.count(css("[data-door]")) == 0
}
