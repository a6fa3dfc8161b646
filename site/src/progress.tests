import test_tabs { css, open_blank_tab, wait }
import ./steps { open_floor, open_hotel, press_all, score }

with test_tabs

test "clearing a floor at par earns three stars, and Enter goes up" {
  tab = open_hotel()
  tab.press("right")
  tab.press("down")
  expect not tab.is_visible("Impeccable service")
  wait(3s)
  expect tab.is_visible("Impeccable service")
  expect tab.is_visible("Cleared in 2 pushes. It can't be done in fewer.")
  expect score(tab) == ["2", "2", "2"] and tab.texts(css(".total")) == ["3 of 45 stars"]
  tab.press("enter")
  expect tab.texts(css("h2")) == ["The Vestibule"] and score(tab) == ["0", "2", "–"]
}

test "a cleared floor takes no more pushes" {
  tab = open_hotel()
  press_all(tab, "right down left up")
  expect score(tab)[0] == "2" and tab.count(css(".handle")) == 0
}

test "a slower run earns fewer stars, and only a better one replaces the best" {
  tab = open_floor(2)
  press_all(tab, "up down up down right up")
  expect tab.is_visible("Cleared in 6 pushes. Do it in 4 for a second star.")
  expect tab.attribute(css("#stars-2"), "aria-label") == "1 of 3 stars"
  tab.click("Play again")
  press_all(tab, "up down right up")
  expect tab.is_visible("Cleared in 4 pushes. Do it in 2 for a third star.")
  expect tab.count(css("#stars-2 .earned")) == 2 and tab.count(css(".ending .earned")) == 2
  tab.click("Play again")
  press_all(tab, "up down up down right up")
  expect score(tab) == ["6", "2", "4"]
}

test "the stars and the floor are there after a reload" {
  tab = open_floor(2)
  press_all(tab, "down right")
  tab.reload()
  expect tab.texts(css("h2")) == ["The Vestibule"] and score(tab) == ["0", "2", "2"]
}

test "two tabs keep their own floors, and add up their stars" {
  (one, other) = (open_floor(1), open_floor(2))
  one.press("right")
  other.press("down")
  one.press("down")
  press_all(other, "right")
  expect one.texts(css("h2")) == ["The Front Door"]
  expect one.texts(css(".total")) == ["6 of 45 stars"]
    and other.texts(css(".total")) == ["6 of 45 stars"]
}

test "a damaged save opens the first floor" {
  tab = open_blank_tab()
  tab.store(:local, "ledger", each("nonsense", `{"floor":77}`))
  tab.visit("/")
  expect tab.texts(css("h2")) == ["The Front Door"]
}
