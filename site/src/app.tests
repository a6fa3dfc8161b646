import test_tabs { css, open_tab, role, wait }
import ./steps {
  angle_of, bellhop, click_board, click_floor, click_push, open_floor, open_hotel, place_of,
  press_all, press_slowly, report, score,
}

with test_tabs

test "a floor is drawn as its plan has it" {
  tab = open_floor(3)
  expect tab.texts(css("h2")) == ["The Gallery"] and tab.count(css(".tile")) == 12
  expect ["A", "B", "C"].map(door => tab.count(css("[data-door={door}] .wing"))) == [4, 2, 4]
  expect tab.count(css(".stud")) == 2
  expect place_of(tab, "The bellhop") == (50.0, 150.0)
  expect place_of(tab, "Colonel Sapphire") == (350.0, 150.0)
  expect place_of(tab, "Madame Jade") == (550.0, 50.0)
  expect tab.attribute(css("[data-elevator=jade]"), "transform") == "translate(450.0 150.0)"
}

test "an arrow's push turns its door, and the struck door the other way" {
  tab = open_floor(2)
  expect tab.count(css(".handle")) == 4
  click_push(tab, "B counterclockwise from column 2, row 2")
  expect (angle_of(tab, "A"), angle_of(tab, "B")) == (90.0, 270.0)
  expect place_of(tab, "Colonel Sapphire") == (250.0, 150.0)
  expect place_of(tab, "The bellhop") == (150.0, 250.0)
  expect report(tab) == "Door B set off A." and score(tab)[..2] == ["1", "2"]
}

test "the keys walk for free, and push when there's a wing in the way" {
  tab = open_floor(3)
  press_all(tab, "right")
  expect report(tab) == "Door A turned alone."
  press_all(tab, "d")
  expect place_of(tab, "The bellhop") == (250.0, 150.0) and score(tab)[0] == "1"
  press_all(tab, "right")
  expect report(tab) == "Door B set off A and C." and score(tab)[0] == "2"
}

test "W, A, S and D go as the arrows do, and Ctrl+Z and Ctrl+Shift+Z undo and redo" {
  tab = open_floor(2)
  press_slowly(tab, "w s")
  expect score(tab)[0] == "2"
  press_all(tab, "ctrl+z")
  expect score(tab)[0] == "1" and bellhop(tab) == (2.0, 1.0)
  press_all(tab, "ctrl+shift+z")
  expect score(tab)[0] == "2" and bellhop(tab) == (2.0, 3.0)
  press_slowly(tab, "d w")
  expect tab.has_text(css(".ending"), "Cleared in 4 pushes.")
  click_floor(tab, 1)
  press_slowly(tab, "d a")
  expect score(tab)[0] == "0" and report(tab) == "Took that push back."
}

test "keys that are pressed on the drawing board don't reach the floor that was left" {
  tab = open_floor(3)
  press_all(tab, "right")
  click_board(tab)
  press_slowly(tab, "right right z r")
  click_floor(tab, 3)
  expect score(tab)[0] == "1" and bellhop(tab) == (2.0, 2.0) and tab.is_disabled("Redo")
}

test "a held key stops at a wing" {
  tab = open_floor(3)
  tab.key_down("right")
  for _ in 0..5 { tab.key_repeat("right") }
  wait(4s)
  expect place_of(tab, "The bellhop") == (250.0, 150.0) and score(tab)[0] == "1"
}

test "a click on the floor walks there, or says why not" {
  tab = open_floor(5)
  tab.click(css(".tile[x='200'][y='0']"))
  wait(2s)
  expect place_of(tab, "The bellhop") == (250.0, 50.0) and score(tab)[0] == "0"
  tab.click(css(".tile[x='0'][y='100']"))
  expect report(tab) == "The bellhop can't walk there from here."
}

test "a click on the floor does nothing while a door is turning" {
  cell = css(".tile[x='200'][y='100']")
  tab = open_floor(3)
  tab.press("right")
  wait(100ms)
  tab.click(cell)
  wait(4s)
  expect bellhop(tab) == (2.0, 2.0) and report(tab) == "Door A turned alone."
  tab.click(cell)
  wait(4s)
  expect bellhop(tab) == (3.0, 2.0) and score(tab)[0] == "1"
}

test "a guest can't be walked through" {
  tab = open_floor(8)
  press_all(tab, "down")
  expect report(tab) == "Colonel Sapphire is in the way, and only moves by door."
  expect place_of(tab, "The bellhop") == (250.0, 50.0)
}

test "Undo, Redo and Restart move the drawing and the count" {
  tab = open_hotel()
  expect tab.is_disabled("Undo") and tab.is_disabled("Redo") and tab.is_disabled("Restart")
  press_all(tab, "right")
  tab.click("Undo")
  expect place_of(tab, "Colonel Sapphire") == (150.0, 50.0) and score(tab)[0] == "0"
  tab.click("Redo")
  expect place_of(tab, "Colonel Sapphire") == (150.0, 150.0) and score(tab)[0] == "1"
  tab.click("Restart")
  expect place_of(tab, "Colonel Sapphire") == (150.0, 50.0) and score(tab)[0] == "0"
  press_all(tab, "z")
  expect score(tab)[0] == "1"
}

test "doors turn one after another, with a spark where they strike" {
  tab = open_floor(2)
  tab.press("down")
  wait(200ms)
  expect -90.0 < angle_of(tab, "B") < 0.0 and angle_of(tab, "A") == 0.0
  expect tab.count(css(".handle")) == 0 and tab.count(css(".spark")) == 0
  wait(280ms)
  expect angle_of(tab, "B") == 270.0 and 0.0 < angle_of(tab, "A") < 90.0
  expect tab.count(css(".spark")) == 1
}

test "Undo in mid-turn puts everything back, and nothing moves afterward" {
  tab = open_floor(2)
  tab.press("down")
  wait(200ms)
  press_all(tab, "z")
  expect (angle_of(tab, "A"), angle_of(tab, "B")) == (0.0, 0.0)
  expect place_of(tab, "The bellhop") == (150.0, 150.0) and score(tab)[0] == "0"
}

test "a change of floor in mid-turn shows the new floor at rest" {
  tab = open_floor(2)
  tab.press("down")
  wait(200ms)
  tab.click("Floor 3, The Gallery")
  wait(100ms)
  expect place_of(tab, "The bellhop") == (50.0, 150.0) and angle_of(tab, "B") == 0.0
}

test "keys that are pressed while the doors turn aren't lost" {
  tab = open_floor(2)
  press_all(tab, "down right")
  expect report(tab) == "Door B set off A. Colonel Sapphire went up."
  expect tab.count(css(".load")) == 0 and score(tab)[0] == "2"
}

test "a double click on an arrow pushes once" {
  tab = open_floor(2)
  tab.double_click("Push door B counterclockwise from column 2, row 2")
  wait(4s)
  expect score(tab)[0] == "1" and report(tab) == "Door B set off A."
}

test "a floor can be played with sound, which stays off once it has been turned off" {
  tab = open_tab("/")
  expect tab.attribute("Sound", "aria-pressed") == "true"
  press_all(tab, "right down")
  expect tab.is_visible("Impeccable service")
  tab.click("Sound")
  tab.reload()
  expect tab.attribute("Sound", "aria-pressed") == "false"
}

test "the help shows a push, a strike and a jam, and keeps the keys from the game" {
  tab = open_hotel()
  tab.click("How to play")
  expect tab.texts(css("dialog h3")) == ["Push", "Strike", "Jam"]
  expect ["spin", "burst", "loop"].map(mark => tab.count(css("dialog .{mark}"))) == [7, 1, 1]
  press_all(tab, "right escape")
  expect tab.count(css("dialog")) == 0 and score(tab)[0] == "0"
}

test "the help explains the warnings, the way back and its key" {
  tab = open_hotel()
  tab.click("How to play")
  for words in ["would jam", "dead end", "Way back then undoes", "turn off Warnings"] {
    expect tab.has_text(css("dialog"), words)
  }

  expect tab.texts(css("dialog .keys")).join("").replace(" ", "").ends_with("WaybackB")
}

test "the help says when pushing a door back counts as an Undo" {
  tab = open_hotel()
  tab.click("How to play")
  expect tab.has_text(
    css("dialog"),
    "back counts as an Undo, if that puts everything where it was.",
  )
}

test "the button of the floor that's open restarts it only once it's cleared, and Undo goes back" {
  tab = open_floor(2)
  press_all(tab, "down")
  tab.click("Floor 2, The Vestibule")
  expect score(tab)[0] == "1" and tab.is_focused(css(".room"))
  press_all(tab, "right")
  tab.click("Floor 2, The Vestibule")
  expect score(tab)[0] == "0" and tab.is_focused(css(".room"))
  tab.click("Undo")
  expect score(tab)[0] == "2"
}

test "a T is drawn with its gap on the right side" {
  // Door A's stem points east, so it has no wing to the west.
  tab = open_floor(5)
  expect angle_of(tab, "A") == 90.0
  wings = [0, 90, 180, 270].map(
    angle => tab.count(css("[data-door=A] .wing[transform='rotate({angle})']"))
  )
  expect wings == [1, 1, 0, 1]
}

test "guests, suitcases and elevators are drawn in their own party's color and shape" {
  tab = open_floor(7)
  expect tab.count(css(`[aria-label="Colonel Sapphire's suitcase"] .sapphire .grip`)) == 1
  expect tab.count(css("[aria-label='Colonel Sapphire'] .sapphire .skin")) == 1
  for party in ["sapphire", "jade"] {
    sign = tab.attribute(css("[data-elevator={party}] .{party} .sign"), "d")
    expect sign == tab.attribute(css(".load .{party}:has(.skin) .emblem"), "d")
  }
}
