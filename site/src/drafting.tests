import test_tabs { BrowserTab, css, role, wait }
import ./blueprint { Blueprint, Spot }
import ./designs
import ./steps {
  angle_of, click_board, click_floor, hold_key, open_board, open_hotel, place_of, press_all, report,
  score, store_draft,
}

with test_tabs

fn put(tab: BrowserTab, piece: Str, place: Str) {
  tab.click(css(`.tool[aria-label="` + piece + `"]`))
  tab.click(place)
  wait(1s)
}

fn draw_front_door(tab: BrowserTab) {
  tab.click("Clear")
  put(tab, "A door with four wings", "Corner 1, 1")
  put(tab, "The bellhop", "Cell at column 1, row 1")
  put(tab, "Madame Jade", "Cell at column 2, row 1")
  put(tab, "Madame Jade's elevator", "Cell at column 2, row 2")
}

test "the first draft is ready to play" {
  tab = open_board()
  expect report(tab).starts_with("This can be cleared") and tab.is_enabled("Play")
}

test "the board says what's missing, until the floor can be played" {
  tab = open_board()
  tab.click("Clear")
  expect report(tab) == "Start with a door. The floor comes with it." and tab.is_disabled("Play")
  put(tab, "A door with two wings", "Corner 1, 1")
  expect report(tab) == "It needs a bellhop."
  put(tab, "The bellhop", "Cell at column 1, row 1")
  expect report(tab) == "It needs a guest or a suitcase."
  put(tab, "Madame Jade's suitcase", "Cell at column 2, row 1")
  expect report(tab) == "It needs Madame Jade's elevator."
  put(tab, "A door with two wings", "Corner 5, 5")
  put(tab, "Madame Jade's elevator", "Cell at column 6, row 6")
  expect report(tab) == "This can't be cleared, whatever the bellhop does."
    and tab.is_disabled("Play")
  put(tab, "Madame Jade's elevator", "Cell at column 1, row 2")
  expect report(tab) == "This can be cleared, and its par is 2." and tab.is_enabled("Play")
}

test "a design is played as it was drawn, and earns none of the hotel's stars" {
  tab = open_board()
  draw_front_door(tab)
  press_all(tab, "right")
  tab.click("Play")
  expect place_of(tab, "Madame Jade") == (150.0, 50.0) and score(tab) == ["0", "1", "–"]
  press_all(tab, "right")
  expect tab.is_visible("Cleared in 1 push. It can't be done in fewer.")
  expect score(tab) == ["1", "1", "–"] and tab.texts(css(".total")) == ["0 of 45 stars"]
  tab.click("To the drawing board")
  expect place_of(tab, "The bellhop") == (50.0, 50.0)
}

test "a door turns when it's placed again, and Undo brings back what was rubbed out" {
  tab = open_board()
  draw_front_door(tab)
  for _ in 0..2 { put(tab, "A door with three wings", "Corner 1, 1") }
  expect angle_of(tab, "A") == 90.0
  put(tab, "Eraser", "Corner 1, 1")
  expect tab.count(css(".tile")) == 0
  tab.click("Undo")
  expect angle_of(tab, "A") == 90.0 and place_of(tab, "Madame Jade") == (150.0, 50.0)
}

test "the keyboard is shown each piece's name, as the mouse is" {
  set_time_limit(120s)
  tab = open_board()
  tab.focus(css(`.tool[aria-label="The bellhop"]`))
  for mark in tools[1..] {
    tab.press("tab")
    wait(1s)
    expect tab.texts(role(:tooltip)) == [words.mark_name(mark)]
  }
}

test "a key that's held on a place stamps it once" {
  tab = open_board()
  draw_front_door(tab)
  tab.click("A door with three wings")
  hold_key(tab, "Corner 1, 1", each("enter", "space"))
  expect tab.count(css("[data-door=A] .wing")) == 3 and angle_of(tab, "A") == 0.0
}

test "a design that's been undone too far can be brought back" {
  tab = open_board()
  draw_front_door(tab)
  while tab.is_enabled("Undo") { tab.click("Undo") }
  expect tab.count(css("[data-door]")) == 3
  while tab.is_enabled("Redo") { tab.click("Redo") }
  wait(1s)
  expect report(tab) == "This can be cleared, and its par is 1."
  expect place_of(tab, "Madame Jade") == (150.0, 50.0)
}

test "Clear can be undone after a reload, and redone after another" {
  tab = open_board()
  tab.click("Clear")
  tab.reload()
  tab.click("Undo")
  wait(1s)
  expect tab.count(css("[data-door]")) == 3
  expect report(tab) == "This can be cleared, and its par is 3."
  tab.reload()
  tab.click("Redo")
  expect tab.count(css("[data-door]")) == 0
}

test "a draft lasts through a reload, and Undo can't erase another tab's work" {
  tab = open_board()
  draw_front_door(tab)
  other = open_board()
  put(other, "Madame Jade", "Cell at column 1, row 2")
  expect tab.is_disabled("Undo")
  tab.reload()
  expect place_of(tab, "Madame Jade") == (50.0, 150.0) and tab.is_disabled("Undo")
  other.reload()
  other.click("Undo")
  expect place_of(other, "Madame Jade") == (150.0, 50.0) and other.is_disabled("Undo")
}

test "another tab's edit ends the steps, even while this tab is in a lobby or hasn't heard" {
  tab = open_board()
  tab.click("Clear")
  tab.reload()
  if each(true, false) { click_floor(tab, 1) }
  store_draft(tab, designs.front_door, is_heard: each(true, false))
  if each(true, false) { tab.reload() }
  click_board(tab)
  if tab.is_enabled("Undo") { tab.click("Undo") }
  expect tab.stored(:local, "draft") == saved_door and tab.is_disabled("Undo")
}

test "a design that the concierge gives up on can't be played or shared, until it's made simpler" {
  set_time_limit(120s)
  tab = open_hotel()
  store_draft(tab, designs.endless)
  click_board(tab)
  wait(1s)
  expect report(tab) == "The concierge is trying it out…"
  expect tab.is_disabled("Play") and tab.is_disabled("Copy link")
  wait(10s)
  expect report(tab) == "The concierge couldn't find a way to clear this. Try something simpler."
  expect tab.is_disabled("Play") and tab.is_disabled("Copy link")
  draw_front_door(tab)
  expect report(tab) == "This can be cleared, and its par is 1."
  expect tab.is_enabled("Play") and tab.is_enabled("Copy link")
}

test "a verdict that's still being worked out is dropped when the design changes" {
  set_time_limit(120s)
  tab = open_hotel()
  store_draft(tab, designs.endless)
  click_board(tab)
  wait(500ms)
  expect report(tab) == "The concierge is trying it out…"
  tab.click("Clear")
  wait(10s)
  expect report(tab) == "Start with a door. The floor comes with it."
}

const saved_door = designs.as_saved(designs.front_door)

// A tab that the browser has frozen doesn't hear what's saved meanwhile.
fn sleep_through(tab: BrowserTab, code: Str) {
  tab.hide()
  store_draft(tab, code, is_heard: false)
  tab.show()
}

test "a tab that has been asleep adds to the newest draft, and doesn't put its old one back" {
  tab = open_board()
  sleep_through(tab, designs.front_door)
  put(tab, "A door with two wings", "Corner 7, 5")
  expect tab.stored(:local, "draft") == `"bbhnjbcaiacoaaa"`
}

test "Undo in a tab that has been asleep can't erase another tab's work" {
  tab = open_board()
  tab.click("Clear")
  sleep_through(tab, designs.front_door)
  tab.click("Undo")
  expect tab.stored(:local, "draft") == saved_door
}

test "a draft that can't be read is put aside, and not just drawn over" {
  // A later version of the page may have a piece that this one doesn't know.
  unknown = `"bbhcaiacocczaaa"`
  tab = open_board()
  tab.store(:local, "draft", unknown)
  put(tab, "A door with two wings", "Corner 7, 5")
  expect tab.stored(:local, "draft.unread") == unknown
}

test "a design can be drawn and undone while there's no room to save it" {
  tab = open_board()
  if each(true, false) { store_draft(tab, designs.front_door) }
  tab.set_storage_full(true)
  draw_front_door(tab)
  expect report(tab) == "This can be cleared, and its par is 1."
  expect tab.is_visible("Your changes couldn't be saved on this device.")
  tab.click("Undo")
  expect report(tab) == "It needs Madame Jade's elevator."
}

test "edits that there was no room for don't cost the steps from before them" {
  tab = open_board()
  tab.click("Clear")
  tab.set_storage_full(true)
  tab.click("Undo")
  tab.set_storage_full(false)
  tab.reload()
  expect tab.count(css("[data-door]")) == 0
  tab.click("Undo")
  expect tab.count(css("[data-door]")) == 3
}

test "a step that's damaged can't be taken, and leaves the design alone" {
  tab = open_board()
  store_draft(tab, designs.front_door)
  steps = each("nonsense", `{"at":` + saved_door + `,"past":["","zzz"],"future":["bb"]}`)
  tab.store(:session, "draft-steps", steps)
  tab.reload()
  expect tab.is_disabled("Undo")
    and tab.is_disabled("Redo")
    and tab.stored(:local, "draft") == saved_door
}

test "the board's Undo keeps a thousand steps, through a reload too" {
  tab = open_board()
  store_draft(tab, designs.front_door)
  past = [`"oldest"`] + List.filled(999, `"bbb"`)
  tab.store(:session, "draft-steps", `{"at":` + saved_door + `,"past":[` + past.join(",") + `]}`)
  tab.reload()
  tab.click("Clear")
  kept = (past[1..] + [saved_door]).join(",")
  expect tab.stored(:session, "draft-steps") == `{"at":"","past":[` + kept + `],"future":[]}`
}

type Edit = stamp(is_west: Bool) | clear | undo | redo | other_tab(is_heard: Bool) | reload
type Edits = List<Edit> where it.size <= 12

test "each edit is made to the newest draft, and Undo takes back all of this tab's and no more" (
  edits: Edits,
) {
  set_time_limit(120s)
  tab = open_board()
  store_draft(tab, designs.front_door)
  var newest = saved_design(tab), past = List<Blueprint>(), future = List<Blueprint>()
  for i, step in edits {
    before = copy newest
    match step {
      :stamp(is_west) => {
        tab.click(if is_west { "Corner 1, 5" } else { "Corner 7, 5" })
        newest.stamp(Spot { column: if is_west { 1 } else { 13 }, row: 9 }, :door(:two, :north))
      }
      :clear => if tab.is_enabled("Clear") {
        tab.click("Clear")
        newest = Blueprint()
      }
      :undo => {
        if tab.is_enabled("Undo") { tab.click("Undo") }
        if past.pop() is some(earlier) { future.push(replace(edit newest, earlier)) }
      }
      :redo => {
        if tab.is_enabled("Redo") { tab.click("Redo") }
        if future.pop() is some(later) { past.push(replace(edit newest, later)) }
      }
      :other_tab(is_heard) => {
        // No two of its designs are alike.
        newest.stamp(newest.spots_for(:door(:four, :north))[i + 1], :door(:four, :north))
        store_draft(tab, newest.code(), is_heard: is_heard)
      }
      :reload => tab.reload()
    }

    if step is :other_tab(_) {
      past.clear()
      future.clear()
    } else if step is :stamp(_) | :clear and newest != before {
      past.push(before)
      future.clear()
    }

    expect saved_design(tab) == newest
    if step == :reload {
      expect tab.is_disabled("Undo") == past.is_empty()
        and tab.is_disabled("Redo") == future.is_empty()
    }
  }
}

fn saved_design(tab: BrowserTab) -> Blueprint {
  saved = tab.stored(:local, "draft") else panic("no draft is saved")
  blueprint.from_code(saved.replace(`"`, "")) else panic("the draft can't be read")
}
