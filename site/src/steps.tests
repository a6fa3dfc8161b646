// What page tests do to the hotel, and how they read its drawing back. Each `open_` step opens a
// new tab, and the others work in the one that they're given.
import test_tabs { BrowserTab, css, open_blank_tab, role, wait }
import ./designs
import ./floors
import ./grid { Heading }

// The sound is off, since only Chromium can play it, and tests run far slower there.
fn open_quietly(address: Str) -> BrowserTab {
  tab = open_blank_tab()
  tab.store(:local, "sound", "false")
  tab.visit(address)
  tab
}

pub fn open_hotel() -> BrowserTab { open_quietly("/") }

// Neither waits for the concierge, who solves a small design at once.
pub fn open_link(code: Str) -> BrowserTab { open_quietly(designs.link_to(code)) }
pub fn follow_link(tab: BrowserTab, code: Str) { tab.visit(designs.link_to(code)) }

// The tab hears of it as another tab's edit.
pub fn store_draft(tab: BrowserTab, code: Str, is_heard: Bool = true) {
  tab.store(:local, "draft", designs.as_saved(code), is_heard: is_heard)
}

pub fn open_floor(number: Int) -> BrowserTab {
  tab = open_hotel()
  click_floor(tab, number)
  tab
}

pub fn click_floor(tab: BrowserTab, number: Int) {
  floor = floors.numbered(number) else panic("there's no such floor")
  tab.click("Floor {number}, {floor.name}")
}

pub fn open_board() -> BrowserTab {
  tab = open_hotel()
  click_board(tab)
  tab
}

pub fn click_board(tab: BrowserTab) { tab.click("Floor 13, build your own") }

pub fn play_draft(tab: BrowserTab) {
  click_board(tab)
  tab.click("Play")
}

pub fn press_arrow(tab: BrowserTab, heading: Heading) {
  tab.press(["up", "right", "down", "left"][Int(heading)])
}

// Presses each key, and then lets the doors come to rest.
pub fn press_all(tab: BrowserTab, keys: Str) {
  for key in keys.words() { tab.press(key) }
  wait(4s)
}

// Lets the doors stop after each key.
pub fn press_slowly(tab: BrowserTab, keys: Str) {
  for key in keys.words() { press_all(tab, key) }
}

// Clicks the arrow that pushes this way from this column and row, which count from 1.
pub fn click_push(tab: BrowserTab, push: Str) {
  tab.click("Push door {push}")
  wait(4s)
}

// The middle of a figure, in the drawing's units.
pub fn place_of(tab: BrowserTab, name: Str) -> (F64, F64) {
  transform = tab.attribute(role(:img, name), "transform") else panic("it has no transform")
  [x, y] = transform.replace("translate(", "").replace(")", "").words().list()
    else panic("it isn't just moved")
  (x.to_float() else panic("x isn't a number"), y.to_float() else panic("y isn't a number"))
}

// His column and row, which count from 1.
pub fn bellhop(tab: BrowserTab) -> (F64, F64) {
  (x, y) = place_of(tab, "The bellhop")
  ((x + 50.0) / 100.0, (y + 50.0) / 100.0)
}

pub fn angle_of(tab: BrowserTab, door: Str) -> F64 {
  transform =
    tab.attribute(css("[data-door={door}] .wings"), "transform") else panic("it has no transform")
  transform.replace("rotate(", "").replace(")", "").to_float() else panic("it isn't just turned")
}

pub fn score(tab: BrowserTab) -> List<Text> { tab.texts(css(".score dd")) }
pub fn report(tab: BrowserTab) -> Text { tab.texts(css(".report")).join("") }

// Holds a key down on a control for long enough that it repeats.
pub fn hold_key(tab: BrowserTab, control: Str, key: Str) {
  tab.focus(control)
  tab.key_down(key)
  for _ in 0..3 { tab.key_repeat(key) }
  tab.key_up(key)
}

pub const jams_notice = "Dead end: every push from here jams."
pub const hopeless_notice = "Dead end: this can't be cleared any more."

pub fn notice(tab: BrowserTab) -> Text { tab.texts(css(".notice[role=status]")).join("") }
