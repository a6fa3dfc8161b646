// Tests that a tab keeps its place in the hotel.
import test_tabs { BrowserTab, css, wait }
import ./designs { link_to }
import ./floors
import ./steps {
  click_board, click_floor, follow_link, jams_notice, notice, open_floor, open_hotel, open_link,
  play_draft, press_all, score, store_draft,
}

with test_tabs

const board = "The Drawing Board"
const missing = "The Missing Floor"

fn heading(tab: BrowserTab) -> Text { tab.texts(css("h2")).join("") }

test "a reload keeps each tab on its own floor, and a new tab opens the one last opened" {
  one = open_floor(3)
  press_all(one, "right")
  other = open_floor(7)
  one.reload()
  expect heading(one) == "The Gallery" and score(one)[0] == "1"
  other.reload()
  expect heading(other) == "The Tea Room" and heading(open_hotel()) == "The Tea Room"
}

test "a reload stays on the board, or on my design until another tab changes that" {
  tab = open_floor(5)
  click_board(tab)
  tab.reload()
  expect heading(tab) == board
  tab.click("Play")
  press_all(tab, "right")
  tab.reload()
  expect heading(tab) == missing and score(tab)[..2] == ["1", "3"]
  other = open_hotel()
  expect heading(other) == "The Triangle Bar"
  click_board(other)
  other.click("Clear")
  tab.reload()
  expect heading(tab) == board and tab.count(css("[data-door]")) == 0
}

test "Back reopens a friend's floor that was left, and Forward leaves it again" {
  tab = open_floor(5)
  follow_link(tab, designs.par_five)
  press_all(tab, "down")
  click_floor(tab, 7)
  tab.back()
  expect heading(tab) == missing
    and score(tab)[..2] == ["1", "5"]
    and tab.address() == link_to(designs.par_five)
  tab.forward()
  expect heading(tab) == "The Tea Room" and tab.address() == "/"
  follow_link(tab, designs.par_one)
  press_all(tab, "up")
  tab.press("enter")
  expect heading(tab) == board
  tab.back()
  expect heading(tab) == missing and score(tab)[..2] == ["0", "1"]
}

test "Back and Forward go through two links in a row, and find each attempt" {
  tab = open_floor(3)
  press_all(tab, "right")
  follow_link(tab, designs.par_five)
  press_all(tab, "down")
  follow_link(tab, designs.par_one)
  for _ in 0..2 { tab.back() }
  expect heading(tab) == "The Gallery" and score(tab)[0] == "1" and tab.address() == "/"
  tab.forward()
  expect heading(tab) == missing and score(tab)[..2] == ["1", "5"]
  tab.forward()
  expect heading(tab) == missing and score(tab)[..2] == ["0", "1"]
}

test "a refused link goes from the board to the last lobby, even after a reload" {
  tab = open_floor(11)
  press_all(tab, "down")
  click_board(tab)
  tab.reload()
  follow_link(tab, designs.hopeless)
  for _ in 0..2 {
    wait(4s)
    expect heading(tab) == "The Ballroom" and score(tab)[0] == "1" and tab.address() == "/"
    expect notice(tab) == jams_notice and tab.is_visible("Way back")
    tab.reload()
  }
}

test "a refused link leaves a friend's floor open, through a reload, and Back still leaves it" {
  tab = open_floor(5)
  follow_link(tab, designs.par_five)
  press_all(tab, "down")
  follow_link(tab, each(designs.damaged, designs.hopeless))
  for _ in 0..2 {
    expect heading(tab) == missing and score(tab)[..2] == ["1", "5"] and tab.address() == "/"
    tab.reload()
  }

  tab.back()
  expect heading(tab) == missing and tab.address() == link_to(designs.par_five)
  tab.back()
  expect heading(tab) == "The Triangle Bar"
}

test "on a phone, Back shows the friend's floor, and not the panel that it was left by" {
  set_time_limit(120s)
  tab = open_link(designs.par_five)
  tab.resize(375, 553)
  click_floor(tab, 16)
  tab.back()
  wait(1s)
  expect heading(tab) == missing and tab.bounding_box(css("h1")).y >= 0.0
}

test "a page that Back wakes up goes to where the tab has been since" {
  tab = open_floor(5)
  tab.hide()
  for key in ["place", "place-outside-link"] {
    tab.store(:session, key, `{"numbered":7}`, is_heard: false)
  }

  tab.show()
  expect heading(tab) == "The Tea Room"
}

table Design | code: Str              | par: Str {
  par_three  | designs.par_three      | "3"
  front_door | designs.old_front_door | "2"
}

type Number = Int where it == 1 or it == 3
type Haunt = numbered(Number) | board | own(Design) | sent(Design)

type Event =
  | open(Number)
  | board
  | play
  | redraw
  | push
  | reload
  | change_tabs
  | new_tab
  | link(Design)
  | damaged_link
  | back
  | forward

type Events = List<Event> where it.size <= 10

// A tab, and what it should be showing. Each address in its history has a design's link, or none.
data Visitor {
  tab: BrowserTab,
  place: Haunt = :numbered(1),
  has_pushed: Bool = false,
  last_outside_link: Haunt = :numbered(1),
  history: List<Design?> = [none],
  at: Int = 0,
}

// What the tabs share. `begun` has the floors that have an attempt, and `design_begun` floor 13's.
data Hotel {
  last_opened: Number = 1,
  draft: Design = :par_three,
  begun: Set<Int> = Set(),
  design_begun: Design? = none,
}

fn Visitor.come_to(edit self, place: Haunt, hotel: Hotel) {
  @place = if place is :own(design) and design != hotel.draft { :board } else { place }
  if @place is not :sent(_) { @last_outside_link = @place }
  @has_pushed = match @place {
    :numbered(number) => hotel.begun.has(number)
    :board => false
    :own(design) | :sent(design) => hotel.design_begun == design
  }
}

fn Visitor.add_address(edit self, link: Design?) {
  @history.truncate(@at + 1)
  @history.push(link)
  @at += 1
}

fn Visitor.leave_any_link(edit self) {
  if @history[@at] is not none { @add_address(none) }
}

fn Visitor.go_through_history(edit self, to: Int, edit hotel: Hotel) {
  link = @history.get(to) else return
  if to < @at { @tab.back() } else { @tab.forward() }
  if link is some(design) {
    if link != @history[@at] { @come_to(:sent(design), hotel) }
  } else if @history[@at] is not none {
    @come_to(copy @last_outside_link, hotel)
    if @place is :numbered(number) { hotel.last_opened = number }
  }

  @at = to
}

fn Visitor.push_once(edit self, edit hotel: Hotel) {
  if @has_pushed { return }
  match @place {
    :numbered(number) => hotel.begun.add(number)
    :board => return
    :own(design) | :sent(design) => hotel.design_begun = design
  }

  @tab.press("right")
  @has_pushed = true
}

fn Visitor.expect_in_place(self) {
  match @place {
    :numbered(number) => { expect heading(@tab) == floors.numbered(number)?.name }
    :board => { expect heading(@tab) == board }
    :own(design) | :sent(design) => {
      expect @tab.has_text(css(".story"), "your own design") == (@place is :own(_))
      expect score(@tab)[1] == design.par
    }
  }

  expect @tab.address() == if @history[@at] is some(link) { link_to(link.code) } else { "/" }

  if @place != :board {
    expect score(@tab)[0] == if @has_pushed { "1" } else { "0" }
  }
}

test "whatever two tabs do, each keeps its own place, its attempt and its links" (events: Events) {
  set_time_limit(120s)
  var hotel = Hotel {}
  var other = Visitor { tab: open_hotel() }
  var visitor = Visitor { tab: open_hotel() }
  for event in events + [:reload, :back, :forward, :change_tabs, :reload] {
    tab = visitor.tab
    if event is :open(_) | :board | :play { visitor.leave_any_link() }
    match event {
      :open(number) => {
        click_floor(tab, number)
        hotel.last_opened = number
        if visitor.place != :numbered(number) { visitor.come_to(:numbered(number), hotel) }
      }
      :board => {
        click_board(tab)
        visitor.come_to(:board, hotel)
      }
      :play => {
        play_draft(tab)
        visitor.come_to(:own(hotel.draft), hotel)
      }
      :redraw => {
        hotel.draft = if hotel.draft == :par_three { :front_door } else { :par_three }
        store_draft(tab, hotel.draft.code)
      }
      :push => visitor.push_once(edit hotel)
      :reload => {
        tab.reload()
        visitor.come_to(copy visitor.place, hotel)
      }
      :change_tabs => other = replace(edit visitor, other)
      :new_tab => {
        tab.close()
        visitor = Visitor { tab: open_hotel() }
        visitor.come_to(:numbered(hotel.last_opened), hotel)
      }
      :link(design) => if visitor.history[visitor.at] != design {
        follow_link(tab, design.code)
        visitor.add_address(design)
        visitor.come_to(:sent(design), hotel)
      }

      // It leaves a lobby as it is. From the board it goes back to one, which has its own test.
      :damaged_link => if visitor.place != :board {
        follow_link(tab, designs.damaged)
        visitor.add_address(none)
      }
      :back => visitor.go_through_history(visitor.at - 1, edit hotel)
      :forward => visitor.go_through_history(visitor.at + 1, edit hotel)
    }

    visitor.expect_in_place()
  }
}

test "a reload on my design waits for its par, and leaving the waiting room is final" {
  set_time_limit(120s)
  tab = open_hotel()
  store_draft(tab, designs.penthouse)
  click_board(tab)
  wait(5s)
  tab.click("Play")
  tab.reload()
  expect tab.is_visible("The concierge is inspecting your design…")
  leaves = each(true, false)
  if leaves { click_floor(tab, 1) }
  wait(5s)
  expect heading(tab) == if leaves { "The Front Door" } else { missing }
}

test "a place that's damaged, or that there was no room for, gives the floor last opened" {
  tab = open_floor(3)
  _ = open_floor(7)
  if each(none, some("nonsense"), some(`{"numbered":77}`)) is some(damaged) {
    tab.store(:session, "place", damaged)
  } else {
    tab.set_storage_full(true)
    click_board(tab)
    expect tab.count(css(".toast")) == 0
  }

  tab.reload()
  expect heading(tab) == "The Tea Room"
}
