import test_tabs { BrowserTab, css, wait }
import ./designs
import ./steps { hopeless_notice, notice, open_floor, open_link, press_all, report, score }

with test_tabs

const foresight = "After this, every push jams."

fn arrow_for(push: Str) -> Text { ".handle[aria-label='Push door {push}']" }

// Its color, its shape and what a screen reader is told all have to agree.
fn is_jamming(tab: BrowserTab, push: Str) -> Bool {
  is_red = tab.count(css("{arrow_for(push)}.jamming")) == 1
  expect tab.attribute(css("{arrow_for(push)} .arrow"), "d")
    == if is_red { barred_arrow } else { arrow }
  expect (tab.attribute("Push door {push}", "aria-description") == "This push would jam.") == is_red
  is_red
}

fn preview_warns(tab: BrowserTab, push: Str) -> Bool {
  tab.hover("Push door {push}")
  expect tab.count(css(".preview")) == 1
  is_shown = tab.is_visible(foresight)
  expect (tab.attribute("Push door {push}", "aria-description") == foresight) == is_shown
  is_shown
}

const billiard_pushes = [
  "D counterclockwise from column 2, row 4",
  "E clockwise from column 3, row 4",
  "D clockwise from column 2, row 4",
  "E counterclockwise from column 3, row 4",
]

test "arrows that would jam are marked, and a preview warns if every push would jam after it" {
  tab = open_floor(9)
  expect tab.count(css(".handle")) == 4
  expect billiard_pushes.map(push => is_jamming(tab, push)) == [true, true, false, false]
  expect billiard_pushes.map(push => preview_warns(tab, push)) == [false, false, true, false]
  tab.focus("Push door {billiard_pushes[2]}")
  expect tab.is_visible(foresight)
  press_all(tab, "enter")
  expect not tab.is_visible(foresight) and score(tab)[0] == "1"
}

test "with Warnings off, arrows and previews warn of nothing" {
  tab = open_floor(9)
  tab.click("Warnings")
  expect billiard_pushes.all(push => not is_jamming(tab, push) and not preview_warns(tab, push))
}

test "an arrow that would jam still works, and marks its loop" {
  tab = open_floor(11)
  is_on = each(true, false)
  if not is_on { tab.click("Warnings") }
  press_all(tab, "down")
  expect tab.count(css(".handle")) == 2 and tab.count(css(".jamming")) == if is_on { 2 } else { 0 }
  tab.click(css(":not(.handle) + .handle"))
  wait(2s)
  expect report(tab).starts_with("Jammed!")
    and tab.count(css(".loop")) == 1
    and score(tab)[0] == "1"
}

// How many of the arrows' previews have the warning.
fn count_warnings(tab: BrowserTab) -> Int {
  var count = 0, selector = ":not(.handle) + .handle"
  for _ in 0..tab.count(css(".handle")) {
    if preview_warns(tab, tab.name_of(css(selector)).replace("Push door ", "")) { count += 1 }
    selector += " + .handle"
  }

  count
}

test "previews warn of no other dead end, and leave the notice and the words as they are" {
  tab = open_floor(14)
  expect tab.count(css(".handle")) == 6 and count_warnings(tab) == 0
  press_all(tab, "down right")
  said = report(tab)
  always(
    () => notice(tab) == hopeless_notice and report(tab) == said,
    () => { expect count_warnings(tab) > 0 },
  )
}

test "a push that clears the floor gets no warning, though every push would jam after it" {
  tab = open_link(designs.par_one)
  expect tab.count(css(".handle")) == 2
  pushes = ["B counterclockwise", "B clockwise"].map(
    push => tab.name_of(css(".handle[aria-label*='{push}']")).replace("Push door ", "")
  )
  expect pushes.map(push => preview_warns(tab, push)) == [true, false]
}
