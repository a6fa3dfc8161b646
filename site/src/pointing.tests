// Tests of which push the pointer finds, by where the browser has drawn each arrow.
import test_tabs { BrowserTab, css, wait }
import ./steps { bellhop, open_floor, press_all, report, score }

with test_tabs

fn middle_of(tab: BrowserTab, push: Str) -> (F64, F64) {
  box = tab.bounding_box(css(".handle[aria-label='Push door {push}'] .arrow"))
  (box.x + box.width / 2.0, box.y + box.height / 2.0)
}

// The first of a preview's turns is the push itself.
fn previewed(tab: BrowserTab) -> Text? {
  tab.attribute(css(".preview .spin:first-of-type"), "data-turn")
}

test "with a hint on one side of a wing, each side's arrow previews and makes its own push" {
  set_time_limit(120s)
  by_touch = each(false, true)
  (turn, row, said, end) = each(
    ("A clockwise", 1, "Door A set off C.", (2.0, 3.0)),
    ("A counterclockwise", 2, "Door A turned alone.", (2.0, 1.0)),
  )
  tab = open_floor(5)
  if by_touch { tab.resize(390, 800) }
  press_all(tab, "h right up left")
  (x, y) = middle_of(tab, "{turn} from column 2, row {row}")
  if by_touch { tab.finger_down(css("html"), x, y) } else { tab.point_at(css("html"), x, y) }

  expect previewed(tab) == turn
  if by_touch { tab.finger_up() } else { click_there(tab) }
  wait(4s)
  expect score(tab)[0] == "1" and report(tab) == said and bellhop(tab) == end
}

fn click_there(tab: BrowserTab) {
  tab.pointer_down()
  tab.pointer_up()
}

test "an arrow that faces the hint makes its own push, with no walk since the hint" {
  set_time_limit(120s)
  tab = open_floor(9)
  press_all(tab, "right right up down left down down left up")
  press_all(tab, "h")
  (x, y) = middle_of(tab, "A counterclockwise from column 2, row 2")
  tab.point_at(css("html"), x, y)
  click_there(tab)
  wait(4s)
  expect score(tab)[0] == "6" and bellhop(tab) == (2.0, 1.0)
}
