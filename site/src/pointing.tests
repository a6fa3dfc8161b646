// Tests of which push the pointer finds, by where the browser has drawn each arrow.
import json
import test_tabs { BrowserTab, css, wait }
import ./attempt
import ./floors { Floor }
import ./forecast
import ./game { Game }
import ./grid { Heading }
import ./lobby { Lobby }
import ./reach { Push }
import ./steps { bellhop, click_floor, open_floor, open_hotel, press_all, report, score }
import ./words

with test_tabs

fn middle_of(tab: BrowserTab, push: Str) -> (F64, F64) {
  box = tab.bounding_box(css(".handle[aria-label='Push door {push}'] .arrow"))
  (box.x + box.width / 2.0, box.y + box.height / 2.0)
}

// The first of a preview's turns is the push itself.
fn previewed(tab: BrowserTab) -> Text? {
  tab.attribute(css(".preview .spin:first-of-type"), "data-turn")
}

test "with a hint on one side of a wing, each side's arrow previews and makes its own push" {
  set_time_limit(120s)
  by_touch = each(false, true)
  (turn, row, said, end) = each(
    ("A clockwise", 1, "Door A set off C.", (2.0, 3.0)),
    ("A counterclockwise", 2, "Door A turned alone.", (2.0, 1.0)),
  )
  tab = open_floor(5)
  if by_touch { tab.resize(390, 800) }
  press_all(tab, "h right up left")
  (x, y) = middle_of(tab, "{turn} from column 2, row {row}")
  if by_touch { tab.finger_down(css("html"), x, y) } else { tab.point_at(css("html"), x, y) }

  expect previewed(tab) == turn
  if by_touch { tab.finger_up() } else { click_there(tab) }
  wait(4s)
  expect score(tab)[0] == "1" and report(tab) == said and bellhop(tab) == end
}

fn click_there(tab: BrowserTab) {
  tab.pointer_down()
  tab.pointer_up()
}

test "an arrow that faces the hint makes its own push, with no walk since the hint" {
  set_time_limit(120s)
  tab = open_floor(9)
  press_all(tab, "right right up down left down down left up")
  press_all(tab, "h")
  (x, y) = middle_of(tab, "A counterclockwise from column 2, row 2")
  tab.point_at(css("html"), x, y)
  click_there(tab)
  wait(4s)
  expect score(tab)[0] == "6" and bellhop(tab) == (2.0, 1.0)
}

fn after_push(game: Game, push: Push) -> Game {
  var next = copy game
  _ = next.walk_to(push.from)
  _ = next.go(push.heading)
  next
}

// The first few games that have arrows on both sides of a wing, which is the closest that two come.
fn crowded_games(floor: Floor) -> List<Game> {
  var found = List<Game>(), waiting = Deque.of([Game(floor.lobby())]), seen = Set<Lobby>()
  while found.size < 3 and waiting.pop_front() is some(game) {
    if seen.has(game.now.lobby) or game.now.lobby.is_cleared() { continue }
    seen.add(game.now.lobby)
    pushes = reach.pushes(game.now.lobby)
    for push in pushes { waiting.push_back(after_push(game, push)) }
    if pushes.any(push => pushes.any(other => other.from == push.from.next(push.heading))) {
      found.push(game)
    }
  }

  found
}

// Each shape's middle and corners, as parts of its box. They're across it, and back from its front.
const plain_outline = [(0.5, 0.5), (0.5, 0.05), (0.05, 0.95), (0.95, 0.95)]
const barred_outline = [(0.5, 0.2), (0.05, 0.05), (0.95, 0.05), (0.25, 0.95), (0.75, 0.95)]

// The arrow is measured each time, since it grows under the pointer.
fn point_at_arrow(tab: BrowserTab, name: Str, heading: Heading, part: (F64, F64)) {
  box = tab.bounding_box(css("[aria-label='{name}'] .arrow"))
  (across, back) = part
  (x, y) = match heading {
    :north => (across, back)
    :east => (1.0 - back, across)
    :south => (across, 1.0 - back)
    :west => (back, across)
  }

  tab.point_at(css("html"), box.x + x * box.width, box.y + y * box.height)
}

test "all of each arrow previews and makes its own push, whatever else is showing" {
  set_time_limit(120s)
  floor = try floors.numbered(each(5..=9))
  position = each(0..3)
  game = crowded_games(floor)[position]
  tab = open_hotel()
  tab.set_reduced_motion(true)
  tab.store(:local, "attempt-{floor.number}", json.encode(attempt.of(floor, game)))
  click_floor(tab, floor.number)
  if each(true, false) { tab.press("h") }
  wait(200ms)

  // The pointer ends on the arrow that's to be clicked.
  pushes = reach.pushes(game.now.lobby)
  last = pushes[position % pushes.size]
  for push in pushes.sorted_by(push => push == last) {
    turn = try game.now.lobby.turn_by(push.from, push.heading)
    is_barred = forecast.would_jam(game.now.lobby, push)
    for part in if is_barred { barred_outline[..] } else { plain_outline[..] } {
      point_at_arrow(tab, words.push_name(push, turn), push.heading, part)
      expect previewed(tab) == "{words.door_letter(turn.door)} {turn.spin.name}"
    }
  }

  click_there(tab)
  after = after_push(game, last).now
  expect score(tab)[0] == "{after.pushes}"
  expect bellhop(tab) == (F64(after.lobby.bellhop.x + 1), F64(after.lobby.bellhop.y + 1))
}
