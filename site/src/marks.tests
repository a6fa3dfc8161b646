import test_tabs { BrowserTab, css, wait }
import ./floors
import ./game { Game }
import ./grid { Heading }
import ./steps {
  angle_of, bellhop, click_floor, open_floor, place_of, press_all, press_arrow, press_slowly,
  report, score,
}

with test_tabs

fn shows_turns(tab: BrowserTab, turns: [Str]) -> Bool {
  tab.count(css(".spin")) == turns.size
    and turns.all(turn => tab.count(css("[data-turn='{turn}']")) == 1)
}

// B strikes both A and C. Then C lands a wing on the stud where A has one, and so drives A back.
test "a jam moves nothing, costs nothing, and marks its loop" {
  tab = open_floor(5)
  press_all(tab, "right up right")
  expect report(tab) == "Jammed! Doors A, B and C make a loop that drives A both ways."
  expect tab.attribute(css(".loop"), "points") == "300.0 100.0 100.0 100.0 200.0 200.0"
  expect tab.texts(css(".culprit")) == ["B", "A", "C"] and tab.texts(css(".culprit.torn")) == ["A"]
  expect shows_turns(tab, [
    "B clockwise", "C counterclockwise", "A clockwise", "A counterclockwise",
  ])
  expect ["A", "B", "C"].map(door => angle_of(tab, door)) == [90.0, 90.0, 90.0]
  expect place_of(tab, "The bellhop") == (250.0, 50.0)
  expect score(tab)[0] == "0" and tab.is_disabled("Undo")
}

test "a jam's marks go with the next move, or the next floor" {
  tab = open_floor(5)
  press_all(tab, "right up right")
  expect tab.count(css(".loop")) == 1
  if each(true, false) { tab.press("left") } else { tab.click("Floor 1, The Front Door") }
  expect tab.count(css(".loop")) == 0 and report(tab) == ""
}

test "pointing at an arrow shows the turns, the strike and the rides, and moves nothing" {
  tab = open_floor(2)
  tab.hover("Push door A counterclockwise from column 2, row 2")
  expect shows_turns(tab, ["A counterclockwise", "B clockwise"]) and tab.count(css(".burst")) == 1
  expect tab.attribute(css(".ride.bellhop .stop"), "transform") == "translate(150.0 50.0)"
  expect tab.attribute(css(".ride.sapphire .track"), "d")
    == "M250.0 250.0A70.7 70.7 0 0 1 150.0 250.0"
  expect score(tab)[0] == "0"
  tab.hover(css("h2"))
  expect shows_turns(tab, [])
}

test "the keyboard can look at a push and make it" {
  tab = open_floor(2)
  tab.focus("Push door A counterclockwise from column 2, row 2")
  expect tab.count(css(".preview")) == 1
  tab.press(each("enter", "space"))
  wait(2s)
  expect score(tab)[0] == "1" and tab.count(css(".preview")) == 0
}

test "pointing at a push that would jam shows the loop" {
  tab = open_floor(5)
  tab.hover("Push door B clockwise from column 3, row 1")
  expect tab.count(css(".preview .loop")) == 1 and report(tab) == ""
}

// D strikes A and E. E strikes B and C, and B strikes C as well.
test "the doors that only pass a push along to the loop aren't blamed" {
  tab = open_floor(9)
  press_all(tab, "up")
  expect report(tab) == "Jammed! Doors B, C and E make a loop that drives C both ways."
  expect tab.texts(css(".culprit")) == ["E", "C", "B"] and tab.texts(css(".culprit.torn")) == ["C"]
  expect tab.attribute(css(".loop"), "points") == "300.0 300.0 400.0 200.0 300.0 100.0"
  expect tab.count(css("[data-turn='D counterclockwise']:not(.blamed)")) == 1
}

test "a preview's arrows curl the way that their doors would turn, and its burst is on the stud" {
  tab = open_floor(3)
  press_all(tab, "right")
  tab.hover("Push door B counterclockwise from column 3, row 2")
  expect tab.attribute(css("[data-turn^=B]"), "transform") == "translate(300.0 100.0) scale(-1 1)"
  expect tab.attribute(css("[data-turn^=C]"), "transform") == "translate(500.0 100.0) scale(1 1)"
  expect [200, 400].all(x => tab.count(css(".burst[transform^='translate({x}.0 100.0)']")) == 1)
}

test "a jam is marked while the mouse rests on some other arrow" {
  set_time_limit(120s)
  tab = open_floor(5)

  // Only a browser with layout notices an arrow that comes back under a still mouse.
  arrow = tab.bounding_box("Push door A counterclockwise from column 2, row 2")
  tab.point_at(css("html"), arrow.x + arrow.width / 2.0, arrow.y + arrow.height / 2.0)
  expect shows_turns(tab, ["A counterclockwise"])
  press_all(tab, "right up right")
  expect report(tab).starts_with("Jammed!") and tab.texts(css(".culprit")) == ["B", "A", "C"]
}

test "a jam stays marked when the concierge answers a question from before it" {
  tab = open_floor(12)
  tab.press("h")
  expect report(tab) == "The concierge is thinking…"
  press_all(tab, "right")
  expect report(tab).ends_with("You can finish in 9 pushes.") and tab.count(css(".loop")) == 1
  expect tab.count(css(".report.jammed")) == 0
}

test "Undo, Redo and Restart's keys leave the marks and the hint alone when there's nothing to do" {
  tab = open_floor(5)
  press_all(tab, "h right up right")
  press_all(tab, each("z", "y", "r"))
  expect report(tab).starts_with("Jammed!") and tab.count(css(".loop")) == 1
  expect tab.count(css(".hinted")) == 1 and tab.count(css(".report.jammed")) == 1
}

test "the floor's own button takes away the hint, the marks and the words, and moves nothing" {
  tab = open_floor(5)
  press_slowly(tab, "h right up right")
  expect tab.count(css(".hinted")) == 1 and tab.count(css(".loop")) == 1
  click_floor(tab, 5)
  wait(4s)
  expect tab.count(css(".hinted, .loop")) == 0 and report(tab) == ""
  expect bellhop(tab) == (3.0, 1.0) and score(tab)[0] == "0"
}

type Event = go(Heading) | undo | redo | restart | hint | pause | look_at_arrow | arrow_meets_mouse
type Events = List<Event> where it.size <= 10

// On each of these floors, the first push that way jams.
table Snag     | floor: Int | heading: Heading {
  palm_court   | 6          | :west
  billiards    | 9          | :north
  conservatory | 12         | :east
}

test "whatever else happens, the loop that's marked is the last move's jam" (
  snag: Snag,
  before: Events,
  after: Events,
) {
  set_time_limit(120s)
  tab = open_floor(snag.floor)
  tab.set_frame_rate(20)
  var game = Game((floors.numbered(snag.floor) else panic("there's no such floor")).lobby())
  var blamed = List<Text>()
  for event in before.filter(it => it is not :go(_)) + [:go(snag.heading)] + after + [:pause] {
    match event {
      :go(heading) => {
        press_arrow(tab, heading)
        match game.go(heading) {
          :jammed(jam) => blamed = jam.from_fork().ring().map(turn => words.door_letter(turn.door))
          :stayed => {}
          else => blamed.clear()
        }
      }
      :undo => {
        tab.press("z")
        if game.can_undo() { blamed.clear() }
        game.undo()
      }
      :redo => {
        tab.press("y")
        if game.can_redo() { blamed.clear() }
        game.redo()
      }
      :restart => {
        tab.press("r")
        if game.can_restart() { blamed.clear() }
        game.restart()
      }
      :hint => tab.press("h")
      :pause => wait(1s)
      :look_at_arrow => if first_arrow(tab) is some(arrow) {
        tab.hover(arrow)
        tab.hover(css("h2"))
      }
      :arrow_meets_mouse => if first_arrow(tab) is some(arrow) {
        tab.fire_event(arrow, "pointerenter")
      }
    }

    expect tab.texts(css(".culprit")) == blamed
  }
}

// There are no arrows while the doors turn.
fn first_arrow(tab: BrowserTab) -> Text? {
  arrow = css(":not(.handle) + .handle")
  if tab.count(arrow) == 0 { none } else { arrow }
}
