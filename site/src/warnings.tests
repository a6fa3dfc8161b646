// Checks the notice, Way back and the switch together, against the rules as the README gives them.
import json
import test_tabs { css, wait }
import ./attempt
import ./floors
import ./game { Game }
import ./grid { Heading }
import ./lobby { Lobby }
import ./reach
import ./solver
import ./steps { hopeless_notice, jams_notice, notice, open_floor, press_arrow, report, score }
import ./words

with test_tabs

// These are quick to solve and easy to ruin, so the concierge never gives up.
type Number = Int where it == 5 or it == 9 or it == 10
type Event = push(u8) | go(Heading) | undo | redo | restart | hint | way_back | switch | reload
type Events = List<Event> where it.size <= 12

fn is_hopeless(lobby: Lobby) -> Bool { solver.solve(lobby) == :hopeless }

fn true_notice(lobby: Lobby) -> Str {
  if not is_hopeless(lobby) { return "" }
  for push in reach.pushes(lobby) {
    var after = copy lobby
    if reach.make_push(edit after, push) is some(:turns(_)) { return hopeless_notice }
  }

  jams_notice
}

// The model's game knows nothing of Warnings, and its way back is to press Undo until it's clear.
test "whatever is pressed, the notice is true, and Warnings never change the game" (
  number: Number,
  first: u8,
  events: Events,
) {
  set_time_limit(120s)
  floor = try floors.numbered(number)
  tab = open_floor(number)
  tab.set_frame_rate(20)
  var game = Game(floor.lobby()), is_on = true, was_told = false
  for event in [Event.push(first)][..] + events + [:hint, :way_back] {
    (lobby, pushes) = (copy game.now.lobby, game.now.pushes)
    if lobby.is_cleared() { return }
    match event {
      :push(choice) => {
        arrows = reach.pushes(lobby)
        push = arrows[Int(choice) % arrows.size]
        tab.press_in(words.push_name(push, try lobby.turn_by(push.from, push.heading)), "enter")
        for heading in (try reach.walks(lobby).get(push.from)) + [push.heading] {
          _ = game.go(heading)
        }
      }
      :go(heading) => {
        press_arrow(tab, heading)
        _ = game.go(heading)
      }
      :undo => {
        tab.press("z")
        game.undo()
      }
      :redo => {
        tab.press("y")
        game.redo()
      }
      :restart => {
        tab.press("r")
        game.restart()
      }
      :hint => {
        tab.press("h")
        was_told = is_hopeless(lobby)
      }
      :way_back => {
        tab.press("b")
        while (is_on or was_told) and is_hopeless(game.now.lobby) { game.undo() }
      }
      :switch => {
        tab.click("Warnings")
        is_on = not is_on
      }
      :reload => {
        tab.reload()
        was_told = false
      }
    }

    wait(4s)
    if game.now.pushes != pushes { was_told = false }
    expect notice(tab) == if is_on { true_notice(game.now.lobby) } else { "" }
    expect tab.count(css(".way-out button")) == if was_told or notice(tab) != "" { 1 } else { 0 }
    expect score(tab)[0] == "{game.now.pushes}"
    if event == :way_back and game.now.pushes != pushes {
      expect report(tab).starts_with("Took back {pushes - game.now.pushes} push")
    }

    if game != Game(floor.lobby()) and not game.now.lobby.is_cleared() {
      expect tab.stored(:local, "attempt-{number}") == json.encode(attempt.of(floor, game))
    }
  }
}
