// Tests that a half-played floor is found as it was left.
import test_tabs { BrowserTab, css, wait }
import ./designs
import ./floors
import ./game { Game }
import ./grid { Heading }
import ./layout
import ./words
import ./steps {
  angle_of, bellhop, click_board, click_floor, follow_link, open_floor, open_hotel, place_of,
  play_draft, press_all, press_arrow, press_slowly, report, score, store_draft,
}

with test_tabs

test "a reload finds a floor as it was left, with its steps for Undo" {
  suitcase = css(`[aria-label="Colonel Sapphire's suitcase"]`)
  tab = open_floor(14)
  press_all(tab, "right left down up")
  tab.reload()
  expect score(tab)[0] == "3" and bellhop(tab) == (5.0, 3.0) and tab.count(suitcase) == 0
  press_all(tab, "h")
  expect report(tab).ends_with("You can finish in 8 pushes.")
  for _ in 0..3 { tab.click("Undo") }
  expect score(tab)[0] == "0" and tab.count(suitcase) == 1 and tab.is_disabled("Undo")
}

test "other floors, the drawing board and a floor's own button leave its attempt alone" {
  tab = open_floor(7)
  press_all(tab, "right left z")
  click_floor(tab, 2)
  click_board(tab)
  for _ in 0..2 { click_floor(tab, 7) }
  expect score(tab)[0] == "1" and bellhop(tab) == (5.0, 3.0)
  tab.click("Redo")
  expect score(tab)[0] == "2" and bellhop(tab) == (4.0, 3.0)
  press_all(tab, "r")
  tab.reload()
  expect score(tab)[0] == "0"
  tab.click("Undo")
  expect score(tab)[0] == "2"
}

test "a resumed floor can be cleared, and then starts afresh" {
  tab = open_hotel()
  press_all(tab, "right")
  tab.reload()
  press_all(tab, "down")
  expect tab.is_visible("Cleared in 2 pushes. It can't be done in fewer.")
  expect tab.count(css("#stars-1 .earned")) == 3
  if each(true, false) {
    tab.reload()
  } else {
    click_board(tab)
    click_floor(tab, 1)
  }

  expect score(tab) == ["0", "2", "2"] and bellhop(tab) == (1.0, 1.0) and tab.is_disabled("Undo")
}

test "a clearing push that's undone keeps its result, and can be redone after a reload" {
  tab = open_hotel()
  press_slowly(tab, "right down")
  expect tab.is_visible(css(".ending"))
  press_all(tab, "z")
  expect not tab.is_visible(css(".ending")) and score(tab) == ["1", "2", "2"]
  tab.reload()
  expect not tab.is_visible(css(".ending")) and score(tab) == ["1", "2", "2"]
  expect tab.is_enabled("Redo")
  press_all(tab, "y")
  expect tab.is_visible(css(".ending")) and score(tab) == ["2", "2", "2"]
}

test "a link's floor is resumed, but not by a design that differs in one door" {
  tab = open_hotel()
  follow_link(tab, designs.par_five)
  press_all(tab, "down right")
  tab.reload()
  wait(1s)
  press_all(tab, "h")
  expect score(tab)[..2] == ["2", "5"] and report(tab).ends_with("You can finish in 3 pushes.")
  follow_link(tab, designs.par_three)
  expect score(tab)[..2] == ["0", "3"] and tab.is_disabled("Undo")
}

test "floor 13 has one attempt, at the design last moved on, from the board or a link" {
  tab = open_hotel()
  play_draft(tab)
  press_all(tab, "right")
  follow_link(tab, designs.par_five)
  follow_link(tab, designs.par_three)
  expect score(tab)[..2] == ["1", "3"]
  follow_link(tab, designs.par_five)
  press_all(tab, "down right")
  play_draft(tab)
  expect score(tab)[..2] == ["0", "3"]
}

test "tabs on different floors keep both attempts" {
  (one, other) = (open_floor(3), open_floor(7))
  press_all(one, "right")
  press_all(other, "right left")
  expect one.texts(css("h2")) == ["The Gallery"] and score(one)[0] == "1"
  third = open_floor(3)
  expect score(third)[0] == "1"
  click_floor(third, 7)
  expect score(third)[0] == "2"
}

test "on one floor, each tab goes on with its own game, and the last to move is kept" {
  (one, other) = (open_floor(6), open_floor(6))
  press_all(other, "down down")
  expect score(one)[0] == "0"

  // A jam, a hint and the floor's own button aren't moves.
  press_all(one, "left")
  expect report(one).starts_with("Jammed!")
  press_all(one, "h")
  click_floor(one, 6)
  expect score(one)[0] == "0" and score(open_floor(6))[0] == "1"
  press_all(one, "down down left left")
  expect score(other)[0] == "1" and score(open_floor(6))[0] == "2"
}

test "a push that's still being animated counts as made" {
  tab = open_floor(2)
  tab.press("down")
  wait(100ms)
  tab.reload()
  expect score(tab)[0] == "1" and place_of(tab, "Colonel Sapphire") == (250.0, 150.0)
}

test "a hint, a jam's marks and the words aren't kept" {
  tab = open_floor(11)
  press_all(tab, "down up")
  expect report(tab).starts_with("Jammed!") and tab.count(css(".loop")) == 1
  click_floor(tab, 1)
  press_all(tab, "right h")
  expect tab.count(css(".hinted")) == 1
  for floor in [11, 1] {
    click_floor(tab, floor)
    expect score(tab)[0] == "1" and report(tab) == "" and tab.count(css(".loop, .hinted")) == 0
  }
}

test "play goes on while storage is full, and another floor's button still loses nothing" {
  tab = open_floor(7)
  press_all(tab, "right")
  tab.set_storage_full(true)
  press_all(tab, "left")
  click_floor(tab, 2)
  click_floor(tab, 7)
  expect score(tab)[0] == "2"
  expect tab.is_visible("This game couldn't be saved, so a reload would lose it.")

  // Once there's room, a later move in another tab takes its place.
  tab.set_storage_full(false)
  press_all(open_floor(7), "z")
  click_floor(tab, 2)
  click_floor(tab, 7)
  expect score(tab)[0] == "0" and tab.is_enabled("Redo")
}

test "attempts never take the room that a result or the design needs" {
  set_time_limit(120s)

  // A browser has room for this many characters, and about 150 are already in use.
  (quota, room) = (5 * 1024 * 1024, each(300, 1500))
  tab = open_hotel()
  tab.store(:local, "ballast", "x".repeat(quota - room))
  for floor in [3, 7, 8, 9, 10, 11, 12, 14, 15, 16] {
    click_floor(tab, floor)
    for key in ["right", "down", "left", "up"] { tab.press(key) }
  }

  expect tab.stored(:local, "attempt-16") is none
  expect (tab.stored(:local, "attempt-3") is none) == (room < 1000)
  click_floor(tab, 1)
  for key in ["right", "down"] { tab.press(key) }
  click_board(tab)
  tab.click("Corner 7, 5")
  tab.reload()
  expect tab.count(css("[data-door]")) == 4
  click_floor(tab, 1)
  expect score(tab) == ["0", "2", "2"]
}

test "a refused link goes back to a floor that was left cleared, and finds it at its start" {
  tab = open_hotel()
  press_all(tab, "right down")
  click_board(tab)
  follow_link(tab, each(designs.damaged, designs.hopeless))
  expect score(tab) == ["0", "2", "2"] and tab.is_disabled("Undo")
}

test "a damaged attempt starts its floor afresh, and costs nothing else" {
  tab = open_hotel()
  press_all(tab, "right down")
  click_board(tab)
  tab.click("Clear")
  for floor in [3, 7] {
    click_floor(tab, floor)
    press_all(tab, "right")
  }

  good = tab.stored(:local, "attempt-7") else panic("floor 7 has no attempt")
  tab.store(
    :local,
    "attempt-7",
    each(
      "",
      "null",
      good[..good.size - 1],
      good.replace("east", "up"),
      good.replace(`"at":1`, `"at":-1`),
      good.replace(`"push":[3`, `"push":[9223372036854775807`),
      tab.stored(:local, "attempt-3") else panic("floor 3 has no attempt"),
    ),
  )
  tab.reload()
  expect score(tab)[0] == "0" and tab.is_disabled("Undo") and tab.is_disabled("Redo")
  press_all(tab, "right")
  expect tab.stored(:local, "attempt-7") == good and tab.stored(:local, "draft") == `""`
  click_floor(tab, 3)
  expect score(tab)[0] == "1" and tab.texts(css(".total")) == ["3 of 45 stars"]
}

test "results and a design from before there were attempts open as they did" {
  tab = open_hotel()
  tab.store(:local, "ledger", `{"best":[[1,2],[7,8]],"floor":7}`)
  store_draft(tab, designs.old_front_door)
  tab.store(:session, "place", none)
  tab.reload()
  expect score(tab) == ["0", "6", "8"] and tab.texts(css(".total")) == ["5 of 45 stars"]
  play_draft(tab)
  expect score(tab) == ["0", "2", "–"]
}

// The first is often cleared by chance, and the second has jams and room to walk.
type Number = Int where it == 1 or it == 5
type Move = go(Heading) | undo | redo | restart
type Event = move(Move) | open(Number) | open_by_way_of_board(Number) | reload | change_tabs
type Events = List<Event> where it.size <= 16

// A tab, and the game that it should be showing.
data Player { tab: BrowserTab, floor: Int, game: Game }

fn fresh(floor: Int) -> Game {
  Game((floors.numbered(floor) else panic("there's no such floor")).lobby())
}

// The model never saves or reads anything. It just holds on to each floor's last game.
test "however a floor is left, in either of two tabs, it opens as its last move left it" (
  events: Events,
) {
  set_time_limit(120s)
  var other = Player { tab: open_hotel(), floor: 1, game: fresh(1) }
  var player = Player { tab: open_floor(5), floor: 5, game: fresh(5) }
  var kept = Map<Int, Game>()
  for event in events + [:reload] {
    match event {
      :move(move) => {
        before = copy player.game
        make(edit player, move)
        if player.game.now.lobby.is_cleared() and player.game != before {
          kept[player.floor] = fresh(player.floor)
        } else if player.game != before {
          kept[player.floor] = player.game
        }
      }
      :open(floor) if floor == player.floor => {
        click_floor(player.tab, floor)
        if player.game.now.lobby.is_cleared() {
          player.game.restart()
          kept[floor] = player.game
        }
      }
      :open(floor) | :open_by_way_of_board(floor) => {
        if event is :open_by_way_of_board(_) { click_board(player.tab) }
        click_floor(player.tab, floor)
        player = Player { ..player, floor, game: kept.get(floor) else fresh(floor) }
      }
      :reload => {
        player.tab.reload()
        player.game = kept.get(player.floor) else fresh(player.floor)
      }
      :change_tabs => other = replace(edit player, other)
    }

    // The doors may still be turning after a move.
    if event is not :move(_) | :change_tabs { expect_drawn(player) }
    for one in [player, other] { expect score(one.tab)[0] == "{one.game.now.pushes}" }
  }

  for move in [Move.undo, Move.redo] {
    while if move == :undo { player.game.can_undo() } else { player.game.can_redo() } {
      make(edit player, move)
      expect_drawn(player)
    }
  }
}

fn make(edit player: Player, move: Move) {
  match move {
    :go(heading) => {
      press_arrow(player.tab, heading)
      _ = player.game.go(heading)
    }
    :undo => {
      player.tab.press("z")
      player.game.undo()
    }
    :redo => {
      player.tab.press("y")
      player.game.redo()
    }
    :restart => {
      player.tab.press("r")
      player.game.restart()
    }
  }
}

fn expect_drawn(player: Player) {
  (tab, lobby) = (player.tab, player.game.now.lobby)
  expect score(tab)[0] == "{player.game.now.pushes}"
  expect tab.is_enabled("Undo") == player.game.can_undo()
  expect tab.is_enabled("Redo") == player.game.can_redo()
  for i, door in lobby.doors {
    expect angle_of(tab, words.door_letter(i)) == layout.degrees_of(door.facing)
  }

  waiting = lobby.loads.filter(load => not load.is_delivered)
  expect tab.count(css(".load")) == waiting.size
  for (name, cell) in waiting.map(load => (words.load_name(load), load.cell))
      + [("The bellhop", lobby.bellhop)] {
    expect place_of(tab, name) == (layout.center_of(cell).x, layout.center_of(cell).y)
  }
}
