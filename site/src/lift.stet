// Takes the player from one part of the hotel to another. The screen follows `whereabouts.place`: a
// button changes both at once, and `travel` catches up when the browser has changed the place.
import widgets/toasts
import ./blueprint { Blueprint }
import ./draft { Verdict }
import ./floors { Floor }
import ./links
import ./play
import ./progress
import ./whereabouts { Place }

// The player is in the waiting room while a design is being solved for its par.
pub type Screen = lobby | drawing_board | waiting_room

pub var screen = Screen.lobby

// The place that `play.floor` was opened as. A refused link comes back to it.
var last_lobby = Place.numbered(play.floor.number)

pub live floor_number = if @screen == :lobby { play.floor.number } else { floors.missing }

fn is_showing(place: Place) -> Bool {
  match @screen {
    :lobby => place == @last_lobby
    :drawing_board => place == :drawing_board
    :waiting_room => false
  }
}

pub fn go_to(floor: Floor) { go_to_lobby(floor, :numbered(floor.number)) }

// The floor is the one that the drawing board's design makes.
pub fn go_to_own_design(floor: Floor) { go_to_lobby(floor, :own_design(draft.design.code())) }

fn go_to_lobby(floor: Floor, place: Place) {
  show_lobby(floor, place)
  arrive(place)
  Window.focus("room")
}

pub fn go_to_drawing_board() {
  play.leave()
  @screen = :drawing_board
  arrive(:drawing_board)
}

// Every lobby is opened here.
fn show_lobby(floor: Floor, take place: Place) {
  if place is :numbered(number) { progress.visit(number) }
  if is_showing(place) { play.reopen() } else { play.open(floor) }
  @last_lobby = place
  @screen = :lobby
}

// Changing the place stops `travel`, if it's still at work.
fn arrive(place: Place) {
  whereabouts.move_to(place)

  // On a phone, the elevator's panel is below the rest.
  Window.scroll_to("top")
}

// Catches up after a load, or a change of address that the browser has made.
task travel {
  restart on links.code, whereabouts.place

  // A link is opened afresh, even if a refused one has left its floor showing.
  if links.code is none and is_showing(whereabouts.place) { return }

  match copy whereabouts.place {
    :numbered(_) => go_to(whereabouts.numbered_floor())
    :drawing_board => go_to_drawing_board()
    :own_design(code) => await return_to_design(code)
    :sent_design(code) => await follow_link(code)
  }
}

// Another tab may have changed the design since it was played here.
fn return_to_design(code: Str) {
  if code != draft.design.code() { return go_to_drawing_board() }
  :sound(floor) = await inspect(draft.design, draft.own_story) else return go_to_drawing_board()
  show_lobby(floor, :own_design(code))
}

fn follow_link(code: Str) {
  design = blueprint.from_link(code)
    else return refuse("That link is damaged, so its floor can't be opened.")
  verdict = await inspect(
    design,
    "Someone designed this floor for you. Press 13 to design one of your own.",
  )
  :sound(floor) = verdict
    else return refuse("The concierge couldn't clear the floor in that link, so it stays shut.")
  show_lobby(floor, :sent_design(code))

  // Back first scrolls to where the floor was left, which on a phone is the elevator's panel.
  _ = await Window.next_frame()
  Window.scroll_to("top")
}

fn inspect(take design: Blueprint, story: Str) -> Verdict {
  play.leave()
  @screen = :waiting_room
  await draft.inspect(design, story)
}

fn refuse(reason: Str) {
  toasts.show(reason, kind: :error)

  // The floor that was open before is opened again, since it may have been left cleared.
  if @screen != :lobby { show_lobby(play.floor, @last_lobby) }
  links.forget()
  arrive(@last_lobby)
}
