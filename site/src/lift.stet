// Takes the player from one part of the hotel to another.
import widgets/toasts
import ./blueprint { Blueprint }
import ./draft { Verdict }
import ./floors { Floor }
import ./links
import ./play
import ./whereabouts { Place }

// The player is in the waiting room while a design is being solved for its par.
pub type Screen = lobby | drawing_board | waiting_room

pub var screen = Screen.lobby

pub live floor_number = if @screen == :lobby { play.floor.number } else { floors.missing }

// The floor that's being played, or that was last.
var played = Place.numbered(play.floor.number)

live shown: Place? = match @screen {
  :lobby => @played
  :drawing_board => :drawing_board
  :waiting_room => none
}

pub live destination: Place = if links.code is some(code) {
  :sent_design(code)
} else {
  whereabouts.place
}

// It's a numbered floor, or the design that's on the drawing board.
pub fn go_to(floor: Floor) {
  play.open(floor, is_on_screen: @screen == :lobby and floor == play.floor)
  @played = if floor.number == floors.missing {
    :own_design(draft.design.code())
  } else {
    :numbered(floor.number)
  }

  arrive(:lobby)
  Window.focus("room")
}

pub fn go_to_drawing_board() {
  play.leave()
  arrive(:drawing_board)
}

// This becomes the destination, which stops `travel` if it's still at work.
fn arrive(next: Screen) {
  @screen = next
  whereabouts.move_to(@shown else panic("nobody stays in the waiting room"))
  links.leave()

  // On a phone, the elevator's panel is below the rest.
  Window.scroll_to("top")
}

// Catches up after a load, or a change of address that the browser has made.
task travel {
  restart on links.code, @destination

  if links.code is not none { whereabouts.enter_link() } else if @shown == @destination { return }

  match copy @destination {
    :numbered(_) => go_to(@destination.numbered_floor())
    :drawing_board => go_to_drawing_board()
    :own_design(code) => await return_to_design(code)
    :sent_design(code) => await follow_link(code)
  }
}

// Another tab may have changed the design since it was played here.
fn return_to_design(code: Str) {
  if code != draft.design.code() { return go_to_drawing_board() }
  :sound(floor) = await inspect(draft.design, draft.own_story) else return go_to_drawing_board()
  open_design(floor, :own_design(code))
}

fn follow_link(code: Str) {
  design = blueprint.from_link(code)
    else return refuse("That link is damaged, so its floor can't be opened.")
  verdict = await inspect(
    design,
    "Someone designed this floor for you. Press 13 to design one of your own.",
  )
  :sound(floor) = verdict
    else return refuse("The concierge couldn't clear the floor in that link, so it stays shut.")
  open_design(floor, :sent_design(code))

  // Back first scrolls to where the floor was left, which on a phone is the elevator's panel.
  _ = await Window.next_frame()
  Window.scroll_to("top")
}

fn inspect(take design: Blueprint, story: Str) -> Verdict {
  play.leave()
  @screen = :waiting_room
  await draft.inspect(design, story)
}

fn open_design(floor: Floor, take place: Place) {
  play.open(floor)
  @played = place
  @screen = :lobby
}

fn refuse(reason: Str) {
  toasts.show(reason, kind: :error)

  // The floor that was open before is opened again, since it may have been left cleared.
  if @screen != :lobby { play.open(play.floor) }
  links.forget()
  arrive(:lobby)
}
