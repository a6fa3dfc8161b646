// Takes the player from one part of the hotel to another.
import widgets/toasts
import ./blueprint
import ./draft
import ./floors { Floor }
import ./links
import ./play

// The player is in the waiting room while a floor from a link is being solved for its par.
pub type Screen = lobby | drawing_board | waiting_room

pub var screen = Screen.lobby

pub live floor_number = if @screen == :lobby { play.floor.number } else { floors.missing }

pub fn go_to(floor: Floor) {
  play.open(floor, is_on_screen: @screen == :lobby and floor == play.floor)
  arrive(:lobby)
  Window.focus("room")
}

pub fn go_to_drawing_board() {
  play.leave()
  arrive(:drawing_board)
}

fn arrive(next: Screen) {
  @screen = next

  // This also stops follow_link, if it's still at work.
  links.forget()

  // On a phone, the elevator's panel is below the rest.
  Window.scroll_to("top")
}

task follow_link {
  restart on links.code

  if @screen == :waiting_room { come_back() }
  code = links.code else return
  design = blueprint.from_link(code)
    else return refuse("That link is damaged, so its floor can't be opened.")
  play.leave()
  @screen = :waiting_room
  verdict = await draft.inspect(
    design,
    "Someone designed this floor for you. Press 13 to design one of your own.",
  )
  :sound(floor) = verdict
    else return refuse("The concierge couldn't clear the floor in that link, so it stays shut.")
  play.open(floor)
  @screen = :lobby
}

fn refuse(reason: Str) {
  toasts.show(reason, kind: :error)
  if @screen != :lobby { come_back() }
  arrive(:lobby)
}

// The floor that was open before is opened again, since it may have been left cleared.
fn come_back() {
  play.open(play.floor)
  @screen = :lobby
}
