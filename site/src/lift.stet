// Takes the player from one part of the hotel to another.
import ./floors { Floor }
import ./play

pub type Screen = lobby | drawing_board

pub var screen = Screen.lobby

pub live floor_number = if @screen == :lobby { play.floor.number } else { floors.missing }

pub fn go_to(floor: Floor) {
  play.open(floor)
  arrive(:lobby)
}

pub fn go_to_drawing_board() {
  play.settle()
  arrive(:drawing_board)
}

fn arrive(next: Screen) {
  @screen = next

  // On a phone, the elevator's panel is below the rest.
  Window.scroll_to("top")
}
