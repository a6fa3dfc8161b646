// Runs the solver between frames, so that the page never freezes while it thinks.
import ./lobby { Lobby }
import ./solver { Answer, Search }

const positions_a_frame = 100

// This bounds the wait and the memory. Every floor is solved from its start in far fewer.
const max_positions = 40_000

// This is none if the search was given up.
pub fn think(take lobby: Lobby) -> Answer? {
  var search = Search(lobby)
  for _ in 0..max_positions by positions_a_frame {
    if search.advance(positions_a_frame) is some(answer) { return answer }
    _ = await Window.next_frame()
  }

  none
}
