// Runs the solver between frames, so that the page never freezes while it thinks.
import ./clearing { Answer }
import ./game { Game }
import ./lobby { Lobby }
import ./solver { Search }

const pushes_a_frame = 400

// This bounds the wait and the memory. Every floor is solved from its start in fewer.
pub const max_pushes = 160_000

// This is none if the search was given up.
pub fn think(take lobby: Lobby) -> Answer? {
  claim if result is some(answer) { clearing.is_right(old lobby, answer) }

  var search = Search(lobby)
  for _ in 0..max_pushes by pushes_a_frame {
    if search.advance(pushes_a_frame) is some(answer) { return answer }
    _ = await Window.next_frame()
  }

  none
}

// How long a search takes depends on where the bellhop stands. Until he has pushed, it's made from
// the floor's start, where it's known to end in time.
pub fn hint_for(take game: Game) -> Answer? {
  claim if result is some(answer) { clearing.is_right((old game).now.lobby, answer) }

  if game.now.pushes > 0 { return await think(game.now.lobby) }
  answer = try await think(game.start.lobby)
  proof clearing.walking_keeps_the_answer((old game).start.lobby, (old game).now, answer)
  answer
}
