// Lobbies that can't be cleared any more, and what the player is told about one.
import ./clearing { cannot_be_cleared }
import ./concierge
import ./forecast
import ./grid { Cell }
import ./lobby { Lobby }
import ./reach { Push }
import ./twins

pub type Notice = every_push_jams | hopeless

// It can only go where the bellhop could, so however out of date it gets, it's never wrong.
pub type DeadEnd { lobby: Lobby }
  claim cannot_be_cleared(@lobby)

// This is none if the concierge finds a way, or gives up.
pub fn find(take lobby: Lobby) -> DeadEnd? {
  claim if result is some(found) { found.lobby == old lobby }

  if await concierge.think(lobby) == :hopeless { DeadEnd { lobby } } else { none }
}

// This is none unless the lobby looks like this dead end, give or take a walk.
pub fn DeadEnd.notice(self, lobby: Lobby) -> Notice? {
  claim if result is some(notice) {
    cannot_be_cleared(lobby) and (notice == :every_push_jams) == forecast.every_push_jams(lobby)
  }

  if not @is_walk_from(lobby) { return none }
  if forecast.is_stuck(lobby) { :every_push_jams } else { :hopeless }
}

// A lobby that's one push on from a dead end is one too, with no need for a search.
pub fn DeadEnd.follow_to(self, lobby: Lobby) -> DeadEnd? {
  for push in reach.pushes(@lobby) {
    var next = self
    next.make_push(push)
    if next.is_walk_from(lobby) { return next }
  }

  none
}

fn DeadEnd.is_walk_from(self, lobby: Lobby) -> Bool {
  claim if result { cannot_be_cleared(lobby) }

  var there = copy self
  there.walk_to(lobby.bellhop)
  if there.lobby.bellhop != lobby.bellhop or not there.lobby.looks_like(lobby) { return false }
  proof twins.looking_alike_stays_hopeless(there.lobby, lobby)
  true
}

// He stays where he is if he can't get there.
fn DeadEnd.walk_to(edit self, cell: Cell) {
  steps = reach.walks(@lobby).get(cell) else return
  spec before = @lobby
  reach.follow(edit @lobby, steps)
  proof clearing.a_walk_stays_hopeless(before, steps, @lobby)
}

fn DeadEnd.make_push(edit self, push: Push) {
  @walk_to(push.from)
  spec before = @lobby
  if @lobby.push(push.heading) is some(:turns(_)) {
    proof clearing.a_move_stays_hopeless(before, @lobby)
  }
}
