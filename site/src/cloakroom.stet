// Holds each floor's attempt until the player comes back for it. Each has a key of its own, so that
// neither damage to one nor a tab on another floor can cost the rest.
import json
import widgets/toasts
import ./attempt { Attempt }
import ./floors { Floor }
import ./game { Game }

fn key_of(floor: Floor) -> Text { "attempt-{floor.number}" }

// An attempt is only saved if it leaves this much room, which is more than every result and the
// largest design take. JSON may end in spaces.
const spare_room = " ".repeat(1000)

// What storage wouldn't take is held until a reload, or until another tab replaces `stored`.
data Unsaved { text: Text, stored: Text? }
var unsaved = Map<Int, Unsaved>()

// The floor starts afresh if it has no attempt that can be resumed.
pub fn collect(floor: Floor) -> Game {
  claim result.start.lobby == floor.lobby()
  claim never uses Storage.set

  resume(floor) else Game(floor.lobby())
}

fn resume(floor: Floor) -> Game? {
  stored = Storage.get(:local, key_of(floor))
  text = match @unsaved.get(floor.number) {
    some(held) if held.stored == stored => held.text
    else => try stored
  }

  (try json.try_decode<Attempt>(text)).resume(floor)
}

pub fn keep(floor: Floor, game: Game) {
  // It can't write over a result, the design or another floor's attempt.
  claim before Storage.set(_, key, _) { key == "attempt-{floor.number}" }

  key = key_of(floor)
  has_warned = not @unsaved.is_empty()
  _ = @unsaved.swap_remove(floor.number)
  if game.now.lobby.is_cleared() {
    _ = Storage.set(:local, key, none)
    return
  }

  text = json.encode(attempt.of(floor, game))
  if Storage.set(:local, key, text + spare_room) and Storage.set(:local, key, text) { return }
  @unsaved[floor.number] = Unsaved { text, stored: Storage.get(:local, key) }
  if not has_warned {
    toasts.show("This game couldn't be saved, so a reload would lose it.", kind: :warning)
  }
}
