// Has the concierge check each position unasked. It only ever reads the game.
import storage
import ./dead_end { DeadEnd, Notice }
import ./lift
import ./play

live setting = storage.slot("warnings", true)
pub live is_on = @setting.value

pub fn toggle() { @setting.set(not @is_on) }

live is_watching = @is_on and lift.screen == :lobby

var known: DeadEnd? = none

pub live notice: Notice? = @known?.notice(play.lobby)

pub live offers_way_back = @notice is not none or play.is_stumped

task check {
  restart on @is_watching, play.changes

  claim never uses Storage

  was_showing = @known is not none
  @known = if @is_watching { @known?.follow_to(play.lobby) } else { none }
  if not @is_watching or @known is not none { return }

  // The move is drawn first. But a notice that's still true after Undo shouldn't blink.
  if not was_showing { _ = await Window.next_frame() }
  found = await dead_end.find(play.lobby)
  await until play.is_calm
  @known = found
}
