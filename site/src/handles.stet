// The arrows on the wings that the bellhop can reach. Each one is a button that makes its push.
import ./forecast
import ./layout
import ./lobby { Lobby }
import ./reach { Push }
import ./words

// An arrow keeps to its own target, outline and all, even once it has grown. Any part that crossed
// the middle of the wing, at -50, could lie under the target of the arrow on the other side.
const arrow = "M0 -48L14 -31L0 -35L-14 -31Z"

// One whose push would jam has run into a bar.
const barred_arrow = "M-16 -48H16V-40H2L11 -28H-11L-2 -40H-16Z"

// They're muted while there are marks to read. Their keys are prevented, or else the one that
// clears a floor with reduced motion would go on to press the ending's button.
//
// The pointer aims by moving or pressing. It also enters an arrow that's drawn under it while it
// rests, and a preview then would hide the jam that the player has just run into.
pub view Handles(
  lobby: Lobby,
  hint: Push?,
  is_muted: Bool,
  warns: Bool,
  on.push: Push,
  on.aim: Push,
  on.leave: Push,
) {
  live pushes = reach.pushes(lobby)

  for push in @pushes key (push.from.x, push.from.y, push.heading) {
    turn = lobby.turn_by(push.from, push.heading) else panic("an arrow is on a wing")
    is_shared =
      @pushes.has(Push { from: push.from.next(push.heading), heading: push.heading.reversed() })
    risk = if warns { forecast.risk_of(lobby, push) } else { none }
    <g
      class="handle"
      class.jamming={risk == :jam}
      class.muted-arrow={is_muted}
      class.hinted={hint == push}
      role="button"
      tabindex="0"
      aria-label={words.push_name(push, turn)}
      aria-description={risk.map(words.risk_report)}
      transform="{layout.center_of(push.from).translation()} rotate({layout.degrees_of(push.heading)})"
      on.click={on.push(push)}
      on.pointermove={on.aim(push)}
      on.pointerdown={on.aim(push)}
      on.pointerleave={on.leave(push)}
      on.focus={on.aim(push)}
      on.blur={on.leave(push)}
      on.keydown.enter.prevent={if not event.repeat { on.push(push) }}
      on.keydown.space.prevent={if not event.repeat { on.push(push) }}
    >
      // The target reaches over the wing, unless that can be pushed from its other side too.
      <path
        class="target"
        d={
          if is_shared {
            "M-12 -12H12L48 -50H-48Z"
          } else {
            "M-12 -12H12L48 -50L24 -76H-24L-48 -50Z"
          }
        }
      />
      if hint == push { <circle class="beacon" cy="-40" r="24"/> }
      <path class="arrow" d={if risk == :jam { barred_arrow } else { arrow }}/>
    </g>
  }
}
