// The card that's shown over a lobby once it has been cleared.
import icons { Icon }
import ./floors
import ./ledger { near_par }
import ./lift
import ./play
import ./progress
import ./stars { Stars }

table praise(stars: Int) -> Str {
  3    => "Impeccable service"
  2    => "Very good indeed"
  else => "Everyone got there"
}

pub view Ending() {
  live pushes = play.game.now.pushes
  live par = play.floor.par
  live earned = ledger.stars(@pushes, @par)

  <div class="ending" role="group" aria-label="Floor cleared">
    <Stars class="rating" count={@earned}/>
    <h3>{praise(@earned)}</h3>
    <p>
      "Cleared in {@pushes.with_noun("push", "pushes")}. "
      match @earned {
        3 => "It can't be done in fewer."
        2 => "Do it in {@par} for a third star."
        else => "Do it in {near_par(@par)} for a second star."
      }
    </p>
    <div class="choices">
      if play.floor.number == floors.missing {
        <button on.click={play.restart()}>"Play again"</button>
        <button class="primary" autofocus on.click={lift.go_to_drawing_board()}>
          "To the drawing board"
        </button>
      } else if floors.above(play.floor.number) is some(next) {
        <button on.click={play.restart()}>"Play again"</button>
        <button class="primary" autofocus on.click={lift.go_to(next)}>
          "Going up"<Icon name={icons.arrow_up}/>
        </button>
      } else {
        <p class="top">
          "That's the top of the hotel. You have {progress.ledger.total_stars()} of its {ledger.all_stars} stars."
        </p>
        <button autofocus on.click={play.restart()}>"Play again"</button>
      }
    </div>
  </div>
}
