// The elevator's panel, with a button for each floor.
import ./floors
import ./ledger
import ./play
import ./progress
import ./stars { Stars }

pub view Directory() {
  <nav class="panel" aria-label="Floors">
    <div class="buttons">
      for floor in floors.all {
        <button
          class="plain floor"
          aria-label="Floor {floor.number}, {floor.name}"
          aria-describedby="stars-{floor.number}"
          aria-current={if floor.number == play.floor.number { "true" }}
          on.click={
            play.open(floor)

            // On a phone, the panel is below the lobby.
            Window.scroll_to("top")
          }
        >
          <span class="disc">{floor.number}</span>
          <Stars class="rating" id="stars-{floor.number}" count={progress.ledger.stars_on(floor)}/>
        </button>
      }
    </div>
    <p class="eyebrow total">"{progress.ledger.total_stars()} of {ledger.all_stars} stars"</p>
  </nav>
}
