// The elevator's panel, with a button for each floor.
import ./floors { Floor }
import ./ledger
import ./lift
import ./progress
import ./stars { Stars }

pub view Directory() {
  <nav class="panel" aria-label="Floors">
    <div class="buttons">
      for floor in floors.all {
        if floor.number == floors.missing + 1 { <MissingFloorButton/> }
        <FloorButton floor={floor}/>
      }
    </div>
    <p class="eyebrow total">"{progress.ledger.total_stars()} of {ledger.all_stars} stars"</p>
  </nav>
}

view FloorButton(floor: Floor) {
  <button
    class="plain floor"
    aria-label="Floor {floor.number}, {floor.name}"
    aria-describedby="stars-{floor.number}"
    aria-current={if floor.number == lift.floor_number { "true" }}
    on.click={lift.go_to(floor)}
  >
    <span class="disc">{floor.number}</span>
    <Stars class="rating" id="stars-{floor.number}" count={progress.ledger.stars_on(floor)}/>
  </button>
}

view MissingFloorButton() {
  <button
    class="plain floor missing"
    aria-label="Floor {floors.missing}, build your own"
    aria-current={if floors.missing == lift.floor_number { "true" }}
    on.click={lift.go_to_drawing_board()}
  >
    <span class="disc">{floors.missing}</span>
    <span class="caption">"Build"</span>
  </button>
}
