// The elevator's panel, with a button for each floor.
import ./floors
import ./play

pub view Directory() {
  <nav class="panel" aria-label="Floors">
    <div class="buttons">
      for floor in floors.all {
        <button
          class="plain floor"
          aria-label="Floor {floor.number}, {floor.name}"
          aria-current={if floor.number == play.floor.number { "true" }}
          on.click={play.open(floor)}
        >
          <span class="disc">{floor.number}</span>
        </button>
      }
    </div>
  </nav>
}
