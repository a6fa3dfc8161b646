import ./board
import ./floors
import ./layout

view Page() {
  <main>
    for floor in floors.all {
      <svg
        width="400"
        viewBox={layout.view_box(floor.lobby())}
        role="group"
        aria-label={floor.name}
      >
        <board.Ground lobby={floor.lobby()}/>
        <board.Pieces lobby={floor.lobby()}/>
      </svg>
    }
  </main>
}
