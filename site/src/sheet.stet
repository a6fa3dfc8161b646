// The drawing of a blueprint, with a button on each place that the chosen tool can go.
import ./blueprint { Blueprint, Spot }
import ./board
import ./door { Door }
import ./figures
import ./grid { Corner }
import ./layout { Point }
import ./plan { Mark }
import ./words

const width = blueprint.columns * 100
const height = blueprint.rows * 100

fn point_at(spot: Spot) -> Point {
  Point { x: F64(spot.column + 1), y: F64(spot.row + 1) } * 50.0
}

pub view Sheet(design: Blueprint, tool: Mark, on.pick: Spot) {
  live doors = design.doors()

  <svg
    class="sheet"
    viewBox="-20 -20 {width + 40} {height + 40}"
    role="group"
    aria-label="The blueprint"
  >
    <rect class="backing" x="-20" y="-20" width={width + 40} height={height + 40} rx="8"/>
    for x in 0..=blueprint.columns { <path class="rule" d="M{x * 100} 0v{height}"/> }
    for y in 0..=blueprint.rows { <path class="rule" d="M0 {y * 100}h{width}"/> }
    <board.Ground doors={@doors} elevators={design.elevators()}/>
    for i, door in @doors key i {
      <board.LetteredDoor door={door} index={i} angle={layout.degrees_of(door.facing)}/>
    }
    for spot, mark in design.marks key (spot.column, spot.row) {
      if mark is :door(_, _) | :elevator(_) { continue }
      <g role="img" aria-label={words.mark_name(mark)} transform={point_at(spot).translation()}>
        <Figure mark={mark}/>
      </g>
    }
    for spot in design.spots_for(tool) key (spot.column, spot.row) {
      <g
        class="spot"
        class.vacant={not design.marks.has(spot)}
        role="button"
        tabindex="0"
        aria-label={
          if spot.pivot() is some(pivot) {
            "Corner {pivot.x}, {pivot.y}"
          } else {
            "Cell at {words.place(spot.cell())}"
          }
        }
        data-allow-double-press=""
        transform={point_at(spot).translation()}
        on.click={on.pick(spot)}
        on.keydown.enter={if not event.repeat { on.pick(spot) }}
        on.keydown.space.prevent={if not event.repeat { on.pick(spot) }}
      >
        // Only the eraser has both cells and corners to choose from, so its targets are smaller.
        <circle class="target" r={if tool == :blank { 35 } else { 48 }}/>
        <path class="plus" d="M-9 0h18M0 -9v18"/>
      </g>
    }
  </svg>
}

// A mark's picture, for a button.
pub view Stamp(mark: Mark) {
  <svg
    viewBox={if mark is :door(_, _) { "-100 -100 200 200" } else { "-44 -44 88 88" }}
    aria-hidden="true"
  >
    <Figure mark={mark}/>
  </svg>
}

view Figure(mark: Mark) {
  match mark {
    :bellhop => <figures.Bellhop/>
    :load(kind, party) => <figures.Load kind={kind} party={party}/>
    :elevator(party) => <figures.Elevator party={party}/>
    :door(wings, facing) => {
      <figures.Turntable/>
      <figures.Wings door={Door { pivot: Corner { x: 1, y: 1 }, wings, facing }}/>
    }
    :blank => {}
  }
}
