// The drawing of a lobby, from the floor up.
import ./door { Door }
import ./figures
import ./grid { Cell }
import ./layout
import ./lobby { Elevator, Load, Lobby }
import ./scene { Pose, Scene }
import ./words

// The marble, the doors' carpets, the elevators and the studs. A click on a cell picks it.
pub view Ground(doors: [Door], elevators: [Elevator], on.pick: Cell) {
  live cells = layout.floor_cells(doors)
  live outline = @cells.map(cell => "M{cell.x * 100} {cell.y * 100}h100v100h-100Z").join("")

  <path class="outer-trim" d={@outline}/>
  <path class="inner-gap" d={@outline}/>
  <path class="inner-trim" d={@outline}/>
  for cell in @cells key (cell.x, cell.y) {
    <rect
      class="tile"
      class.shaded={(cell.x + cell.y) % 2 == 0}
      x={cell.x * 100}
      y={cell.y * 100}
      width="100"
      height="100"
      role="presentation"
      on.click={on.pick(cell)}
    />
  }
  for i, door in doors key i {
    <g transform={layout.point_of(door.pivot).translation()}><figures.Turntable/></g>
  }
  for i, elevator in elevators key i {
    <g
      data-elevator={elevator.party.name}
      transform={layout.center_of(elevator.cell).translation()}
    >
      <figures.Elevator party={elevator.party}/>
    </g>
  }
  for stud in layout.studs(doors) key (stud.x, stud.y) {
    <circle class="stud" r="9" transform={layout.point_of(stud).translation()}/>
  }
}

// The doors, and everyone among them.
pub view Pieces(lobby: Lobby, scene: Scene) {
  for i, door in lobby.doors key i {
    <LetteredDoor door={door} index={i} angle={scene.angles[i]}/>
  }
  for i, load in lobby.loads key i {
    if scene.loads[i].rise < 1.0 { <Passenger load={load} pose={scene.loads[i]}/> }
  }
  <g role="img" aria-label="The bellhop" transform={scene.bellhop.translation()}>
    <figures.Bellhop/>
  </g>
  if scene.spark is some(spark) {
    <g class="spark" transform={spark.place.translation()} opacity={1.0 - spark.age}>
      <circle r={14.0 + 26.0 * spark.age} pathLength="16"/>
    </g>
  }
}

pub view LetteredDoor(door: Door, index: Int, angle: F64) {
  <g data-door={words.door_letter(index)} transform={layout.point_of(door.pivot).translation()}>
    <g class="wings" transform="rotate({angle.to_fixed(1)})">
      <figures.Wings door={door}/>
    </g>
    <figures.Hub letter={words.door_letter(index)}/>
  </g>
}

view Passenger(load: Load, pose: Pose) {
  <g
    class="load"
    role="img"
    aria-label={words.load_name(load)}
    transform={pose.place.translation()}
  >
    if pose.rise > 0.0 {
      <circle class="halo" r={30.0 + 45.0 * pose.rise} opacity={1.0 - pose.rise}/>
    }
    <g
      transform="translate(0 {-70.0 * pose.rise * pose.rise})"
      opacity={1.0 - pose.rise * pose.rise}
    >
      <figures.Load kind={load.kind} party={load.party}/>
    </g>
  </g>
}
