// What's drawn over the lobby to explain a push: which way doors turn, who rides where, and jams.
import ./chain { Jam, Turn }
import ./door { Door }
import ./forecast { Forecast, Trail }
import ./grid { Corner }
import ./layout { center_of, point_of }
import ./scene
import ./words

pub view Preview(doors: [Door], foreseen: Forecast) {
  <g class="marks preview">
    match foreseen {
      :jam(jam) => <JamLoop doors={doors} jam={jam}/>
      :smooth(turns, strikes, _) => {
        for turn in turns key turn.door { <SpinArrow doors={doors} turn={turn}/> }
        for corner in strikes key (corner.x, corner.y) { <Burst corner={corner}/> }
      }
    }
  </g>
}

pub view JamLoop(doors: [Door], jam: Jam) {
  live ring = jam.from_fork().ring()
  live corners = @ring.map(turn => point_of(doors[turn.door].pivot).coordinates()).join(" ")

  <g class="marks jam" role="img" aria-label={words.jam_report(jam)}>
    <polygon class="loop-edge" points={@corners}/>
    <polygon class="loop" points={@corners}/>
    for i, turn in jam.turns() key i {
      <SpinArrow
        doors={doors}
        turn={turn}
        class.torn={turn.door == jam.torn_door()}
        class.blamed={@ring.any(it => it.door == turn.door)}
      />
    }
    for turn in @ring key turn.door {
      <g
        class="culprit"
        class.torn={turn.door == jam.torn_door()}
        transform={point_of(doors[turn.door].pivot).translation()}
      >
        if turn.door == jam.torn_door() {
          <path d={burst} transform="scale(1.5)"/>
        } else {
          <circle r="17"/>
        }
        <text y="6">{words.door_letter(turn.door)}</text>
      </g>
    }
  </g>
}

// Both directions start at the bottom, so on a torn door the two arrows meet head on.
view SpinArrow(doors: [Door], turn: Turn, ...g) {
  <g
    class="spin"
    data-turn="{words.door_letter(turn.door)} {turn.spin.name}"
    transform="{point_of(doors[turn.door].pivot).translation()} scale({scene.sign(turn.spin)} 1)"
    ...
  >
    <path class="spin-edge" d="M-12 31A33 33 0 0 1 -19 -27"/>
    <path class="spin-head" d="M-3 -35L-24 -38L-15 -17Z"/>
    <path class="spin-line" d="M-12 31A33 33 0 0 1 -19 -27"/>
  </g>
}

const burst = "M0 -20 5 -11 14 -14 11 -5 20 0 11 5 14 14 5 11 0 20 -5 11 -14 14 -11 5 -20 0 -11 -5 -14 -14 -5 -11Z"

view Burst(corner: Corner) {
  <path class="burst" d={burst} transform="{point_of(corner).translation()} scale(.8)"/>
}

// The rides are drawn on the floor, under the riders, with a ring where each would end.
pub view Tracks(trails: [Trail]) {
  for i, trail in trails key i {
    last = trail.hops.last() else panic("a trail has a hop")
    <g class="marks ride {trail.party?.name else "bellhop"}">
      <circle class="stop" r="36" transform={center_of(last.to).translation()}/>
      <path class="track" d={track(trail)}/>
    </g>
  }
}

// A rider goes round a pivot at the distance of a cell's middle from its corner.
fn track(trail: Trail) -> Text {
  arcs = trail.hops.map(
    hop => "A70.7 70.7 0 0 {if hop.spin == :clockwise { 1 } else { 0 }} {center_of(hop.to).coordinates()}"
  )
  "M{center_of(trail.from).coordinates()}{arcs.join("")}"
}
