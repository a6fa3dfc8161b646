// The people and things in a lobby. Each is drawn round the origin, and colored by figures.css.
import ./door { Door }
import ./grid { Heading }
import ./layout
import ./lobby { Kind, Party }

// Each party has a shape as well as a color, for anyone who can't tell the colors apart.
table emblem(party: Party) -> Str {
  :sapphire => "M0 -11 9 0 0 11 -9 0Z"
  :jade     => "M0 -9a9 9 0 1 0 0 18a9 9 0 1 0 0 -18Z"
  :amethyst => "M0 -10 10 8H-10Z"
}

view Face() {
  <circle class="skin" cy="-10" r="12"/>
  <path class="eyes" d="M-4.5 -10v.5M4.5 -10v.5"/>
}

pub view Bellhop() {
  <g class="figure bellhop">
    <ellipse class="shadow" cy="27" rx="21" ry="6"/>
    <path class="coat" d="M-17 27C-19 6 -11 1 0 1S19 6 17 27Z"/>
    <path class="buttons" d="M-5 10h0M5 10h0M-5 16h0M5 16h0M-5 22h0M5 22h0"/>
    <circle class="glove" cx="-18" cy="17" r="4.5"/>
    <circle class="glove" cx="18" cy="17" r="4.5"/>
    <Face/>
    <path class="line" d="M-4 -4.5q4 3.5 8 0"/>
    <g transform="rotate(12 0 -12)">
      <rect class="coat" x="-9" y="-31" width="18" height="12" rx="2"/>
      <path class="braid" d="M-8 -23H8"/>
    </g>
  </g>
}

pub view Load(kind: Kind, party: Party) {
  <g class="figure {party.name}">
    match kind {
      :guest => <Guest party={party}/>
      :suitcase => <Suitcase party={party}/>
    }
  </g>
}

view Guest(party: Party) {
  <ellipse class="shadow" cy="28" rx="23" ry="6"/>
  <path class="coat" d="M-20 28C-22 6 -12 0 0 0S22 6 20 28Z"/>
  <path class="emblem" d={emblem(party)} transform="translate(0 16) scale(.75)"/>
  <Face/>
  match party {
    :sapphire => {
      <path
        class="whiskers"
        d="M0 -6C-5 -9 -7 -3 -13 -6C-10 1 -3 0 0 -3C3 0 10 1 13 -6C7 -3 5 -9 0 -6Z"
      />
      <path class="coat" d="M-16 -16V-20H-9L-10 -35H10L9 -20H16V-16Z"/>
    }
    :jade => {
      <path class="lips" d="M-2 -3.5h4"/>
      <path class="whiskers" d="M7 -22C8 -33 16 -37 23 -35C20 -28 15 -23 7 -22Z"/>
      <path
        class="coat"
        d="M-19 -12Q-13 -16 -12 -21C-9 -31 9 -31 12 -21Q13 -16 19 -12Q0 -19 -19 -12Z"
      />
    }
    :amethyst => {
      <path class="line" d="M-1 -10a4 4 0 1 0 0 .1M1 -10a4 4 0 1 1 0 .1M-3 -2.5h6"/>
      <path class="coat" d="M-16 -16L-12 -20C-12 -35 12 -35 12 -20L16 -16Z"/>
    }
  }
}

view Suitcase(party: Party) {
  <ellipse class="shadow" cy="20" rx="26" ry="6"/>
  <path class="grip" d="M-8 -14V-21H8V-14"/>
  <rect class="coat" x="-24" y="-14" width="48" height="34" rx="5"/>
  <path class="braid" d="M-15 -13V19M15 -13V19"/>
  <path class="emblem" d={emblem(party)} transform="translate(0 3) scale(.8)"/>
}

pub view Elevator(party: Party) {
  <g class="elevator {party.name}">
    <rect class="car" x="-41" y="-41" width="82" height="82" rx="6"/>
    <path
      class="grille"
      d="M-33 33V-18L-22 -18V-26H-11V-33H11V-26H22V-18H33V33ZM0 -33V-16M0 24V33"
    />
    <path class="sign" d={emblem(party)} transform="translate(0 4) scale(1.5)"/>
  </g>
}

// A door's carpet, which turns with it and shows which cells it carries.
pub view Turntable() {
  <circle class="carpet" r="98"/>
  <circle class="carpet-trim" r="91"/>
}

// The wings of a door that faces north.
pub view Wings(door: Door) {
  upright = Door { ..door, facing: :north }

  for heading in Heading.all if upright.has_wing(heading) {
    <g class="wing" transform="rotate({layout.degrees_of(heading)})">
      <rect class="frame" x="-6" y="-92" width="12" height="92" rx="4"/>
      <rect class="glass" x="-2.8" y="-80" width="5.6" height="58" rx="2"/>
      <circle class="tip" cy="-89" r="6.5"/>
    </g>
  }
}

pub view Hub(letter: Str) {
  <circle class="hub" r="15"/>
  <text class="letter" y="5.5">{letter}</text>
}
