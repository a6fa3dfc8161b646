// The hotel's floors, from the ground up. Like many hotels, it has no thirteenth.
import ./lobby { Lobby }
import ./plan

// `par` is the fewest pushes that can clear the floor.
pub data Floor { key number: Int, name: Text, story: Text, par: Size, plan: Text }

pub fn Floor.lobby(self) -> Lobby {
  plan.read(@plan) else panic("floor {@number} has a bad plan")
}

// The number that's left for the players' own designs.
pub const missing = 13

pub const all: List<Floor> = [
  Floor {
    number: 1,
    name: "The Front Door",
    story: "You're the bellhop, and the Colonel won't take a step. Choose an orange arrow, or use the arrow keys, and let the door carry him to his blue elevator.",
    par: 2,
    plan: """
      @ S
       ┼
      1 .
      """,
  },
  Floor {
    number: 2,
    name: "The Vestibule",
    story: "A wing that lands on a brass stud strikes any other wing there, and that door turns the opposite way.",
    par: 2,
    plan: """
      . .
       ┼
      1 @ .
         ┼
        . S
      """,
  },
  Floor {
    number: 3,
    name: "The Gallery",
    story: "The middle door has only two wings, so it catches on every other turn. And each guest insists on their own elevator.",
    par: 3,
    plan: """
      . . 1 . . J
       ┼   │   ┼
      @ . . S 2 .
      """,
  },
  Floor {
    number: 4,
    name: "The Cloakroom",
    story: "Luggage goes up in its owner's elevator. One push can hand it on from door to door.",
    par: 4,
    plan: """
      s S
       ┴
      @ . .
         │
        . . .
           ─
          1 .
      """,
  },
  Floor {
    number: 5,
    name: "The Triangle Bar",
    story: "If a loop of doors drives one of them both ways, the whole push jams. Try pushing B clockwise. Jams are free.",
    par: 3,
    plan: """
      S . . .
       ├   ├
      . @ . 1
         ─
        . .
      """,
  },
  Floor {
    number: 6,
    name: "The Palm Court",
    story: "A door's missing wing is the way out of a jam. Turn the gap toward the trouble.",
    par: 5,
    plan: """
      1 . . @
       ─   │
      J . . . .
         ┬   ─
        S . 2 .
      """,
  },
  Floor {
    number: 7,
    name: "The Tea Room",
    story: "Madame Jade has finished her tea, and the Colonel has counted his socks. Everybody wants to go up.",
    par: 6,
    plan: """
      . J     1 .
       │       ┤
      . . . . . S
         │   ┼
        . 2 @ s
      """,
  },
  Floor {
    number: 8,
    name: "The Library",
    story: "Quietly, please. Some of these pushes turn every door in the room.",
    par: 6,
    plan: """
      . . @ J
       ┼   │
      . . S . .
             ┼
      . . 1 2 .
       ┴   │
      . . . .
      """,
  },
  Floor {
    number: 9,
    name: "The Billiard Room",
    story: "It's all in the angles. The far doors can be played off the near ones.",
    par: 7,
    plan: """
      . . . .
       │   │
      . . . . .
             ┼
      1 S . . J
       ├   ┤
      . @ 2 .
      """,
  },
  Floor {
    number: 10,
    name: "The Long Bar",
    story: "Doctor Amethyst has joined the party, and none of the three is on speaking terms.",
    par: 8,
    plan: """
      . . A J 3 .
       ─   ─   │
      . . 2 . . 1
         ┤   ─
        S @ . .
      """,
  },
  Floor {
    number: 11,
    name: "The Ballroom",
    story: "Eight doors waltz round one floor, and just one set of steps makes par.",
    par: 8,
    plan: """
          . .
           │
        1 . 2 .
         ─   ─
      . . . . . .
       ├       ┤
      . . . @ . S
         ─   ─
        . . . .
           ┼
          . J
      """,
  },
  Floor {
    number: 12,
    name: "The Conservatory",
    story: "The orchids dislike a draft, so the management asks for as few pushes as possible.",
    par: 9,
    plan: """
          . . 1 .
           ┴   ─
        @ J . . s .
         ┤       ┼
        . 2 . . . .
           │   ─
          . . . S
      """,
  },
  Floor {
    number: 14,
    name: "The Baggage Hall",
    story: "Two guests, two suitcases and very little room to swing them.",
    par: 11,
    plan: """
          . .
           ┼
          . .

      . . . . . 1
       │   │   │
      2 J @ . . s
         ─   ┴
        . j . S
      """,
  },
  Floor {
    number: 15,
    name: "The Twin Suites",
    story: "Two suites share one narrow passage, and what's pushed in one is felt in the other.",
    par: 11,
    plan: """
      . . . . . .
       ┴   ─   ─
      . . . 3 . .
         ─
        . A

        . .
         ─
      . . . J . .
       ┴   │   ┼
      2 S 1 . . @
      """,
  },
  Floor {
    number: 16,
    name: "The Penthouse",
    story: "Nine doors, three guests and the best view in town. Clear this, and the hotel is yours.",
    par: 11,
    plan: """
      . 2     . .
       ┼       ┼
      . . . . . .
         ─   ┴
        J . . .
           │
        . 3 . .
         ─   ─
      . . . S . @
       │       ─
      . A     . 1
      """,
  },
]

pub fn numbered(number: Int) -> Floor? { all.first_where(floor => floor.number == number) }

pub fn above(number: Int) -> Floor? { all.first_where(floor => floor.number > number) }
