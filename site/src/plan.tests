import ./grid { Heading }

test "a plan gives each thing its place" {
  lobby = read("@ .\n ┼\n. S j\n   ┴\n  . 1") else panic("it should be read")
  expect lobby.bellhop == Cell { x: 0, y: 0 }
  expect lobby.doors == [
    Door { pivot: Corner { x: 1, y: 1 }, wings: :four, facing: :north },
    Door { pivot: Corner { x: 2, y: 2 }, wings: :three, facing: :north },
  ]
  expect lobby.loads == [
    Load { kind: :guest, party: :sapphire, cell: Cell { x: 1, y: 1 } },
    Load { kind: :suitcase, party: :jade, cell: Cell { x: 2, y: 1 } },
  ]
  expect lobby.elevators == [Elevator { party: :sapphire, cell: Cell { x: 2, y: 2 } }]
}

test "a plan needs one bellhop, everyone on the floor, and doors on their own corners" {
  expect read("@ .\n ┼\n. .") is not none
  expect read(each(". .\n ┼\n. .", "@ @\n ┼\n. .", "@ . S\n ┼\n. .", "@ .\n ┼ ┼", "@┼", "@ ?\n ┼"))
    is none
}

test "a door has the wings that its glyph shows" {
  (glyph, wings) = each(
    ("│", "north south"),
    ("─", "east west"),
    ("┴", "north east west"),
    ("├", "north east south"),
    ("┬", "east south west"),
    ("┤", "north south west"),
    ("┼", "north east south west"),
  )
  door = (read("@ .\n {glyph}") else panic("it should be read")).doors[0]
  expect Heading.all.filter(wing => door.has_wing(wing)).map(wing => Text(wing.name)).join(" ")
    == wings
}
