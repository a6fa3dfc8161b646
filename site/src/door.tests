fn door_at(x: Int, y: Int, wings: Wings, facing: Heading) -> Door {
  Door { pivot: Corner { x, y }, wings, facing }
}

test "a door has as many wings as its name says" (wings: Wings, facing: Heading) {
  door = door_at(1, 1, wings, facing)
  expect Heading.all.count(heading => door.has_wing(heading)) == wings.count
}

test "a cross looks the same after any turn, a bar after a half turn, and a T after neither" (
  facing: Heading,
) {
  (wings, looks) =
    each((Wings.two, [false, true]), (Wings.three, [false, false]), (Wings.four, [true, true]))
  door = door_at(1, 1, wings, facing)
  quarter = door.turned(:clockwise)
  expect [quarter, quarter.turned(:clockwise)].map(turned => door.looks_like(turned)) == looks
}

test "a clockwise turn carries the four cells round, and leaves the others" {
  door = door_at(1, 1, :two, :north)
  expect door.carry(Cell { x: 0, y: 0 }, :clockwise) == Cell { x: 1, y: 0 }
  expect door.carry(Cell { x: 1, y: 0 }, :clockwise) == Cell { x: 1, y: 1 }
  expect door.carry(Cell { x: 1, y: 1 }, :clockwise) == Cell { x: 0, y: 1 }
  expect door.carry(Cell { x: 0, y: 1 }, :clockwise) == Cell { x: 0, y: 0 }
  expect door.carry(Cell { x: 2, y: 1 }, :clockwise) == Cell { x: 2, y: 1 }
}

test "an upright bar blocks steps across it, and no others" {
  door = door_at(1, 1, :two, :north)
  expect door.blocks(Cell { x: 0, y: 0 }, :east) and door.blocks(Cell { x: 1, y: 1 }, :west)
  expect not door.blocks(Cell { x: 0, y: 0 }, :south)
  expect not door.blocks(Cell { x: 1, y: 0 }, :east)
}

test "a wing strikes where it lands, and not where it starts" {
  neighbor = door_at(3, 1, :two, :east)
  expect door_at(1, 1, :two, :north).strike_point(:clockwise, neighbor) == Corner { x: 2, y: 1 }
  expect not door_at(1, 1, :two, :east).strikes(:clockwise, neighbor)
}

test "three wings can catch one way and miss the other" {
  door = door_at(1, 1, :three, :north)
  neighbor = door_at(3, 1, :four, :north)
  expect door.strikes(:clockwise, neighbor)
  expect not door.strikes(:counterclockwise, neighbor)
}
