// One revolving door. It stands on a corner, and turns the four cells round that corner. Each of
// its wings lies between two of those cells, and has its tip on the next corner.
import ./grid { Cell, Corner, Heading, Spin }

// No lobby is more cells across than this, since it has to fit on one screen.
pub const max_span = 16

pub table Wings | count: Int {
  two           | 2
  three         | 3
  four          | 4
}

// Doors stand on every other corner, like one color of a chessboard. The corners between them are
// left for the wings' tips, so no two doors ever want the same place for a wing.
pub type Pivot = Corner where 0 < it.x < max_span and 0 < it.y < max_span and (it.x + it.y) % 2 == 0

// Two wings make a straight bar along `facing`, and three make a T whose stem points that way.
pub data Door { pivot: Pivot, wings: Wings, facing: Heading }

pub fn Door.has_wing(self, heading: Heading) -> Bool {
  // How far this heading goes the way that the door faces: 1 ahead, 0 sideways and -1 behind.
  spec ahead = heading.dx * @facing.dx + heading.dy * @facing.dy
  claim if @wings == :two { result == (ahead != 0) }
  claim if @wings == :three { result == (ahead >= 0) }
  claim if @wings == :four { result }

  match @wings {
    :two => heading == @facing or heading == @facing.reversed()
    :three => heading != @facing.reversed()
    :four => true
  }
}

pub fn Door.turned(self, spin: Spin) -> Door {
  claim result.pivot == @pivot and result.wings == @wings
  claim every heading: Heading { result.has_wing(heading.turned(spin)) == @has_wing(heading) }

  Door { ..self, facing: @facing.turned(spin) }
}

// A bar looks the same after a half turn, and a cross after any turn.
pub fn Door.looks_like(self, other: Door) -> Bool {
  claim result
    == (@pivot == other.pivot and every wing: Heading { @has_wing(wing) == other.has_wing(wing) })

  @pivot == other.pivot and Heading.all.all(wing => @has_wing(wing) == other.has_wing(wing))
}

// How far the middle of a cell is to the east and to the south of a door's pivot, in half cells.
// The claims measure from there, so that they share none of the code's comparisons.
pub spec fn east_of(door: Door, cell: Cell) -> Int { 2 * (cell.x - door.pivot.x) + 1 }
pub spec fn south_of(door: Door, cell: Cell) -> Int { 2 * (cell.y - door.pivot.y) + 1 }

pub fn Door.covers(self, cell: Cell) -> Bool {
  claim result == (east_of(self, cell).abs() == 1 and south_of(self, cell).abs() == 1)

  @pivot.x - 1 <= cell.x <= @pivot.x and @pivot.y - 1 <= cell.y <= @pivot.y
}

// Where a quarter turn takes whatever is on this cell.
pub fn Door.carry(self, cell: Cell, spin: Spin) -> Cell {
  claim if @covers(cell) { @covers(result) and result != cell } else { result == cell }

  // It goes round the pivot just as `Heading.turned` takes a wing round.
  spec way = if spin == :clockwise { 1 } else { -1 }
  claim if @covers(cell) {
    east_of(self, result) == -way * south_of(self, cell)
      and south_of(self, result) == way * east_of(self, cell)
  }

  if not @covers(cell) { return cell }
  (dx, dy) = (cell.x - @pivot.x, cell.y - @pivot.y)
  match spin {
    :clockwise => Cell { x: @pivot.x - 1 - dy, y: @pivot.y + dx }
    :counterclockwise => Cell { x: @pivot.x + dy, y: @pivot.y - 1 - dx }
  }
}

// Whether one of this door's wings is in the way of a step from this cell.
pub fn Door.blocks(self, cell: Cell, heading: Heading) -> Bool {
  // A step crosses a wing when the middle of the step is the middle of the wing.
  claim result == any wing: Heading {
    @has_wing(wing)
      and east_of(self, cell) + heading.dx == wing.dx
      and south_of(self, cell) + heading.dy == wing.dy
  }

  if not (@covers(cell) and @covers(cell.next(heading))) { return false }
  @has_wing(match heading {
    :east | :west => if cell.y < @pivot.y { :north } else { :south }
    :north | :south => if cell.x < @pivot.x { :west } else { :east }
  })
}

// Which way the door goes when someone leans on the wing that blocks this step.
pub fn Door.spin_toward(self, cell: Cell, heading: Heading) -> Spin {
  // Whoever pushes follows the wing.
  claim if @blocks(cell, heading) { @carry(cell, result) == cell.next(heading) }

  if @carry(cell, :clockwise) == cell.next(heading) { :clockwise } else { :counterclockwise }
}

pub fn Door.has_tip_on(self, corner: Corner) -> Bool {
  // A wing is one cell long.
  claim result == any wing: Heading {
    @has_wing(wing) and corner.x - @pivot.x == wing.dx and corner.y - @pivot.y == wing.dy
  }

  Heading.all.any(heading => @has_wing(heading) and @pivot.next(heading) == corner)
}

// The corner where a quarter turn of this door lands a wing's tip against one of the other's.
pub fn Door.strike_point(self, spin: Spin, other: Door) -> Corner? {
  claim if result is some(tip) { @turned(spin).has_tip_on(tip) and other.has_tip_on(tip) }
  claim (result is none)
    == (@pivot == other.pivot or every wing: Heading {
      not (@has_wing(wing) and other.has_tip_on(@pivot.next(wing.turned(spin))))
    })

  // Two wings can only meet if their pivots are two steps apart.
  if (@pivot.x - other.pivot.x).abs() + (@pivot.y - other.pivot.y).abs() != 2 { return none }
  for wing in Heading.all {
    tip = @pivot.next(wing.turned(spin))
    if @has_wing(wing) and other.has_tip_on(tip) { return tip }
  }

  none
}

pub fn Door.strikes(self, spin: Spin, other: Door) -> Bool {
  // Once it has turned, one of its tips is where the other has one.
  claim result
    == (@pivot != other.pivot
      and any tip: Corner { @turned(spin).has_tip_on(tip) and other.has_tip_on(tip) })

  @strike_point(spin, other) is not none
}

pub proof fn has_the_wings_of_its_name(door: Door) {
  claim Heading.all.count(heading => door.has_wing(heading)) == door.wings.count
}

// No wing can be walked through from behind.
pub proof fn blocks_both_ways(door: Door, cell: Cell, heading: Heading) {
  require door.blocks(cell, heading)
  claim door.blocks(cell.next(heading), heading.reversed())
}

// No wing lies on another door's wing or touches its pivot, so a push is on just one door, and
// doors meet only at their tips.
pub proof fn wings_never_overlap(door: Door, other: Door, cell: Cell, heading: Heading) {
  require door.pivot != other.pivot
  claim not (door.blocks(cell, heading) and other.blocks(cell, heading))
  claim not door.has_tip_on(other.pivot)
}

// Someone who goes from one cell to another while `door` turns has crossed no wing.
pub spec fn crosses_no_wing(door: Door, spin: Spin, from: Cell, to: Cell) -> Bool {
  // The door's own wings are on the same sides of them as before, having turned with them.
  keeps_compartment = every heading: Heading {
    door.turned(spin).blocks(to, heading.turned(spin)) == door.blocks(from, heading)
  }

  // They went at most one step, over a line where no other door could have a wing.
  passes_no_other = to == from or any heading: Heading {
    to == from.next(heading)
      and every other: Door { other.pivot == door.pivot or not other.blocks(from, heading) }
  }

  keeps_compartment and passes_no_other
}

pub proof fn carrying_is_safe(door: Door, spin: Spin, one: Cell, other: Cell) {
  claim crosses_no_wing(door, spin, one, door.carry(one, spin))
  claim if one != other { door.carry(one, spin) != door.carry(other, spin) }
}
