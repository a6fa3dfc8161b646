// Places and directions on the lobby's floor. x grows to the east, and y to the south.

pub data Cell { x: Int, y: Int }

// A point where four cells meet. It's the northwest corner of the cell with the same x and y.
pub data Corner { x: Int, y: Int }

pub table Heading | dx: Int | dy: Int {
  north           | 0       | -1
  east            | 1       | 0
  south           | 0       | 1
  west            | -1      | 0
}

pub type Spin = clockwise | counterclockwise

pub fn Spin.reversed(self) -> Spin {
  claim result != self

  if self == :clockwise { :counterclockwise } else { :clockwise }
}

// The heading a quarter turn further round.
pub fn Heading.turned(self, spin: Spin) -> Heading {
  claim if spin == :clockwise { result.dx == -@dy and result.dy == @dx }
  claim if spin == :counterclockwise { result.dx == @dy and result.dy == -@dx }

  match (self, spin) {
    (:west, :clockwise) | (:east, :counterclockwise) => :north
    (:north, :clockwise) | (:south, :counterclockwise) => :east
    (:east, :clockwise) | (:west, :counterclockwise) => :south
    (:south, :clockwise) | (:north, :counterclockwise) => :west
  }
}

pub fn Heading.reversed(self) -> Heading {
  claim result.dx == -@dx and result.dy == -@dy

  @turned(:clockwise).turned(:clockwise)
}

pub fn Cell.next(self, heading: Heading) -> Cell {
  claim (result.x - @x, result.y - @y) == match heading {
    :north => (0, -1)
    :east => (1, 0)
    :south => (0, 1)
    :west => (-1, 0)
  }

  Cell { x: @x + heading.dx, y: @y + heading.dy }
}

pub fn Corner.next(self, heading: Heading) -> Corner {
  Corner { x: @x + heading.dx, y: @y + heading.dy }
}
