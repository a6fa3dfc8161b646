// Where things are in the drawing, in which a cell is 100 units across.
import math { pi }
import ./door { Door }
import ./grid { Cell, Corner, Heading }
import ./lobby { Lobby }

pub const cell_size = 100.0

pub data Point { x: F64, y: F64 }
pub Point is vector

pub fn center_of(cell: Cell) -> Point {
  Point { x: F64(cell.x) + 0.5, y: F64(cell.y) + 0.5 } * cell_size
}

pub fn point_of(corner: Corner) -> Point {
  Point { x: F64(corner.x), y: F64(corner.y) } * cell_size
}

// Clockwise from north.
pub fn degrees_of(heading: Heading) -> F64 { F64(Int(heading)) * 90.0 }

pub fn Point.turned_about(self, pivot: Point, degrees: F64) -> Point {
  (sin, cos) = ((degrees * pi / 180.0).sin(), (degrees * pi / 180.0).cos())
  arm = self - pivot
  pivot + Point { x: arm.x * cos - arm.y * sin, y: arm.x * sin + arm.y * cos }
}

pub fn Point.coordinates(self) -> Text { "{@x.to_fixed(1)} {@y.to_fixed(1)}" }
pub fn Point.translation(self) -> Text { "translate({@coordinates()})" }

pub fn floor_cells(doors: [Door]) -> List<Cell> {
  var cells = Set<Cell>()
  for door in doors {
    for y in door.pivot.y - 1..=door.pivot.y {
      for x in door.pivot.x - 1..=door.pivot.x { cells.add(Cell { x, y }) }
    }
  }

  cells.keys()
}

// The corners that the wings of two or more doors can reach, which is where they can strike.
pub fn studs(doors: [Door]) -> List<Corner> {
  var reached = Map<Corner, Int>()
  for door in doors {
    for heading in Heading.all { reached.get_or_insert(door.pivot.next(heading), 0) += 1 }
  }

  reached.keys().filter(corner => reached.get(corner) != 1)
}

// The floor and a margin round it, as an SVG's viewBox.
pub fn view_box(lobby: Lobby) -> Text {
  xs = lobby.doors.map(door => door.pivot.x)
  ys = lobby.doors.map(door => door.pivot.y)
  (left, width) = extent(xs)
  (top, height) = extent(ys)
  "{left} {top} {width} {height}"
}

// A small floor gets a wider margin, so that it isn't drawn huge.
fn extent(pivots: [Int]) -> (Int, Int) {
  low = pivots.min() else panic("a lobby has a door")
  high = pivots.max() else panic("a lobby has a door")
  size = max((high - low) * 100 + 250, 300)
  ((low + high) * 50 - size / 2, size)
}
