// Reads a lobby from a plan. Cells are on its even lines and columns, and doors are between them:
//
//     @ .
//      ┼
//     . S .
//        ┴
//       . 1
//
// `@` is the bellhop. `S`, `J` and `A` are guests of the sapphire, jade and amethyst parties, `s`,
// `j` and `a` are their suitcases, and `1`, `2` and `3` are their elevators. A dot is bare floor.
import ./door { Door, Pivot, Wings }
import ./grid { Cell, Corner, Heading }
import ./lobby { Elevator, Load, Lobby }

pub type Mark =
  | blank
  | bellhop
  | door(Wings, Heading)
  | load(lobby.Kind, lobby.Party)
  | elevator(lobby.Party)

table mark_of(glyph: Char) -> Mark? {
  ' ' or '.' => :blank
  '@'        => :bellhop
  '│'        => :door(:two, :north)
  '─'        => :door(:two, :east)
  '┴'        => :door(:three, :north)
  '├'        => :door(:three, :east)
  '┬'        => :door(:three, :south)
  '┤'        => :door(:three, :west)
  '┼'        => :door(:four, :north)
  'S'        => :load(:guest, :sapphire)
  'J'        => :load(:guest, :jade)
  'A'        => :load(:guest, :amethyst)
  's'        => :load(:suitcase, :sapphire)
  'j'        => :load(:suitcase, :jade)
  'a'        => :load(:suitcase, :amethyst)
  '1'        => :elevator(:sapphire)
  '2'        => :elevator(:jade)
  '3'        => :elevator(:amethyst)
  else       => none
}

// A shared link names each mark by its place in this list, so only add to the end of it.
const glyphs: List<Char> = "@│─┴├┬┤┼SJAsja123".chars.list()
pub const marks: List<Mark> = glyphs.filter_map(mark_of)

pub fn glyph_of(mark: Mark) -> Char {
  if mark == :blank { return ' ' }
  glyphs.first_where(glyph => mark_of(glyph) == mark) else panic("every mark has a glyph")
}

// This is none if the plan isn't of a lobby that could be played.
pub fn read(plan: Str) -> Lobby? {
  var doors = List<Door>()
  var elevators = List<Elevator>()
  var loads = List<Load>()
  var bellhops = List<Cell>()
  for row, line in plan.lines() {
    for column, glyph in line.chars.list() {
      cell = Cell { x: column / 2, y: row / 2 }
      is_cell = column % 2 == 0 and row % 2 == 0
      match try mark_of(glyph) {
        :blank => continue
        :door(wings, facing) => doors.push(Door { pivot: try pivot_at(column, row), wings, facing })
        :bellhop if is_cell => bellhops.push(cell)
        :load(kind, party) if is_cell => loads.push(Load { kind, party, cell })
        :elevator(party) if is_cell => elevators.push(Elevator { party, cell })
        else => return none
      }
    }
  }

  [bellhop] = bellhops else return none
  Lobby.of(doors, elevators, loads, bellhop)
}

pub fn pivot_at(column: Int, row: Int) -> Pivot? {
  if column % 2 == 0 or row % 2 == 0 { return none }
  Pivot.of(Corner { x: (column + 1) / 2, y: (row + 1) / 2 })
}
