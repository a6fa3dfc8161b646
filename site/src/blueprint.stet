// A floor that a player is designing. It may be unfinished, but whatever is on it is in a legal
// place.
import ./door { Door, Pivot }
import ./grid { Cell }
import ./lobby { Elevator, Party, is_floor }
import ./plan { Mark }

// The drawing board's size in cells.
pub const columns = 8
pub const rows = 6

// A place in a plan. Cells are at even columns and rows, and corners at odd ones.
pub data Spot { column: Int, row: Int }

pub fn Spot.cell(self) -> Cell { Cell { x: @column / 2, y: @row / 2 } }
pub fn Spot.pivot(self) -> Pivot? { plan.pivot_at(@column, @row) }

// Every spot on the board, in reading order.
pub const spots: List<Spot> = List.filled_by((columns * 2 - 1) * (rows * 2 - 1), i => Spot {
  column: i % (columns * 2 - 1),
  row: i / (columns * 2 - 1),
})

pub type Blueprint { pub readonly marks: Map<Spot, Mark> = Map() }

pub fn Blueprint.new() -> Blueprint { Blueprint {} }

// They're in reading order, which gives them the letters that they'll have in play.
pub fn Blueprint.doors(self) -> List<Door> {
  spots.filter_map(spot => {
    :door(wings, facing) = try @marks.get(spot) else return none
    Door { pivot: try spot.pivot(), wings, facing }
  })
}

pub fn Blueprint.elevators(self) -> List<Elevator> {
  spots.filter_map(spot => if @marks.get(spot) is some(:elevator(party)) {
    Elevator { party, cell: spot.cell() }
  } else {
    none
  })
}

// The spots that this mark can be put on. A blank rubs out what's there.
pub fn Blueprint.spots_for(self, mark: Mark) -> List<Spot> {
  doors = @doors()
  spots.filter(spot => match mark {
    :blank => @marks.has(spot)
    :door(_, _) => spot.pivot() is not none
    else => spot.column % 2 == 0 and spot.row % 2 == 0 and is_floor(doors, spot.cell())
  })
}

// Returns false, and does nothing, if the mark can't go there.
pub fn Blueprint.put(edit self, spot: Spot, mark: Mark) -> Bool {
  if not @spots_for(mark).has(spot) { return false }
  match mark {
    :blank => @rub_out(spot)
    :door(_, _) => @marks[spot] = mark
    else => {
      // There's only one of each person, suitcase and elevator, so this moves it.
      @marks.retain((_, other) => other != mark)
      @marks[spot] = mark
    }
  }

  true
}

// A door takes its floor with it, and so whatever had no other door to stand on.
fn Blueprint.rub_out(edit self, spot: Spot) {
  _ = @marks.swap_remove(spot)
  doors = @doors()
  @marks.retain((at, mark) => mark is :door(_, _) or is_floor(doors, at.cell()))
}

// Like `put`, but a door that's put on one of its own kind turns it.
pub fn Blueprint.stamp(edit self, spot: Spot, mark: Mark) {
  _ = @put(spot, match (mark, @marks.get(spot)) {
    (:door(:two, _), some(:door(:two, facing))) =>
      :door(:two, if facing == :north { :east } else { :north })
    (:door(:three, _), some(:door(:three, facing))) => :door(:three, facing.turned(:clockwise))
    else => mark
  })
}

pub type Lack = door | bellhop | load | elevator(Party)

// The first thing that's needed before it can be played.
pub fn Blueprint.lack(self) -> Lack? {
  marks = @marks.values()
  if @doors().is_empty() { return :door }
  if not marks.has(:bellhop) { return :bellhop }
  for mark in marks {
    if mark is :load(_, party) and not marks.has(:elevator(party)) { return :elevator(party) }
  }

  if marks.any(mark => mark is :load(_, _)) { none } else { :load }
}

pub fn Blueprint.plan(self) -> Text {
  var text = ""
  for spot in spots {
    text.push_char(plan.glyph_of(@marks.get(spot) else :blank))
    if spot.column == columns * 2 - 2 { text.add("\n") }
  }

  text
}

// The blueprint as a word for a link: a letter each for the column, the row and the kind of each
// mark.
pub fn Blueprint.code(self) -> Text {
  var code = ""

  // The doors come first, since the rest need their floor. The bellhop comes last, so that a code
  // that's cut short has none, and can't pass for another floor.
  for spot in spots.sorted_by(spot => (@marks.get(spot) == :bellhop, spot.pivot() is none)) {
    mark = @marks.get(spot) else continue
    kind = plan.marks.find(mark) else panic("every mark has a glyph")
    for number in [spot.column, spot.row, kind] { code.push_char(Char(u8(97 + number))) }
  }

  code
}

// This is none if the code is damaged.
pub fn from_code(code: Str) -> Blueprint? {
  if code.size > 3 * spots.size { return none }
  var blueprint = Blueprint()
  for letters in code.bytes.chunks(3) {
    [column, row, kind] = letters.map(letter => Int(letter) - 97) else return none
    if not blueprint.put(Spot { column, row }, try plan.marks.get(kind)) { return none }
  }

  blueprint
}

// Only a finished design can be shared, so a link to one that lacks something has been cut short.
pub fn from_link(code: Str) -> Blueprint? {
  design = try from_code(code)
  if design.lack() is none { design } else { none }
}
