// A lobby, and the two things that the bellhop can do in it: walk and push.
import ./chain { Jam, Reaction, Turn }
import ./door { Door }
import ./grid { Cell, Heading, Spin }

pub type Party = sapphire | jade | amethyst
pub type Kind = guest | suitcase

// Someone or something to deliver. Once it has gone up in its elevator, it takes no room.
pub data Load { kind: Kind, party: Party, cell: Cell, is_delivered: Bool = false }
pub data Elevator { party: Party, cell: Cell }

pub type Lobby {
  pub readonly doors: List<Door>,
  pub readonly elevators: List<Elevator>,
  pub readonly loads: List<Load>,
  pub readonly bellhop: Cell,
}
  claim stand_apart(@doors)
  claim nobody_shares(@loads, @bellhop)
  claim is_floor(@doors, @bellhop) and every load in @loads { is_floor(@doors, load.cell) }
  // Nobody has left by the wrong elevator.
  claim every load in @loads {
    if load.is_delivered { is_at_elevator(@elevators, load) }
  }

pub fn stand_apart(doors: [Door]) -> Bool {
  every i in 0..doors.size {
    every j in 0..i { doors[i].pivot != doors[j].pivot }
  }
}

pub fn nobody_shares(loads: [Load], bellhop: Cell) -> Bool {
  every i in 0..loads.size {
    loads[i].is_delivered
      or (loads[i].cell != bellhop
        and every j in 0..i { loads[j].is_delivered or loads[j].cell != loads[i].cell })
  }
}

// There's no floor but what the doors sweep.
pub fn is_floor(doors: [Door], cell: Cell) -> Bool {
  claim result == any door in doors { door.covers(cell) }

  doors.any(door => door.covers(cell))
}

pub fn is_at_elevator(elevators: [Elevator], load: Load) -> Bool {
  claim result
    == any elevator in elevators { elevator.cell == load.cell and elevator.party == load.party }

  elevators.has(Elevator { party: load.party, cell: load.cell })
}

// This is none if two things are in one place, someone is off the floor, or a load is delivered.
pub fn Lobby.of(
  take doors: List<Door>,
  take elevators: List<Elevator>,
  take loads: List<Load>,
  bellhop: Cell,
) -> Lobby? {
  claim if result is some(lobby) {
    (lobby.doors, lobby.elevators, lobby.loads, lobby.bellhop)
      == (old doors, old elevators, old loads, bellhop)
  }

  if not (stand_apart(doors) and nobody_shares(loads, bellhop) and is_floor(doors, bellhop)) {
    return none
  }

  if loads.any(load => load.is_delivered or not is_floor(doors, load.cell)) { return none }
  Lobby { doors, elevators, loads, bellhop }
}

pub fn Lobby.is_cleared(self) -> Bool {
  claim result == (@loads.count(load => not load.is_delivered) == 0)

  @loads.all(load => load.is_delivered)
}

// A player couldn't tell them apart, except by where the bellhop is.
pub fn Lobby.looks_like(self, other: Lobby) -> Bool {
  @loads == other.loads
    and @elevators == other.elevators
    and @doors.size == other.doors.size
    and every i, door in @doors { door.looks_like(other.doors[i]) }
}

// The harm that `nobody_shares` is there to prevent, said without it.
pub proof fn a_cell_holds_one_at_most(lobby: Lobby, one: Int, other: Int) {
  require 0 <= one < lobby.loads.size and not lobby.loads[one].is_delivered
  claim lobby.loads[one].cell != lobby.bellhop
  claim if lobby.loads.get(other) is some(load) and other != one and not load.is_delivered {
    load.cell != lobby.loads[one].cell
  }
}

pub fn Lobby.load_on(self, cell: Cell) -> Load? {
  claim (result is none) == every load in @loads { load.is_delivered or load.cell != cell }
  claim if result is some(load) {
    @loads.has(load) and load.cell == cell and not load.is_delivered
  }

  @loads.first_where(load => not load.is_delivered and load.cell == cell)
}

// Whether the bellhop could walk one step from this cell.
pub fn Lobby.is_open(self, from: Cell, heading: Heading) -> Bool {
  claim result == can_step(self, from, heading)

  to = from.next(heading)
  is_floor(@doors, to) and @load_on(to) is none and @turn_by(from, heading) is none
}

// The turn that a push from this cell starts, or none if there's no wing on that side of it.
pub fn Lobby.turn_by(self, from: Cell, heading: Heading) -> Turn? {
  claim (result is none) == every door in @doors { not door.blocks(from, heading) }
  claim if result is some(turn) {
    0 <= turn.door < @doors.size
      and @doors[turn.door].blocks(from, heading)
      and @doors[turn.door].carry(from, turn.spin) == from.next(heading)
  }

  door = try @doors.find_where(door => door.blocks(from, heading))
  Turn { door, spin: @doors[door].spin_toward(from, heading) }
}

pub fn Lobby.walk(edit self, heading: Heading) -> Bool {
  claim never panics
  claim terminates
  claim result == can_step(old self, old @bellhop, heading)
  claim if result { is_step(old self, heading, self) } else { identical(self, old self) }

  if not @is_open(@bellhop, heading) { return false }
  @bellhop = @bellhop.next(heading)
  true
}

// Turns one door, with everything that stands in it. A push does this for each door in its chain.
pub fn Lobby.turn(edit self, turn: Turn) {
  require 0 <= turn.door < @doors.size
  spec turning = old @doors[turn.door]
  claim @doors.size == old @doors.size and every i, door in old @doors {
    @doors[i] == if i == turn.door { door.turned(turn.spin) } else { door }
  }

  claim @bellhop == turning.carry(old @bellhop, turn.spin)
  claim @loads == (old @loads).map(load => load.carried(turning, turn.spin))
  claim @elevators == old @elevators

  door = @doors[turn.door]
  @bellhop = door.carry(@bellhop, turn.spin)
  @loads = @loads.map(load => load.carried(door, turn.spin))
  @doors[turn.door] = door.turned(turn.spin)
}

pub fn Load.carried(self, door: Door, spin: Spin) -> Load {
  if @is_delivered { self } else { Load { ..self, cell: door.carry(@cell, spin) } }
}

// Everyone who's standing on their own elevator goes up in it.
pub fn Lobby.deliver(edit self) {
  claim @loads
    == (old @loads).map(load => Load { ..load, is_delivered: is_at_elevator(@elevators, load) })
  claim @doors == old @doors and @bellhop == old @bellhop and @elevators == old @elevators

  @loads = @loads.map(load => Load { ..load, is_delivered: is_at_elevator(@elevators, load) })
}

// The bellhop leans on the wing that's on this side of him. The result is none if there isn't one.
pub fn Lobby.push(edit self, heading: Heading) -> Reaction? {
  claim never panics
  claim terminates
  claim result
    == (old self).turn_by(old @bellhop, heading).map(turn => chain.react(old @doors, turn))

  // A jam stops the whole move.
  claim result is some(:turns(_)) or identical(self, old self)

  // Each door in the chain makes exactly one quarter turn, and the others stay as they were.
  claim if result is some(:turns(turns)) { have_turned(old @doors, @doors, turns) }

  // People and luggage move only as those turns carry them, which takes nobody across a wing.
  claim if result is some(:turns(turns)) { have_ridden(old self, self, turns) }

  // Nobody is lost, and nobody is left standing on their own elevator.
  claim are_same_loads(old @loads, @loads) and @elevators == old @elevators
  claim if result is some(:turns(_)) {
    every load in @loads { load.is_delivered == is_at_elevator(@elevators, load) }
  }

  // These say the same in the terms that the game and the search use.
  claim (result is none) == not faces_a_wing(old self, heading)
  claim if result is some(:turns(turns)) { is_push(old self, heading, turns, self) }
  claim if result is some(:jam(jam)) { is_jammed(old self, heading, jam) }

  reaction = chain.react(@doors, try @turn_by(@bellhop, heading))
  if reaction is :turns(turns) {
    for at, turn in turns {
      invariant have_turned(old @doors, @doors, turns[..at])
      invariant are_same_loads(old @loads, @loads) and @elevators == old @elevators
      invariant have_ridden(old self, self, turns[..at])
      invariant every i, load in old @loads { @loads[i].is_delivered == load.is_delivered }

      @turn(turn)
    }

    @deliver()
  }

  reaction
}

// There's floor that way, with no wing and nobody in the way.
pub spec fn can_step(lobby: Lobby, from: Cell, heading: Heading) -> Bool {
  to = from.next(heading)
  is_floor(lobby.doors, to)
    and (every door in lobby.doors { not door.blocks(from, heading) })
    and every load in lobby.loads { load.is_delivered or load.cell != to }
}

pub spec fn only_bellhop_moved(before: Lobby, after: Lobby) -> Bool {
  after.doors == before.doors
    and after.loads == before.loads
    and after.elevators == before.elevators
}

pub spec fn is_step(before: Lobby, heading: Heading, after: Lobby) -> Bool {
  can_step(before, before.bellhop, heading)
    and after.bellhop == before.bellhop.next(heading)
    and only_bellhop_moved(before, after)
}

pub spec fn faces_a_wing(lobby: Lobby, heading: Heading) -> Bool {
  any door in lobby.doors { door.blocks(lobby.bellhop, heading) }
}

// The turn is of the door whose wing he leans on, and takes him the way that he leans.
pub spec fn leans_on(lobby: Lobby, heading: Heading, turn: Turn) -> Bool {
  0 <= turn.door < lobby.doors.size
    and lobby.doors[turn.door].blocks(lobby.bellhop, heading)
    and lobby.doors[turn.door].carry(lobby.bellhop, turn.spin) == lobby.bellhop.next(heading)
}

// All the rules for a push that doesn't jam.
pub spec fn is_push(before: Lobby, heading: Heading, turns: [Turn], after: Lobby) -> Bool {
  turns.size > 0
    and leans_on(before, heading, turns[0])
    and chain.is_run(before.doors, turns[0], turns)
    and chain.is_in_order(before.doors, turns)
    and have_turned(before.doors, after.doors, turns)
    and have_ridden(before, after, turns)
    and are_same_loads(before.loads, after.loads)
    and after.elevators == before.elevators
    and every load in after.loads { load.is_delivered == is_at_elevator(after.elevators, load) }
}

pub spec fn pushes_to(before: Lobby, heading: Heading, after: Lobby) -> Bool {
  any turns: List<Turn> { is_push(before, heading, turns, after) }
}

pub spec fn is_jammed(lobby: Lobby, heading: Heading, jam: Jam) -> Bool {
  chain.is_jam(lobby.doors, jam) and chain.forks_once(jam) and leans_on(lobby, heading, jam.one[0])
}

// Whatever keeps those rules gives just what `Lobby.push` does.
pub proof fn push_has_one_outcome(
  before: Lobby,
  heading: Heading,
  turns: [Turn],
  after: Lobby,
  other_turns: [Turn],
  other: Lobby,
) {
  require is_push(before, heading, turns, after) and is_push(before, heading, other_turns, other)
  claim turns == other_turns and after == other

  leans_on_one_door(before, heading, turns[0], other_turns[0])
  chain.order_is_fixed(before.doors, turns[0], turns, other_turns)
  prove every i in 0..before.doors.size { after.doors[i] == other.doors[i] }
}

pub proof fn leans_on_one_door(lobby: Lobby, heading: Heading, one: Turn, other: Turn) {
  require leans_on(lobby, heading, one) and leans_on(lobby, heading, other)
  claim one == other
}

pub spec fn have_turned(before: [Door], after: [Door], turns: [Turn]) -> Bool {
  after.size == before.size and every door in 0..before.size {
    (every turn in turns {
      if turn.door == door { after[door] == before[door].turned(turn.spin) }
    }) and (after[door] == before[door] or any turn in turns { turn.door == door })
  }
}

// Where these turns take someone, one after another.
pub spec fn ride(doors: [Door], turns: [Turn], from: Cell) -> Cell {
  last = turns.last() else return from
  door = doors.get(last.door) else return from
  door.carry(ride(doors, turns[..turns.size - 1], from), last.spin)
}

pub spec fn have_ridden(before: Lobby, after: Lobby, turns: [Turn]) -> Bool {
  after.bellhop == ride(before.doors, turns, before.bellhop)
    and after.loads.size == before.loads.size
    and every i, load in before.loads {
      load.is_delivered or after.loads[i].cell == ride(before.doors, turns, load.cell)
    }
}

pub spec fn are_same_loads(before: [Load], after: [Load]) -> Bool {
  after.size == before.size and every i, load in before {
    after[i].kind == load.kind
      and after[i].party == load.party
      and if load.is_delivered { after[i] == load }
  }
}
