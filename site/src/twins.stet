// Lobbies that look the same play the same, which is why the search needs only one of them.
import ./chain { Jam, Turn }
import ./clearing {
  Ramble, a_move_stays_hopeless, cannot_be_cleared, is_move, is_ramble, no_ramble_clears_it,
}
import ./door { Door }
import ./grid { Cell, Heading }
import ./lobby { Load, Lobby, is_jammed, is_push, is_step, only_bellhop_moved, pushes_to }
import ./reach { Push }

// They have the same things, though maybe in other places.
pub spec fn are_one_floor(one: Lobby, other: Lobby) -> Bool {
  one.elevators == other.elevators
    and one.doors.size == other.doors.size
    and one.loads.size == other.loads.size
    and (every i in 0..one.doors.size {
      one.doors[i].pivot == other.doors[i].pivot and one.doors[i].wings == other.doors[i].wings
    })
    and every i in 0..one.loads.size { one.loads[i].party == other.loads[i].party }
}

spec fn is_same_shape(one: Door, other: Door) -> Bool {
  one.pivot == other.pivot and every wing: Heading { one.has_wing(wing) == other.has_wing(wing) }
}

spec fn have_same_shapes(one: [Door], other: [Door]) -> Bool {
  one.size == other.size and every i in 0..one.size { is_same_shape(one[i], other[i]) }
}

pub fn place(load: Load) -> Cell? {
  if load.is_delivered { none } else { load.cell }
}

// They look the same, apart from where the bellhop is.
pub spec fn look_alike(one: Lobby, other: Lobby) -> Bool {
  are_one_floor(one, other)
    and have_same_shapes(one.doors, other.doors)
    and every i in 0..one.loads.size { place(one.loads[i]) == place(other.loads[i]) }
}

pub spec fn are_twins(one: Lobby, other: Lobby) -> Bool {
  one.bellhop == other.bellhop and look_alike(one, other)
}

pub proof fn twins_of_twins(one: Lobby, middle: Lobby, other: Lobby) {
  require are_twins(one, middle) and are_twins(middle, other)
  claim are_twins(one, other)
}

// In some lobby that looks like this one, the push would leave `after`.
pub spec fn could_follow(lobby: Lobby, push: Push, after: Lobby) -> Bool {
  opaque
  any twin: Lobby {
    look_alike(lobby, twin) and twin.bellhop == push.from and pushes_to(twin, push.heading, after)
  }
}

proof fn shapes_strike_alike(
  one: Door,
  other: Door,
  struck: Door,
  other_struck: Door,
  spin: grid.Spin,
) {
  require is_same_shape(one, other) and is_same_shape(struck, other_struck)
  claim one.strikes(spin, struck) == other.strikes(spin, other_struck)
}

proof fn shapes_react_alike(one: [Door], other: [Door], push: Turn, turns: [Turn]) {
  require have_same_shapes(one, other)
    and chain.is_run(other, push, turns)
    and chain.is_in_order(other, turns)
  claim chain.is_run(one, push, turns) and chain.is_in_order(one, turns)

  prove every turn: Turn {
    every door in 0..one.size {
      chain.strikes_door(one, turn, door) == chain.strikes_door(other, turn, door)
    }
  } by {
    if 0 <= turn.door < one.size {
      shapes_strike_alike(one[turn.door], other[turn.door], one[door], other[door], turn.spin)
    }
  }
}

proof fn twins_react_alike(one: Lobby, twin: Lobby, heading: Heading, turns: [Turn], after: Lobby) {
  require are_twins(one, twin) and is_push(twin, heading, turns, after)
  claim lobby.leans_on(one, heading, turns[0])
    and chain.is_run(one.doors, turns[0], turns)
    and chain.is_in_order(one.doors, turns)

  shapes_react_alike(one.doors, twin.doors, turns[0], turns)
}

proof fn shapes_carry_alike(one: [Door], other: [Door], turns: [Turn], from: Cell) {
  require have_same_shapes(one, other)
  claim lobby.ride(one, turns, from) == lobby.ride(other, turns, from)

  if turns.size > 0 {
    shapes_carry_alike(one, other, turns[..turns.size - 1], from)
  }
}

proof fn shapes_turn_alike(one: Door, other: Door, spin: grid.Spin) {
  require is_same_shape(one, other)
  claim is_same_shape(one.turned(spin), other.turned(spin))
}

proof fn a_push_keeps_the_floor(before: Lobby, heading: Heading, turns: [Turn], after: Lobby) {
  require is_push(before, heading, turns, after)
  claim are_one_floor(before, after)
}

proof fn twins_end_alike(
  one: Lobby,
  twin: Lobby,
  heading: Heading,
  turns: [Turn],
  after: Lobby,
  twin_after: Lobby,
) {
  require are_twins(one, twin)
    and is_push(one, heading, turns, after)
    and is_push(twin, heading, turns, twin_after)
  claim are_twins(after, twin_after)

  a_push_keeps_the_floor(one, heading, turns, after)
  a_push_keeps_the_floor(twin, heading, turns, twin_after)
  shapes_carry_alike(one.doors, twin.doors, turns, one.bellhop)
  prove every i in 0..one.loads.size { place(after.loads[i]) == place(twin_after.loads[i]) }

  prove every i in 0..one.doors.size { is_same_shape(after.doors[i], twin_after.doors[i]) } by {
    shapes_turn_alike(one.doors[i], twin.doors[i], :clockwise)
    shapes_turn_alike(one.doors[i], twin.doors[i], :counterclockwise)
  }
}

pub proof fn no_wing_no_push(start: Lobby, push: Push) {
  require not reach.has_a_wing(start, push)
  claim every after: Lobby { not could_follow(start, push, after) }
}

// A twin can't make a push that jams here, since its turns would be a run here too.
pub proof fn a_jam_stops_twins(start: Lobby, push: Push, there: Lobby, jam: Jam) {
  require only_bellhop_moved(start, there)
    and there.bellhop == push.from
    and is_jammed(there, push.heading, jam)
  claim every after: Lobby { not could_follow(start, push, after) }

  prove every twin: Lobby {
    every turns: List<Turn> {
      every after: Lobby {
        not (look_alike(start, twin)
          and twin.bellhop == push.from
          and is_push(twin, push.heading, turns, after))
      }
    }
  } by {
    if look_alike(start, twin)
        and twin.bellhop == push.from
        and is_push(twin, push.heading, turns, after) {
      twins_react_alike(there, twin, push.heading, turns, after)
      lobby.leans_on_one_door(there, push.heading, turns[0], jam.one[0])
      chain.jams_are_unavoidable(there.doors, turns[0], turns, jam)
    }
  }
}

// A twin's push has the same turns in the same order, so it ends in a twin.
pub proof fn a_push_keeps_twins(start: Lobby, push: Push, there: Lobby, turns: [Turn], end: Lobby) {
  require only_bellhop_moved(start, there)
    and there.bellhop == push.from
    and is_push(there, push.heading, turns, end)
  claim every after: Lobby {
    if could_follow(start, push, after) { are_twins(end, after) }
  }

  prove every twin: Lobby {
    every twin_turns: List<Turn> {
      every after: Lobby {
        if look_alike(start, twin)
            and twin.bellhop == push.from
            and is_push(twin, push.heading, twin_turns, after) {
          are_twins(end, after)
        }
      }
    }
  } by {
    twins_react_alike(there, twin, push.heading, twin_turns, after)
    lobby.leans_on_one_door(there, push.heading, turns[0], twin_turns[0])
    chain.order_is_fixed(there.doors, turns[0], turns, twin_turns)
    twins_end_alike(there, twin, push.heading, turns, end, after)
  }
}

spec fn has_a_hopeless_twin(lobby: Lobby) -> Bool {
  any twin: Lobby { are_twins(twin, lobby) and cannot_be_cleared(twin) }
}

// A proof can't edit a lobby, so it makes a twin's step or push by calling one of these two.
fn stepped(lobby: Lobby, heading: Heading) -> Lobby {
  var next = copy lobby
  _ = next.walk(heading)
  next
}

fn pushed(before: Lobby, heading: Heading, turns: [Turn]) -> Lobby {
  proved require turns.size > 0 and lobby.leans_on(before, heading, turns[0])
  proved require chain.is_run(before.doors, turns[0], turns)
    and chain.is_in_order(before.doors, turns)
  claim never panics
  claim is_push(before, heading, turns, result)

  var next = copy before
  for at, turn in turns {
    invariant lobby.have_turned(before.doors, next.doors, turns[..at])
    invariant lobby.are_same_loads(before.loads, next.loads) and next.elevators == before.elevators
    invariant lobby.have_ridden(before, next, turns[..at])
    invariant every i, load in before.loads { next.loads[i].is_delivered == load.is_delivered }

    next.turn(turn)
  }

  next.deliver()
  next
}

proof fn a_move_keeps_a_hopeless_twin(one: Lobby, twin: Lobby, after: Lobby) {
  require cannot_be_cleared(one) and are_twins(one, twin) and is_move(twin, after)
  claim has_a_hopeless_twin(after)

  prove every heading: Heading {
    if is_step(twin, heading, after) { has_a_hopeless_twin(after) }
  } by {
    spec next = stepped(one, heading)
    prove is_step(one, heading, next) and are_twins(next, after)
    a_move_stays_hopeless(one, next)
  }

  prove every heading: Heading {
    every turns: List<Turn> {
      if is_push(twin, heading, turns, after) { has_a_hopeless_twin(after) }
    }
  } by {
    twins_react_alike(one, twin, heading, turns, after)
    spec next = pushed(one, heading, turns)
    twins_end_alike(one, twin, heading, turns, next, after)
    a_move_stays_hopeless(one, next)
  }
}

proof fn a_ramble_has_hopeless_twins(one: Lobby, start: Lobby, lobbies: [Lobby], at: Int) {
  require cannot_be_cleared(one) and are_twins(one, start)
  require is_ramble(start, lobbies) and 0 <= at < lobbies.size
  claim has_a_hopeless_twin(lobbies[at]) and not lobbies[at].is_cleared()

  if at > 0 {
    a_ramble_has_hopeless_twins(one, start, lobbies, at - 1)
    prove every twin: Lobby {
      if are_twins(twin, lobbies[at - 1]) and cannot_be_cleared(twin) {
        has_a_hopeless_twin(lobbies[at])
      }
    } by {
      a_move_keeps_a_hopeless_twin(twin, lobbies[at - 1], lobbies[at])
    }
  }

  prove every twin: Lobby {
    if are_twins(twin, lobbies[at]) and cannot_be_cleared(twin) { not twin.is_cleared() }
  } by {
    no_ramble_clears_it(twin, [twin])
  }
}

pub proof fn looking_alike_stays_hopeless(one: Lobby, twin: Lobby) {
  require cannot_be_cleared(one) and one.looks_like(twin) and one.bellhop == twin.bellhop
  claim cannot_be_cleared(twin)

  prove every ramble: Ramble {
    every at in 0..ramble.lobbies.size {
      if is_ramble(twin, ramble.lobbies) { not ramble.lobbies[at].is_cleared() }
    }
  } by {
    a_ramble_has_hopeless_twins(one, twin, ramble.lobbies, at)
  }
}
