// The chain reaction that one push sets off. It's worked out from the doors as they stand before
// the push, so neither the doors that turn nor a jam depends on the order of the turning.
import ./door { Door }
import ./grid { Corner, Spin }

part proofs/chain

// A quarter turn of the door at this place in the lobby's list.
pub data Turn { door: Int, spin: Spin }

// Two chains of strikes that start from one turn, and drive one door opposite ways. Together they
// make a loop.
pub data Jam { one: List<Turn>, other: List<Turn> }

// The turns are in the order that their doors are struck.
pub type Reaction = turns(List<Turn>) | jam(Jam)

pub spec fn strikes_door(doors: [Door], turn: Turn, door: Int) -> Bool {
  0 <= turn.door < doors.size
    and 0 <= door < doors.size
    and doors[turn.door].strikes(turn.spin, doors[door])
}

pub spec fn drives(doors: [Door], driver: Turn, driven: Turn) -> Bool {
  strikes_door(doors, driver, driven.door) and driven.spin != driver.spin
}

// Each turn after the first is driven by the one before it.
pub spec fn is_chain(doors: [Door], chain: [Turn]) -> Bool {
  chain.size > 0 and every i in 1..chain.size { drives(doors, chain[i - 1], chain[i]) }
}

pub spec fn is_jam(doors: [Door], jam: Jam) -> Bool {
  is_chain(doors, jam.one)
    and is_chain(doors, jam.other)
    and jam.other.size > 1
    and jam.one[0] == jam.other[0]
    and jam.one[jam.one.size - 1].door == jam.other[jam.other.size - 1].door
    and jam.one[jam.one.size - 1].spin != jam.other[jam.other.size - 1].spin
}

// Two chains have a door in common only while they're still the same chain. Said of a chain and
// itself, this means that it has no door twice.
pub spec fn never_rejoin(one: [Turn], other: [Turn]) -> Bool {
  every i in 0..one.size {
    every j in 0..other.size {
      if one[i].door == other[j].door {
        i == j and every k in 0..=i { one[k] == other[k] }
      }
    }
  }
}

// The jam's chains part once, and don't meet again until the strike that tears the door.
pub spec fn forks_once(jam: Jam) -> Bool {
  if jam.other.size == 0 { return false }
  lead_up = jam.other[..jam.other.size - 1]
  never_rejoin(jam.one, jam.one)
    and never_rejoin(lead_up, lead_up)
    and never_rejoin(jam.one, lead_up)
}

pub spec fn turns_each_once(doors: [Door], turns: [Turn]) -> Bool {
  every i in 0..turns.size {
    0 <= turns[i].door < doors.size and every j in 0..i { turns[j].door != turns[i].door }
  }
}

// Every door that this turn strikes is among the turns, going the opposite way.
pub spec fn is_passed_on(doors: [Door], driver: Turn, turns: [Turn]) -> Bool {
  every door in 0..doors.size {
    if strikes_door(doors, driver, door) { turns.has(Turn { door, spin: driver.spin.reversed() }) }
  }
}

// The pushed door turns, and so does each door that's struck, and no other.
pub spec fn is_run(doors: [Door], push: Turn, turns: [Turn]) -> Bool {
  turns.first() == push
    and turns_each_once(doors, turns)
    and (every turn in turns { is_passed_on(doors, turn, turns) })
    and every i in 1..turns.size {
      any j in 0..i { drives(doors, turns[j], turns[i]) }
    }
}

// One door is struck by an earlier turn than the other is, or by the same turn and has an earlier
// letter.
pub spec fn is_struck_sooner(doors: [Door], turns: [Turn], one: Int, other: Int) -> Bool {
  any at in 0..turns.size {
    strikes_door(doors, turns[at], one)
      and (every earlier in 0..at { not strikes_door(doors, turns[earlier], other) })
      and (one < other or not strikes_door(doors, turns[at], other))
  }
}

// After the pushed door, the doors turn in the order that they're struck.
pub spec fn is_in_order(doors: [Door], turns: [Turn]) -> Bool {
  every later in 1..turns.size {
    every sooner in 1..later {
      is_struck_sooner(doors, turns, turns[sooner].door, turns[later].door)
    }
  }
}

// For each turn, the chain in the same place goes from the push to that turn.
spec fn leads_to_each(doors: [Door], push: Turn, chains: [List<Turn>], turns: [Turn]) -> Bool {
  chains.size == turns.size and every i, chain in chains {
    is_chain(doors, chain) and chain[0] == push and chain[chain.size - 1] == turns[i]
  }
}

pub fn react(doors: [Door], push: Turn) -> Reaction {
  require 0 <= push.door < doors.size
  claim never panics
  claim terminates
  claim if result is :turns(turns) { is_run(doors, push, turns) }
  claim if result is :turns(turns) { is_in_order(doors, turns) }
  claim if result is :jam(jam) { is_jam(doors, jam) and jam.one[0] == push }
  claim if result is :jam(jam) { forks_once(jam) }

  var turns: List<Turn> = [push], chains: List<List<Turn>> = [[push]]
  var done = 0
  while done < turns.size {
    // A jam is reported as two of these chains.
    invariant leads_to_each(doors, push, chains, turns) and make_a_tree(chains, turns)

    invariant every i in 0..done { is_passed_on(doors, turns[i], turns) }
    invariant is_in_order(doors, turns) and are_struck_before(doors, turns, done, 0)

    // No door is listed twice, so the list can't outgrow them, and the loop ends.
    invariant done <= turns.size <= doors.size and turns_each_once(doors, turns)
    decreases doors.size - done

    driver = turns[done]
    for door in 0..doors.size {
      invariant leads_to_each(doors, push, chains, turns) and make_a_tree(chains, turns)

      invariant turns[done] == driver
        and every i in 0..done { is_passed_on(doors, turns[i], turns) }
      invariant every struck in 0..door {
        if strikes_door(doors, driver, struck) {
          turns.has(Turn { door: struck, spin: driver.spin.reversed() })
        }
      }

      invariant is_in_order(doors, turns) and are_struck_before(doors, turns, done, door)
      invariant done < turns.size <= doors.size and turns_each_once(doors, turns)

      if not doors[driver.door].strikes(driver.spin, doors[door]) { continue }
      driven = Turn { door, spin: driver.spin.reversed() }
      chain = chains[done] + [driven]
      if turns.find_where(turn => turn.door == door) is some(earlier) {
        prove chain[..chain.size - 1] == chains[done]
        if turns[earlier] != driven { return :jam(Jam { one: chains[earlier], other: chain }) }
      } else {
        proof appending_keeps_the_order(doors, turns, done, driven)
        proof branching_keeps_the_tree(chains, turns, done, driven)
        turns.push(driven)
        chains.push(chain)
        proof pigeonhole_in_range(turns, turn => turn.door, 0, doors.size)
      }
    }

    done += 1
  }

  :turns(turns)
}

// The same jam, without the doors that only passed the push along to the loop.
pub fn Jam.from_fork(self) -> Jam {
  var fork = 0
  while fork + 1 < min(@one.size, @other.size - 1) and @one[fork + 1] == @other[fork + 1] {
    fork += 1
  }

  Jam { one: @one[fork..], other: @other[fork..] }
}

// The door that's driven both ways.
pub fn Jam.torn_door(self) -> Int { @one[@one.size - 1].door }

// The turns in order round the loop: out along one chain, and back along the other.
pub fn Jam.ring(self) -> List<Turn> { @one + @other[1..@other.size - 1].reversed() }

// Every turn that the jammed push calls for, which has the torn door twice.
pub fn Jam.turns(self) -> List<Turn> { @one + @other.filter(turn => not @one.has(turn)) }

// Where the first of these turns to strike the driven door does so.
pub fn first_strike(doors: [Door], drivers: [Turn], driven: Turn) -> Corner? {
  drivers
    .filter_map(driver => doors[driver.door].strike_point(driver.spin, doors[driven.door]))
    .first()
}

// No push could be both played out and jammed, so `react` has only one right answer.
pub proof fn jams_are_unavoidable(doors: [Door], push: Turn, turns: [Turn], jam: Jam) {
  require is_jam(doors, jam) and jam.one[0] == push
  claim not is_run(doors, push, turns)

  if is_run(doors, push, turns) {
    run_follows_chain(doors, push, turns, jam.one, jam.one.size - 1)
    run_follows_chain(doors, push, turns, jam.other, jam.other.size - 1)
  }
}

// The rules leave no choice about the order either, and so none about where anyone ends up.
pub proof fn order_is_fixed(doors: [Door], push: Turn, one: [Turn], other: [Turn]) {
  require is_run(doors, push, one) and is_in_order(doors, one)
  require is_run(doors, push, other) and is_in_order(doors, other)
  claim one == other

  spec shared = min(one.size, other.size)
  runs_start_alike(doors, push, one, other, shared)
  if shared < one.size { next_turn_is_ahead(doors, push, one, other, shared) }
  if shared < other.size { next_turn_is_ahead(doors, push, other, one, shared) }
}

proof fn run_follows_chain(doors: [Door], push: Turn, turns: [Turn], chain: [Turn], at: Int) {
  require is_run(doors, push, turns) and is_chain(doors, chain) and chain[0] == push
  require 0 <= at < chain.size
  claim turns.has(chain[at])

  if at > 0 { run_follows_chain(doors, push, turns, chain, at - 1) }
}

pub spec fn are_linked(doors: [Door], one: Turn, other: Turn) -> Bool {
  strikes_door(doors, one, other.door) or strikes_door(doors, other, one.door)
}

pub proof fn trimming_keeps_the_jam(doors: [Door], jam: Jam) {
  require is_jam(doors, jam)
  claim is_jam(doors, jam.from_fork()) and jam.from_fork().torn_door() == jam.torn_door()
}

// The doors that are blamed make a closed loop through the torn door. Their number is odd, which is
// why they can't all turn the opposite way to their neighbors.
pub proof fn blames_an_odd_loop(doors: [Door], jam: Jam) {
  require is_jam(doors, jam)

  claim if jam.ring() returns ring {
    ring[jam.one.size - 1].door == jam.torn_door() and ring.size % 2 == 1
  }

  claim if jam.ring() returns ring {
    are_linked(doors, ring[ring.size - 1], ring[0])
      and every i in 1..ring.size { are_linked(doors, ring[i - 1], ring[i]) }
  }

  // The chains start with one spin and end with opposite ones, so just one has an even length.
  spins_alternate(doors, jam.one, jam.one.size - 1)

  // The same holds along the other chain.
  spins_alternate(doors, jam.other, jam.other.size - 1)
}

// The loop that the page marks goes through at least three doors, and through each just once.
pub proof fn blames_no_door_twice(doors: [Door], jam: Jam) {
  require is_jam(doors, jam) and forks_once(jam)
  claim if jam.from_fork() returns trimmed {
    if trimmed.ring() returns ring { ring.size >= 3 and turns_each_once(doors, ring) }
  }

  if jam.from_fork() returns trimmed {
    trimming_parts_the_chains(doors, jam)
    parted_chains_make_a_ring(doors, trimmed)
  }
}

proof fn spins_alternate(doors: [Door], chain: [Turn], at: Int) {
  require is_chain(doors, chain) and 0 <= at < chain.size
  claim (chain[at].spin == chain[0].spin) == (at % 2 == 0)

  if at > 0 { spins_alternate(doors, chain, at - 1) }
}
