// The steps behind chain.stet's claims.
part of chain

// `react` tries each driver against each door. All these turns were found before this pair.
spec fn are_struck_before(doors: [Door], turns: [Turn], driver: Int, door: Int) -> Bool {
  every i in 1..turns.size {
    any at in 0..turns.size {
      strikes_door(doors, turns[at], turns[i].door)
        and (at < driver or (at == driver and turns[i].door < door))
    }
  }
}

proof fn appending_keeps_the_order(doors: [Door], turns: [Turn], driver: Int, driven: Turn) {
  require 0 <= driver < turns.size and strikes_door(doors, turns[driver], driven.door)
  require every turn in turns { turn.door != driven.door }
  require every i in 0..driver { is_passed_on(doors, turns[i], turns) }
  require is_in_order(doors, turns) and are_struck_before(doors, turns, driver, driven.door)

  spec longer = turns + [driven]
  claim is_in_order(doors, longer) and are_struck_before(doors, longer, driver, driven.door + 1)

  prove every i in 0..turns.size { longer[i] == turns[i] }
  prove every i in 0..driver { not strikes_door(doors, turns[i], driven.door) }
  prove every i in 1..turns.size { is_struck_sooner(doors, longer, turns[i].door, driven.door) }
}

proof fn runs_start_alike(doors: [Door], push: Turn, one: [Turn], other: [Turn], count: Int) {
  require is_run(doors, push, one) and is_in_order(doors, one)
  require is_run(doors, push, other) and is_in_order(doors, other)
  require 1 <= count <= min(one.size, other.size)
  claim every i in 0..count { one[i] == other[i] }

  if count > 1 {
    spec at = count - 1
    runs_start_alike(doors, push, one, other, at)
    next_turn_is_ahead(doors, push, one, other, at)
    next_turn_is_ahead(doors, push, other, one, at)

    // If they differed here, each of the two doors would have been struck before the other.
    if one[at] != other[at] {
      prove is_struck_sooner(doors, one, one[at].door, other[at].door)
      prove is_struck_sooner(doors, other, other[at].door, one[at].door)
    }
  }
}

// If two runs are alike so far, the next turn of one is still to come in the other.
proof fn next_turn_is_ahead(doors: [Door], push: Turn, one: [Turn], other: [Turn], at: Int) {
  require is_run(doors, push, one) and is_run(doors, push, other)
  require 1 <= at < one.size and at <= other.size and every i in 0..at { one[i] == other[i] }
  claim any later in at..other.size { other[later] == one[at] }

  prove every j in 0..at {
    if drives(doors, one[j], one[at]) { other.has(one[at]) }
  }
}

// The chains branch from one another, and use only these turns.
spec fn make_a_tree(chains: [List<Turn>], turns: [Turn]) -> Bool {
  opaque
  every one in chains {
    (every turn in one { turns.has(turn) }) and every other in chains { never_rejoin(one, other) }
  }
}

proof fn branching_keeps_the_tree(chains: [List<Turn>], turns: [Turn], from: Int, driven: Turn) {
  require make_a_tree(chains, turns) and 0 <= from < chains.size
  require every turn in turns { turn.door != driven.door }
  claim make_a_tree(chains + [chains[from] + [driven]], turns + [driven])

  // The new branch can't rejoin any chain, since its last door is on none of them.
  prove every chain in chains {
    every turn in chain { turn.door != driven.door }
  }
}

// The chains have only their first door in common, apart from the torn one.
spec fn part_at_once(jam: Jam) -> Bool {
  (every i in 0..jam.one.size {
    every j in 0..i { jam.one[i].door != jam.one[j].door }
  })
    and every i in 1..jam.other.size - 1 {
      (every turn in jam.one { turn.door != jam.other[i].door })
        and every j in 0..i { jam.other[i].door != jam.other[j].door }
    }
}

proof fn trimming_parts_the_chains(doors: [Door], jam: Jam) {
  require is_jam(doors, jam) and forks_once(jam)
  claim if jam.from_fork() returns trimmed { part_at_once(trimmed) }
}

proof fn parted_chains_make_a_ring(doors: [Door], jam: Jam) {
  require is_jam(doors, jam) and part_at_once(jam)
  claim if jam.ring() returns ring { ring.size >= 3 and turns_each_once(doors, ring) }
}
