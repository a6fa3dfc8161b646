// The player's best results, and the stars that they earn.
import json { Json }
import ./floors

pub const max_stars = 3
pub const all_stars = floors.all.size * max_stars

// `best` has the fewest pushes for each floor that has been cleared, by its number.
pub data Ledger { best: Map<Int, Int> = Map(), floor: Int = 1 }
Ledger is Json

pub fn Ledger.record(edit self, floor: Int, pushes: Int) {
  claim @best.get(floor) == min(pushes, old @best.get(floor) else pushes)

  // No other floor gains a result, or has its best changed.
  claim every other: Int { other == floor or @best.get(other) == old @best.get(other) }
  claim @floor == old @floor

  // A result is never lost, and never gets worse.
  claim every number, before in old @best { @best.get(number) is some(now) and now <= before }

  @best[floor] = min(pushes, @best.get(floor) else pushes)
}

// The most pushes that still earn two stars.
pub fn near_par(par: Size) -> Int { par + max(par / 2, 2) }

// The ending's card quotes that number as the one to aim for.
pub proof fn near_par_is_the_limit(pushes: Int, par: Size) {
  claim (stars(pushes, par) >= 2) == (pushes <= near_par(par))
}

pub fn stars(pushes: Int, par: Size) -> Int {
  // Par earns three. Going over it by up to half of par, or by up to two pushes, earns two.
  spec over = pushes - par
  claim result == if over <= 0 { 3 } else if 2 * over <= par or over <= 2 { 2 } else { 1 }

  if pushes <= par { 3 } else if pushes <= near_par(par) { 2 } else { 1 }
}

pub fn Ledger.stars_on(self, floor: floors.Floor) -> Int {
  claim result == if @best.get(floor.number) is some(best) { stars(best, floor.par) } else { 0 }

  stars(@best.get(floor.number) else return 0, floor.par)
}

pub fn Ledger.total_stars(self) -> Int {
  claim result == floors.all.sum(floor => @stars_on(floor)) and 0 <= result <= all_stars

  floors.all.sum(floor => @stars_on(floor))
}

// Playing a floor again, however badly, never costs a star there or anywhere else.
pub proof fn stars_are_kept(before: Ledger, number: Int, pushes: Int, floor: floors.Floor) {
  claim recorded(before, number, pushes).stars_on(floor) >= before.stars_on(floor)
}

fn recorded(take ledger: Ledger, floor: Int, pushes: Int) -> Ledger {
  ledger.record(floor, pushes)
  ledger
}
