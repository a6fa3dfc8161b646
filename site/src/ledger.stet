// The player's best results, and the stars that they earn.
import json { Json }
import ./floors

pub const max_stars = 3
pub const all_stars = floors.all.size * max_stars

// `best` has the fewest pushes for each floor that has been cleared, by its number.
pub data Ledger { best: Map<Int, Int> = Map(), floor: Int = 1 }
Ledger is Json

pub fn Ledger.record(edit self, floor: Int, pushes: Int) {
  claim @best.get(floor) == min(pushes, old @best.get(floor) else pushes)

  // A result is never lost, and never gets worse.
  claim every number, before in old @best { @best.get(number) is some(now) and now <= before }

  @best[floor] = min(pushes, @best.get(floor) else pushes)
}

// The most pushes that still earn two stars.
pub fn near_par(par: Int) -> Int { par + max(par / 2, 2) }

pub fn stars(pushes: Int, par: Int) -> Int {
  if pushes <= par { 3 } else if pushes <= near_par(par) { 2 } else { 1 }
}

pub fn Ledger.stars_on(self, floor: floors.Floor) -> Int {
  stars(@best.get(floor.number) else return 0, floor.par)
}

pub fn Ledger.total_stars(self) -> Int { floors.all.sum(floor => @stars_on(floor)) }
