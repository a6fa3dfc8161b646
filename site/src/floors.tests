import ./solver

test "each floor's par is the fewest pushes that clear it" {
  set_time_limit(120s)
  floor = all[each(0..all.size)]
  :route(route) = solver.solve(floor.lobby()) else panic("floor {floor.number} is hopeless")
  expect route.size == floor.par
}

test "nobody starts on an elevator, and each party has just one" {
  lobby = all[each(0..all.size)].lobby()
  for load in lobby.loads {
    expect lobby.elevators.count(elevator => elevator.party == load.party) == 1
    expect lobby.elevators.all(elevator => elevator.cell != load.cell)
  }
}

expect above(12)?.number == 14 and above(16) is none and numbered(13) is none
