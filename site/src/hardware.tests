import ./examples { battery, collar }

test "a battery's figures come from its rating" {
  expect (battery.when_new(:worst), battery.when_new(:best)) == (5_840_000, 7_300_000)
  expect (battery.daily_leak(:worst), battery.daily_leak(:best)) == (2000, 1000)
}

test "the reserve covers the beacon and the leak for each day of the search" {
  expect collar.reserve(battery, 30) == 300_000
}

test "a day's fixes pay for their share of a transmission" {
  load = collar.working_load(battery, Duty { fixes: 6, batch: 4 }, 300_000, :worst)
  expect load
    == Load { upkeep: 6000, fixes: 3000, transmissions: 3000, beacon: 10_000, reserve: 300_000 }
}
