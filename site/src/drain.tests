const load = Load { upkeep: 10, fixes: 25, transmissions: 15, beacon: 30, reserve: 100 }

test "a day that can be paid for is paid in full" {
  expect spend(500, load) == Spent { upkeep: 10, positions: 40 }
  expect left_after(500, load) == 450
}

test "positions stop partway through the day that reaches the reserve" {
  expect spend(125, load) == Spent { upkeep: 10, positions: 15 }
  expect left_after(125, load) == 100
}

test "the beacon has the reserve to itself, and stops when the battery is flat" {
  expect spend(100, load) == Spent { beacon: 30 }
  expect left_after(20, load) == 0
}
