import ./fleets { deep, emergency, on_time, ship, strait }

// A deal in the strait that starts from arrival order, as at closing.
pub fn in_arrival_order(now: Minute, line: [Ship], costs: [HourlyCost?]) -> Deal {
  Deal(strait, now, line, costs, timetable.arrival_order(strait, line))
}

test "payments add up over exchanges" {
  var deal = in_arrival_order(on_time, [ship(0), ship(0), ship(0)], [100_00, 300_00, 900_00])
  expect deal.starts == [0, 60, 120]
  expect deal.exchange([0, 120, 60]) and deal.payments == [0, 600_00, -600_00]
  expect deal.exchange([60, 120, 0]) and deal.payments == [500_00, 600_00, -1_100_00]
}

test "an exchange that raises the total cost is refused" {
  var deal = in_arrival_order(on_time, [ship(0), ship(0)], [900_00, 100_00])
  expect not deal.exchange([60, 0])
}

test "no saving makes up for a missed tide, a short gap or an entry before arrival" {
  var deal = in_arrival_order(on_time, [deep(0, [(0, 115)]), ship(5)], [0, 1_000_000_000])
  expect not deal.exchange([66, 5])
  expect not deal.exchange([64, 5])
  expect not deal.exchange([65, 4])
  expect deal.exchange([65, 5])
}

test "no saving moves an emergency, or a ship with no stated cost" {
  var urgent = in_arrival_order(on_time, [emergency(0), ship(0)], [0, 1_000_000_000])
  expect not urgent.exchange([60, 0])
  var silent = in_arrival_order(on_time, [ship(0), ship(0)], [none, 1_000_000_000])
  expect not silent.exchange([60, 0])
}

test "no saving moves a ship from a minute that has begun, or to one that's over" {
  var sailed = in_arrival_order(1, [ship(0), ship(0)], [0, 1_000_000_000])
  expect not sailed.exchange([61, 1])
  var entering = in_arrival_order(0, [ship(0), ship(0)], [0, 1_000_000_000])
  expect not entering.exchange([60, 0])
  var waiting = in_arrival_order(10, [ship(20), ship(0)], [0, 1_000_000_000])
  expect not waiting.exchange([70, 9])
  expect waiting.exchange([70, 10])
}
