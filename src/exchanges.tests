import ./deal { in_arrival_order }
import ./fleets { deep, emergency, model_allows, on_time, ship, Sketch, Small, strait }

fn settle(now: Minute, line: [Ship], costs: [HourlyCost?]) -> Deal {
  var deal = in_arrival_order(now, line, costs)
  make_all(edit deal)
  deal
}

expect settle(on_time, [], []).starts == []

test "each pair that trades places halves what it saves" {
  deal = settle(on_time, [ship(0), ship(0), ship(0)], [100_00, 300_00, 900_00])
  expect deal.starts == [120, 60, 0]
  expect deal.payments == [200_00 + 500_00, -200_00 + 600_00, -500_00 - 600_00]
}

test "ships trade from baselines that aren't in arrival order" {
  var deal = Deal(strait, on_time, [ship(0), ship(0)], [900_00, 100_00], [60, 0])
  make_all(edit deal)
  expect deal.baseline == [60, 0] and deal.starts == [0, 60]
  expect deal.payments == [-500_00, 500_00]
}

test "ships with equal costs stay as they arrived" {
  deal = settle(on_time, [ship(0), ship(0)], [500, 500])
  expect deal.starts == [0, 60] and deal.payments == [0, 0]
}

test "a short passage goes ahead of a long one that costs more per hour" {
  expect settle(on_time, [ship(0, 170), ship(0, 20)], [200_00, 100_00]).starts == [30, 0]
}

test "the channel waits for a costly ship only if that saves something" {
  expect settle(on_time, [ship(0), ship(30)], [100_00, 300_00]).starts == [0, 60]
  expect settle(on_time, [ship(0), ship(30)], [100_00, 400_00]).starts == [90, 30]
}

test "ships trade places around one that can't move" {
  costs: List<HourlyCost?> = [100_00, 200_00, 900_00]
  for middle in [deep(0, [(60, 110)]), emergency(60)] {
    deal = settle(on_time, [middle, ship(0), ship(0)], costs)
    expect deal.starts == [60, 120, 0] and deal.payments == [0, 1_100_00, -1_100_00]
  }

  expect settle(on_time, [ship(0), ship(0), ship(0)], [100_00, none, 900_00]).starts == [120, 60, 0]
}

test "a deep ship is paid for the whole wait until its next tide" {
  line = [deep(0, [(0, 60), (600, 700)]), ship(0)]
  expect settle(on_time, line, [100_00, 1_000_00]).starts == [0, 60]
  deal = settle(on_time, line, [100_00, 1_200_00])
  expect deal.starts == [600, 0] and deal.payments == [1_100_00, -1_100_00]
}

test "the minute in which a round closes can be bought only if no ship enters in it" {
  line = [ship(0), ship(0)]
  expect settle(-1, line, [100_00, 900_00]).starts == [60, 0]
  expect settle(0, line, [100_00, 900_00]).starts == [0, 60]
  expect settle(1, line, [100_00, 900_00]).starts == [0, 60]
  expect settle(0, [deep(0, [(20, 500)]), ship(0)], [100_00, 900_00]).starts == [60, 0]
}

test "a ship passes several that can't be passed one at a time" {
  line = [ship(0), ship(60), ship(0, 110)]
  expect settle(on_time, line, [60, 60, 6_000]).starts[2] == 0
}

// If every ship is waiting and can pass at any time, the best order is by cost per minute of the
// channel's time. Costs here are whole cents per minute, so no saving is lost to rounding.
test "with no tides to mind, the result is the cheapest order" (drawn: List<(Small, Small)>) {
  ships = drawn.first_items(20)
  deal = settle(
    on_time,
    ships.map(((length, _)) => ship(0, length + 1)),
    ships.map(((_, cost)) => some(cost * 60)),
  )
  for i, (a_length, a_cost) in ships {
    for j, (b_length, b_cost) in ships {
      if a_cost * (b_length + 11) > b_cost * (a_length + 11) {
        expect deal.starts[i] < deal.starts[j]
      }
    }
  }
}

fn total_cost(costs: [HourlyCost?], starts: [Int]) -> Int {
  List.filled_by(costs.size, i => (costs[i] else 0) * starts[i]).sum()
}

// The timetable in which the ships of `order` pass in that order, and the rest keep their times.
fn model_timetable(deal: Deal, order: [Int]) -> List<Int>? {
  var placed = List<(Ship, Int)>(), starts = copy deal.baseline, start = deal.made_at
  for i, each in deal.line {
    if not order.has(i) { placed.push((each, starts[i])) }
  }

  for i in order {
    while not model_allows(strait, placed, deal.line[i], start) {
      start += 1
      if start == strait.until { return none }
    }

    placed.push((deal.line[i], start))
    starts[i] = start
  }

  starts
}

test "no swap or move of one ship is left that would save anything" (
  drawn: List<(Sketch, Small?)>,
  lateness: Small,
) {
  now = each(on_time, lateness * 3)
  ships = drawn.first_items(7).sorted_by(((sketch, _)) => sketch.ship().rank())
  costs: List<HourlyCost?> = ships.map(((_, cost)) => cost.map(each => each * 60))
  deal = settle(now, ships.map(((sketch, _)) => sketch.ship()), costs)
  order = List
    .filled_by(ships.size, i => i)
    .filter(i => not deal.line[i].is_emergency and costs[i] is not none and deal.baseline[i] > now)
    .sorted_by(i => deal.starts[i])
  expect model_timetable(deal, order) == some(deal.starts)

  for from in 0..order.size {
    for to in 0..order.size {
      var swapped = copy order, moved = copy order
      swapped.swap(from, to)
      index = moved.remove(from)
      moved.insert(to, index)
      for other in [swapped, moved] {
        starts = model_timetable(deal, other) else continue
        expect total_cost(costs, starts) >= total_cost(costs, deal.starts)
      }
    }
  }
}
