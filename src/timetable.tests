import ./fleets { strait, deep, emergency, model_allows, ship, Sketch }

expect arrival_order(strait, []) == []

test "ships follow each other by the safe gap, once they and the round have begun" {
  expect arrival_order(strait, [ship(-90), ship(5), ship(5), ship(400)]) == [0, 60, 120, 400]
}

test "a deep ship's whole crossing is inside one tide window" {
  expect arrival_order(strait, [deep(50, [(0, 100), (300, 400)])]) == [50]
  expect arrival_order(strait, [deep(51, [(0, 100), (300, 400)])]) == [300]
  expect arrival_order(strait, [deep(0, [(300, 400), (100, 149), (200, 250)])]) == [200]
}

test "a ship passes one that waits for the tide, but only if that doesn't delay it" {
  waiting = deep(0, [(100, 200)])
  expect arrival_order(strait, [waiting, ship(40)]) == [100, 40]
  expect arrival_order(strait, [waiting, ship(41)]) == [100, 160]
}

test "the channel is kept clear for an emergency that arrives later" {
  line = [ship(0), ship(1), emergency(70)].sorted_by(each => each.rank())
  expect line[0].is_emergency
  expect arrival_order(strait, line) == [70, 0, 130]
}

test "a ship that misses its tides or the round has no passage" {
  expect arrival_order(strait, [ship(0), deep(0, [(0, 109)])]) fails NoPassage { index: 1 }
  expect arrival_order(strait, [deep(0, [])]) fails NoPassage { index: 0 }
  expect arrival_order(strait, [ship(940)]) == [940]
  expect arrival_order(strait, [ship(941)]) fails NoPassage { index: 0 }
}

test "matches a model that tries every minute" (sketches: List<Sketch>) {
  line = sketches.first_items(20).map(sketch => sketch.ship())
  var placed = List<(Ship, Int)>()
  for index, next in line {
    var start = 0
    while start < strait.until and not model_allows(strait, placed, next, start) { start += 1 }
    if start == strait.until {
      _ = arrival_order(strait, line) catch e {
        expect e.index == index
        return
      }

      expect false
    }

    placed.push((next, start))
  }

  expect arrival_order(strait, line) == placed.map(((_, start)) => start)
}
