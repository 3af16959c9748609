import ./fleets { deep, emergency, on_time, ship, strait }

// Each ship that gets a slot, as in "a 60", in order of time. The emergency is "!".
fn baselines(now: Minute, urgent: Ship, booked: [(Str, Ship, Minute)]) -> List<Text> {
  var turns = booked.map(((id, each, previous)) => turn_from(strait, previous, id, each, now))
  turns.push(emergency_turn("!", urgent, now))
  slots = make_room(strait, turns).sorted_by(slot => slot.baseline)
  slots.map(slot => "{slot.turn.ship_id} {slot.baseline}")
}

expect baselines(on_time, emergency(0), []) == ["! 0"]

test "ships make room in order of their previous times, and not of arrival" {
  expect baselines(on_time, emergency(0), [("a", ship(-9), 60), ("b", ship(0), 0)])
    == ["! 0", "b 60", "a 120"]
}

test "a ship whose tide ends before the round makes room before one with no tides" {
  expect baselines(on_time, emergency(0), [("a", ship(0), 0), ("b", deep(0, [(60, 120)]), 60)])
    == ["! 0", "b 60", "a 120"]
}

test "the window that counts is the one that holds a ship's previous time" {
  twice = deep(0, [(-200, -100), (0, 500)])
  expect baselines(on_time, emergency(0), [("a", twice, 0), ("b", deep(0, [(0, 400)]), 60)])
    == ["! 0", "b 60", "a 120"]
}

// "a" could have waited for its second tide.
test "a ship can still be held over where another order would fit them all" {
  twice = deep(0, [(0, 110), (600, 700)])
  expect baselines(on_time, emergency(0), [("a", twice, 0), ("b", deep(0, [(60, 120)]), 60)])
    == ["! 0", "a 60"]
}

test "no ship moves up into time that's free" {
  expect baselines(on_time, emergency(0), [("a", ship(0), 300)]) == ["! 0", "a 300"]
}

test "a ship keeps its time from the minute that it enters" {
  expect baselines(59, emergency(0), [("a", ship(0), 60)]) == ["! 59", "a 119"]
  expect baselines(60, emergency(0), [("a", ship(0), 60)]) == ["a 60", "! 120"]
}

test "an earlier emergency keeps its time, and is only passed if there's room" {
  expect baselines(0, emergency(0), [("a", emergency(60), 60)]) == ["! 0", "a 60"]
  expect baselines(1, emergency(0), [("a", emergency(60), 60)]) == ["a 60", "! 120"]
}

test "a ship that misses its last tide or the round gets no slot, and takes no room" {
  expect baselines(on_time, emergency(0), [("a", deep(0, [(0, 109)]), 0), ("b", ship(0), 60)])
    == ["! 0", "b 60"]
  expect baselines(on_time, emergency(880), [("a", ship(0), 900)]) == ["! 880", "a 940"]
  expect baselines(on_time, emergency(881), [("a", ship(0), 900)]) == ["! 881"]
  expect baselines(941, emergency(0), []) == []
}
