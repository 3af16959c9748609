import ./fleets { deep, emergency, on_time, ship, strait }

// Each ship that gets a slot, as in "a 60", in order of time. The emergency is "!".
fn baselines(now: Minute, urgent: Ship, booked: [(Str, Ship, Minute)]) -> List<Text> {
  var turns = booked.map(((id, each, previous)) => turn_from(previous, id, each, now))
  turns.push(emergency_turn("!", urgent, now))
  slots = make_room(strait, turns).sorted_by(slot => slot.baseline)
  slots.map(slot => "{slot.turn.ship_id} {slot.baseline}")
}

expect baselines(on_time, emergency(0), []) == ["! 0"]

test "ships make room in order of their previous times, and not of arrival" {
  expect baselines(on_time, emergency(0), [("a", ship(-9), 60), ("b", ship(0), 0)])
    == ["! 0", "b 60", "a 120"]
}

test "a ship with tide windows makes room before one without" {
  expect baselines(on_time, emergency(0), [("a", ship(0), 0), ("b", deep(0, [(60, 120)]), 60)])
    == ["! 0", "b 60", "a 120"]
}

test "no ship moves up into time that's free" {
  expect baselines(on_time, emergency(0), [("a", ship(0), 300)]) == ["! 0", "a 300"]
}

test "a ship keeps its time from the minute that it enters" {
  expect baselines(59, emergency(0), [("a", ship(0), 60)]) == ["! 59", "a 119"]
  expect baselines(60, emergency(0), [("a", ship(0), 60)]) == ["a 60", "! 120"]
}

test "an earlier emergency keeps its time, and is only passed if there's room" {
  expect baselines(0, emergency(0), [("a", emergency(60), 60)]) == ["! 0", "a 60"]
  expect baselines(1, emergency(0), [("a", emergency(60), 60)]) == ["a 60", "! 120"]
}

test "a ship that misses its last tide or the round gets no slot, and takes no room" {
  expect baselines(on_time, emergency(0), [("a", deep(0, [(0, 109)]), 0), ("b", ship(0), 60)])
    == ["! 0", "b 60"]
  expect baselines(on_time, emergency(880), [("a", ship(0), 900)]) == ["! 880", "a 940"]
  expect baselines(on_time, emergency(881), [("a", ship(0), 900)]) == ["! 881"]
  expect baselines(941, emergency(0), []) == []
}
