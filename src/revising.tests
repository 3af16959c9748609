import server/saved_state
import ./closing
import ./fleets { emergency, model_allows, on_time, ship, Sketch, Small, strait }
import ./state { put_ship, Round }
import ./timetable { Ship, Window }

fn stored_ship(state: State, id: Str) -> Ship {
  state.ships.get(("r", id))?.ship else panic("the ship is stored")
}

fn latest(state: State) -> List<Passage> {
  round = state.rounds.get("r") else panic("the round is stored")
  copy round.latest()
}

// The round "r", whose ships have the ids "0", "1" and so on.
fn closed_round(channel: Channel, ships: [(Ship, HourlyCost?)]) -> State {
  var state = State.empty(), tx = saved_state.fake_tx("", minutes.to_moment(on_time), 0)
  state.rounds.put("r", Round { closes_at: tx.now, channel })
  for i, (each, cost) in ships {
    put_ship(edit state, "{i}", each)
    if cost is some(hourly) { state.put_cost("r", "{i}", "ann", hourly) }
  }

  closing.close(edit state, edit tx, "r")
  state
}

// Each ship's start and payment, in order of id, after an emergency that arrives at 0.
fn after_emergency(ships: [(Ship, HourlyCost?)]) -> List<(Minute, Int)> {
  var state = closed_round(strait, ships)
  put_ship(edit state, "e", emergency(0))
  revise(edit state, "r", "e", on_time, may_hold_over: true)
  latest(state).sorted_by(each => each.ship_id[..]).map(each => (each.start, each.payment))
}

// The long ship needs the first tide, so it's held over, and leaves the channel empty from 60
// to 180.
test "no trade takes a ship before its previous time" {
  long = Ship { ..fleets.deep(0, [(0, 170)]), crossing: 170 }
  expect after_emergency([(long, none), (ship(0), 900_00), (ship(0), 100_00)])
    == [(180, 0), (240, 0), (0, 0)]
}

test "the odd cent of a revision's saving goes to the ship that arrived first" {
  tidal = fleets.deep(60, [(60, 500)])
  expect after_emergency([(ship(0), 900_01), (tidal, 100_00)])
    == [(60, -500_00), (120, 500_00), (0, 0)]
}

// Whether each waiting ship could enter on some hour, beside those that are placed.
fn could_all_pass(channel: Channel, placed: [(Ship, Int)], waiting: [Ship]) -> Bool {
  next = waiting.first() else return true
  for start in channel.from..channel.until by 60 {
    if model_allows(channel, placed, next, start)
        and could_all_pass(channel, placed + [(next, start)], waiting[1..]) {
      return true
    }
  }

  false
}

// This doesn't look at the order of making room. The ships arrive hourly, and each may have one
// tide.
test "of ships that each take an hour, none is held over if any order fits them all" (
  slacks: List<Small?>,
  urgent_hour: Small,
) {
  hours = slacks.first_items(6)
  ships = List.filled_by(hours.size, hour => {
    slack = hours[hour] else return ship(60 * hour)
    fleets.deep(60 * hour, [(60 * hour, 60 * hour + 50 + 10 * slack)])
  })

  channel = Channel { ..strait, until: 60 * (ships.size + 1) }
  urgent = emergency(60 * (urgent_hour % (ships.size + 1)))
  var state = closed_round(channel, ships.map(each => (each, none)))
  put_ship(edit state, "e", urgent)
  revise(edit state, "r", "e", on_time, may_hold_over: true)
  expect (latest(state).size == ships.size + 1)
    == could_all_pass(channel, [(urgent, urgent.arrives)], ships)
}

test "a tide window that lasts the whole round changes nobody's time or amount" (
  drawn: List<(Sketch, Small?, Bool)>,
) {
  var plain = List<(Ship, HourlyCost?)>(), widened = List<(Ship, HourlyCost?)>()
  for (sketch, price, gets_window) in drawn.first_items(7) {
    var each = sketch.ship()
    cost: HourlyCost? = if price is some(small) { some(600 * small) } else { none }
    plain.push((each, cost))
    if gets_window and each.tides is none {
      each.tides = [Window { from: strait.from, until: strait.until }]
    }

    widened.push((each, cost))
  }

  expect after_emergency(widened) == after_emergency(plain)
}

// README.md's steps 1 to 4 of a revision, by trying every minute. It's none if the emergency has no
// time.
fn model_baselines(
  state: State,
  channel: Channel,
  previous: [Passage],
  emergency_id: Str,
  now: Minute,
) -> Map<Text, Minute>? {
  var placed = List<(Ship, Int)>(), baselines = Map<Text, Minute>()
  var waiting = List<(Minute, Text, Minute)>()
  for was in previous.sorted_by(each => each.start) {
    if was.ship_id == emergency_id { continue }
    other = stored_ship(state, was.ship_id)
    if was.start <= now or other.is_emergency {
      placed.push((other, was.start))
      baselines[was.ship_id] = was.start
    } else {
      var end = was.start
      while end < channel.until
          and (other.tides is not some(tides)
            or tides.any(tide => tide.from <= was.start and end < tide.until)) {
        end += 1
      }

      waiting.push((end, was.ship_id, was.start))
    }
  }

  first: List<(Text, Minute)> = [(emergency_id, now)]
  rest = waiting.sorted_by(((end, _, _)) => end).map(((_, id, start)) => (id, start))
  for (id, earliest) in first + rest {
    next = stored_ship(state, id)
    for start in earliest..channel.until {
      if model_allows(channel, placed, next, start) {
        placed.push((next, start))
        baselines[id] = start
        break
      }
    }
  }

  if baselines.has(emergency_id) { baselines } else { none }
}

// Checks that a revision's trades are safe and balance, that no ship in `costs` is worse off or
// earlier than before, and that the others take no part.
fn check_trades(state: State, channel: Channel, previous: [Passage], costs: Map<Text, Int>) {
  var placed = List<(Ship, Int)>()
  for passage in latest(state) {
    each = stored_ship(state, passage.ship_id)
    expect model_allows(channel, placed, each, passage.start)
    placed.push((each, passage.start))
    if costs.get(passage.ship_id) is some(cost) {
      expect cost * (passage.start - passage.baseline) <= 60 * passage.payment
      expect previous.any(was => was.ship_id == passage.ship_id and was.start <= passage.start)
    } else {
      expect passage.start == passage.baseline and passage.payment == 0
    }
  }

  expect latest(state).sum(passage => passage.payment) == 0
}

// Revises the round, or returns the refusal's code and the ship that it names.
fn refusal_of(edit state: State, id: Str, now: Minute, may_hold_over: Bool) -> (Text, Text)? {
  revise(edit state, "r", id, now, may_hold_over) catch e {
    (_, values) = e.sentence() else panic("the refusal names a ship")
    return (e.client_code(), values[0].1)
  }

  none
}

// An emergency is a new ship, or the number of one to declare. It comes after a wait, and is
// first tried without permission to hold ships over.
test "revisions match a model that tries every minute" (
  drawn: List<(Sketch, Small)>,
  emergencies: List<(Small, Sketch, Small?)>,
) {
  // Few of the ships are emergencies or state no cost, so that there's plenty to trade.
  ships: List<(Ship, HourlyCost?)> = drawn.first_items(7).map(((sketch, price)) => {
    each = Ship { ..sketch.ship(), is_emergency: sketch.is_emergency and price % 4 == 3 }
    (each, if price % 8 == 5 { none } else { some(price * price * 70) })
  })

  // The round ends soon after the last ship's time, so that ships are often held over.
  line = ships.map(((each, _)) => each).sorted_by(each => each.rank())
  last = timetable.arrival_order(strait, line).max() else 0
  channel = Channel { ..strait, until: last + 90 }

  var state = closed_round(channel, ships), now = -20
  for number, (wait, sketch, declared) in emergencies.first_items(6) {
    now += wait
    (before, previous) = (copy state, latest(state))
    id = if declared is some(i) and not ships.is_empty() { "{i % ships.size}" } else { "e{number}" }
    urgent = state.ships.get(("r", id))?.ship else Ship { ..sketch.ship(), is_emergency: false }
    if urgent.is_emergency or previous.any(was => was.ship_id == id and was.start <= now) {
      continue
    }

    put_ship(edit state, id, Ship { ..urgent, is_emergency: true })

    expected = model_baselines(state, channel, previous, id, now)
    var careful = copy state
    refusal = refusal_of(edit careful, id, now, may_hold_over: false)
    if refusal_of(edit state, id, now, may_hold_over: true) is some(other) {
      expect expected is none and other == ("no_passage", id) and refusal == some(other)
      state = before
      continue
    }

    stranded = previous.filter(was => expected?.has(was.ship_id) != true)
    if stranded.min_by(was => was.start) is some(first) {
      expect refusal == some(("would_hold_over", first.ship_id))
    } else {
      expect refusal is none and latest(careful) == latest(state)
    }

    expect expected == Map.of(latest(state), passage => (passage.ship_id, passage.baseline))
    var trading = Map<Text, Int>()
    for i, (_, cost) in ships {
      is_waiting = previous.any(was => was.ship_id == "{i}" and was.start > now)
      if cost is some(hourly) and is_waiting and not stored_ship(state, "{i}").is_emergency {
        trading["{i}"] = hourly
      }
    }

    check_trades(state, channel, previous, trading)
  }
}
