// Making room for an emergency in a closed round, which gives each ship its baseline or holds it
// over. Nothing here knows about costs, so no payment can have a say in either.
import ./minutes { Minute }
import ./timetable { Channel, first_free, has_entered, keeps_gap, may_enter, Ship }

// The order in which a revision gives out times. Of the ships that make room, the one whose tide
// ends soonest goes first.
pub type Group = stays | emergency | makes_room(tide_ends: Minute)

// A ship that needs a time, and can't have one before `earliest`.
pub data Turn { ship_id: Text, ship: Ship, group: Group, earliest: Minute }

pub fn emergency_turn(ship_id: Str, ship: Ship, now: Minute) -> Turn {
  Turn { ship_id, ship, group: :emergency, earliest: now }
}

// The turn of any other ship that has a time.
pub fn turn_from(
  channel: Channel,
  previous: Minute,
  ship_id: Str,
  ship: Ship,
  now: Minute,
) -> Turn {
  if has_entered(previous, now) or ship.is_emergency {
    return Turn { ship_id, ship, group: :stays, earliest: previous }
  }

  tide_ends = end_of_tide(channel, ship, previous)
  Turn { ship_id, ship, group: :makes_room(tide_ends), earliest: previous }
}

// When the tide window that holds the ship's time ends, or the round if that's sooner.
fn end_of_tide(channel: Channel, ship: Ship, start: Minute) -> Minute {
  tides = ship.tides else return channel.until
  holding = tides.first_where(tide => tide.from <= start < tide.until)
    else panic("a saved timetable is safe")
  min(holding.until, channel.until)
}

// Sort by this to put turns in order: by group, and then by the times that count in that group.
pub fn Turn.rank(self) -> (Int, Minute, Minute) {
  match @group {
    :stays => (1, @earliest, @earliest)
    :emergency => (2, @earliest, @earliest)
    :makes_room(tide_ends) => (3, tide_ends, @earliest)
  }
}

// Sort by this to put the ships that make room back in arrival order.
pub fn Turn.place_in_line(self) -> (Minute, Text) { (@ship.arrives, @ship_id) }

// The ship as if it arrived no sooner than `earliest`, which keeps it from any time before that.
pub fn Turn.waiting_ship(self) -> Ship { Ship { ..@ship, arrives: max(@ship.arrives, @earliest) } }

pub data Slot { turn: Turn, baseline: Minute }

// The ship could enter at this time, if those whose turn is no later had these slots.
pub spec fn is_left_for(turn: Turn, time: Int, channel: Channel, slots: [Slot]) -> Bool {
  turn.earliest <= time and may_enter(channel, turn.ship, time) and every slot in slots {
    if slot.turn.ship_id != turn.ship_id and slot.turn.rank() <= turn.rank() {
      keeps_gap(channel, turn.ship, time, slot.turn.ship, slot.baseline)
    }
  }
}

// If any time is left for the ship, it has a slot that's no later.
pub spec fn misses_no_time(turn: Turn, channel: Channel, slots: [Slot]) -> Bool {
  every time: Int {
    if is_left_for(turn, time, channel, slots) {
      any slot in slots { slot.turn == turn and slot.baseline <= time }
    }
  }
}

pub spec fn are_safe(channel: Channel, slots: [Slot]) -> Bool {
  every slot in slots {
    slot.turn.earliest <= slot.baseline and may_enter(channel, slot.turn.ship, slot.baseline)
  }
    and every i, a in slots {
      every j, b in slots {
        i == j
          or (a.turn.ship_id != b.turn.ship_id
            and keeps_gap(channel, a.turn.ship, a.baseline, b.turn.ship, b.baseline))
      }
    }
}

pub spec fn is_room_made(channel: Channel, turns: [Turn], slots: [Slot]) -> Bool {
  are_safe(channel, slots)
    and every slot in slots { turns.has(slot.turn) }
    and every turn in turns { misses_no_time(turn, channel, slots) }
    and every turn in turns {
      if turn.group is :stays { slots.has(Slot { turn, baseline: turn.earliest }) }
    }
}

// Each ship in turn takes the first safe time that's left. One that finds none gets no slot.
pub fn make_room(channel: Channel, turns: [Turn]) -> List<Slot> {
  proved require every j in 0..turns.size {
    every i in 0..j { turns[i].ship_id != turns[j].ship_id }
  }

  claim is_room_made(channel, turns, result)

  order = turns.sorted_by(each => each.rank())
  var slots = List<Slot>(), ships = List<Ship>(), starts = List<Minute>()
  for done, turn in order {
    invariant ships.size == slots.size and starts.size == slots.size
    invariant every i, slot in slots { ships[i] == slot.turn.ship and starts[i] == slot.baseline }
    invariant every slot in slots {
      any k in 0..done { order[k] == slot.turn }
    }

    invariant are_safe(channel, slots)
    invariant every k in 0..done {
      if order[k].group is :stays {
        slots.has(Slot { turn: order[k], baseline: order[k].earliest })
      }
    }

    invariant every k in 0..done { misses_no_time(order[k], channel, slots) }

    // The turns are sorted, so every slot so far is one that this ship has to keep clear of.
    prove every slot in slots {
      slot.turn.ship_id != turn.ship_id and slot.turn.rank() <= turn.rank()
    }

    found = first_free(channel, ships, starts, turn.waiting_ship())
    prove every time: Int {
      if is_left_for(turn, time, channel, slots) { found is some(start) and start <= time }
    }

    if turn.group is :stays and found != some(turn.earliest) { panic("a saved timetable is safe") }
    baseline = found else continue
    slots.push(Slot { turn, baseline })
    ships.push(turn.ship)
    starts.push(baseline)
  }

  slots
}
