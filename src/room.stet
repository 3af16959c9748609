// Making room for an emergency in a closed round, which gives each ship its baseline or holds it
// over. Nothing here knows about costs, so no payment can have a say in either.
import ./minutes { Minute }
import ./timetable { Channel, first_free, Ship }

// The order in which a revision gives out times.
pub type Group = stays | emergency | tidal | rest

// A ship that needs a time, and can't have one before `earliest`.
pub data Turn { ship_id: Text, ship: Ship, group: Group, earliest: Minute }

pub fn emergency_turn(ship_id: Str, ship: Ship, now: Minute) -> Turn {
  Turn { ship_id, ship, group: :emergency, earliest: now }
}

// The turn of any other ship that has a time.
pub fn turn_from(previous: Minute, ship_id: Str, ship: Ship, now: Minute) -> Turn {
  group: Group = if previous <= now or ship.is_emergency {
    :stays
  } else if ship.tides is not none {
    :tidal
  } else {
    :rest
  }

  Turn { ship_id, ship, group, earliest: previous }
}

fn Turn.rank(self) -> (Int, Minute) { (Int(@group), @earliest) }

pub fn Turn.makes_room(self) -> Bool { @group is :tidal | :rest }

// Sort by this to put the ships that make room back in arrival order.
pub fn Turn.place_in_line(self) -> (Minute, Text) { (@ship.arrives, @ship_id) }

// The ship as if it arrived no sooner than `earliest`, which keeps it from any time before that.
pub fn Turn.waiting_ship(self) -> Ship { Ship { ..@ship, arrives: max(@ship.arrives, @earliest) } }

pub data Slot { turn: Turn, baseline: Minute }

// Each ship in turn takes the first safe time that's left. One that finds none gets no slot.
pub fn make_room(channel: Channel, turns: [Turn]) -> List<Slot> {
  var slots = List<Slot>(), ships = List<Ship>(), starts = List<Minute>()
  for turn in turns.sorted_by(each => each.rank()) {
    found = first_free(channel, ships, starts, turn.waiting_ship())
    if turn.group is :stays and found != some(turn.earliest) { panic("a saved timetable is safe") }
    baseline = found else continue
    slots.push(Slot { turn, baseline })
    ships.push(turn.ship)
    starts.push(baseline)
  }

  slots
}
