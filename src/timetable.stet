// When ships may use the channel, and when each would under arrival order. A timetable is a list of
// `starts`, with each ship's time of entry at that ship's index. Nothing here knows about costs.
import ./minutes { Minute }

pub const max_length = 31 * 24 * 60

// A length of time, in minutes.
pub type Length = Int where 0 <= it <= max_length

// The channel's time in one round. It holds one ship at once, and then stays empty for the `gap`.
// The last gap also ends by `until`, so a round whose gap is no longer can begin right then.
pub data Channel { from: Minute, until: Minute, gap: Length }
  where from < until <= from + max_length

// From the last time that a ship could leave one round to the start of the next, there's room for
// the gap of either.
pub spec fn ends_well_before(first: Channel, next: Channel) -> Bool {
  next.from - (first.until - first.gap) >= max(first.gap, next.gap)
}

// Whether the two rounds overlap, or their ships could come within the gap of either one.
pub fn Channel.clashes_with(self, other: Channel) -> Bool {
  claim result == not (ends_well_before(self, other) or ends_well_before(other, self))
  claim result or @until <= other.from or other.until <= @from
  claim every a: Ship, b: Ship, a_start: Int, b_start: Int {
    if not result and may_enter(self, a, a_start) and may_enter(other, b, b_start) {
      keeps_gap(self, a, a_start, b, b_start) and keeps_gap(other, a, a_start, b, b_start)
    }
  }

  other.from < @clear_for(other) and @from < other.clear_for(self)
}

// The first time at which `next` could begin after this round. The longer of their gaps counts.
fn Channel.clear_for(self, next: Channel) -> Minute { @until + max(next.gap - @gap, 0) }

pub data Window { from: Minute, until: Minute }

pub type Crossing = Int where 1 <= it <= max_length

// What the center says of a ship. One that has no `tides` can pass at any depth of water.
pub data Ship { arrives: Minute, crossing: Crossing, tides: List<Window>?, is_emergency: Bool }

// The ship has arrived, has enough water from entry to exit, and stays inside the round.
pub spec fn may_enter(channel: Channel, ship: Ship, start: Int) -> Bool {
  ship.arrives <= start
    and channel.from <= start
    and start + ship.crossing + channel.gap <= channel.until
    and has_water(ship, start)
}

pub spec fn has_water(ship: Ship, start: Int) -> Bool {
  tides = ship.tides else return true
  any tide in tides { tide.from <= start and start + ship.crossing <= tide.until }
}

// One ship has been out of the channel for the whole gap when the other enters.
pub spec fn keeps_gap(channel: Channel, a: Ship, a_start: Int, b: Ship, b_start: Int) -> Bool {
  b_start - (a_start + a.crossing) >= channel.gap or a_start - (b_start + b.crossing) >= channel.gap
}

// The ship could enter at `start`, given the first ships' `starts`.
pub spec fn is_free(
  channel: Channel,
  ships: [Ship],
  starts: [Int],
  ship: Ship,
  start: Int,
) -> Bool {
  starts.size <= ships.size
    and may_enter(channel, ship, start)
    and every j in 0..starts.size { keeps_gap(channel, ship, start, ships[j], starts[j]) }
}

pub spec fn is_safe(channel: Channel, ships: [Ship], starts: [Int]) -> Bool {
  starts.size == ships.size
    and every i in 0..ships.size { may_enter(channel, ships[i], starts[i]) }
    and every i in 0..ships.size {
      every j in 0..i { keeps_gap(channel, ships[i], starts[i], ships[j], starts[j]) }
    }
}

// Each ship has the first safe time that those ahead of it leave. Only one timetable does.
pub spec fn is_arrival_order(channel: Channel, line: [Ship], starts: [Int]) -> Bool {
  is_safe(channel, line, starts) and every i in 0..line.size {
    every time: Int {
      if is_free(channel, line, starts[..i], line[i], time) { starts[i] <= time }
    }
  }
}

// A ship counts as having entered from the first second of its minute.
pub fn has_entered(start: Minute, now: Minute) -> Bool { start <= now }

// The time from this ship's entry until the next may enter.
pub fn Channel.time_held(self, ship: Ship) -> Int { ship.crossing + @gap }

// The first time, from `earliest` on, at which the ship could enter if it had the channel to
// itself.
pub fn Channel.first_entry(self, ship: Ship, earliest: Minute) -> Minute? {
  claim if result is some(start) { start >= earliest and may_enter(self, ship, start) }
  claim every time: Int {
    if time >= earliest and may_enter(self, ship, time) { result is some(start) and start <= time }
  }

  start = try first_with_water(ship, max(earliest, max(ship.arrives, @from)))
  if start + @time_held(ship) <= @until { start } else { none }
}

fn first_with_water(ship: Ship, earliest: Minute) -> Minute? {
  claim if result is some(start) { start >= earliest and has_water(ship, start) }
  claim every time: Int {
    if time >= earliest and has_water(ship, time) { result is some(start) and start <= time }
  }

  tides = ship.tides else return earliest
  tide = try tides
    .filter(tide => max(earliest, tide.from) + ship.crossing <= tide.until)
    .min_by(tide => tide.from)
  max(earliest, tide.from)
}

// The first time at which the ship can enter without disturbing the ships that have `starts`.
pub fn first_free(channel: Channel, ships: [Ship], starts: [Minute], ship: Ship) -> Minute? {
  require starts.size <= ships.size
  claim if result is some(start) { is_free(channel, ships, starts, ship, start) }
  claim every time: Int {
    if is_free(channel, ships, starts, ship, time) { result is some(start) and start <= time }
  }

  var earliest = channel.from
  loop {
    // Each pass skips only times that have no water or are taken, so it misses no free one.
    invariant every time: Int {
      if is_free(channel, ships, starts, ship, time) { earliest <= time }
    }

    start = try channel.first_entry(ship, earliest)
    earliest = start
    for j, taken in starts {
      invariant earliest >= start

      cleared = taken + channel.time_held(ships[j])
      if earliest < cleared and taken < earliest + channel.time_held(ship) { earliest = cleared }
    }

    if earliest == start { return start }
  }
}

// Sort by this to put ships in line: emergencies first, and then by arrival.
pub fn Ship.rank(self) -> (Bool, Minute) { (not @is_emergency, @arrives) }

// The ship at this index finds no time in the round.
pub data NoPassage { index: Size }

// The timetable if nobody pays. Each ship in the line takes the first time that those ahead of it
// have left free, so a ship may pass while one ahead of it waits for the tide, but never delays it.
pub fn arrival_order(channel: Channel, line: [Ship]) -> List<Minute> {
  claim if succeeds { is_arrival_order(channel, line, result) }

  var starts = List<Minute>()
  for index, ship in line {
    starts.push(first_free(channel, line, starts, ship) else fail NoPassage { index })
  }

  starts
}
