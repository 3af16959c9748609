// Ships for tests, and a plain model of the channel that tries every minute. The model is written
// from the spec, and calls none of the code that it checks.
import ./timetable { Channel, Ship, Window }

pub const strait = Channel { from: 0, until: 1_000, gap: 10 }

// A time of closing, before the strait's round begins.
pub const on_time = -60

pub fn ship(arrives: Int, crossing: Int = 50) -> Ship {
  Ship { arrives, crossing, tides: none, is_emergency: false }
}

pub fn deep(arrives: Int, tides: [(Int, Int)]) -> Ship {
  Ship { ..ship(arrives), tides: tides.map(((from, until)) => Window { from, until }) }
}

pub fn emergency(arrives: Int) -> Ship { Ship { ..ship(arrives), is_emergency: true } }

// A generated ship. Its numbers are small, so that ships get in each other's way.
pub data Sketch { arrives: Small, crossing: Small, tide: (Small, Small)?, is_emergency: Bool }
pub type Small = Int where 0 <= it <= 30

pub fn Sketch.ship(self) -> Ship {
  crossing = @crossing + 1
  Ship {
    arrives: @arrives * 3 - 20,
    crossing,
    tides: @tide.map(((first, slack)) => List.filled_by(10, n => {
      from = first * 3 + n * 100
      Window { from, until: from + crossing + slack }
    })),
    is_emergency: @is_emergency,
  }
}

// Whether the ship may enter at `start`, if the `others` enter at their times.
pub fn model_allows(channel: Channel, others: [(Ship, Int)], ship: Ship, start: Int) -> Bool {
  exit = start + ship.crossing
  if start < ship.arrives or start < channel.from or exit + channel.gap > channel.until {
    return false
  }

  if ship.tides is some(tides)
      and not tides.any(tide => tide.from <= start and exit <= tide.until) {
    return false
  }

  others.all(((other, entry)) => {
    max(start, entry) - min(exit, entry + other.crossing) >= channel.gap
  })
}
