// A ship's details as requests and replies have them, and their conversion to and from a stored
// ship.
import error
import json { Json }
import ./minutes { WholeMinute }
import ./state { Entry, ShipName }
import ./timetable { Crossing, Ship, Window }

pub data TideWindow is Json { from: WholeMinute, until: WholeMinute }

// An empty list is refused, since it could mean either that any tide will do or that none will.
pub type TideWindows = List<TideWindow> where 1 <= it.size <= 64

// What the center says of a ship, and may later amend.
pub data Details is Json {
  name: ShipName,
  arrives_at: WholeMinute,
  passage_minutes: Crossing,
  tide_windows: TideWindows? = none,
  is_emergency: Bool = false,
}

// The ship is just as the center described it.
pub spec fn Details.describes(self, ship: Ship) -> Bool {
  if @arrives_at.seconds() != 60 * ship.arrives
      or @passage_minutes != ship.crossing
      or @is_emergency != ship.is_emergency {
    return false
  }

  windows = @tide_windows else return ship.tides is none
  ship.tides is some(tides) and tides.size == windows.size and every i, tide in tides {
    windows[i].from.seconds() == 60 * tide.from and windows[i].until.seconds() == 60 * tide.until
  }
}

pub fn Details.ship(self) -> Ship {
  claim if succeeds { @describes(result) }

  tides = @tide_windows.map(windows => windows.map(window => {
    Window { from: minutes.from_moment(window.from), until: minutes.from_moment(window.until) }
  }))

  if tides is some(windows) {
    error.check(are_in_order(windows), "tide_windows must be in order, with time between them")
  }

  Ship {
    arrives: minutes.from_moment(@arrives_at),
    crossing: @passage_minutes,
    tides,
    is_emergency: @is_emergency,
  }
}

fn are_in_order(windows: [Window]) -> Bool {
  for i, window in windows {
    if window.until <= window.from or (i > 0 and window.from <= windows[i - 1].until) {
      return false
    }
  }

  true
}

pub fn details_of(entry: Entry) -> Details {
  claim result.name == entry.name and result.describes(entry.ship)

  tide_windows = entry.ship.tides.map(tides => tides.map(tide => {
    TideWindow { from: minutes.to_moment(tide.from), until: minutes.to_moment(tide.until) }
  }))

  Details {
    name: entry.name,
    arrives_at: minutes.to_moment(entry.ship.arrives),
    passage_minutes: entry.ship.crossing,
    tide_windows,
    is_emergency: entry.ship.is_emergency,
  }
}
