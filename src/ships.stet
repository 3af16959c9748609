// The routes for a round's ships.
import error
import format
import json { Json }
import unicode
import server/http { Created, Reply, Request, Response, SignedIn, Staff }
import server/verbs { Verbs }
import ./access
import ./minutes { Minute, WholeMinute }
import ./state { center_role, database, Entry, Round, ShipName, State }
import ./timetable { Crossing, Ship, Window }

pub fn add_routes(edit router: http.Router<Text>) {
  router.write("POST /rounds/:round_id/ships", enter)
  router.read("GET /rounds/:round_id/ships", list)
}

data TideWindow is Json { from: WholeMinute, until: WholeMinute }

// An empty list is refused, since it could mean either that any tide will do or that none will.
type TideWindows = List<TideWindow> where 1 <= it.size <= 64

// What the center says of a ship, and may later amend.
data Details is Json {
  name: ShipName,
  arrives_at: WholeMinute,
  passage_minutes: Crossing,
  tide_windows: TideWindows? = none,
  is_emergency: Bool = false,
}

data NewShip is Json { agent: Text, details: format.Flat<Details> }

fn Details.ship(self) -> Ship {
  tides = @tide_windows.map(windows => windows.map(window => {
    Window { from: minutes.from_moment(window.from), until: minutes.from_moment(window.until) }
  }))

  if tides is some(windows) {
    error.check(are_in_order(windows), "tide_windows must be in order, with time between them")
  }

  Ship {
    arrives: minutes.from_moment(@arrives_at),
    crossing: @passage_minutes,
    tides,
    is_emergency: @is_emergency,
  }
}

fn are_in_order(windows: [Window]) -> Bool {
  for i, window in windows {
    if window.until <= window.from or (i > 0 and window.from <= windows[i - 1].until) {
      return false
    }
  }

  true
}

fn details_of(entry: Entry) -> Details {
  tide_windows = entry.ship.tides.map(tides => tides.map(tide => {
    TideWindow { from: minutes.to_moment(tide.from), until: minutes.to_moment(tide.until) }
  }))

  Details {
    name: entry.name,
    arrives_at: minutes.to_moment(entry.ship.arrives),
    passage_minutes: entry.ship.crossing,
    tide_windows,
    is_emergency: entry.ship.is_emergency,
  }
}

data ShipResponse {
  id: Text,
  agent: Text,
  details: format.Flat<Details>,
  arrival_order_enters_at: Moment,
}

ShipResponse is Json { writes_null = true }

fn response_for(id: Str, entry: Entry, arrival_order_start: Minute) -> ShipResponse {
  ShipResponse {
    id,
    agent: entry.agent_name,
    details: format.Flat(details_of(entry)),
    arrival_order_enters_at: minutes.to_moment(arrival_order_start),
  }
}

// Fails with 409, and names the ship, if one has no passage. That undoes an edit that stranded it.
fn responses(state: State, round_id: Str, is_wanted: fn(Str, Entry) -> Bool) -> List<ShipResponse> {
  round = error.found(state.rounds.get(round_id))
  line = state.line(round_id)
  starts = timetable.arrival_order(round.channel, line.map(((_, entry)) => entry.ship)) catch e {
    fail error.with_sentence(
      error.conflict(code: "no_passage"),
      "that would leave a ship with no passage inside its tide windows and the round",
      [("ship", line[e.index].1.name)],
    )
  }

  var wanted = List<ShipResponse>()
  for i, (id, entry) in line {
    if is_wanted(id, entry) { wanted.push(response_for(id, entry, starts[i])) }
  }

  wanted
}

fn save(edit state: State, round_id: Str, ship_id: Str, take entry: Entry) -> ShipResponse {
  name = unicode.name_key(entry.name)
  if state.line(round_id)
      .any(((id, other)) => id != ship_id and unicode.name_key(other.name) == name) {
    fail error.conflict("the round already has a ship of that name", code: "duplicate_ship")
  }

  state.ships.put((round_id, ship_id), entry)
  responses(state, round_id, (id, _) => id == ship_id)[0]
}

fn enter(center: Staff<Text>, request: Request, round_id: Str, new: NewShip) -> Response {
  database.write(request, center, (state, tx) => {
    state.require_open(round_id, tx.now)
    agent = error.check_field("agent", tx.members.by_name(new.agent), "has no account")
    error.check(agent.role < center_role, "the center can't be a ship's agent")
    details = new.details.value
    entry = Entry {
      name: details.name,
      agent_id: agent.id,
      agent_name: agent.name,
      ship: details.ship(),
    }

    Created(save(edit state, round_id, tx.new_id(), entry)).respond()
  })
}

data ShipsResponse is Json { ships: List<ShipResponse> }

fn list(caller: SignedIn<Text>, request: Request, round_id: Str) -> ShipsResponse {
  database.read(request, state => {
    ShipsResponse { ships: responses(state, round_id, (_, entry) => access.may_see(caller, entry)) }
  })
}
