// The routes for a round's ships.
import error
import format
import json { Json }
import unicode
import server/http { Created, Reply, Request, Response, SignedIn, Staff }
import server/verbs { Verbs }
import ./access
import ./minutes { Minute, WholeMinute }
import ./state { center_role, database, Entry, Passage, Round, ShipName, State }
import ./timetable { Crossing, Ship, Window }

pub fn add_routes(edit router: http.Router<Text>) {
  router.write("POST /rounds/:round_id/ships", enter)
  router.read("GET /rounds/:round_id/ships", list)
  router.read("GET /rounds/:round_id/ships/:ship_id", show)
  router.write("PATCH /rounds/:round_id/ships/:ship_id", amend)
  router.write("DELETE /rounds/:round_id/ships/:ship_id", withdraw)
}

data TideWindow is Json { from: WholeMinute, until: WholeMinute }

// An empty list is refused, since it could mean either that any tide will do or that none will.
type TideWindows = List<TideWindow> where 1 <= it.size <= 64

// What the center says of a ship, and may later amend.
data Details is Json {
  name: ShipName,
  arrives_at: WholeMinute,
  passage_minutes: Crossing,
  tide_windows: TideWindows? = none,
  is_emergency: Bool = false,
}

data NewShip is Json { agent: Text, details: format.Flat<Details> }

fn Details.ship(self) -> Ship {
  tides = @tide_windows.map(windows => windows.map(window => {
    Window { from: minutes.from_moment(window.from), until: minutes.from_moment(window.until) }
  }))

  if tides is some(windows) {
    error.check(are_in_order(windows), "tide_windows must be in order, with time between them")
  }

  Ship {
    arrives: minutes.from_moment(@arrives_at),
    crossing: @passage_minutes,
    tides,
    is_emergency: @is_emergency,
  }
}

fn are_in_order(windows: [Window]) -> Bool {
  for i, window in windows {
    if window.until <= window.from or (i > 0 and window.from <= windows[i - 1].until) {
      return false
    }
  }

  true
}

fn details_of(entry: Entry) -> Details {
  tide_windows = entry.ship.tides.map(tides => tides.map(tide => {
    TideWindow { from: minutes.to_moment(tide.from), until: minutes.to_moment(tide.until) }
  }))

  Details {
    name: entry.name,
    arrives_at: minutes.to_moment(entry.ship.arrives),
    passage_minutes: entry.ship.crossing,
    tide_windows,
    is_emergency: entry.ship.is_emergency,
  }
}

// At most one of the two amounts is above 0.
data PassageResponse {
  enters_at: Moment,
  leaves_at: Moment,
  charge_cents: Int,
  compensation_cents: Int,
}

fn passage_response(ship: Ship, passage: Passage) -> PassageResponse {
  claim result.enters_at.seconds() == 60 * passage.start
  claim result.compensation_cents - result.charge_cents == passage.payment
  claim min(result.compensation_cents, result.charge_cents) == 0

  PassageResponse {
    enters_at: minutes.to_moment(passage.start),
    leaves_at: minutes.to_moment(passage.start + ship.crossing),
    charge_cents: max(-passage.payment, 0),
    compensation_cents: max(passage.payment, 0),
  }
}

data ShipResponse {
  id: Text,
  agent: Text,
  details: format.Flat<Details>,
  arrival_order_enters_at: Moment,
  passage: PassageResponse?,
}

ShipResponse is Json { writes_null = true }

fn response_for(id: Str, entry: Entry, baseline: Minute, passage: Passage?) -> ShipResponse {
  ShipResponse {
    id,
    agent: entry.agent_name,
    details: format.Flat(details_of(entry)),
    arrival_order_enters_at: minutes.to_moment(baseline),
    passage: passage.map(each => passage_response(entry.ship, each)),
  }
}

// If a ship has no passage, this names it in a 409, which undoes the edit that stranded it.
fn arrival_order(round: Round, line: [(Text, Entry)]) -> List<Minute> {
  timetable.arrival_order(round.channel, line.map(((_, entry)) => entry.ship)) catch e {
    fail error.with_sentence(
      error.conflict(code: "no_passage"),
      "that would leave a ship with no passage inside its tide windows and the round",
      [("ship", line[e.index].1.name)],
    )
  }
}

// An open round's ships are in arrival order, and a closed round's in order of passage.
fn responses(state: State, round_id: Str, is_wanted: fn(Str, Entry) -> Bool) -> List<ShipResponse> {
  round = error.found(state.rounds.get(round_id))
  var wanted = List<ShipResponse>()
  if round.passages is some(passages) {
    for passage in passages.sorted_by(each => each.start) {
      id = passage.ship_id
      entry = state.ships.get((round_id, id)) else panic("a closed round keeps its ships")
      if is_wanted(id, entry) {
        wanted.push(response_for(id, entry, passage.baseline, passage))
      }
    }
  } else {
    line = state.line(round_id)
    starts = arrival_order(round, line)
    for i, (id, entry) in line {
      if is_wanted(id, entry) { wanted.push(response_for(id, entry, starts[i], none)) }
    }
  }

  wanted
}

// The reply for a ship that has just been put in its round. A refusal here undoes that.
fn confirm(state: State, round_id: Str, ship_id: Str, name: Str) -> ShipResponse {
  key = unicode.name_key(name)
  if state.line(round_id)
      .any(((id, other)) => id != ship_id and unicode.name_key(other.name) == key) {
    fail error.conflict("the round already has a ship of that name", code: "duplicate_ship")
  }

  responses(state, round_id, (id, _) => id == ship_id)[0]
}

fn enter(center: Staff<Text>, request: Request, round_id: Str, new: NewShip) -> Response {
  database.write(request, center, (state, tx) => {
    _ = state.open_round(round_id, tx.now)
    agent = error.check_field("agent", tx.members.by_name(new.agent), "has no account")
    error.check(agent.role < center_role, "the center can't be a ship's agent")
    details = new.details.value
    entry = Entry {
      name: details.name,
      agent_id: agent.id,
      agent_name: agent.name,
      ship: details.ship(),
    }

    ship_id = tx.new_id()
    state.ships.insert((round_id, ship_id), entry)
    Created(confirm(state, round_id, ship_id, details.name)).respond()
  })
}

fn amend(
  center: Staff<Text>,
  request: Request,
  round_id: Str,
  ship_id: Str,
  patch: http.Patch<Details>,
) -> Response {
  database.write(request, center, (state, tx) => {
    _ = state.open_round(round_id, tx.now)
    entry = error.found(state.ships.get((round_id, ship_id)))
    details = patch.applied_to(details_of(entry))
    amended = Entry { ..entry, name: details.name, ship: details.ship() }
    state.ships.put((round_id, ship_id), amended)
    http.json_of(200, confirm(state, round_id, ship_id, details.name))
  })
}

fn withdraw(center: Staff<Text>, request: Request, round_id: Str, ship_id: Str) -> Response {
  database.write(request, center, (state, tx) => {
    round = state.open_round(round_id, tx.now)
    _ = error.found(state.ships.get((round_id, ship_id)))
    state.ships.remove((round_id, ship_id))
    state.remove_cost(round_id, ship_id)

    // A ship that moves up may take the tide that a later one needs.
    _ = arrival_order(round, state.line(round_id))
    http.empty(204)
  })
}

data ShipsResponse is Json { ships: List<ShipResponse> }

fn list(caller: SignedIn<Text>, request: Request, round_id: Str) -> ShipsResponse {
  database.read(request, state => {
    ShipsResponse { ships: responses(state, round_id, (_, entry) => access.may_see(caller, entry)) }
  })
}

// Another agent's ship gets 404, as if it didn't exist.
fn show(caller: SignedIn<Text>, request: Request, round_id: Str, ship_id: Str) -> ShipResponse {
  database.read(request, state => {
    found =
      responses(state, round_id, (id, entry) => id == ship_id and access.may_see(caller, entry))
    error.found(found.first())
  })
}
