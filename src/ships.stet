// The routes for a round's ships.
part ships_proofs

import error
import format
import json { Json }
import unicode
import server/http { Created, Reply, Request, Response, SignedIn, Staff }
import server/saved_state { Tx }
import server/verbs { Verbs }
import ./access
import ./history { Step }
import ./minutes { Minute, WholeMinute }
import ./state { center_role, database, Entry, is_ahead, Round, ShipName, State }
import ./timetable { Crossing, Ship, Window }

pub fn add_routes(edit router: http.Router<Text>) {
  router.write("POST /rounds/:round_id/ships", enter)
  router.read("GET /rounds/:round_id/ships", list)
  router.read("GET /rounds/:round_id/ships/:ship_id", show)
  router.write("PATCH /rounds/:round_id/ships/:ship_id", amend)
  router.write("DELETE /rounds/:round_id/ships/:ship_id", withdraw)
}

pub data TideWindow is Json { from: WholeMinute, until: WholeMinute }

// An empty list is refused, since it could mean either that any tide will do or that none will.
pub type TideWindows = List<TideWindow> where 1 <= it.size <= 64

// What the center says of a ship, and may later amend.
pub data Details is Json {
  name: ShipName,
  arrives_at: WholeMinute,
  passage_minutes: Crossing,
  tide_windows: TideWindows? = none,
  is_emergency: Bool = false,
}

// What the center sends to enter a ship. An amendment has any of the same fields.
data NewShip is Json { agent: Text, details: format.Flat<Details> }

// The ship is just as the center described it.
spec fn Details.describes(self, ship: Ship) -> Bool {
  if @arrives_at.seconds() != 60 * ship.arrives
      or @passage_minutes != ship.crossing
      or @is_emergency != ship.is_emergency {
    return false
  }

  windows = @tide_windows else return ship.tides is none
  ship.tides is some(tides) and tides.size == windows.size and every i, tide in tides {
    windows[i].from.seconds() == 60 * tide.from and windows[i].until.seconds() == 60 * tide.until
  }
}

fn Details.ship(self) -> Ship {
  claim if succeeds { @describes(result) }

  tides = @tide_windows.map(windows => windows.map(window => {
    Window { from: minutes.from_moment(window.from), until: minutes.from_moment(window.until) }
  }))

  if tides is some(windows) {
    error.check(are_in_order(windows), "tide_windows must be in order, with time between them")
  }

  Ship {
    arrives: minutes.from_moment(@arrives_at),
    crossing: @passage_minutes,
    tides,
    is_emergency: @is_emergency,
  }
}

fn are_in_order(windows: [Window]) -> Bool {
  for i, window in windows {
    if window.until <= window.from or (i > 0 and window.from <= windows[i - 1].until) {
      return false
    }
  }

  true
}

fn details_of(entry: Entry) -> Details {
  claim result.name == entry.name and result.describes(entry.ship)

  tide_windows = entry.ship.tides.map(tides => tides.map(tide => {
    TideWindow { from: minutes.to_moment(tide.from), until: minutes.to_moment(tide.until) }
  }))

  Details {
    name: entry.name,
    arrives_at: minutes.to_moment(entry.ship.arrives),
    passage_minutes: entry.ship.crossing,
    tide_windows,
    is_emergency: entry.ship.is_emergency,
  }
}

// A ship's latest times, which a held-over ship lacks, and its net amount. At most one of the two
// amounts is above 0.
data PassageResponse {
  enters_at: Moment?,
  leaves_at: Moment?,
  charge_cents: Int,
  compensation_cents: Int,
}

pub PassageResponse is Json { writes_null = true }

spec fn shows_time(shown: Moment?, stored: Minute?, later_by: Int) -> Bool {
  minute = stored else return shown is none
  shown is some(moment) and moment.seconds() == 60 * (minute + later_by)
}

spec fn shows_amount(charge: Int, compensation: Int, payment: Int) -> Bool {
  compensation - charge == payment and min(compensation, charge) == 0
}

spec fn PassageResponse.shows(self, ship: Ship, start: Minute?, payment: Int) -> Bool {
  shows_time(@enters_at, start, 0)
    and shows_time(@leaves_at, start, ship.crossing)
    and shows_amount(@charge_cents, @compensation_cents, payment)
}

fn passage_response(ship: Ship, start: Minute?, payment: Int) -> PassageResponse {
  claim result.shows(ship, start, payment)

  PassageResponse {
    enters_at: start.map(minute => minutes.to_moment(minute)),
    leaves_at: start.map(minute => minutes.to_moment(minute + ship.crossing)),
    charge_cents: max(-payment, 0),
    compensation_cents: max(payment, 0),
  }
}

data StepResponse {
  revision: Int,
  baseline_enters_at: Moment?,
  enters_at: Moment?,
  charge_cents: Int,
  compensation_cents: Int,
}

pub StepResponse is Json { writes_null = true }

spec fn StepResponse.shows(self, step: Step) -> Bool {
  @revision == step.revision
    and shows_time(@baseline_enters_at, step.baseline, 0)
    and shows_time(@enters_at, step.start, 0)
    and shows_amount(@charge_cents, @compensation_cents, step.payment)
}

fn step_response(step: Step) -> StepResponse {
  claim result.shows(step)

  StepResponse {
    revision: step.revision,
    baseline_enters_at: step.baseline.map(minute => minutes.to_moment(minute)),
    enters_at: step.start.map(minute => minutes.to_moment(minute)),
    charge_cents: max(-step.payment, 0),
    compensation_cents: max(step.payment, 0),
  }
}

pub data ShipResponse {
  id: Text,
  agent: Text,
  details: format.Flat<Details>,
  arrival_order_enters_at: Moment,
  passage: PassageResponse?,
  history: List<StepResponse>,
}

ShipResponse is Json { writes_null = true }

// A ship with its time under arrival order and, once its round has closed, its history.
data Placed { id: Text, entry: Entry, baseline: Minute, steps: List<Step> }

fn Placed.response(self) -> ShipResponse {
  payment = @steps.sum(step => step.payment)
  ShipResponse {
    id: @id,
    agent: @entry.agent_name,
    details: format.Flat(details_of(@entry)),
    arrival_order_enters_at: minutes.to_moment(@baseline),
    passage: @steps.last().map(step => passage_response(@entry.ship, step.start, payment)),
    history: @steps.map(step => step_response(step)),
  }
}

// Sort by this to list ships by their latest times, and then the held-over ones as they were
// entered.
fn Placed.rank(self) -> (Bool, Minute, Text) {
  start = @steps.last()?.start else return (true, 0, @id)
  (false, start, @id)
}

// The reply has these steps, the last one's times, their net amount and the first one's baseline.
spec fn ShipResponse.shows(self, ship: Ship, steps: [Step]) -> Bool {
  steps.size > 0
    and steps[0].baseline is some(baseline)
    and @arrival_order_enters_at.seconds() == 60 * baseline
    and @passage is some(shown)
    and shown.shows(ship, steps[steps.size - 1].start, steps.sum(step => step.payment))
    and @history.size == steps.size
    and every i, step in steps { @history[i].shows(step) }
}

// If a ship has no passage, this names it in a 409, which undoes the edit that stranded it.
fn arrival_order(round: Round, line: [(Text, Entry)]) -> List<Minute> {
  timetable.arrival_order(round.channel, line.map(((_, entry)) => entry.ship)) catch e {
    fail error.with_sentence(
      error.conflict(code: "no_passage"),
      "that would leave a ship with no passage inside its tide windows and the round",
      [("ship", line[e.index].1.name)],
    )
  }
}

// An open round's ships are in arrival order, and a closed round's as `Placed.rank` has them.
fn placed_ships(state: State, round_id: Str) -> List<Placed> {
  round = error.found(state.rounds.get(round_id))
  line = state.line(round_id)
  if round.is_closed() {
    placed = line.map(((id, entry)) => {
      steps = history.steps_of(round, id)
      baseline = steps.first()?.baseline else panic("closing or a revision gave each ship a time")
      Placed { id, entry, baseline, steps }
    })

    return placed.sorted_by(each => each.rank())
  }

  starts = arrival_order(round, line)
  List.filled_by(line.size, i => Placed {
    id: line[i].0,
    entry: line[i].1,
    baseline: starts[i],
    steps: [],
  })
}

pub fn require_own_name(state: State, round_id: Str, ship_id: Str, name: Str) {
  key = unicode.name_key(name)
  if state.line(round_id)
      .any(((id, other)) => id != ship_id and unicode.name_key(other.name) == key) {
    fail error.conflict("the round already has a ship of that name", code: "duplicate_ship")
  }
}

// The reply for a ship that has just been put in its round. A refusal here undoes that.
pub fn confirm(state: State, round_id: Str, ship_id: Str) -> ShipResponse {
  ships = placed_ships(state, round_id)
  placed = ships.first_where(each => each.id == ship_id) else panic("the ship has just been put")
  placed.response()
}

pub fn new_entry(tx: Tx, agent_name: Str, details: Details) -> Entry {
  agent = error.check_field("agent", tx.members.by_name(agent_name), "has no account")
  error.check(agent.role < center_role, "the center can't be a ship's agent")
  Entry { name: details.name, agent_id: agent.id, agent_name: agent.name, ship: details.ship() }
}

fn enter(center: Staff<Text>, request: Request, round_id: Str, new: NewShip) -> Response {
  database.write(request, center, (state, tx) => {
    _ = state.open_round(round_id, tx.now)
    entry = new_entry(tx, new.agent, new.details.value)
    ship_id = tx.new_id()
    state.ships.insert((round_id, ship_id), entry)
    require_own_name(state, round_id, ship_id, new.details.value.name)
    Created(confirm(state, round_id, ship_id)).respond()
  })
}

fn amend(
  center: Staff<Text>,
  request: Request,
  round_id: Str,
  ship_id: Str,
  patch: http.Patch<NewShip>,
) -> Response {
  database.write(request, center, (state, tx) => {
    _ = state.open_round(round_id, tx.now)
    entry = error.found(state.ships.get((round_id, ship_id)))
    was = NewShip { agent: entry.agent_name, details: format.Flat(details_of(entry)) }
    new = patch.applied_to(was)
    state.ships.put((round_id, ship_id), new_entry(tx, new.agent, new.details.value))
    require_own_name(state, round_id, ship_id, new.details.value.name)
    http.json_of(200, confirm(state, round_id, ship_id))
  })
}

fn withdraw(center: Staff<Text>, request: Request, round_id: Str, ship_id: Str) -> Response {
  database.write(request, center, (state, tx) => {
    round = state.open_round(round_id, tx.now)
    _ = error.found(state.ships.get((round_id, ship_id)))
    state.ships.remove((round_id, ship_id))
    state.remove_ship_costs(round_id, ship_id)

    // A ship that moves up may take the tide that a later one needs.
    _ = arrival_order(round, state.line(round_id))
    http.empty(204)
  })
}

data ShipsResponse is Json { ships: List<ShipResponse> }

fn list(caller: SignedIn<Text>, request: Request, round_id: Str) -> ShipsResponse {
  database.read(request, state => ShipsResponse { ships: ships_for(state, caller, round_id) })
}

fn show(caller: SignedIn<Text>, request: Request, round_id: Str, ship_id: Str) -> ShipResponse {
  database.read(request, state => ship_for(state, caller, round_id, ship_id))
}

pub fn ships_for(state: State, caller: SignedIn<Text>, round_id: Str) -> List<ShipResponse> {
  claim if succeeds {
    every shown in result { is_true_for(state, caller, round_id, shown) }
  }

  // After closing, the center gets every ship, and an agent each of theirs.
  claim if state.rounds.row(round_id)?.passages is not none {
    succeeds and every ship_id: Text {
      if state.ships.row((round_id, ship_id)) is some(entry) and is_for(caller, entry) {
        any shown in result { shown.id == ship_id }
      }
    }
  }

  placed_ships(state, round_id)
    .filter(each => access.may_see(caller, each.entry))
    .map(each => each.response())
}

// Another agent's ship gets 404, as if it didn't exist.
pub fn ship_for(state: State, caller: SignedIn<Text>, round_id: Str, ship_id: Str) -> ShipResponse {
  claim if succeeds {
    result.id == ship_id and is_true_for(state, caller, round_id, result)
  }

  // After closing, the center and the ship's agent are never refused its passage.
  claim if state.rounds.row(round_id)?.passages is not none
      and state.ships.row((round_id, ship_id)) is some(entry)
      and is_for(caller, entry) {
    succeeds
  }

  ships = placed_ships(state, round_id)
  placed = error.found(ships.first_where(each => each.id == ship_id))
  if not access.may_see(caller, placed.entry) { fail error.not_found() }
  placed.response()
}

// The claims don't call `may_see`, or a mistake there would change them too.
spec fn is_for(caller: SignedIn<Text>, entry: Entry) -> Bool {
  caller.role >= center_role or caller.id == entry.agent_id
}

// The caller is the center or the ship's agent, and is shown what's stored.
spec fn is_true_for(
  state: State,
  caller: SignedIn<Text>,
  round_id: Str,
  shown: ShipResponse,
) -> Bool {
  entry = state.ships.row((round_id, shown.id)) else return false
  details = shown.details.value
  if not is_for(caller, entry)
      or shown.agent != entry.agent_name
      or details.name != entry.name
      or not details.describes(entry.ship) {
    return false
  }

  round = state.rounds.row(round_id) else return false
  if round.passages is none { return shown.passage is none and shown.history.size == 0 }
  shown.shows(entry.ship, history.steps_of(round, shown.id))
}
