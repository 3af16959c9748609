// What a reply shows of a ship, and to whom.
part reply_promises

import error
import format
import json { Json }
import server/http { SignedIn }
import ./access
import ./entries
import ./history { Step }
import ./minutes { Minute }
import ./ship_details { Details, details_of }
import ./state { center_role, Entry, Round, State }
import ./timetable { Ship }

// A ship's latest times, which a held-over ship lacks, and its net amount. At most one of the two
// amounts is above 0.
data PassageResponse {
  enters_at: Moment?,
  leaves_at: Moment?,
  charge_cents: Int,
  compensation_cents: Int,
}

pub PassageResponse is Json { writes_null = true }

fn passage_response(ship: Ship, start: Minute?, payment: Int) -> PassageResponse {
  claim result.shows(ship, start, payment)

  PassageResponse {
    enters_at: start.map(minute => minutes.to_moment(minute)),
    leaves_at: start.map(minute => minutes.to_moment(minute + ship.crossing)),
    charge_cents: max(-payment, 0),
    compensation_cents: max(payment, 0),
  }
}

data StepResponse {
  revision: Int,
  baseline_enters_at: Moment?,
  enters_at: Moment?,
  charge_cents: Int,
  compensation_cents: Int,
}

pub StepResponse is Json { writes_null = true }

fn step_response(step: Step) -> StepResponse {
  claim result.shows(step)

  StepResponse {
    revision: step.revision,
    baseline_enters_at: step.baseline.map(minute => minutes.to_moment(minute)),
    enters_at: step.start.map(minute => minutes.to_moment(minute)),
    charge_cents: max(-step.payment, 0),
    compensation_cents: max(step.payment, 0),
  }
}

pub data ShipResponse {
  id: Text,
  agent: Text,
  details: format.Flat<Details>,
  arrival_order_enters_at: Moment,
  passage: PassageResponse?,
  history: List<StepResponse>,
}

ShipResponse is Json { writes_null = true }

// A ship with its time under arrival order and, once its round has closed, its history.
data Placed { id: Text, entry: Entry, baseline: Minute, steps: List<Step> }

fn Placed.response(self) -> ShipResponse {
  payment = @steps.sum(step => step.payment)
  ShipResponse {
    id: @id,
    agent: @entry.agent_name,
    details: format.Flat(details_of(@entry)),
    arrival_order_enters_at: minutes.to_moment(@baseline),
    passage: @steps.last().map(step => passage_response(@entry.ship, step.start, payment)),
    history: @steps.map(step => step_response(step)),
  }
}

// Sort by this to list ships by their latest times, and then the held-over ones as they were
// entered.
fn Placed.rank(self) -> (Bool, Minute, Text) {
  start = @steps.last()?.start else return (true, 0, @id)
  (false, start, @id)
}

fn placed_by_history(round: Round, id: Str, entry: Entry) -> Placed {
  steps = history.steps_of(round, id)
  baseline = steps.first()?.baseline else panic("closing or a revision gave each ship a time")
  Placed { id, entry, baseline, steps }
}

// An open round's ships are in arrival order, and a closed round's as `Placed.rank` has them.
fn placed_ships(state: State, round_id: Str) -> List<Placed> {
  round = error.found(state.rounds.get(round_id))
  line = state.line(round_id)
  if round.is_closed() {
    placed = line.map(((id, entry)) => placed_by_history(round, id, entry))
    return placed.sorted_by(each => each.rank())
  }

  starts = entries.require_time_for_all(round, line)
  List.filled_by(line.size, i => Placed {
    id: line[i].0,
    entry: line[i].1,
    baseline: starts[i],
    steps: [],
  })
}

// The reply to a write in an open round, whose `line` has these `starts` under arrival order.
pub fn in_open_round(line: [(Text, Entry)], starts: [Minute], ship_id: Str) -> ShipResponse {
  require starts.size == line.size

  index = line.find_where(((id, _)) => id == ship_id) else panic("the ship has just been put")
  Placed { id: ship_id, entry: line[index].1, baseline: starts[index], steps: [] }.response()
}

// The reply to a revision, which shows its emergency.
pub fn in_revised_round(state: State, round_id: Str, ship_id: Str) -> ShipResponse {
  round = state.rounds.get(round_id) else panic("the round has just been revised")
  entry = state.ships.get((round_id, ship_id)) else panic("the ship has just been put")
  placed_by_history(round, ship_id, entry).response()
}

pub fn ships_for(state: State, caller: SignedIn<Text>, round_id: Str) -> List<ShipResponse> {
  claim if succeeds {
    every shown in result { is_true_for(state, caller, round_id, shown) }
  }

  // After closing, the center gets every ship, and an agent each of theirs.
  claim if state.rounds.row(round_id)?.passages is not none {
    succeeds and every ship_id: Text {
      if state.ships.row((round_id, ship_id)) is some(entry) and is_for(caller, entry) {
        any shown in result { shown.id == ship_id }
      }
    }
  }

  placed_ships(state, round_id)
    .filter(each => access.may_see(caller, each.entry))
    .map(each => each.response())
}

// Another agent's ship gets 404, as if it didn't exist.
pub fn ship_for(state: State, caller: SignedIn<Text>, round_id: Str, ship_id: Str) -> ShipResponse {
  claim if succeeds {
    result.id == ship_id and is_true_for(state, caller, round_id, result)
  }

  // After closing, the center and the ship's agent are never refused its passage.
  claim if state.rounds.row(round_id)?.passages is not none
      and state.ships.row((round_id, ship_id)) is some(entry)
      and is_for(caller, entry) {
    succeeds
  }

  ships = placed_ships(state, round_id)
  placed = error.found(ships.first_where(each => each.id == ship_id))
  if not access.may_see(caller, placed.entry) { fail error.not_found() }
  placed.response()
}
