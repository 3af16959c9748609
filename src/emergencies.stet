// The routes by which the center takes an emergency after closing.
import error
import json { Json }
import server/http { Created, Reply, Request, Response, Staff }
import server/verbs { Verbs }
import ./entries
import ./minutes { WholeMinute }
import ./revising
import ./ship_details { Details, TideWindows }
import ./ship_replies
import ./state { database, passage_of, Round, ShipName, State }
import ./timetable { Crossing, has_entered }

pub fn add_routes(edit router: http.Router<Text>) {
  // A revision is as much work as closing.
  router.with(http.Options { cpu: 2s }, group => {
    group.write("POST /rounds/:round_id/emergencies", enter)
    group.write("POST /rounds/:round_id/ships/:ship_id/emergency", declare)
  })
}

data NewEmergency is Json {
  name: ShipName,
  agent: Text,
  arrives_at: WholeMinute,
  passage_minutes: Crossing,
  tide_windows: TideWindows? = none,
}

fn NewEmergency.details(self) -> Details {
  Details {
    name: @name,
    arrives_at: @arrives_at,
    passage_minutes: @passage_minutes,
    tide_windows: @tide_windows,
    is_emergency: true,
  }
}

// A query's Bool would also take such words as "1" and "on".
type TrueOrFalse = Text where it == "true" or it == "false", "must be true or false"

// Nothing undoes a hold-over, so the center has to allow it.
data Permission is http.Query { may_hold_over: TrueOrFalse = "false" }

fn Permission.is_given(self) -> Bool { @may_hold_over == "true" }

fn closed_round(state: State, round_id: Str) -> Round {
  round = error.found(state.rounds.get(round_id))
  if not round.is_closed() {
    fail error.conflict("the round hasn't closed", code: "not_closed")
  }

  round
}

fn enter(
  center: Staff<Text>,
  request: Request,
  round_id: Str,
  permission: Permission,
  new: NewEmergency,
) -> Response {
  claim before revising.revise(may_hold_over: allowed) {
    allowed == (permission.may_hold_over == "true")
  }

  database.write(request, center, (state, tx) => {
    _ = closed_round(state, round_id)
    ship_id = entries.add(edit state, edit tx, round_id, new.agent, new.details())
    revising.revise(edit state, round_id, ship_id, minutes.current(tx.now), permission.is_given())
    Created(ship_replies.in_revised_round(state, round_id, ship_id)).respond()
  })
}

fn declare(
  center: Staff<Text>,
  request: Request,
  round_id: Str,
  ship_id: Str,
  permission: Permission,
) -> Response {
  claim before revising.revise(may_hold_over: allowed) {
    allowed == (permission.may_hold_over == "true")
  }

  database.write(request, center, (state, tx) => {
    (round, now) = (closed_round(state, round_id), minutes.current(tx.now))
    var entry = error.found(state.ships.get((round_id, ship_id)))
    previous = passage_of(ship_id, round.latest())
    if entry.ship.is_emergency or (previous is some(was) and has_entered(was.start, now)) {
      fail error.conflict("the ship is already an emergency, or has entered", code: "not_waiting")
    }

    entry.ship.is_emergency = true
    state.ships.put((round_id, ship_id), entry)
    revising.revise(edit state, round_id, ship_id, now, permission.is_given())
    http.json_of(200, ship_replies.in_revised_round(state, round_id, ship_id))
  })
}
