// The routes for a round's ships.
part ships_proofs

import error
import format
import json { Json }
import server/http { Created, Reply, Request, Response, SignedIn, Staff }
import server/saved_state { Tx }
import server/verbs { Verbs }
import ./entries
import ./ship_details { Details, details_of }
import ./ship_replies { ship_for, ShipResponse, ships_for }
import ./state { database, Entry, is_ahead, State }

pub fn add_routes(edit router: http.Router<Text>) {
  router.write("POST /rounds/:round_id/ships", enter)
  router.read("GET /rounds/:round_id/ships", list)
  router.read("GET /rounds/:round_id/ships/:ship_id", show)
  router.write("PATCH /rounds/:round_id/ships/:ship_id", amend)
  router.write("DELETE /rounds/:round_id/ships/:ship_id", withdraw)
}

// What the center sends to enter a ship. An amendment has any of the same fields.
data NewShip is Json { agent: Text, details: format.Flat<Details> }

fn enter(center: Staff<Text>, request: Request, round_id: Str, new: NewShip) -> Response {
  database.write(request, center, (state, tx) => {
    round = state.open_round(round_id, tx.now)
    ship_id = entries.add(edit state, edit tx, round_id, new.agent, new.details.value)
    line = state.line(round_id)
    starts = entries.require_time_for_all(round, line)
    Created(ship_replies.in_open_round(line, starts, ship_id)).respond()
  })
}

fn amend(
  center: Staff<Text>,
  request: Request,
  round_id: Str,
  ship_id: Str,
  patch: http.Patch<NewShip>,
) -> Response {
  database.write(request, center, (state, tx) => {
    round = state.open_round(round_id, tx.now)
    entry = error.found(state.ships.get((round_id, ship_id)))
    was = NewShip { agent: entry.agent_name, details: format.Flat(details_of(entry)) }
    new = patch.applied_to(was)
    state.ships.put((round_id, ship_id), entries.new_entry(tx, new.agent, new.details.value))
    entries.require_own_name(state, round_id, ship_id, new.details.value.name)
    line = state.line(round_id)
    starts = entries.require_time_for_all(round, line)
    http.json_of(200, ship_replies.in_open_round(line, starts, ship_id))
  })
}

fn withdraw(center: Staff<Text>, request: Request, round_id: Str, ship_id: Str) -> Response {
  database.write(request, center, (state, tx) => {
    round = state.open_round(round_id, tx.now)
    _ = error.found(state.ships.get((round_id, ship_id)))
    state.ships.remove((round_id, ship_id))
    state.remove_ship_costs(round_id, ship_id)

    // A ship that moves up may take the tide that a later one needs.
    _ = entries.require_time_for_all(round, state.line(round_id))
    http.empty(204)
  })
}

data ShipsResponse is Json { ships: List<ShipResponse> }

fn list(caller: SignedIn<Text>, request: Request, round_id: Str) -> ShipsResponse {
  database.read(request, state => ShipsResponse { ships: ships_for(state, caller, round_id) })
}

fn show(caller: SignedIn<Text>, request: Request, round_id: Str, ship_id: Str) -> ShipResponse {
  database.read(request, state => ship_for(state, caller, round_id, ship_id))
}
