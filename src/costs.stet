// The routes by which an agent states a ship's sealed cost. Nobody else can use them, not even the
// center, and no other reply has a cost in it.
import json { Json }
import server/http { Request, Response, SignedIn }
import server/verbs { Verbs }
import ./access
import ./money { HourlyCost }
import ./state { database, State }

pub fn add_routes(edit router: http.Router<Text>) {
  router.write("PUT /rounds/:round_id/ships/:ship_id/cost", set)
  router.write("DELETE /rounds/:round_id/ships/:ship_id/cost", retract)
  router.read("GET /rounds/:round_id/ships/:ship_id/cost", show)
}

data NewCost is Json { cents_per_hour: HourlyCost }

pub data CostResponse { cents_per_hour: Int? }
CostResponse is Json { writes_null = true }

fn set(
  caller: SignedIn<Text>,
  request: Request,
  round_id: Str,
  ship_id: Str,
  new: NewCost,
) -> Response {
  database.write(request, caller, (state, tx) => {
    access.require_agent(state, tx.user_id, round_id, ship_id)
    _ = state.open_round(round_id, tx.now)
    state.put_cost(round_id, ship_id, tx.user_id, new.cents_per_hour)
    http.empty(204)
  })
}

fn retract(caller: SignedIn<Text>, request: Request, round_id: Str, ship_id: Str) -> Response {
  database.write(request, caller, (state, tx) => {
    access.require_agent(state, tx.user_id, round_id, ship_id)
    _ = state.open_round(round_id, tx.now)

    // A full disk shows whether this writes, so that mustn't depend on a former agent's cost.
    if state.own_cost(caller, round_id, ship_id) is not none {
      state.remove_cost(round_id, ship_id, tx.user_id)
      tx.allow_when_full()
    }

    http.empty(204)
  })
}

fn show(caller: SignedIn<Text>, request: Request, round_id: Str, ship_id: Str) -> CostResponse {
  database.read(request, state => cost_for(state, caller, round_id, ship_id))
}

pub fn cost_for(state: State, caller: SignedIn<Text>, round_id: Str, ship_id: Str) -> CostResponse {
  access.require_agent(state, caller.id, round_id, ship_id)
  CostResponse { cents_per_hour: state.own_cost(caller, round_id, ship_id) }
}
