// Who may see and do what. The center sees every ship but no cost, and an agent sees their own
// ships and costs.
import error
import server/http { SignedIn }
import ./state { center_role, Entry, State }

pub fn may_see(caller: SignedIn<Text>, entry: Entry) -> Bool {
  caller.role >= center_role or caller.id == entry.agent_id
}

// Anyone but the ship's agent gets 404, as if it didn't exist.
pub fn require_agent(state: State, user_id: Str, round_id: Str, ship_id: Str) {
  entry = error.found(state.ships.get((round_id, ship_id)))
  if entry.agent_id != user_id { fail error.not_found() }
}
