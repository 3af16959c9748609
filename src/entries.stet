// Putting a ship in a round, and the refusals that the routes for ships and emergencies share.
import error
import unicode
import server/saved_state { Tx }
import ./minutes { Minute }
import ./refusals
import ./ship_details { Details }
import ./state { center_role, Entry, Round, State }
import ./timetable

// Enters a new ship in the round, and returns its id.
pub fn add(
  edit state: State,
  edit tx: Tx,
  round_id: Str,
  agent_name: Str,
  details: Details,
) -> Text {
  entry = new_entry(tx, agent_name, details)
  ship_id = tx.new_id()
  state.ships.insert((round_id, ship_id), entry)
  require_own_name(state, round_id, ship_id, details.name)
  ship_id
}

pub fn new_entry(tx: Tx, agent_name: Str, details: Details) -> Entry {
  agent = error.check_field("agent", tx.members.by_name(agent_name), "has no account")
  error.check(agent.role < center_role, "the center can't be a ship's agent")
  Entry { name: details.name, agent_id: agent.id, agent_name: agent.name, ship: details.ship() }
}

pub fn require_own_name(state: State, round_id: Str, ship_id: Str, name: Str) {
  key = unicode.name_key(name)
  if state.line(round_id)
      .any(((id, other)) => id != ship_id and unicode.name_key(other.name) == key) {
    fail error.conflict("the round already has a ship of that name", code: "duplicate_ship")
  }
}

// Returns each ship's time under arrival order. If one has none, this names it in a 409, which
// undoes the edit that stranded it.
pub fn require_time_for_all(round: Round, line: [(Text, Entry)]) -> List<Minute> {
  timetable.arrival_order(round.channel, line.map(((_, entry)) => entry.ship)) catch e {
    fail refusals.naming_ship(
      line[e.index].1.name,
      "no_passage",
      "that would leave a ship with no passage inside its tide windows and the round",
    )
  }
}
