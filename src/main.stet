// A service that reorders the ships waiting for a channel by their sealed costs of delay.
import cores
import error
import json
import settings
import system
import server/auth
import server/config
import server/http
import server/members
import server/private_rows
import server/saved_state
import ./accounts
import ./closing
import ./costs
import ./emergencies
import ./privacy
import ./revising
import ./rounds
import ./ships
import ./state { center_role, database, State }

// A stored cost is only unsealed for the agent who stated it, and to close or revise its round.
claim never uses private_rows.read_as except [State.own_cost, State.unseal]
claim never uses State.unseal except [closing.close, revising.revise]

// No other route may close or revise a copy of a round, to see how it would come out.
claim never uses closing.close except [closing.close_if_due, rounds.close_early]
claim never uses revising.revise except [emergencies.enter, emergencies.declare]

fn add_routes(edit router: http.Router<Text>) {
  accounts.add_routes(edit router)
  rounds.add_routes(edit router)
  ships.add_routes(edit router)
  costs.add_routes(edit router)
  emergencies.add_routes(edit router)
  closing.add_job(edit router)
  router.health("/healthz", () => true)
}

fn sign_in(request: http.SignInRequest) -> auth.SignIn<Text> {
  members.identify_caller(request, database.members())
}

// The library's format, and a field for each value that a refusal carries, such as a ship's name.
fn errors(request: http.Request, failure: error.Error) -> http.Response {
  (message, values) = failure.sentence() else return http.coded_errors(request, failure)
  var body = json.object().put("error", failure.client_code()).put("message", message)
  for (name, value) in values { body = body.put(name, value) }
  http.json(failure.status, body.finish())
}

fn main() {
  system.private_file_modes()  // so that this machine's other users can't read what it saves
  host = settings.host("HOST") else "127.0.0.1"
  port = settings.port("PORT") else 8080
  http_config = http.Config { max_body: 65_536, staff_role: center_role }

  // Check the settings first, since opening the data may upgrade it, and that can't be undone.
  http_config.validate(host)
  with saved_state.Store = database.open() {
    accounts.set_up_center()
    cores.each(config.core_count(port), _ => {
      http.serve(host, port, http_config, sign_in, errors, add_routes, store: database.upkeep())
    })
  }
}
