// The tests that find every route by themselves. Like those in src/scenes/, which go by subject,
// they run the real server on a simulated network, disk and clock.
import server/access_test { Customer }
import server/request_search
import server/scenarios { TestClient }
import ./scenes/helpers {
  at, center_settings, log_in, new_round, new_ship, on_tides, sign_up, state_cost,
}

with scenarios

pub fn with_server(scene: fn()) { scenarios.run(main, settings: center_settings, scene) }

// Closes a round on this day with a ship of the agent's, and revises it by each route.
fn set_up_revised_round(center: TestClient, name: Str, day: Str) {
  terms = new_round(at("00:00", day), at("01:00", day), at("23:00", day))
  round = "/rounds/{center.post("/rounds", terms).text_at("id")}"
  ids = ["moon", "comet"].map(word => {
    body = new_ship("{name} {word}", name, "10:00", `,"is_emergency":false`)
    center.post("{round}/ships", body).text_at("id")
  })

  _ = center.post("{round}/close", "")
  tides = on_tides([("01:00", "05:00"), ("14:00", "17:00")], day)
  _ = center.post("{round}/emergencies", new_ship("{name} rescue", name, "10:00", tides))
  _ = center.post("{round}/ships/{ids[1]}/emergency", "")
}

// A customer is one agent, who has a ship in an open round, and some in a revised one.
fn set_up_customer(name: Str) -> Customer {
  (agent, spare, center) = (sign_up(name), log_in(name), log_in("center"))
  number = center.get("/rounds").int_at("rounds.size")
  day = "2027-03-1{number}"
  terms = new_round(at("00:00", day), at("01:00", day), at("23:00", day))
  ships = "/rounds/{center.post("/rounds", terms).text_at("id")}/ships"
  tides = on_tides([("02:00", "05:00"), ("14:00", "17:00")], day)
  ship = center.post(ships, new_ship("{name} star", name, "10:00", tides))
  path = "{ships}/{ship.text_at("id")}"
  _ = center.patch(path, `{"agent":"` + name + `","passage_minutes":45` + tides + "}")
  _ = state_cost(agent, path, 12_000)

  set_up_revised_round(center, name, "2027-04-1{number}")

  // This leaves a free day, on which the tests can open a round of their own that soon closes.
  free = new_round(at("11:00", day: "2027-03-01"), at("06:00"), at("20:00"))
  _ = center.delete("/rounds/{center.post("/rounds", free).text_at("id")}")
  Customer {
    people: [agent],
    staff: [center],
    staff_only: [
      "POST /rounds",
      "DELETE /rounds/:round_id",
      "POST /rounds/:round_id/close",
      "POST /rounds/:round_id/emergencies",
      "POST /rounds/:round_id/ships",
      "POST /rounds/:round_id/ships/:ship_id/emergency",
      "PATCH /rounds/:round_id/ships/:ship_id",
      "DELETE /rounds/:round_id/ships/:ship_id",
    ],
    leavers: [(spare, spare.new_request("POST", "/logout", ""))],
  }
}

test "each route keeps agents apart" {
  set_time_limit(5m)
  access_test.run(with_server, set_up_customer, [
    :shared("GET /rounds"),
    :shared("GET /rounds/:round_id"),
    :shared_input("GET /rounds/:round_id/ships", "round_id"),
  ])
}

// This sends thousands of generated requests, and fails if one breaks a rule in src/rules/, causes
// a panic or gets a 500.
test "no sequence of requests breaks a rule" (seed: request_search.Seed) {
  set_time_limit(5m)
  request_search.run(with_server, seed, set_up_customer)
}
