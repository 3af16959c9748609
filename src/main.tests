// These tests run the real server on a simulated network, disk and clock.
import server/access_test { Customer }
import server/request_search
import server/scenarios { anonymous }
import ./scenes { at, center_settings, log_in, new_round, open_round, sign_up }

with scenarios

fn with_server(scene: fn()) { scenarios.run(main, settings: center_settings, scene) }

test "only the center opens a round" {
  with_server(() => {
    expect open_round(anonymous()).status() == 401
    expect open_round(sign_up("ann")).status() == 403

    opened = open_round(log_in("center"))
    expect opened.status() == 201
    expect opened.text_at("starts_at") == at("12:00") and opened.int_at("gap_minutes") == 10
  })
}

test "a round whose times make no sense is refused" {
  with_server(() => {
    center = log_in("center")
    for body in [
      new_round(at("08:00"), at("12:00"), at("23:00")),
      new_round(at("12:01"), at("12:00"), at("23:00")),
      new_round(at("11:00"), at("12:00"), at("12:00")),
      new_round(at("11:00"), "2027-03-01T12:00:30Z", at("23:00")),
      new_round(at("11:00"), at("12:00"), "2027-04-01T12:01:00Z"),
      new_round(at("11:00"), at("12:00"), at("23:00"), gap_minutes: -1),
    ] {
      expect center.post("/rounds", body).status() == 400
    }
  })
}

// A customer is one agent.
fn set_up_customer(name: Str) -> Customer {
  (agent, spare, center) = (sign_up(name), log_in(name), log_in("center"))
  _ = open_round(center)
  Customer {
    people: [agent],
    staff: [center],
    staff_only: ["POST /rounds"],
    leavers: [(spare, spare.new_request("POST", "/logout", ""))],
  }
}

// This sends thousands of generated requests, and fails if one breaks a rule in state.stet, causes
// a panic or gets a 500.
test "no sequence of requests breaks a rule" (seed: request_search.Seed) {
  request_search.run(with_server, seed, set_up_customer)
}
