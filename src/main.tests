// These tests run the real server on a simulated network, disk and clock.
import server/access_test { Customer }
import server/request_search
import server/scenarios { anonymous }
import ./scenes { at, center_settings, log_in, new_round, open_round, sign_up }

with scenarios

fn with_server(scene: fn()) { scenarios.run(main, settings: center_settings, scene) }

test "only the center opens a round" {
  with_server(() => {
    expect open_round(anonymous()).status() == 401
    expect open_round(sign_up("ann")).status() == 403

    opened = open_round(log_in("center"))
    expect opened.status() == 201
    expect opened.text_at("starts_at") == at("12:00") and opened.int_at("gap_minutes") == 10
  })
}

test "a round whose times make no sense is refused" {
  with_server(() => {
    center = log_in("center")
    for body in [
      new_round(at("08:00"), at("12:00"), at("23:00")),
      new_round(at("12:01"), at("12:00"), at("23:00")),
      new_round(at("11:00"), at("12:00"), at("12:00")),
      new_round(at("11:00"), "2027-03-01T12:00:30Z", at("23:00")),
      new_round(at("11:00"), at("12:00"), "2027-04-01T12:01:00Z"),
      new_round(at("11:00"), at("12:00"), at("23:00"), gap_minutes: -1),
    ] {
      expect center.post("/rounds", body).status() == 400
    }
  })
}

test "a round may touch another, but not overlap it" {
  with_server(() => {
    center = log_in("center")
    _ = open_round(center)
    for (starts_at, ends_at, status) in [
      ("11:00", "12:01", 409),
      ("22:59", "23:30", 409),
      ("13:00", "14:00", 409),
      ("11:00", "23:30", 409),
      ("11:00", "12:00", 201),
      ("23:00", "23:30", 201),
    ] {
      body = new_round(at("10:00"), at(starts_at), at(ends_at))
      expect center.post("/rounds", body).status() == status
    }
  })
}

test "agents see the rounds, latest first" {
  with_server(() => {
    (center, ann) = (log_in("center"), sign_up("ann"))
    id = open_round(center).text_at("id")
    _ = center.post("/rounds", new_round(at("10:00"), at("10:00"), at("12:00")))

    first = ann.get("/rounds?limit=1")
    expect first.int_at("rounds.size") == 1 and first.text_at("rounds.0.id") == id
    second = ann.get("/rounds?from={first.text_at("next")}")
    expect second.text_at("rounds.0.starts_at") == at("10:00") and second.json_at("next") == "null"
    expect ann.get("/rounds/{id}").text_at("closes_at") == at("11:00")
    expect ann.get("/rounds/nothing").status() == 404
  })
}

// A customer is one agent.
fn set_up_customer(name: Str) -> Customer {
  (agent, spare, center) = (sign_up(name), log_in(name), log_in("center"))
  _ = open_round(center)
  Customer {
    people: [agent],
    staff: [center],
    staff_only: ["POST /rounds"],
    leavers: [(spare, spare.new_request("POST", "/logout", ""))],
  }
}

// This sends thousands of generated requests, and fails if one breaks a rule in state.stet, causes
// a panic or gets a 500.
test "no sequence of requests breaks a rule" (seed: request_search.Seed) {
  request_search.run(with_server, seed, set_up_customer)
}
