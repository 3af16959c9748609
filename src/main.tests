// These tests run the real server on a simulated network, disk and clock.
import tasks
import server/access_test { Customer }
import server/request_search
import server/scenarios { TestClient, anonymous, power_loss, start }
import server/two_worlds { Worlds }
import ./scenes/helpers {
  Port, as_emergency, at, center_settings, conflict_in, cost_seen_by, log_in, new_round, new_ship,
  on_tides, open_port, pair_outcome, sign_up, state_cost, wait_until,
}

with scenarios

pub fn with_server(scene: fn()) { scenarios.run(main, settings: center_settings, scene) }

// Ann's Aurora and then Bo's Borealis were entered, and both arrive at 03:00. Returns the port, a
// third agent called Cy, and the two paths.
fn tied_round() -> (Port, TestClient, Text, Text) {
  port = open_port()
  (aurora, borealis) = (port.enter("Aurora", "ann", "03:00"), port.enter("Borealis", "bo", "03:00"))
  (port, sign_up("cy"), aurora, borealis)
}

test "a ship that's handed over keeps its id and place, and is the new agent's for good at closing" {
  with_server(() => {
    (port, cy, aurora, borealis) = tied_round()
    entered = port.center.get(aurora).body
    handed = port.hand_over(aurora, "CY")
    expect handed.status() == 200 and handed.body == entered.replace(`"ann"`, `"cy"`)
    expect port.queue_seen_by(port.center) == ["Aurora 06:00", "Borealis 07:00"]
    expect port.queue_seen_by(cy) == ["Aurora 06:00"] and cy.get(aurora).body == handed.body
    expect port.queue_seen_by(port.ann) == [] and port.ann.get(aurora).status() == 404

    expect state_cost(cy, aurora, 100_00).status() == 204
    expect state_cost(port.bo, borealis, 900_00).status() == 204
    port.close()
    expect port.outcome_seen_by(port.center) == pair_outcome
    expect port.outcome_seen_by(cy) == ["Aurora 07:00 50000"]
    expect port.outcome_seen_by(port.ann) == []

    expect conflict_in(port.hand_over(aurora, "ann")) == "closed"
    expect cy.get(aurora).text_at("agent") == "cy"
    power_loss()
    start([])
    expect cy.get(aurora).text_at("agent") == "cy" and port.ann.get(aurora).status() == 404
  })
}

test "one request both hands a ship over and amends it" {
  with_server(() => {
    (port, _, aurora, _) = tied_round()
    body = `{"agent":"bo","arrives_at":"2027-03-02T04:00:00Z"}`
    expect port.center.patch(aurora, body).status() == 200
    expect port.queue_seen_by(port.bo) == ["Borealis 06:00", "Aurora 07:00"]
  })
}

test "a refused handover saves nothing" {
  with_server(() => {
    (port, cy, aurora, _) = tied_round()
    entered = port.ann.get(aurora).body
    for (body, code) in [
      (`{"agent":"cy","name":"Borealis"}`, "duplicate_ship"),
      (`{"agent":"cy","arrives_at":"2027-03-02T19:01:00Z"}`, "no_passage"),
    ] {
      expect conflict_in(port.center.patch(aurora, body)) == code
    }

    for body in [
      `{"agent":"nobody"}`,
      `{"agent":"center"}`,
      `{"agent":null}`,
      `{"agent":""}`,
      `{"agent":"nobody","name":"Astra"}`,
      `{"agent":"cy","passage_minutes":0}`,
    ] {
      expect port.center.patch(aurora, body).status() == 400
    }

    for agent in [port.ann, cy] { expect agent.patch(aurora, `{"agent":"cy"}`).status() == 403 }
    expect port.ann.get(aurora).body == entered and port.queue_seen_by(cy) == []

    wait_until("05:00")
    expect conflict_in(port.hand_over(aurora, "cy")) == "closed"
  })
}

test "a ship may be handed to its present agent, or back to a former one" {
  with_server(() => {
    (port, cy, aurora, _) = tied_round()
    entered = port.ann.get(aurora).body
    for agent in ["ann", "ANN"] {
      same = port.hand_over(aurora, agent)
      expect same.status() == 200 and same.body == entered
    }

    for agent in ["cy", "ann"] {
      expect port.hand_over(aurora, agent).text_at("agent") == agent
    }

    expect port.queue_seen_by(port.ann) == ["Aurora 06:00"] and port.ann.get(aurora).body == entered
    expect port.queue_seen_by(cy) == []
  })
}

test "a handover keeps a ship's tides and priority, and a later amendment keeps its new agent" {
  with_server(() => {
    port = open_port()
    tides = on_tides([("09:00", "10:00"), ("14:00", "15:00")])
    deep = port.enter("Deep", "ann", "04:00", tides + as_emergency)
    entered = port.ann.get(deep).body
    expect port.hand_over(deep, "bo").body == entered.replace(`"ann"`, `"bo"`)
    expect port.center.patch(deep, `{"name":"Deeper"}`).text_at("agent") == "bo"
  })
}

// By Ann's cost, Aurora would sell her place both at closing and in the revision.
test "a former agent's cost is neither shown to the new one nor used for their ship" {
  with_server(() => {
    (port, cy) = (open_port(), sign_up("cy"))
    (aurora, _) = port.enter_pair()
    expect port.hand_over(aurora, "cy").status() == 200
    expect cost_seen_by(cy, aurora) == "null"
    for reply in [
      port.ann.get("{aurora}/cost"),
      port.ann.delete("{aurora}/cost"),
      state_cost(port.ann, aurora, 1),
    ] {
      expect reply.status() == 404
    }

    port.close()
    expect port.outcome_seen_by(cy) == ["Aurora 06:00 0"]
    _ = port.try_emergency("Mercy", "bo", "05:00")
    expect port.outcome_seen_by(cy) == ["Aurora 07:00 0"]
  })
}

test "no handover, and nothing that another agent does, changes the cost that Ann stated" {
  with_server(() => {
    (port, cy) = (open_port(), sign_up("cy"))
    (aurora, _) = port.enter_pair()
    expect port.hand_over(aurora, "ANN").status() == 200
    expect port.center.patch(aurora, `{"agent":"cy","name":"Borealis"}`).status() == 409
    expect cost_seen_by(port.ann, aurora) == "10000"

    _ = port.hand_over(aurora, "cy")
    expect state_cost(cy, aurora, 500).status() == 204 and cost_seen_by(cy, aurora) == "500"
    expect cy.delete("{aurora}/cost").status() == 204 and cost_seen_by(cy, aurora) == "null"
    expect state_cost(cy, aurora, 2_000_00).status() == 204
    power_loss()
    start([])

    _ = port.hand_over(aurora, "ann")
    expect cost_seen_by(port.ann, aurora) == "10000" and cy.get("{aurora}/cost").status() == 404
    port.close()
    expect port.outcome_seen_by(port.center) == pair_outcome
  })
}

test "a full disk doesn't tell a new agent whether the former one stated a cost" {
  (has_ann_stated, has_bo_stated) = (each(false, true), each(false, true))
  with_server(() => {
    port = open_port()
    aurora = port.enter("Aurora", "ann", "04:00")
    if has_ann_stated { _ = state_cost(port.ann, aurora, 100_00) }
    _ = port.hand_over(aurora, "bo")
    if has_bo_stated { _ = state_cost(port.bo, aurora, 900_00) }
    scenarios.set_disk_fault(:full)
    expect port.bo.delete("{aurora}/cost").status() == if has_bo_stated { 507 } else { 204 }
    expect state_cost(port.bo, aurora, 500).status() == 507
  })
}

test "a ship that two agents stated costs for can be withdrawn, or its round canceled" {
  is_canceled = each(false, true)
  with_server(() => {
    port = open_port()
    (aurora, _) = port.enter_pair()
    _ = port.hand_over(aurora, "bo")
    expect state_cost(port.bo, aurora, 500).status() == 204
    expect port.center.delete(if is_canceled { port.round } else { aurora }).status() == 204
  })
}

test "a handover that races with closing counts if and only if it was accepted" {
  with_server(() => {
    (port, cy) = (open_port(), sign_up("cy"))
    (aurora, _) = port.enter_pair()
    statuses = simulate(only: [], () => tasks.map_index(4, i => match i {
      0 => port.hand_over(aurora, "cy").status()
      1 => state_cost(cy, aurora, 500_00).status()
      2 => state_cost(port.ann, aurora, 300_00).status()
      else => port.center.post("{port.round}/close", "").status()
    }))

    expect statuses[3] == 200
    outcome = match statuses[..3] {
      [200, 204, 204 | 404] => "Aurora 07:00 70000"
      [200, 404 | 409, 204 | 404] => "Aurora 06:00 0"
      [409, 404, 204] => "Aurora 07:00 60000"
      [409, 404, 409] => "Aurora 07:00 50000"
      else => panic("no order of the requests gives {statuses}")
    }

    (agent, outsider) = if statuses[0] == 200 { (cy, port.ann) } else { (port.ann, cy) }
    expect port.outcome_seen_by(agent) == [outcome] and port.outcome_seen_by(outsider) == []
  })
}

// This runs in two worlds, and Ann states a cost in only one. Then the others try every route, and
// the test fails if they're sent anything different. Bo states no cost, so no payment can tell.
test "nobody else can tell whether Ann has stated a cost" {
  two_worlds.run(with_server, worlds => {
    port = open_port()
    ship = port.enter("Aurora", "ann", "04:00")
    _ = port.enter("Borealis", "bo", "04:30")
    _ = worlds.secretly(
      owner: port.ann,
      outsiders: [port.center, port.bo, anonymous()],
      () => state_cost(port.ann, ship, 500),
    )
  })
}

// Bo's cost would buy Aurora's place, if Ann's still counted.
test "neither a new agent nor the center can tell whether the former one stated a cost" {
  set_time_limit(5m)
  is_closed = each(false, true)
  two_worlds.run(with_server, worlds => {
    (port, cy) = (open_port(), sign_up("cy"))
    aurora = port.enter("Aurora", "ann", "04:00")
    _ = state_cost(port.bo, port.enter("Borealis", "bo", "04:30"), 900_00)
    _ = worlds.secretly(
      owner: port.ann,
      outsiders: [port.center, port.bo, cy],
      () => state_cost(port.ann, aurora, 500),
    )

    _ = cost_seen_by(port.ann, aurora)  // The test needs its owner to see the secret.
    expect port.hand_over(aurora, "cy").status() == 200
    if is_closed {
      port.close()
      for client in [port.center, port.bo, cy] { try_closed_writes(client, port.round, aurora) }
    }
  })
}

test "an agent who gets a ship back can't tell whether a cost was stated for it meanwhile" {
  two_worlds.run(with_server, worlds => {
    port = open_port()
    aurora = port.enter("Aurora", "ann", "04:00")
    _ = state_cost(port.ann, aurora, 100_00)
    _ = port.hand_over(aurora, "bo")
    _ = worlds.secretly(
      owner: port.bo,
      outsiders: [port.center, port.ann],
      () => state_cost(port.bo, aurora, 500),
    )

    _ = cost_seen_by(port.bo, aurora)
    expect port.hand_over(aurora, "ann").status() == 200
  })
}

// Ann's ship is an hour ahead of Bo's, and an hour costs him $900. Her cost is the first of these
// in one world, and the second in the other. Returns her ship's path.
fn hide_cost(edit worlds: Worlds, port: Port, costs: (Int, Int), outsiders: [TestClient]) -> Text {
  (aurora, _) = port.enter_pair()
  _ = worlds.secretly_either(
    owner: port.ann,
    outsiders,
    () => state_cost(port.ann, aurora, costs.0),
    () => state_cost(port.ann, aurora, costs.1),
  )

  aurora
}

// two_worlds only makes up writes that could work, and after closing none of these can.
fn try_closed_writes(client: TestClient, round: Str, ship: Str) {
  for reply in [
    client.post("{round}/close", ""),
    client.post("{round}/emergencies", new_ship("Too late", "ann", "19:01")),
    client.patch(ship, `{"passage_minutes":40}`),
    client.delete("{ship}/cost"),
    client.delete(ship),
    client.delete(round),
  ] {
    expect reply.status() is 403 | 404 | 409
  }
}

test "before closing, nobody can tell a cost that would trade places from one that wouldn't" {
  two_worlds.run(
    with_server,
    worlds => {
      port = open_port()
      aurora = hide_cost(edit worlds, port, (100_00, 2_000_00), [port.center, port.bo, anonymous()])
      for (client, status) in [(port.center, 409), (port.bo, 403), (anonymous(), 401)] {
        outsider = Port { ..port, center: client }
        expect outsider.try_emergency("Mercy", "bo", "05:00").status() == status
        expect outsider.declare(aurora).status() == status
      }
    },
    except: ["POST /rounds/:round_id/close"],
  )
}

// In the first pair both costs keep Ann's place. In the second both sell it, and the odd cent makes
// the price the same.
test "after closing, nobody can tell two costs apart that gave the same times and amounts" {
  set_time_limit(5m)
  costs = each((950_00, 2_000_00), (99_99, 100_00))
  two_worlds.run(with_server, worlds => {
    port = open_port()
    aurora = hide_cost(edit worlds, port, costs, [port.center, port.bo, anonymous()])
    wait_until("05:01")
    kept: List<Text> = ["Aurora 06:00 0", "Borealis 07:00 0"]
    expect port.outcome_seen_by(port.center) == if costs.0 == 99_99 { pair_outcome } else { kept }
    for client in [port.center, port.bo] { try_closed_writes(client, port.round, aurora) }
  })
}

test "after closing, an agent whose ship had no part in an exchange can't tell that it was made" {
  two_worlds.run(with_server, worlds => {
    (port, cy) = (open_port(), sign_up("cy"))
    _ = state_cost(cy, port.enter("Corvus", "cy", "04:45"), 50_00)
    aurora = hide_cost(edit worlds, port, (100_00, 2_000_00), [cy, anonymous()])
    wait_until("05:01")
    expect port.outcome_seen_by(cy) == ["Corvus 08:00 0"]
    try_closed_writes(cy, port.round, aurora)
    expect cy.post("{aurora}/emergency", "").status() == 403
  })
}

// Each of Ann's costs keeps her place, at closing and in both revisions.
test "a revision gives away no more of a cost than its times and amounts do" {
  set_time_limit(5m)
  two_worlds.run(with_server, worlds => {
    port = open_port()
    aurora = hide_cost(edit worlds, port, (950_00, 2_000_00), [port.center, port.bo, anonymous()])
    port.close()
    expect port.try_emergency("Mercy", "bo", "05:00").status() == 201
    expect port.declare(aurora).status() == 200
    expect port.outcome_seen_by(port.center)
      == ["Mercy 06:00 0", "Aurora 07:00 0", "Borealis 08:00 0"]
    for client in [port.center, port.bo] { try_closed_writes(client, port.round, aurora) }
  })
}

// Closes a round on this day with a ship of the agent's, and revises it by each route.
fn set_up_revised_round(center: TestClient, name: Str, day: Str) {
  terms = new_round(at("00:00", day), at("01:00", day), at("23:00", day))
  round = "/rounds/{center.post("/rounds", terms).text_at("id")}"
  ids = ["moon", "comet"].map(word => {
    body = new_ship("{name} {word}", name, "10:00", `,"is_emergency":false`)
    center.post("{round}/ships", body).text_at("id")
  })

  _ = center.post("{round}/close", "")
  tides = on_tides([("01:00", "05:00"), ("14:00", "17:00")], day)
  _ = center.post("{round}/emergencies", new_ship("{name} rescue", name, "10:00", tides))
  _ = center.post("{round}/ships/{ids[1]}/emergency", "")
}

// A customer is one agent, who has a ship in an open round, and some in a revised one.
fn set_up_customer(name: Str) -> Customer {
  (agent, spare, center) = (sign_up(name), log_in(name), log_in("center"))
  number = center.get("/rounds").int_at("rounds.size")
  day = "2027-03-1{number}"
  terms = new_round(at("00:00", day), at("01:00", day), at("23:00", day))
  ships = "/rounds/{center.post("/rounds", terms).text_at("id")}/ships"
  tides = on_tides([("02:00", "05:00"), ("14:00", "17:00")], day)
  ship = center.post(ships, new_ship("{name} star", name, "10:00", tides))
  path = "{ships}/{ship.text_at("id")}"
  _ = center.patch(path, `{"agent":"` + name + `","passage_minutes":45` + tides + "}")
  _ = state_cost(agent, path, 12_000)

  set_up_revised_round(center, name, "2027-04-1{number}")

  // This leaves a free day, on which the tests can open a round of their own that soon closes.
  free = new_round(at("11:00", day: "2027-03-01"), at("06:00"), at("20:00"))
  _ = center.delete("/rounds/{center.post("/rounds", free).text_at("id")}")
  Customer {
    people: [agent],
    staff: [center],
    staff_only: [
      "POST /rounds",
      "DELETE /rounds/:round_id",
      "POST /rounds/:round_id/close",
      "POST /rounds/:round_id/emergencies",
      "POST /rounds/:round_id/ships",
      "POST /rounds/:round_id/ships/:ship_id/emergency",
      "PATCH /rounds/:round_id/ships/:ship_id",
      "DELETE /rounds/:round_id/ships/:ship_id",
    ],
    leavers: [(spare, spare.new_request("POST", "/logout", ""))],
  }
}

test "each route keeps agents apart" {
  set_time_limit(5m)
  access_test.run(with_server, set_up_customer, [
    :shared("GET /rounds"),
    :shared("GET /rounds/:round_id"),
    :shared_input("GET /rounds/:round_id/ships", "round_id"),
  ])
}

// This sends thousands of generated requests, and fails if one breaks a rule in state.stet, causes
// a panic or gets a 500.
test "no sequence of requests breaks a rule" (seed: request_search.Seed) {
  set_time_limit(5m)
  request_search.run(with_server, seed, set_up_customer)
}
