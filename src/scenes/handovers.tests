// Handing a ship to another agent, and what becomes of its costs.
import tasks
import server/scenarios { TestClient, power_loss, start }
import /src/main { with_server }
import ./helpers {
  Port, as_emergency, conflict_in, cost_seen_by, on_tides, open_port, pair_outcome, sign_up,
  state_cost, wait_until,
}

with scenarios

// Ann's Aurora and then Bo's Borealis were entered, and both arrive at 03:00. Returns the port, a
// third agent called Cy, and the two paths.
fn tied_round() -> (Port, TestClient, Text, Text) {
  port = open_port()
  (aurora, borealis) = (port.enter("Aurora", "ann", "03:00"), port.enter("Borealis", "bo", "03:00"))
  (port, sign_up("cy"), aurora, borealis)
}

test "a ship that's handed over keeps its id and place, and is the new agent's for good at closing" {
  with_server(() => {
    (port, cy, aurora, borealis) = tied_round()
    entered = port.center.get(aurora).body
    handed = port.hand_over(aurora, "CY")
    expect handed.status() == 200 and handed.body == entered.replace(`"ann"`, `"cy"`)
    expect port.queue_seen_by(port.center) == ["Aurora 06:00", "Borealis 07:00"]
    expect port.queue_seen_by(cy) == ["Aurora 06:00"] and cy.get(aurora).body == handed.body
    expect port.queue_seen_by(port.ann) == [] and port.ann.get(aurora).status() == 404

    expect state_cost(cy, aurora, 100_00).status() == 204
    expect state_cost(port.bo, borealis, 900_00).status() == 204
    port.close()
    expect port.outcome_seen_by(port.center) == pair_outcome
    expect port.outcome_seen_by(cy) == ["Aurora 07:00 50000"]
    expect port.outcome_seen_by(port.ann) == []

    expect conflict_in(port.hand_over(aurora, "ann")) == "closed"
    expect cy.get(aurora).text_at("agent") == "cy"
    power_loss()
    start([])
    expect cy.get(aurora).text_at("agent") == "cy" and port.ann.get(aurora).status() == 404
  })
}

test "one request both hands a ship over and amends it" {
  with_server(() => {
    (port, _, aurora, _) = tied_round()
    body = `{"agent":"bo","arrives_at":"2027-03-02T04:00:00Z"}`
    expect port.center.patch(aurora, body).status() == 200
    expect port.queue_seen_by(port.bo) == ["Borealis 06:00", "Aurora 07:00"]
  })
}

test "a refused handover saves nothing" {
  with_server(() => {
    (port, cy, aurora, _) = tied_round()
    entered = port.ann.get(aurora).body
    for (body, code) in [
      (`{"agent":"cy","name":"Borealis"}`, "duplicate_ship"),
      (`{"agent":"cy","arrives_at":"2027-03-02T19:01:00Z"}`, "no_passage"),
    ] {
      expect conflict_in(port.center.patch(aurora, body)) == code
    }

    for body in [
      `{"agent":"nobody"}`,
      `{"agent":"center"}`,
      `{"agent":null}`,
      `{"agent":""}`,
      `{"agent":"nobody","name":"Astra"}`,
      `{"agent":"cy","passage_minutes":0}`,
    ] {
      expect port.center.patch(aurora, body).status() == 400
    }

    for agent in [port.ann, cy] { expect agent.patch(aurora, `{"agent":"cy"}`).status() == 403 }
    expect port.ann.get(aurora).body == entered and port.queue_seen_by(cy) == []

    wait_until("05:00")
    expect conflict_in(port.hand_over(aurora, "cy")) == "closed"
  })
}

test "a ship may be handed to its present agent, or back to a former one" {
  with_server(() => {
    (port, cy, aurora, _) = tied_round()
    entered = port.ann.get(aurora).body
    for agent in ["ann", "ANN"] {
      same = port.hand_over(aurora, agent)
      expect same.status() == 200 and same.body == entered
    }

    for agent in ["cy", "ann"] {
      expect port.hand_over(aurora, agent).text_at("agent") == agent
    }

    expect port.queue_seen_by(port.ann) == ["Aurora 06:00"] and port.ann.get(aurora).body == entered
    expect port.queue_seen_by(cy) == []
  })
}

test "a handover keeps a ship's tides and priority, and a later amendment keeps its new agent" {
  with_server(() => {
    port = open_port()
    tides = on_tides([("09:00", "10:00"), ("14:00", "15:00")])
    deep = port.enter("Deep", "ann", "04:00", tides + as_emergency)
    entered = port.ann.get(deep).body
    expect port.hand_over(deep, "bo").body == entered.replace(`"ann"`, `"bo"`)
    expect port.center.patch(deep, `{"name":"Deeper"}`).text_at("agent") == "bo"
  })
}

// By Ann's cost, Aurora would sell her place both at closing and in the revision.
test "a former agent's cost is neither shown to the new one nor used for their ship" {
  with_server(() => {
    (port, cy) = (open_port(), sign_up("cy"))
    (aurora, _) = port.enter_pair()
    expect port.hand_over(aurora, "cy").status() == 200
    expect cost_seen_by(cy, aurora) == "null"
    for reply in [
      port.ann.get("{aurora}/cost"),
      port.ann.delete("{aurora}/cost"),
      state_cost(port.ann, aurora, 1),
    ] {
      expect reply.status() == 404
    }

    port.close()
    expect port.outcome_seen_by(cy) == ["Aurora 06:00 0"]
    _ = port.try_emergency("Mercy", "bo", "05:00")
    expect port.outcome_seen_by(cy) == ["Aurora 07:00 0"]
  })
}

test "no handover, and nothing that another agent does, changes the cost that Ann stated" {
  with_server(() => {
    (port, cy) = (open_port(), sign_up("cy"))
    (aurora, _) = port.enter_pair()
    expect port.hand_over(aurora, "ANN").status() == 200
    expect port.center.patch(aurora, `{"agent":"cy","name":"Borealis"}`).status() == 409
    expect cost_seen_by(port.ann, aurora) == "10000"

    _ = port.hand_over(aurora, "cy")
    expect state_cost(cy, aurora, 500).status() == 204 and cost_seen_by(cy, aurora) == "500"
    expect cy.delete("{aurora}/cost").status() == 204 and cost_seen_by(cy, aurora) == "null"
    expect state_cost(cy, aurora, 2_000_00).status() == 204
    power_loss()
    start([])

    _ = port.hand_over(aurora, "ann")
    expect cost_seen_by(port.ann, aurora) == "10000" and cy.get("{aurora}/cost").status() == 404
    port.close()
    expect port.outcome_seen_by(port.center) == pair_outcome
  })
}

test "a ship that two agents stated costs for can be withdrawn, or its round canceled" {
  is_canceled = each(false, true)
  with_server(() => {
    port = open_port()
    (aurora, _) = port.enter_pair()
    _ = port.hand_over(aurora, "bo")
    expect state_cost(port.bo, aurora, 500).status() == 204
    expect port.center.delete(if is_canceled { port.round } else { aurora }).status() == 204
  })
}

test "a handover that races with closing counts if and only if it was accepted" {
  with_server(() => {
    (port, cy) = (open_port(), sign_up("cy"))
    (aurora, _) = port.enter_pair()
    statuses = simulate(only: [], () => tasks.map_index(4, i => match i {
      0 => port.hand_over(aurora, "cy").status()
      1 => state_cost(cy, aurora, 500_00).status()
      2 => state_cost(port.ann, aurora, 300_00).status()
      else => port.center.post("{port.round}/close", "").status()
    }))

    expect statuses[3] == 200
    outcome = match statuses[..3] {
      [200, 204, 204 | 404] => "Aurora 07:00 70000"
      [200, 404 | 409, 204 | 404] => "Aurora 06:00 0"
      [409, 404, 204] => "Aurora 07:00 60000"
      [409, 404, 409] => "Aurora 07:00 50000"
      else => panic("no order of the requests gives {statuses}")
    }

    (agent, outsider) = if statuses[0] == 200 { (cy, port.ann) } else { (port.ann, cy) }
    expect port.outcome_seen_by(agent) == [outcome] and port.outcome_seen_by(outsider) == []
  })
}
