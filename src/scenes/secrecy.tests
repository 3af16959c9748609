// Whether anyone can tell anything of a cost that isn't theirs.
import server/scenarios { TestClient, anonymous }
import server/two_worlds { Worlds }
import /src/main { with_server }
import ./helpers {
  Port, cost_seen_by, new_ship, open_port, pair_outcome, sign_up, state_cost, wait_until,
}

with scenarios

// Ann's ship is an hour ahead of Bo's, and an hour costs him $900. Her cost is the first of these
// in one world, and the second in the other. Returns her ship's path.
fn hide_cost(edit worlds: Worlds, port: Port, costs: (Int, Int), outsiders: [TestClient]) -> Text {
  (aurora, _) = port.enter_pair()
  _ = worlds.secretly_either(
    owner: port.ann,
    outsiders,
    () => state_cost(port.ann, aurora, costs.0),
    () => state_cost(port.ann, aurora, costs.1),
  )

  aurora
}

// two_worlds only makes up writes that could work, and after closing none of these can.
fn try_closed_writes(client: TestClient, round: Str, ship: Str) {
  for reply in [
    client.post("{round}/close", ""),
    client.post("{round}/emergencies", new_ship("Too late", "ann", "19:01")),
    client.patch(ship, `{"passage_minutes":40}`),
    client.delete("{ship}/cost"),
    client.delete(ship),
    client.delete(round),
  ] {
    expect reply.status() is 403 | 404 | 409
  }
}

// This runs in two worlds, and Ann states a cost in only one. Then the others try every route, and
// the test fails if they're sent anything different. Bo states no cost, so no payment can tell.
test "nobody else can tell whether Ann has stated a cost" {
  two_worlds.run(with_server, worlds => {
    port = open_port()
    ship = port.enter("Aurora", "ann", "04:00")
    _ = port.enter("Borealis", "bo", "04:30")
    _ = worlds.secretly(
      owner: port.ann,
      outsiders: [port.center, port.bo, anonymous()],
      () => state_cost(port.ann, ship, 500),
    )
  })
}

// Bo's cost would buy Aurora's place, if Ann's still counted.
test "neither a new agent nor the center can tell whether the former one stated a cost" {
  set_time_limit(5m)
  is_closed = each(false, true)
  two_worlds.run(with_server, worlds => {
    (port, cy) = (open_port(), sign_up("cy"))
    aurora = port.enter("Aurora", "ann", "04:00")
    _ = state_cost(port.bo, port.enter("Borealis", "bo", "04:30"), 900_00)
    _ = worlds.secretly(
      owner: port.ann,
      outsiders: [port.center, port.bo, cy],
      () => state_cost(port.ann, aurora, 500),
    )

    _ = cost_seen_by(port.ann, aurora)  // The test needs its owner to see the secret.
    expect port.hand_over(aurora, "cy").status() == 200
    if is_closed {
      port.close()
      for client in [port.center, port.bo, cy] { try_closed_writes(client, port.round, aurora) }
    }
  })
}

test "an agent who gets a ship back can't tell whether a cost was stated for it meanwhile" {
  two_worlds.run(with_server, worlds => {
    port = open_port()
    aurora = port.enter("Aurora", "ann", "04:00")
    _ = state_cost(port.ann, aurora, 100_00)
    _ = port.hand_over(aurora, "bo")
    _ = worlds.secretly(
      owner: port.bo,
      outsiders: [port.center, port.ann],
      () => state_cost(port.bo, aurora, 500),
    )

    _ = cost_seen_by(port.bo, aurora)
    expect port.hand_over(aurora, "ann").status() == 200
  })
}

test "before closing, nobody can tell a cost that would trade places from one that wouldn't" {
  two_worlds.run(
    with_server,
    worlds => {
      port = open_port()
      aurora = hide_cost(edit worlds, port, (100_00, 2_000_00), [port.center, port.bo, anonymous()])
      for (client, status) in [(port.center, 409), (port.bo, 403), (anonymous(), 401)] {
        outsider = Port { ..port, center: client }
        expect outsider.try_emergency("Mercy", "bo", "05:00").status() == status
        expect outsider.declare(aurora).status() == status
      }
    },
    except: ["POST /rounds/:round_id/close"],
  )
}

// In the first pair both costs keep Ann's place. In the second both sell it, and the odd cent makes
// the price the same.
test "after closing, nobody can tell two costs apart that gave the same times and amounts" {
  set_time_limit(5m)
  costs = each((950_00, 2_000_00), (99_99, 100_00))
  two_worlds.run(with_server, worlds => {
    port = open_port()
    aurora = hide_cost(edit worlds, port, costs, [port.center, port.bo, anonymous()])
    wait_until("05:01")
    kept: List<Text> = ["Aurora 06:00 0", "Borealis 07:00 0"]
    expect port.outcome_seen_by(port.center) == if costs.0 == 99_99 { pair_outcome } else { kept }
    for client in [port.center, port.bo] { try_closed_writes(client, port.round, aurora) }
  })
}

test "after closing, an agent whose ship had no part in an exchange can't tell that it was made" {
  two_worlds.run(with_server, worlds => {
    (port, cy) = (open_port(), sign_up("cy"))
    _ = state_cost(cy, port.enter("Corvus", "cy", "04:45"), 50_00)
    aurora = hide_cost(edit worlds, port, (100_00, 2_000_00), [cy, anonymous()])
    wait_until("05:01")
    expect port.outcome_seen_by(cy) == ["Corvus 08:00 0"]
    try_closed_writes(cy, port.round, aurora)
    expect cy.post("{aurora}/emergency", "").status() == 403
  })
}

// Each of Ann's costs keeps her place, at closing and in both revisions.
test "a revision gives away no more of a cost than its times and amounts do" {
  set_time_limit(5m)
  two_worlds.run(with_server, worlds => {
    port = open_port()
    aurora = hide_cost(edit worlds, port, (950_00, 2_000_00), [port.center, port.bo, anonymous()])
    port.close()
    expect port.try_emergency("Mercy", "bo", "05:00").status() == 201
    expect port.declare(aurora).status() == 200
    expect port.outcome_seen_by(port.center)
      == ["Mercy 06:00 0", "Aurora 07:00 0", "Borealis 08:00 0"]
    for client in [port.center, port.bo] { try_closed_writes(client, port.round, aurora) }
  })
}

test "a full disk doesn't tell a new agent whether the former one stated a cost" {
  (has_ann_stated, has_bo_stated) = (each(false, true), each(false, true))
  with_server(() => {
    port = open_port()
    aurora = port.enter("Aurora", "ann", "04:00")
    if has_ann_stated { _ = state_cost(port.ann, aurora, 100_00) }
    _ = port.hand_over(aurora, "bo")
    if has_bo_stated { _ = state_cost(port.bo, aurora, 900_00) }
    scenarios.set_disk_fault(:full)
    expect port.bo.delete("{aurora}/cost").status() == if has_bo_stated { 507 } else { 204 }
    expect state_cost(port.bo, aurora, 500).status() == 507
  })
}
