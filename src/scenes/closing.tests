// Closing a round: early, on time, late, and through races and crashes.
import tasks
import server/scenarios { kill, power_loss, start, wait }
import /src/main { with_server }
import ./helpers {
  Port, as_emergency, at, history_of, new_round, on_tides, open_port, pair_outcome, state_cost,
  wait_until,
}

with scenarios

test "at closing each agent gets a passage, and a charge or compensation" {
  with_server(() => {
    port = open_port()
    (aurora, borealis) = port.enter_pair()
    wait_until("04:59")
    expect port.ann.get(aurora).json_at("passage") == "null"
    expect history_of(port.ann.get(aurora)) == []
      and port.ann.get(port.round).int_at("revision") == 0

    wait(2m)
    expect port.ann.get(port.round).json_at("is_closed") == "true"
    expect port.outcome_seen_by(port.center) == pair_outcome
    expect port.outcome_seen_by(port.ann) == ["Aurora 07:00 50000"]
    shown = port.bo.get(borealis)
    expect shown.text_at("arrival_order_enters_at") == at("07:00")
    expect shown.text_at("passage.leaves_at") == at("06:50")
    expect shown.int_at("passage.charge_cents") == 500_00
    expect history_of(shown) == ["0 07:00 06:00 50000 0"]
    expect port.center.get("{aurora}/cost").status() == 404
  })
}

test "the highest cost doesn't move an emergency, a tide or a ship that stated nothing" {
  with_server(() => {
    port = open_port()
    _ = state_cost(port.ann, port.enter("Rescue", "ann", "05:00", as_emergency), 0)
    _ = state_cost(port.ann, port.enter("Deep", "ann", "03:00", on_tides([("06:00", "08:00")])), 0)
    _ = port.enter("Silent", "ann", "03:10")
    _ = state_cost(port.ann, port.enter("Idle", "ann", "03:20"), 0)
    _ = state_cost(port.bo, port.enter("Rich", "bo", "03:30"), 1_000_000_000)
    expect port.center.post("{port.round}/close", "").status() == 200
    expect port.outcome_seen_by(port.center) == [
      "Rescue 06:00 0",
      "Deep 07:00 0",
      "Silent 08:00 0",
      "Rich 09:00 -500000000",
      "Idle 10:00 500000000",
    ]
  })
}

test "only the center closes a round early, and then nothing changes it" {
  with_server(() => {
    port = open_port()
    (aurora, _) = port.enter_pair()
    expect port.bo.post("{port.round}/close", "").status() == 403
    expect port.center.post("{port.round}/close", "").json_at("is_closed") == "true"
    for refused in [
      port.center.post("{port.round}/close", ""),
      port.center.delete(port.round),
      port.center.delete(aurora),
      port.center.patch(aurora, `{"is_emergency":true}`),
      port.try_enter("Late", "bo", "04:40"),
      state_cost(port.ann, aurora, 1_000_00),
    ] {
      expect refused.status() == 409 and refused.text_at("error") == "closed"
    }

    wait_until("06:00")
    expect port.outcome_seen_by(port.center) == pair_outcome
  })
}

test "rounds whose deadline passed while the server was down close when it's back" {
  with_server(() => {
    port = open_port()
    _ = port.enter_pair()
    empty = port.center.post("/rounds", new_round(at("04:00"), at("20:00"), at("20:30")))
    kill()
    wait_until("05:30")
    start([])
    wait(1s)
    expect port.outcome_seen_by(port.center) == pair_outcome
    expect port.ann.get("/rounds/{empty.text_at("id")}").json_at("is_closed") == "true"
  })
}

// It's back at 06:30, too late for Aurora's time to be of use to anyone.
test "a round that closes after it has begun trades only the times that are still to come" {
  with_server(() => {
    port = open_port()
    _ = port.enter_pair()
    _ = state_cost(port.ann, port.enter("Corvus", "ann", "04:45"), 2_000_00)
    kill()
    wait_until("06:30")
    start([])
    wait(1s)
    expect port.outcome_seen_by(port.center)
      == ["Aurora 06:00 0", "Corvus 07:00 -145000", "Borealis 08:00 145000"]
  })
}

// Under arrival order Aurora has 06:00, and each later ship costs more than the one ahead.
fn enter_trio(port: Port) {
  _ = port.enter_pair()
  expect state_cost(port.bo, port.enter("Cygnus", "bo", "05:00"), 1_900_00).status() == 204
}

const after_aurora_entered: List<Text> = [
  "Aurora 06:00 0",
  "Cygnus 07:00 -140000",
  "Borealis 08:00 140000",
]

test "a late closing doesn't sell the time of a ship that entered seconds ago" {
  with_server(() => {
    port = open_port(closes_at: "05:30")
    enter_trio(port)
    wait_until("05:00")
    kill()
    wait_until("06:00:50")
    start([])
    wait(1s)
    expect port.outcome_seen_by(port.center) == after_aurora_entered
  })
}

test "a closing that's on time doesn't sell a minute that begins at the deadline" {
  with_server(() => {
    port = open_port(closes_at: "06:00")
    enter_trio(port)
    wait_until("05:59")
    wait(61s)
    expect port.outcome_seen_by(port.center) == after_aurora_entered
  })
}

test "a closing a second before the round begins trades its first time" {
  with_server(() => {
    port = open_port(closes_at: "05:59:59")
    enter_trio(port)
    wait_until("05:59")
    wait(61s)
    expect port.outcome_seen_by(port.center)
      == ["Cygnus 06:00 -240000", "Borealis 07:00 90000", "Aurora 08:00 150000"]
  })
}

// With `only: []` there are no faults, and just the order of the server's tasks changes.
test "a cost that races with closing counts if and only if it was accepted" {
  with_server(() => {
    port = open_port()
    (_, borealis) = port.enter_pair()
    replies = simulate(only: [], () => tasks.map_index(3, i => {
      if i == 0 {
        state_cost(port.bo, borealis, 300_00)
      } else {
        port.center.post("{port.round}/close", "")
      }
    }))

    expect [replies[1].status(), replies[2].status()].sorted() == [200, 409]
    if replies[0].status() == 204 {
      expect port.outcome_seen_by(port.center) == ["Borealis 06:00 -20000", "Aurora 07:00 20000"]
    } else {
      expect replies[0].status() == 409 and port.outcome_seen_by(port.center) == pair_outcome
    }
  })
}

// This runs many times, each with a crash, a power loss or a disk fault inside `simulate`.
test "whatever fails around the deadline, the round closes with every accepted cost" {
  set_time_limit(5m)
  with_server(() => {
    port = open_port()
    (_, borealis) = port.enter_pair()
    wait_until("04:59")
    reply = simulate(() => {
      sent = state_cost(port.bo, borealis, 300_00)
      wait(65s)
      sent
    })

    wait(2m)

    cost = port.bo.get("{borealis}/cost").int_at("cents_per_hour")
    if reply.end is :status(204) { expect cost == 300_00 }
    cents = (cost + 100_00) / 2
    outcome: List<Text> = ["Borealis 06:00 -{cents}", "Aurora 07:00 {cents}"]
    expect port.outcome_seen_by(port.center) == outcome
    power_loss()
    start([])
    expect port.outcome_seen_by(port.center) == outcome
  })
}
