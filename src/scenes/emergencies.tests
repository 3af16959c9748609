// Entering and declaring emergencies in a closed round.
import tasks
import server/scenarios { kill, power_loss, start, wait }
import /src/main { with_server }
import ./helpers {
  Port, as_emergency, conflict_in, history_of, on_tides, open_port, pair_outcome, state_cost,
  traded_round, wait_until,
}

with scenarios

// Borealis has this tide in README.md's example.
const morning_tide = on_tides([("05:30", "09:00")])

test "a new emergency goes first, and the others make room unpaid" {
  with_server(() => {
    (port, _, borealis) = traded_round(morning_tide)
    mercy = port.try_emergency("Mercy", "ann", "06:00")
    expect mercy.status() == 201 and mercy.json_at("is_emergency") == "true"
    expect history_of(mercy) == ["1 06:00 06:00 0 0"]
    expect port.outcome_seen_by(port.center)
      == ["Mercy 06:00 0", "Borealis 07:00 -50000", "Aurora 08:00 50000"]
    expect port.revision() == 1
    expect port.queue_seen_by(port.center) == ["Mercy 06:00", "Borealis 07:00", "Aurora 06:00"]
    expect history_of(port.bo.get(borealis)) == ["0 07:00 06:00 50000 0", "1 07:00 07:00 0 0"]

    path = "{port.round}/ships/{mercy.text_at("id")}"
    expect port.outcome_seen_by(port.ann) == ["Mercy 06:00 0", "Aurora 08:00 50000"]
    expect port.outcome_seen_by(port.bo) == ["Borealis 07:00 -50000"]
    expect port.ann.get(path).body == mercy.body and port.bo.get(path).status() == 404
    expect conflict_in(state_cost(port.ann, path, 500)) == "closed"
  })
}

test "an emergency waits for its tide, and only the ships in its way make room" {
  with_server(() => {
    port = open_port()
    for (name, arrives) in [("Aurora", "03:00"), ("Borealis", "04:00"), ("Cygnus", "05:00")] {
      _ = port.enter(name, "ann", arrives)
    }

    port.close()
    expect port.outcome_seen_by(port.center)
      == ["Aurora 06:00 0", "Borealis 07:00 0", "Cygnus 08:00 0"]
    expect port.try_emergency("Mercy", "bo", "06:00", on_tides([("07:30", "09:00")])).status()
      == 201
    expect port.outcome_seen_by(port.center)
      == ["Aurora 06:00 0", "Mercy 07:30 0", "Borealis 08:30 0", "Cygnus 09:30 0"]
  })
}

test "ships that made room trade from their baselines" {
  with_server(() => {
    port = open_port()
    (aurora, borealis) =
      (port.enter("Aurora", "ann", "06:00"), port.enter("Borealis", "bo", "07:00"))
    _ = state_cost(port.ann, aurora, 100_00)
    _ = state_cost(port.bo, borealis, 900_00)
    port.close()
    expect port.outcome_seen_by(port.center) == ["Aurora 06:00 0", "Borealis 07:00 0"]
    _ = port.try_emergency("Mercy", "ann", "06:00")
    expect port.outcome_seen_by(port.center)
      == ["Mercy 06:00 0", "Borealis 07:00 -50000", "Aurora 08:00 50000"]
    expect history_of(port.bo.get(borealis)) == ["0 07:00 07:00 0 0", "1 08:00 07:00 50000 0"]
    expect history_of(port.ann.get(aurora)) == ["0 06:00 06:00 0 0", "1 07:00 08:00 0 50000"]
  })
}

test "a ship that needs its tide keeps it, and one that doesn't goes round it" {
  with_server(() => {
    port = open_port()
    _ = port.enter("Aurora", "ann", "03:00")
    borealis = port.enter("Borealis", "bo", "03:00", on_tides([("07:00", "08:00")]))
    port.close()
    _ = port.try_emergency("Mercy", "ann", "06:00")
    expect port.outcome_seen_by(port.center)
      == ["Mercy 06:00 0", "Borealis 07:00 0", "Aurora 08:00 0"]
    expect history_of(port.bo.get(borealis)) == ["0 07:00 07:00 0 0"]
  })
}

test "making room goes first to the ship whose present tide ends soonest" {
  tides = each(on_tides([("07:00", "08:00")]), on_tides([("07:00", "08:00"), ("18:00", "20:00")]))
  with_server(() => {
    port = open_port()
    _ = port.enter("Aurora", "ann", "03:00", on_tides([("06:00", "12:00")]))
    borealis = port.enter("Borealis", "bo", "04:00", tides)
    port.close()
    expect port.outcome_seen_by(port.center) == ["Aurora 06:00 0", "Borealis 07:00 0"]
    expect port.try_emergency("Mercy", "ann", "06:00").status() == 201
    expect port.outcome_seen_by(port.center)
      == ["Mercy 06:00 0", "Borealis 07:00 0", "Aurora 08:00 0"]
    expect history_of(port.bo.get(borealis)) == ["0 07:00 07:00 0 0"]
  })
}

test "making room favors a tide only if it ends before the round does" {
  all_day = `,"tide_windows":[{"from":"2027-03-02T00:00:00Z","until":"2027-03-03T00:00:00Z"}]`
  (tides, second, third) = each(
    (all_day, "Aurora", "Borealis"),
    (on_tides([("06:00", "20:00")]), "Aurora", "Borealis"),
    (on_tides([("06:00", "19:59")]), "Borealis", "Aurora"),
    (on_tides([("06:00", "19:00")]), "Borealis", "Aurora"),
  )

  with_server(() => {
    port = open_port()
    _ = port.enter("Aurora", "ann", "03:00")
    _ = port.enter("Borealis", "bo", "04:00", tides)
    port.close()
    expect port.outcome_seen_by(port.center) == ["Aurora 06:00 0", "Borealis 07:00 0"]
    _ = port.try_emergency("Mercy", "ann", "06:00")
    expect port.outcome_seen_by(port.center)
      == ["Mercy 06:00 0", "{second} 07:00 0", "{third} 08:00 0"]
  })
}

test "emergencies keep their times and amounts, and a ship with no tide left is held over" {
  with_server(() => {
    (port, aurora, borealis) = traded_round(morning_tide)
    _ = port.try_emergency("Mercy", "ann", "06:00")
    declared = port.declare(aurora)
    expect declared.status() == 200 and declared.json_at("is_emergency") == "true"
    expect port.outcome_seen_by(port.center)
      == ["Mercy 06:00 0", "Aurora 07:00 50000", "Borealis 08:00 -50000"]
    expect conflict_in(port.declare(aurora)) == "not_waiting" and port.revision() == 2

    _ = port.allowing_hold_overs().try_emergency("Nadir", "bo", "05:00")
    expect port.outcome_seen_by(port.center)
      == ["Mercy 06:00 0", "Aurora 07:00 50000", "Nadir 08:00 0", "Borealis null -50000"]
    held = port.bo.get(borealis)
    expect held.json_at("passage.leaves_at") == "null"
    expect history_of(held)
      == ["0 07:00 06:00 50000 0", "1 07:00 07:00 0 0", "2 08:00 08:00 0 0", "3 null null 0 0"]
    refused = port.declare(borealis)
    expect conflict_in(refused) == "no_passage" and refused.text_at("ship") == "Borealis"

    listed = port.center.get("{port.round}/ships").body
    power_loss()
    start([])
    expect port.center.get("{port.round}/ships").body == listed and port.revision() == 3
  })
}

test "a ship that has entered keeps its time, and can't be declared an emergency" {
  now = each("06:00", "06:20")
  with_server(() => {
    (port, _, borealis) = traded_round(morning_tide)
    wait_until(now)
    expect conflict_in(port.declare(borealis)) == "not_waiting"
    expect history_of(port.try_emergency("Mercy", "ann", "06:10")) == ["1 07:00 07:00 0 0"]
    expect port.outcome_seen_by(port.center)
      == ["Borealis 06:00 -50000", "Mercy 07:00 0", "Aurora 08:00 50000"]
  })
}

test "a ship whose minute began during an outage gets no other time in its round" {
  with_server(() => {
    port = open_port(closes_at: "06:00")
    (aurora, _) = port.enter_pair()
    wait_until("05:59")
    kill()
    wait_until("06:01:10")
    start([])
    wait(1s)
    expect port.outcome_seen_by(port.center) == ["Aurora 06:00 0", "Borealis 07:00 0"]
    expect conflict_in(port.declare(aurora)) == "not_waiting"
    expect conflict_in(port.try_emergency("Aurora", "ann", "06:00")) == "duplicate_ship"
  })
}

test "declaring the ship that's already first changes no history, and it then stays first" {
  with_server(() => {
    (port, aurora, borealis) = traded_round()
    expect port.declare(borealis).status() == 200 and port.revision() == 1
    expect port.outcome_seen_by(port.center) == pair_outcome
    expect history_of(port.bo.get(borealis)) == ["0 07:00 06:00 50000 0"]
    expect history_of(port.ann.get(aurora)) == ["0 06:00 07:00 0 50000"]

    expect port.try_emergency("Mercy", "ann", "06:00").status() == 201
    expect port.outcome_seen_by(port.center)
      == ["Borealis 06:00 -50000", "Mercy 07:00 0", "Aurora 08:00 50000"]
  })
}

test "a declared ship goes first, and only those that it passes are moved" {
  with_server(() => {
    port = open_port()
    _ = port.enter("Aurora", "ann", "03:00")
    (borealis, cygnus) =
      (port.enter("Borealis", "bo", "04:00"), port.enter("Cygnus", "bo", "05:00"))
    port.close()
    expect history_of(port.declare(borealis)) == ["0 07:00 07:00 0 0", "1 06:00 06:00 0 0"]
    expect port.outcome_seen_by(port.center)
      == ["Borealis 06:00 0", "Aurora 07:00 0", "Cygnus 08:00 0"]
    expect history_of(port.bo.get(cygnus)) == ["0 08:00 08:00 0 0"]
  })
}

test "a round takes 20 revisions" {
  with_server(() => {
    (port, aurora, _) = traded_round(morning_tide)
    for number in 1..=21 {
      reply = port.try_emergency("Tug {number}", "ann", "10:00", minutes: 5)
      expect if number <= 20 {
        reply.status() == 201
      } else {
        conflict_in(reply) == "too_many_revisions"
      }
    }

    expect conflict_in(port.declare(aurora)) == "too_many_revisions"
    expect port.revision() == 20 and port.outcome_seen_by(port.center).size == 22
    expect port.ann.get(aurora).json_at("is_emergency") == "false"
  })
}

test "a refused emergency changes nothing, and a repeated one makes one revision" {
  with_server(() => {
    port = open_port()
    (aurora, _) = port.enter_pair(morning_tide)
    expect conflict_in(port.try_emergency("Mercy", "ann", "06:00")) == "not_closed"
    expect conflict_in(port.declare(aurora)) == "not_closed"
    port.close()
    expect port.ann.post("{aurora}/emergency", "").status() == 403
    expect port.declare("{port.round}/ships/no").status() == 404
    closed = port.center.get("{port.round}/ships").body
    expect Port { ..port, center: port.ann }.try_emergency("Mercy", "ann", "06:00").status() == 403
    expect Port { ..port, round: "/rounds/no" }.try_emergency("Mercy", "ann", "06:00").status()
      == 404
    expect conflict_in(port.try_emergency("aurora", "ann", "19:01")) == "duplicate_ship"
    late = port.try_emergency("Mercy", "ann", "19:01")
    expect conflict_in(late) == "no_passage" and late.text_at("ship") == "Mercy"
    for (name, agent, more) in [
      (" ", "ann", ""),
      ("Mercy", "nobody", ""),
      ("Mercy", "center", ""),
      ("Mercy", "ann", as_emergency),
      ("Mercy", "ann", on_tides([])),
      ("Mercy", "ann", on_tides([("14:00", "13:00")])),
    ] {
      expect port.try_emergency(name, agent, "06:00", more).status() == 400
    }

    expect port.revision() == 0 and port.center.get("{port.round}/ships").body == closed

    retrying = port.with_idempotency_key("k")
    first = retrying.try_emergency("Mercy", "ann", "19:00")
    expect retrying.try_emergency("Mercy", "ann", "19:00").body == first.body
    expect port.revision() == 1
    expect port.outcome_seen_by(port.center)
      == ["Borealis 06:00 -50000", "Aurora 07:00 50000", "Mercy 19:00 0"]
  })
}

test "of two declarations at once one is made, and a new emergency gets a revision of its own" {
  with_server(() => {
    (port, aurora, _) = traded_round(morning_tide)
    statuses = simulate(only: [], () => tasks.map_index(3, i => {
      if i == 0 {
        port.try_emergency("Mercy", "bo", "06:00").status()
      } else {
        port.declare(aurora).status()
      }
    }))

    expect statuses.sorted() == [200, 201, 409] and port.revision() == 2
    outcome = port.outcome_seen_by(port.center)
    expect outcome == ["Mercy 06:00 0", "Aurora 07:00 50000", "Borealis 08:00 -50000"]
      or outcome == ["Aurora 06:00 50000", "Mercy 07:00 0", "Borealis 08:00 -50000"]
  })
}

test "whatever fails, a revision is saved whole or not at all" {
  set_time_limit(5m)
  with_server(() => {
    (port, _, _) = traded_round(morning_tide)
    reply = simulate(() => port.try_emergency("Mercy", "ann", "06:00"))
    wait(1m)
    power_loss()
    start([])
    if reply.end is :status(201) or port.revision() == 1 {
      expect port.outcome_seen_by(port.center)
        == ["Mercy 06:00 0", "Borealis 07:00 -50000", "Aurora 08:00 50000"]
    } else {
      expect port.outcome_seen_by(port.center) == pair_outcome
    }
  })
}
