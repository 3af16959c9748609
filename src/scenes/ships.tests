// Entering, amending and withdrawing the ships of an open round.
import tasks
import server/scenarios
import /src/main { with_server }
import ./helpers { as_emergency, at, conflict_in, new_ship, on_tides, open_port, wait_until }

with scenarios

test "ships line up by arrival behind emergencies, and an agent sees only their own" {
  with_server(() => {
    port = open_port()
    _ = port.enter("Late", "ann", "04:30")
    _ = port.enter("Deep", "bo", "04:00", on_tides([("09:00", "10:00")]))
    _ = port.enter("Early", "ann", "04:10")
    _ = port.enter("Tied", "bo", "04:30")
    _ = port.enter("Rescue", "bo", "05:50", as_emergency)
    expect port.queue_seen_by(port.center)
      == ["Rescue 06:00", "Deep 09:00", "Early 07:00", "Late 08:00", "Tied 10:00"]
    expect port.queue_seen_by(port.ann) == ["Early 07:00", "Late 08:00"]
  })
}

test "only the center enters ships, and only before closing" {
  with_server(() => {
    port = open_port()
    body = new_ship("Aurora", "ann", "04:00", as_emergency)
    expect port.ann.post("{port.round}/ships", body).status() == 403
    expect port.center.post("/rounds/nothing/ships", body).status() == 404
    wait_until("05:00")
    expect port.center.post("{port.round}/ships", body).text_at("error") == "closed"
  })
}

test "a ship needs an agent, a name of its own, and tide windows that make sense" {
  with_server(() => {
    port = open_port()
    for agent in ["nobody", "center"] {
      expect port.try_enter("Aurora", agent, "04:00").status() == 400
    }

    for tides in [
      on_tides([]),
      on_tides([("08:00", "07:00")]),
      on_tides([("10:00", "11:00"), ("07:00", "08:00")]),
      on_tides([("07:00", "08:00"), ("08:00", "09:00")]),
      `,"tide_window":[]`,
    ] {
      expect port.try_enter("Aurora", "ann", "04:00", tides).status() == 400
    }

    expect port.try_enter(" ", "ann", "04:00").status() == 400
    _ = port.enter("Aurora", "ann", "04:00")
    expect port.try_enter("AURORA", "bo", "04:00").text_at("error") == "duplicate_ship"
  })
}

test "an entry that would strand a ship is refused, and names it" {
  with_server(() => {
    port = open_port()
    _ = port.enter("Deep", "ann", "04:00", on_tides([("06:00", "07:00")]))
    refused = port.try_enter("Earlier", "bo", "03:00")
    expect refused.status() == 409 and refused.text_at("error") == "no_passage"
    expect refused.text_at("ship") == "Deep"
    expect port.try_enter("Too late", "bo", "19:01").text_at("ship") == "Too late"
    expect port.queue_seen_by(port.center) == ["Deep 06:00"]
  })
}

test "an emergency that would strand a ship is refused until that ship is amended" {
  with_server(() => {
    port = open_port()
    aurora = port.enter("Aurora", "ann", "03:00", on_tides([("06:00", "07:00")]))
    refused = port.try_enter("Mercy", "bo", "06:00", as_emergency)
    expect conflict_in(refused) == "no_passage" and refused.text_at("ship") == "Aurora"

    expect port.center.patch(aurora, `{"tide_windows":null}`).status() == 200
    expect port.try_enter("Mercy", "bo", "06:00", as_emergency).status() == 201
    expect port.queue_seen_by(port.center) == ["Mercy 06:00", "Aurora 07:00"]
  })
}

test "the center amends a ship, and what it leaves out stays" {
  with_server(() => {
    port = open_port()
    first = port.enter("First", "ann", "04:00")
    deep = port.enter("Deep", "bo", "04:30", on_tides([("06:00", "08:00")]))
    expect port.bo.patch(deep, `{"is_emergency":true}`).status() == 403
    expect port.center.patch(deep, `{"agent_id":"ann"}`).status() == 400
    expect port.center.patch(first, `{"passage_minutes":61}`).text_at("ship") == "Deep"

    expect port.center.patch(deep, `{"is_emergency":true}`).status() == 200
    expect port.queue_seen_by(port.center) == ["Deep 06:00", "First 07:00"]
    expect port.bo.get(deep).text_at("tide_windows.0.until") == at("08:00")
    expect port.ann.get(deep).status() == 404

    tides = on_tides([("09:00", "10:00"), ("14:00", "15:00")])
    expect port.center.patch(deep, `{"is_emergency":false` + tides + "}").status() == 200
    expect port.queue_seen_by(port.center) == ["First 06:00", "Deep 09:00"]
    expect port.center.patch(deep, `{"tide_windows":null}`).status() == 200
    expect port.queue_seen_by(port.center) == ["First 06:00", "Deep 07:00"]
  })
}

test "the center withdraws a ship, unless that strands another" {
  with_server(() => {
    port = open_port()
    first = port.enter("First", "ann", "04:00")
    _ = port.enter("Second", "ann", "04:10", on_tides([("06:30", "07:20"), ("12:00", "13:00")]))
    deep = port.enter("Deep", "bo", "04:20", on_tides([("07:00", "08:00")]))
    expect port.ann.delete(first).status() == 403
    expect port.center.delete(first).text_at("ship") == "Deep"

    expect port.center.delete(deep).status() == 204 and port.center.delete(first).status() == 204
    expect port.center.delete(first).status() == 404
    expect port.queue_seen_by(port.center) == ["Second 06:30"]
  })
}

test "of two ships entered at once for the only tide, one gets it" {
  with_server(() => {
    port = open_port()
    tide = on_tides([("06:00", "07:00")])
    statuses = simulate(only: [], () => {
      tasks.map_index(2, i => port.try_enter("Deep {i}", "ann", "04:00", tide).status())
    })

    expect statuses.sorted() == [201, 409] and port.queue_seen_by(port.center).size == 1
  })
}

test "a ship is entered once for each idempotency key" {
  with_server(() => {
    port = open_port()
    retrying = port.with_idempotency_key("k")
    expect retrying.enter("Aurora", "ann", "04:00") == retrying.enter("Aurora", "ann", "04:00")
    expect port.queue_seen_by(port.center).size == 1
  })
}
