// Revisions that would leave a ship with no time, and the center's permission for that.
import tasks
import server/scenarios { Reply }
import /src/main { with_server }
import ./helpers { Port, conflict_in, history_of, on_tides, open_port, pair_outcome, traded_round }

with scenarios

fn would_hold_over(reply: Reply) -> Text {
  expect conflict_in(reply) == "would_hold_over"
  reply.text_at("ship")
}

test "a mistyped emergency holds nobody over, and the right one is then taken" {
  with_server(() => {
    (port, _, _) = traded_round()
    listed = port.center.get("{port.round}/ships").body
    for asked in [port, port.with_query("may_hold_over=false")] {
      expect would_hold_over(asked.try_emergency("Mercy", "ann", "06:00", minutes: 800))
        == "Borealis"
    }

    expect port.center.get("{port.round}/ships").body == listed and port.revision() == 0
    expect port.try_emergency("Mercy", "ann", "06:00", minutes: 80).status() == 201
    expect port.outcome_seen_by(port.center)
      == ["Mercy 06:00 0", "Borealis 07:30 -50000", "Aurora 08:30 50000"]
  })
}

test "the center may allow hold-overs, and ships already held over need no permission again" {
  with_server(() => {
    (port, _, _) = traded_round()
    mercy = port.allowing_hold_overs().try_emergency("Mercy", "ann", "06:00", minutes: 800)
    expect mercy.status() == 201
    expect port.try_emergency("Nadir", "ann", "06:00", minutes: 20).status() == 201
    expect port.outcome_seen_by(port.center)
      == ["Mercy 06:00 0", "Nadir 19:30 0", "Aurora null 50000", "Borealis null -50000"]
  })
}

test "a ship that sold its time may be held over, and keeps its compensation and its name" {
  with_server(() => {
    port = open_port(ends_at: "08:00")
    _ = port.enter_pair()
    port.close()
    expect port.outcome_seen_by(port.center) == pair_outcome
    expect would_hold_over(port.try_emergency("Mercy", "ann", "06:00")) == "Aurora"

    expect port.allowing_hold_overs().try_emergency("Mercy", "ann", "06:00").status() == 201
    expect port.outcome_seen_by(port.center)
      == ["Mercy 06:00 0", "Borealis 07:00 -50000", "Aurora null 50000"]
    expect conflict_in(port.try_emergency("AURORA", "ann", "06:00")) == "duplicate_ship"
    expect port.revision() == 1
  })
}

test "a refused hold-over doesn't use up its idempotency key, and an allowed one is made once" {
  with_server(() => {
    (port, _, _) = traded_round()
    retrying = port.with_idempotency_key("k")
    expect would_hold_over(retrying.try_emergency("Mercy", "ann", "06:00", minutes: 800))
      == "Borealis"
    for _ in 0..2 {
      mercy = retrying.allowing_hold_overs().try_emergency("Mercy", "ann", "06:00", minutes: 800)
      expect mercy.status() == 201 and port.revision() == 1
    }
  })
}

// Aurora needs the tide of 06:00, and has that time. Also returns the path of Borealis, who has
// 07:00.
fn round_with_one_tide() -> (Port, Text) {
  port = open_port()
  _ = port.enter("Aurora", "ann", "03:00", on_tides([("06:00", "07:00")]))
  borealis = port.enter("Borealis", "bo", "04:00")
  port.close()
  expect port.outcome_seen_by(port.center) == ["Aurora 06:00 0", "Borealis 07:00 0"]
  (port, borealis)
}

test "a declared emergency holds nobody over unless that's allowed" {
  with_server(() => {
    (port, borealis) = round_with_one_tide()
    expect would_hold_over(port.declare(borealis)) == "Aurora"
    expect port.bo.get(borealis).json_at("is_emergency") == "false"
    expect port.outcome_seen_by(port.center) == ["Aurora 06:00 0", "Borealis 07:00 0"]

    expect port.allowing_hold_overs().declare(borealis).status() == 200
    expect port.outcome_seen_by(port.center) == ["Borealis 06:00 0", "Aurora null 0"]
  })
}

test "a declaration isn't allowed a hold-over by a 1, or by a misspelled name" {
  with_server(() => {
    (port, borealis) = round_with_one_tide()
    expect port.with_query("may_hold_over=1").declare(borealis).status() == 400
    expect would_hold_over(port.with_query("may_holdover=true").declare(borealis)) == "Aurora"
    expect port.revision() == 0
  })
}

test "may_hold_over is true or false, and nothing else allows a hold-over" {
  with_server(() => {
    (port, _, _) = traded_round()
    for rest in ["", "=", "=1", "=on", "=TRUE", "=false&may_hold_over=true"] {
      asked = port.with_query("may_hold_over{rest}")
      expect asked.try_emergency("Mercy", "ann", "06:00", minutes: 800).status() == 400
    }

    expect port.revision() == 0
  })
}

test "every other refusal comes before would_hold_over, with or without permission" {
  query = each("may_hold_over=false", "may_hold_over=true")
  with_server(() => {
    port = traded_round().0.with_query(query)
    expect port.try_emergency("Mercy", "nobody", "06:00", minutes: 800).status() == 400
    expect conflict_in(port.try_emergency("Aurora", "ann", "06:00", minutes: 800))
      == "duplicate_ship"
    expect conflict_in(port.try_emergency("Mercy", "ann", "06:00", minutes: 831)) == "no_passage"
    for number in 1..=20 {
      expect port.try_emergency("Tug {number}", "ann", "16:00", minutes: 1).status() == 201
    }

    expect conflict_in(port.try_emergency("Mercy", "ann", "06:00", minutes: 590))
      == "too_many_revisions"
  })
}

// There's room for one of them, so whichever comes second would hold a ship over.
test "of two emergencies at once, the one that would hold a ship over is refused" {
  with_server(() => {
    (port, _, _) = traded_round()
    replies = simulate(only: [], () => {
      tasks.map_index(2, i => port.try_emergency("Tug {i}", "ann", "06:00", minutes: 380))
    })

    expect replies.map(reply => reply.status()).sorted() == [201, 409]
    expect port.outcome_seen_by(port.center)[1..] == ["Borealis 12:30 -50000", "Aurora 13:30 50000"]
  })
}

test "held-over ships are listed as they were entered, and only an emergency gets a time again" {
  with_server(() => {
    port = open_port().allowing_hold_overs()
    deep = port.enter("Deep", "ann", "04:00", on_tides([("07:00", "08:00")]))
    _ = port.enter("Deeper", "bo", "03:00", on_tides([("06:00", "07:00")]))
    late = port.enter("Late", "bo", "19:00")
    last = port.enter("Last", "ann", "18:00", on_tides([("18:00", "20:00")]))
    port.close()
    _ = port.try_emergency("Mercy", "ann", "06:30")
    _ = port.try_emergency("Nadir", "ann", "18:00")
    expect port.outcome_seen_by(port.center) == [
      "Mercy 06:30 0", "Nadir 18:00 0", "Last 19:00 0", "Deep null 0", "Deeper null 0",
      "Late null 0",
    ]

    expect history_of(port.declare(late))
      == ["0 19:00 19:00 0 0", "2 null null 0 0", "3 19:00 19:00 0 0"]
    expect port.ann.get(last).json_at("passage.enters_at") == "null"
    expect history_of(port.ann.get(deep)) == ["0 07:00 07:00 0 0", "1 null null 0 0"]
  })
}
