// Opening, listing and canceling rounds.
import server/scenarios { anonymous }
import /src/main { with_server }
import ./helpers { at, log_in, new_round, open_port, open_round, sign_up }

with scenarios

test "only the center opens a round" {
  with_server(() => {
    expect open_round(anonymous()).status() == 401
    expect open_round(sign_up("ann")).status() == 403

    opened = open_round(log_in("center"))
    expect opened.status() == 201
    expect opened.text_at("starts_at") == at("06:00") and opened.int_at("gap_minutes") == 10
  })
}

test "a round whose times make no sense is refused" {
  with_server(() => {
    center = log_in("center")
    for body in [
      new_round(at("08:00", day: "2027-03-01"), at("06:00"), at("20:00")),
      new_round(at("06:01"), at("06:00"), at("20:00")),
      new_round(at("05:00"), at("06:00"), at("06:00")),
      new_round(at("05:00"), at("06:00:30"), at("20:00")),
      new_round(at("05:00"), at("06:00"), at("06:01", day: "2027-04-02")),
      new_round(at("05:00"), at("06:00"), at("20:00"), gap_minutes: -1),
    ] {
      expect center.post("/rounds", body).status() == 400
    }
  })
}

test "a round may touch another, but not overlap it" {
  with_server(() => {
    center = log_in("center")
    _ = open_round(center)
    for (starts_at, ends_at, status) in [
      ("05:00", "06:01", 409),
      ("19:59", "20:30", 409),
      ("07:00", "08:00", 409),
      ("05:00", "20:30", 409),
      ("05:00", "06:00", 201),
      ("20:00", "20:30", 201),
    ] {
      body = new_round(at("04:00"), at(starts_at), at(ends_at))
      expect center.post("/rounds", body).status() == status
    }
  })
}

// The earlier round has no gap, so a ship in it may leave as late as 07:00.
test "the longer gap holds between two rounds, whichever is opened first" {
  is_reversed = each(false, true)
  with_server(() => {
    center = log_in("center")
    earlier = new_round(at("05:00"), at("06:00"), at("07:00"), gap_minutes: 0)
    for (starts_at, status) in [("07:00", 409), ("07:29", 409), ("07:30", 201)] {
      later = new_round(at("05:00"), at(starts_at), at("11:00"), gap_minutes: 30)
      first = center.post("/rounds", if is_reversed { later } else { earlier })
      expect center.post("/rounds", if is_reversed { earlier } else { later }).status() == status
      expect center.delete("/rounds/{first.text_at("id")}").status() == 204
    }
  })
}

test "a round with a shorter gap may begin as the one before it ends" {
  with_server(() => {
    center = log_in("center")
    _ = open_round(center)
    next = new_round(at("05:00"), at("20:00"), at("20:30"), gap_minutes: 0)
    expect center.post("/rounds", next).status() == 201
  })
}

test "agents see the rounds, latest first" {
  with_server(() => {
    (center, ann) = (log_in("center"), sign_up("ann"))
    id = open_round(center).text_at("id")
    _ = center.post("/rounds", new_round(at("04:00"), at("04:00"), at("06:00")))

    first = ann.get("/rounds?limit=1")
    expect first.int_at("rounds.size") == 1 and first.text_at("rounds.0.id") == id
    second = ann.get("/rounds?from={first.text_at("next")}")
    expect second.text_at("rounds.0.starts_at") == at("04:00") and second.json_at("next") == "null"
    expect ann.get("/rounds/{id}").text_at("closes_at") == at("05:00")
    expect ann.get("/rounds/nothing").status() == 404
  })
}

test "a canceled round frees the channel" {
  with_server(() => {
    port = open_port()
    ship = port.enter("Aurora", "ann", "04:00")
    expect port.ann.delete(port.round).status() == 403
    expect port.center.delete(port.round).status() == 204
    expect port.ann.get(ship).status() == 404
    expect open_round(port.center).status() == 201
  })
}
