// Helpers for the tests that run the real server on a simulated network, disk and clock. A scene
// starts on 2027-03-01, just after 09:00 UTC.
import json
import time
import server/scenarios { Reply, TestClient, anonymous, as_user, wait }

pub fn center_named(name: Str) -> List<Text> {
  ["CENTER_NAME={name}", "CENTER_PASSWORD={name} password"]
}

pub const center_settings: List<Text> = center_named("center")

pub fn send_password(path: Str, name: Str) -> Reply {
  anonymous().post(path, "name={name}&password={name}+password", :form)
}

fn signed_in(path: Str, name: Str) -> TestClient {
  as_user(name).with_login(send_password(path, name))
}

pub fn sign_up(name: Str) -> TestClient { signed_in("/join", name) }

pub fn log_in(name: Str) -> TestClient { signed_in("/login", name) }

// The standard round is on the day after a scene starts.
const round_day = "2027-03-02"

// A time such as "06:30" or "06:30:15", as the server writes it.
pub fn at(clock: Str, day: Str = round_day) -> Text {
  seconds = if clock.count(":") == 1 { ":00" } else { "" }
  "{day}T{clock}{seconds}.000Z"
}

pub fn wait_until(clock: Str) {
  moment = time.parse(at(clock)) else panic("that isn't a time")
  wait(moment - Clock.now() + 1ms)  // `wait` drops a part of a millisecond.
}

pub fn new_round(closes_at: Str, starts_at: Str, ends_at: Str, gap_minutes: Int = 10) -> Text {
  json.object()
    .put("closes_at", closes_at)
    .put("starts_at", starts_at)
    .put("ends_at", ends_at)
    .put("gap_minutes", gap_minutes)
    .finish()
}

// Opens the standard round, which begins at 06:00 and has gaps of 10 minutes.
pub fn open_round(center: TestClient, closes_at: Str = "05:00", ends_at: Str = "20:00") -> Reply {
  center.post("/rounds", new_round(at(closes_at), at("06:00"), at(ends_at)))
}

// `more` is further members of the body, each after a comma.
pub fn new_ship(name: Str, agent: Str, arrives: Str, more: Str = "", minutes: Int = 50) -> Text {
  `{"name":"`
    + name
    + `","agent":"`
    + agent
    + `","arrives_at":"`
    + at(arrives)
    + `","passage_minutes":`
    + "{minutes}"
    + more
    + "}"
}

pub const as_emergency = `,"is_emergency":true`

pub fn on_tides(tides: [(Str, Str)], day: Str = round_day) -> Text {
  windows = tides.map(
    ((from, until)) => json.object()
      .put("from", at(from, day))
      .put("until", at(until, day))
      .finish()
  )
  `,"tide_windows":[` + windows.join(",") + "]"
}

// The standard round's path, its center and two agents. The emergency routes are sent the `query`.
pub data Port { center: TestClient, ann: TestClient, bo: TestClient, round: Text, query: Text = "" }

pub fn open_port(closes_at: Str = "05:00", ends_at: Str = "20:00") -> Port {
  center = log_in("center")
  round = "/rounds/{open_round(center, closes_at, ends_at).text_at("id")}"
  Port { center, ann: sign_up("ann"), bo: sign_up("bo"), round }
}

pub fn Port.close(self) { expect @center.post("{@round}/close", "").status() == 200 }

pub fn Port.revision(self) -> Int { @center.get(@round).int_at("revision") }

pub fn Port.try_enter(self, name: Str, agent: Str, arrives: Str, more: Str = "") -> Reply {
  @center.post("{@round}/ships", new_ship(name, agent, arrives, more))
}

pub fn Port.with_idempotency_key(self, key: Str) -> Port {
  Port { ..self, center: @center.with_header("idempotency-key", key) }
}

pub fn Port.with_query(self, query: Str) -> Port { Port { ..self, query: "?{query}" } }

pub fn Port.allowing_hold_overs(self) -> Port { @with_query("may_hold_over=true") }

pub fn Port.try_emergency(
  self,
  name: Str,
  agent: Str,
  arrives: Str,
  more: Str = "",
  minutes: Int = 50,
) -> Reply {
  @center.post("{@round}/emergencies{@query}", new_ship(name, agent, arrives, more, minutes))
}

pub fn Port.hand_over(self, ship: Str, agent: Str) -> Reply {
  @center.patch(ship, json.object().put("agent", agent).finish())
}

pub fn Port.declare(self, ship: Str) -> Reply { @center.post("{ship}/emergency{@query}", "") }

// Returns the new ship's path.
pub fn Port.enter(self, name: Str, agent: Str, arrives: Str, more: Str = "") -> Text {
  "{@round}/ships/{@try_enter(name, agent, arrives, more).text_at("id")}"
}

// Each ship's name and its time under arrival order, as in "Aurora 06:00".
pub fn Port.queue_seen_by(self, client: TestClient) -> List<Text> {
  reply = client.get("{@round}/ships")
  List.filled_by(reply.int_at("ships.size"), i => {
    "{reply.text_at("ships.{i}.name")} {reply.text_at("ships.{i}.arrival_order_enters_at")[11..16]}"
  })
}

pub fn state_cost(agent: TestClient, ship: Str, cents_per_hour: Int) -> Reply {
  agent.put("{ship}/cost", json.object().put("cents_per_hour", cents_per_hour).finish())
}

// Enters Ann's Aurora at 03:00 and Bo's Borealis, which may have `tides`, at 04:00. An hour costs
// her $100 and him $900. Returns their paths.
pub fn Port.enter_pair(self, tides: Str = "") -> (Text, Text) {
  aurora = @enter("Aurora", "ann", "03:00")
  borealis = @enter("Borealis", "bo", "04:00", tides)
  expect state_cost(@ann, aurora, 100_00).status() == 204
  expect state_cost(@bo, borealis, 900_00).status() == 204
  (aurora, borealis)
}

// At closing the pair trade places, and Borealis pays $500.
pub const pair_outcome: List<Text> = ["Borealis 06:00 -50000", "Aurora 07:00 50000"]

// The standard round, closed with the pair in it. Also returns their paths.
pub fn traded_round(tides: Str = "") -> (Port, Text, Text) {
  port = open_port()
  (aurora, borealis) = port.enter_pair(tides)
  port.close()
  expect port.outcome_seen_by(port.center) == pair_outcome
  (port, aurora, borealis)
}

// Each ship's name, time of entry, and compensation less its charge, as in "Aurora 06:00 -500".
pub fn Port.outcome_seen_by(self, client: TestClient) -> List<Text> {
  reply = client.get("{@round}/ships")
  List.filled_by(reply.int_at("ships.size"), i => {
    passage = "ships.{i}.passage"
    cents = reply.int_at("{passage}.compensation_cents") - reply.int_at("{passage}.charge_cents")
    "{reply.text_at("ships.{i}.name")} {clock_at(reply, "{passage}.enters_at")} {cents}"
  })
}

// A time as in "06:30", or "null".
pub fn clock_at(reply: Reply, path: Str) -> Text {
  if reply.json_at(path) == "null" { "null" } else { reply.text_at(path)[11..16] }
}

// Each item's revision, baseline, entry, charge and compensation, as in "0 07:00 06:00 500 0".
pub fn history_of(ship: Reply) -> List<Text> {
  List.filled_by(ship.int_at("history.size"), i => {
    item = "history.{i}"
    times = "{clock_at(ship, "{item}.baseline_enters_at")} {clock_at(ship, "{item}.enters_at")}"
    cents = "{ship.int_at("{item}.charge_cents")} {ship.int_at("{item}.compensation_cents")}"
    "{ship.int_at("{item}.revision")} {times} {cents}"
  })
}

pub fn conflict_in(reply: Reply) -> Text {
  expect reply.status() == 409
  reply.text_at("error")
}

pub fn cost_seen_by(agent: TestClient, ship: Str) -> Text {
  agent.get("{ship}/cost").json_at("cents_per_hour")
}
