// Runs the built server on the largest rounds, for what a simulation can't show: real sockets,
// files and time. It checks every promise from the replies alone.
//
// It starts in an empty folder, with the program's path in PROGRAM, a free port in PORT, and its
// address in URL.
import error
import exec
import json { Json }
import random
import settings
import tasks
import web

data Login is Json { name: Text, password: Text }
data Session is Json { token: Text }
data Terms is Json { closes_at: Moment, starts_at: Moment, ends_at: Moment, gap_minutes: Int }
data Made is Json { id: Text }
data Progress is Json { is_closed: Bool }
data Tide is Json { from: Moment, until: Moment }
data Cost is Json { cents_per_hour: Int }
data Handover is Json { agent: Text }
data Refusal is Json { error: Text }

data Passage is Json {
  enters_at: Moment,
  leaves_at: Moment,
  charge_cents: Int,
  compensation_cents: Int,
}

data Step is Json {
  revision: Int,
  baseline_enters_at: Moment?,
  enters_at: Moment?,
  charge_cents: Int,
  compensation_cents: Int,
}

data Listed is Json {
  id: Text,
  arrival_order_enters_at: Moment,
  passage: Passage,
  history: List<Step>,
}

data Ships is Json { ships: List<Listed> }

data NewShip is Json {
  name: Text,
  agent: Text,
  arrives_at: Moment,
  passage_minutes: Int,
  tide_windows: List<Tide>?,
  is_emergency: Bool?,  // A new emergency's body can't have this.
}

const password = "a long password"
const most_ships = 200
const most_revisions = 20
const most_tides = 64
const highest_cost = 1_000_000_000
const longest_round = 744h
const gap = 10m

// From opening the tidal round to its deadline. Filling it has to fit in this, and takes about a
// second.
const time_to_deadline = 25s

// How long after its deadline the tidal round may take to close itself.
const most_lateness = 20s

// Starts the server, and waits until it says that it's ready.
fn start(center_name: Str) -> exec.Child {
  program = settings.program("PROGRAM") else panic("PROGRAM isn't set")
  options = exec.Start {
    output: :pipe,
    error: :inherit,
    env: [
      exec.Variable { name: "CENTER_NAME", value: center_name },
      exec.Variable { name: "CENTER_PASSWORD", value: password },
    ],
    overrides: exec.any_environment(),
  }

  :started(server) = exec.start(program, options) else panic("the server didn't start")
  if Exec.stream(server, :output)?.next() is none { panic("the server didn't start") }
  server
}

fn signed_in(path: Url, name: Str) -> web.Client {
  url = settings.url("URL") else panic("URL isn't set")
  var client = web.Client { site: web.site(url) }
  token = client.post_json<Session>(path, json.encode(Login { name, password })).token
  client.auth = web.bearer_from_secret(copy token, url)
  client
}

// In a `reversed` round each ship costs more than the one ahead, so every pair trades places. A
// `tidal` one is the same with narrow tides, and a `mixed` one has some of everything.
type Traffic = reversed | mixed | tidal

// Returns the ship and its cost.
fn draw_ship(
  traffic: Traffic,
  number: Int,
  starts_at: Moment,
  edit rng: random.Rng,
) -> (NewShip, Int) {
  tides = List.filled_by(most_tides, n => Tide {
    from: starts_at + 690m * n,
    until: starts_at + 690m * n + 5h,
  })

  is_mixed = traffic is :mixed
  ship = NewShip {
    name: "Ship {number}",
    agent: "ann",
    arrives_at: if is_mixed { starts_at + 30m * rng.below(most_ships) } else { starts_at },
    passage_minutes: if traffic is :reversed { 30 } else { 20 + rng.below(40) },
    tide_windows: if traffic is :tidal or (is_mixed and rng.below(3) == 0) { tides } else { none },
    is_emergency: is_mixed and rng.below(20) == 0,
  }

  (ship, if is_mixed { rng.below(highest_cost) } else { highest_cost / most_ships * (number + 1) })
}

fn check(holds: Bool, what: Literal) {
  if not holds { fail error.other("it isn't true that {what}") }
}

// Checks the outcome of closing, which is revision 0, or of a later one. Returns the cents it
// saved.
fn check_outcome(listed: [Listed], entered: Map<Text, (NewShip, Int)>, revision: Int) -> Int {
  check(Set.of(listed.map(each => each.id)).size == entered.size, "every ship has a passage")
  var balance = 0, saved = 0
  for i, each in listed {
    (ship, cost) = entered.get(each.id) else panic("an unknown ship is listed")
    Passage { enters_at, leaves_at, charge_cents, compensation_cents } = each.passage
    check(ship.arrives_at <= enters_at, "a ship has arrived")
    check(leaves_at - enters_at == 1m * ship.passage_minutes, "a ship has its time to pass")
    check(i == 0 or enters_at - listed[i - 1].passage.leaves_at >= gap, "the gap is kept")
    if ship.tide_windows is some(tides) {
      check(
        tides.any(tide => tide.from <= enters_at and leaves_at <= tide.until),
        "a ship has water",
      )
    }

    net = each.history.sum(step => step.compensation_cents - step.charge_cents)
    check(net == compensation_cents - charge_cents, "a ship's amounts add up")
    step = each.history.last() else panic("a ship has no history")
    check(step.enters_at == enters_at, "a ship's history ends at its time")
    check(
      each.history[0].baseline_enters_at == each.arrival_order_enters_at,
      "it starts in arrival order",
    )
    if step.revision != revision { continue }

    baseline = step.baseline_enters_at else panic("a ship with a time has no baseline")
    delay = (enters_at - baseline).seconds() / 60
    payment = step.compensation_cents - step.charge_cents
    check(cost * delay <= 60 * payment, "no ship is worse off")
    check(ship.is_emergency != true or (delay == 0 and payment == 0), "an emergency keeps its time")
    balance += payment
    saved -= cost * delay
  }

  check(balance == 0, "the payments balance")
  saved / 60
}

fn state_cost(agent: web.Client, round: Str, ship: Str, cents_per_hour: Int) {
  body = json.encode(Cost { cents_per_hour })
  _ = agent.request("/rounds/{round}/ships/{ship}/cost", web.Request {
    method: "PUT",
    body: :json(body),
  })
}

fn hand_over(center: web.Client, round: Str, ship: Str, agent: Str) {
  body = json.encode(Handover { agent })
  _ = center.request("/rounds/{round}/ships/{ship}", web.Request {
    method: "PATCH",
    body: :json(body),
  })
}

// Hands some of a full round's ships to Bo and back. The outcome is checked by Ann's costs, so his
// mustn't count.
fn hand_over_and_back(center: web.Client, bo: web.Client, round: Str, ships: [Text]) {
  began = Clock.monotonic()
  listed = center.get_json<json.RawJson>("/rounds/{round}/ships")
  for ship in ships {
    hand_over(center, round, ship, "bo")
    state_cost(bo, round, ship, highest_cost)
    hand_over(center, round, ship, "ann")
  }

  check(
    center.get_json<json.RawJson>("/rounds/{round}/ships") == listed,
    "handovers change no ship",
  )
  Console.print("{2 * ships.size} handovers took {Clock.monotonic() - began}")
}

// Waits for the deadline's job, and returns how long after the deadline the round closed. The clock
// is read after each reply, so a round that's found closed too late fails as well.
fn wait_for_closing(center: web.Client, round: Str, closes_at: Moment) -> Duration {
  loop {
    is_closed = center.get_json<Progress>("/rounds/{round}").is_closed
    lateness = Clock.now() - closes_at
    check(lateness <= most_lateness, "a round closes itself promptly")
    if is_closed { return lateness }
    if tasks.sleep(50ms) is not :woke { fail error.other("the wait for closing was canceled") }
  }
}

fn close_now(center: web.Client, round: Str) -> Duration {
  began = Clock.monotonic()
  _ = center.post_json<Made>("/rounds/{round}/close", "\{}")
  Clock.monotonic() - began
}

// Between two lists, histories were only added to, and only the emergency went earlier.
fn check_changes(before: [Listed], after: [Listed], emergency: Str) {
  for was in before {
    now = after.first_where(each => each.id == was.id) else panic("a ship isn't listed")
    check(now.history.first_items(was.history.size) == was.history, "a history is only added to")
    check(
      now.id == emergency or now.passage.enters_at >= was.passage.enters_at,
      "a ship only waits",
    )
  }
}

// Sends an emergency that would fill all but the first five days of the round.
fn check_hold_over_is_refused(center: web.Client, round: Str, starts_at: Moment) {
  ship = NewShip {
    name: "Mistyped",
    agent: "ann",
    arrives_at: starts_at + 120h,
    passage_minutes: (longest_round - 120h - gap).seconds() / 60,
    tide_windows: none,
    is_emergency: none,
  }

  call = web.Request { method: "POST", body: :json(json.encode(ship)) }
  check(
    center.send("/rounds/{round}/emergencies", call) is :response(reply)
      and json.decode<Refusal>(reply.full_body()).error == "would_hold_over",
    "a hold-over is refused",
  )
}

// Takes as many emergencies as a round may, and checks each revision. Every other one declares the
// last ship in the list. Returns the ships as they end up.
fn revise_round(
  center: web.Client,
  round: Str,
  starts_at: Moment,
  edit entered: Map<Text, (NewShip, Int)>,
) -> Ships {
  var listed = center.get_json<Ships>("/rounds/{round}/ships"), rng = random.new(2), slowest = 0s
  for revision in 1..=most_revisions {
    if revision == most_revisions { check_hold_over_is_refused(center, round, starts_at) }
    began = Clock.monotonic()
    id = if revision % 2 == 0 {
      last = listed.ships.last_where(each => entered.get(each.id)?.0.is_emergency == false)
        else panic("none waits")
      center.post_json<Made>("/rounds/{round}/ships/{last.id}/emergency", "\{}").id
    } else {
      ship = NewShip {
        ..draw_ship(:tidal, most_ships + revision, starts_at, edit rng).0,
        is_emergency: none,
      }

      made = center.post_json<Made>("/rounds/{round}/emergencies", json.encode(ship))
      entered[made.id] = (ship, 0)
      made.id
    }

    slowest = max(slowest, Clock.monotonic() - began)
    edit emergency = entered.get(id) else panic("an unknown ship was declared")
    emergency.0.is_emergency = true

    revised = center.get_json<Ships>("/rounds/{round}/ships")
    _ = check_outcome(revised.ships, entered, revision)
    check_changes(listed.ships, revised.ships, id)
    listed = revised
  }

  Console.print("its slowest revision took {slowest}")
  listed
}

data FullRound { round: Text, traffic: Traffic, terms: Terms, entered: Map<Text, (NewShip, Int)> }

// The tidal round is the most work, and is left to the deadline's job, whose limit on CPU time
// isn't the route's.
fn fill_round(center: web.Client, ann: web.Client, bo: web.Client, traffic: Traffic) -> FullRound {
  starts_at = (Clock.now() + 1h).round_up(1m) + longest_round * Int(traffic)
  terms = Terms {
    closes_at: if traffic is :tidal { Clock.now() + time_to_deadline } else { starts_at },
    starts_at,
    ends_at: starts_at + longest_round,
    gap_minutes: gap.seconds() / 60,
  }

  round = center.post_json<Made>("/rounds", json.encode(terms)).id
  var entered = Map<Text, (NewShip, Int)>(), rng = random.new(1)
  for number in 0..most_ships {
    (ship, cost) = draw_ship(traffic, number, starts_at, edit rng)
    id = center.post_json<Made>("/rounds/{round}/ships", json.encode(ship)).id
    state_cost(ann, round, id, cost)
    entered[id] = (ship, cost)
  }

  hand_over_and_back(center, bo, round, entered.keys().first_items(10))
  FullRound { round, traffic, terms, entered }
}

// Checks a round whose closing `took` this long, and revises it. Returns its id and its ships.
fn check_and_revise(center: web.Client, full: FullRound, took: Duration) -> (Text, Ships) {
  FullRound { round, traffic, terms, .. } = full
  var entered = copy full.entered
  outcome = center.get_json<Ships>("/rounds/{round}/ships")
  saved = check_outcome(outcome.ships, entered, 0)
  check(saved > 0, "exchanges were made")
  if traffic is :reversed {
    check(
      outcome.ships.map(each => each.id) == entered.keys().reversed(),
      "the order is the cheapest",
    )
  }

  Console.print("a {traffic.name} round closed in {took}, and saved {saved} cents")
  (round, revise_round(center, round, terms.starts_at, edit entered))
}

fn main() {
  var server = start("center")
  (center, ann) = (signed_in("/login", "center"), signed_in("/join", "ann"))
  bo = signed_in("/join", "bo")

  // The tidal round's deadline is watched while the others are run, however long those take.
  others = [Traffic.reversed, :mixed].map(traffic => fill_round(center, ann, bo, traffic))
  tidal = fill_round(center, ann, bo, :tidal)
  (finished, lateness) = tasks.all(
    () => others.map(full => check_and_revise(center, full, close_now(center, full.round))),
    () => wait_for_closing(center, tidal.round, tidal.terms.closes_at),
  )

  rounds = finished + [check_and_revise(center, tidal, lateness)]

  // The outcomes are really on the disk, and outlast the center's account.
  _ = exec.stop(server, :kill, 0s)
  server = start("harbor")
  check(
    center.send("/rounds", web.Request {}) is :response(reply) and reply.status == 401,
    "the earlier center's account is shut",
  )

  for (round, outcome) in rounds {
    check(ann.get_json<Ships>("/rounds/{round}/ships") == outcome, "an outcome survives a crash")
  }

  check(exec.stop(server, :term, 10s) is :exited(0), "the server stops cleanly")
}
