// These tests break each rule in `State.rules` on purpose. The routes never do, so nothing else
// would notice if a rule were weakened or removed.
import ./fleets

const closing = Moment.from_seconds(6_000)

fn round_from(from: Int) -> Round {
  Round { closes_at: closing, channel: Channel { from, until: from + 100, gap: 10 } }
}

// Puts one of Ann's ships in the round "r", with its id as its name.
pub fn put_ship(edit state: State, id: Str, take ship: Ship) {
  state.ships.put(("r", id), Entry { name: id, agent_id: "ann", agent_name: "ann", ship })
}

// The round "r" has Ann's ship "a".
fn with_open_round() -> State {
  var state = State {}
  state.rounds.put("r", round_from(100))
  put_ship(edit state, "a", fleets.ship(0, crossing: 30))
  state
}

// Returns the name of the rule that refuses this edit, or "" if none does.
fn refusal(before: State, user_id: Str, now: Moment, make_edit: fn(edit State)) -> Text {
  role = if user_id == "center" { center_role } else { 0 }
  var after = copy before, tx = saved_state.fake_tx(user_id, now, role)
  make_edit(edit after)
  saved_state.run_rules(before, after, edit tx)
  tx.broken_rule?.text() else ""
}

test "only the center runs rounds" {
  (open, now) = (with_open_round(), closing - 1s)
  expect refusal(open, "center", now, state => state.rounds.put("s", round_from(200))) == ""
  expect refusal(open, "ann", now, state => state.rounds.put("s", round_from(200)))
    == "only the center runs rounds"
  expect refusal(open, "ann", now, state => state.rounds.remove("r"))
    == "only the center runs rounds"
}

test "the longest round keeps the channel to its last minute" {
  var long = State {}
  channel = Channel { from: 100, until: 100 + max_length, gap: 10 }
  long.rounds.put("r", Round { closes_at: closing, channel })
  expect long.is_channel_taken("s", round_from(channel.until - 1).channel)
  expect not long.is_channel_taken("s", round_from(channel.until).channel)
}

test "the longest gap reaches past the longest round" {
  first = Channel { from: 100, until: 100 + max_length, gap: 0 }
  for (wait, is_taken) in [(max_length - 1, true), (max_length, false)] {
    second = Channel { from: first.until + wait, until: first.until + wait + 1, gap: max_length }
    for (stored, wanted) in [(first, second), (second, first)] {
      var state = State {}
      state.rounds.put("r", Round { closes_at: closing, channel: stored })
      expect state.is_channel_taken("s", wanted) == is_taken
    }
  }
}

test "rounds are a safe gap apart" {
  var open = with_open_round()
  (now, rule) = (closing - 1s, "rounds are a safe gap apart")
  expect refusal(open, "center", now, state => state.rounds.put("s", round_from(199))) == rule

  open.rounds.put("s", round_from(0))
  expect refusal(open, "center", now, state => set_channel(edit state, 100, 200, 11)) == rule
  expect refusal(open, "center", now, state => set_channel(edit state, 101, 200, 11)) == ""
}

test "a round that an earlier release saved too near another still closes" {
  var open = with_open_round()
  channel = Channel { from: 0, until: 100, gap: 0 }
  open.rounds.put("s", Round { closes_at: closing, channel })
  expect refusal(open, "", closing, state => settle(edit state, [("a", 0)])) == ""
}

const ships_rule = "only the center edits ships, before closing or for an emergency"

test "only the center edits ships, and only before closing" {
  (open, rule) = (with_open_round(), ships_rule)
  urgent = fleets.emergency(0)
  expect refusal(open, "center", closing - 1s, state => put_ship(edit state, "a", urgent)) == ""
  expect refusal(open, "ann", closing - 1s, state => put_ship(edit state, "a", urgent)) == rule
  expect refusal(open, "center", closing, state => put_ship(edit state, "a", urgent)) == rule
}

fn hand_to_bo(edit state: State) {
  _ = state.ships.update(("r", "a"), entry => {
    entry.agent_id = "bo"
    entry.agent_name = "bo"
  })
}

test "only the center changes a ship's agent, and only before closing" {
  (open, now) = (with_open_round(), closing - 1s)
  rule = "only the center changes a ship's agent, and only before closing"
  for_bo = Entry { name: "Aurora", agent_id: "bo", agent_name: "bo", ship: fleets.ship(0, 30) }
  expect refusal(open, "center", now, state => state.ships.put(("r", "b"), for_bo)) == ""
  expect refusal(open, "center", now, hand_to_bo) == ""
  for other in ["ann", "bo", ""] { expect refusal(open, other, now, hand_to_bo) == rule }
  expect refusal(open, "center", closing, hand_to_bo) == rule
  expect refusal(with_closed_round(), "center", now, hand_to_bo) == rule
}

test "every ship has a passage under arrival order" {
  (open, now) = (with_open_round(), closing - 1s)
  expect refusal(open, "center", now, state => put_ship(edit state, "b", fleets.ship(0, 50))) == ""
  expect refusal(open, "center", now, state => put_ship(edit state, "b", fleets.ship(0, 51)))
    == "every ship has a passage under arrival order"
}

fn set_channel(edit state: State, from: Int, until: Int, gap: Int) {
  state.rounds.put("r", Round { closes_at: closing, channel: Channel { from, until, gap } })
}

test "no change to a round leaves one of its ships without a passage" {
  (open, now) = (with_open_round(), closing - 1s)
  rule = "every ship has a passage under arrival order"
  expect refusal(open, "center", now, state => set_channel(edit state, 160, 200, 10)) == ""
  expect refusal(open, "center", now, state => set_channel(edit state, 161, 200, 10)) == rule
  expect refusal(open, "center", now, state => set_channel(edit state, 100, 139, 10)) == rule
  expect refusal(open, "center", now, state => set_channel(edit state, 100, 200, 71)) == rule
  expect refusal(open, "center", now, state => state.rounds.remove("r")) == rule
}

test "a round's ships are limited" {
  var full = State {}
  full.rounds.put("r", Round {
    closes_at: closing,
    channel: Channel { from: 100, until: 1_000, gap: 0 },
  })

  (small, now) = (fleets.ship(0, crossing: 1), closing - 1s)
  for i in 1..max_ships { put_ship(edit full, "{i}", small) }
  expect refusal(full, "center", now, state => put_ship(edit state, "last", small)) == ""
  put_ship(edit full, "last", small)
  expect refusal(full, "center", now, state => put_ship(edit state, "more", small))
    == "the round has too many ships"
}

fn put_cost(edit state: State, owner: Str) { state.put_cost("r", "a", owner, 500) }

test "only a ship's agent states its cost, and only before closing" {
  var open = with_open_round()
  (now, rule) = (closing - 1s, "only a ship's agent states its cost, and only before closing")
  expect refusal(open, "ann", now, state => put_cost(edit state, "ann")) == ""
  expect refusal(open, "ann", closing, state => put_cost(edit state, "ann")) == rule
  expect refusal(open, "ann", now, state => put_cost(edit state, "bo")) == rule
  expect refusal(open, "bo", now, state => put_cost(edit state, "bo")) == rule

  put_cost(edit open, "ann")
  expect refusal(open, "center", now, state => state.costs.remove(("r", "a"))) == rule
}

test "a ship's agent can't touch a cost that another stated for it" {
  var open = with_open_round()
  put_cost(edit open, "bo")
  (now, rule) = (closing - 1s, "only a ship's agent states its cost, and only before closing")
  expect refusal(open, "ann", now, state => put_cost(edit state, "ann")) == ""
  expect refusal(open, "ann", now, state => state.put_cost("r", "a", "bo", 600)) == rule
  for user_id in ["ann", "bo", "center"] {
    expect refusal(open, user_id, now, state => state.remove_cost("r", "a", "bo")) == rule
  }

  forged = Costs { by_agent: Map.of_pairs([("ann", Private<HourlyCost>("bo", 500))]) }
  expect refusal(with_open_round(), "ann", now, state => state.costs.put(("r", "a"), forged))
    == rule
}

test "only the cost that a ship's own agent stated is unsealed" {
  var state = with_open_round()
  put_cost(edit state, "bo")
  expect state.unseal("r", ["a"]) == [none]
  state.put_cost("r", "a", "ann", 700)
  expect state.unseal("r", ["a"]) == [some(700)]
}

test "a cost that an earlier release saved is still its agent's" {
  var state = with_open_round()
  state.costs.put(("r", "a"), Costs.upgrade(Private<HourlyCost>("ann", 500)))
  expect state.unseal("r", ["a"]) == [some(500)]
}

test "a cost is deleted with its ship" {
  var open = with_open_round()
  put_cost(edit open, "ann")
  expect refusal(open, "center", closing - 1s, state => state.ships.remove(("r", "a")))
    == "a cost is deleted with its ship"
}

// Closes the round "r", with a payment for each of these ships.
fn settle(edit state: State, payments: [(Str, Int)]) {
  passages =
    payments.map(((ship_id, payment)) => Passage { ship_id, baseline: 100, start: 100, payment })
  state.rounds.put("r", Round { ..round_from(100), passages })
}

test "a round only closes early for the center" {
  open = with_open_round()
  expect refusal(open, "", closing, state => settle(edit state, [("a", 0)])) == ""
  expect refusal(open, "center", closing - 1s, state => settle(edit state, [("a", 0)])) == ""
  expect refusal(open, "", closing - 1s, state => settle(edit state, [("a", 0)]))
    == "only the center runs rounds"
}

test "each ship gets one passage, and the payments balance" {
  (open, rule) = (with_open_round(), "each ship gets one passage, and the payments balance")
  expect refusal(open, "", closing, state => settle(edit state, [])) == rule
  expect refusal(open, "", closing, state => settle(edit state, [("a", 0), ("a", 0)])) == rule
  expect refusal(open, "", closing, state => settle(edit state, [("a", -1)])) == rule
}

const past_rule = "no trade sends a ship to a time that has gone by"
const entered_rule = "a ship that has entered doesn't trade"

test "a time that has gone by isn't traded, and nor is that of a ship that has entered" {
  var open = with_open_round()
  put_ship(edit open, "b", fleets.ship(0, crossing: 30))
  for (baseline, start, payment) in [(140, 100, 0), (100, 140, 0), (100, 100, 1)] {
    passages: List<Passage> = [
      Passage { ship_id: "a", baseline, start, payment },
      Passage { ship_id: "b", baseline: 150, start: 150, payment: -payment },
    ]

    round = Round { ..round_from(100), passages }
    expect refusal(open, "center", closing - 1ms, state => state.rounds.put("r", round)) == ""
    for now in [closing, closing + 59s] {
      expect refusal(open, "", now, state => state.rounds.put("r", round))
        == if baseline == 100 { entered_rule } else { "" }
    }

    expect refusal(open, "", closing + 60s, state => state.rounds.put("r", round))
      == if start == 100 { past_rule } else { entered_rule }
  }

  expect refusal(open, "", closing + 1h, state => settle(edit state, [("a", 0), ("b", 0)])) == ""
}

test "a closed round is never reopened or removed" {
  var closed = with_open_round()
  settle(edit closed, [("a", 0)])
  rule = "a closed round only gains a revision"
  expect refusal(closed, "center", closing, state => state.rounds.put("r", round_from(100))) == rule
  expect refusal(closed, "center", closing, state => state.rounds.remove("r")) == rule
}

fn unpaid(ship_id: Str, start: Int) -> Passage {
  Passage { ship_id, baseline: start, start, payment: 0 }
}

// The round "r" has closed, with the ship "a" at 110 and "b" at 150.
fn with_closed_round() -> State {
  var state = with_open_round()
  put_ship(edit state, "b", fleets.ship(0, crossing: 30))
  state.rounds.put("r", Round { ..round_from(100), passages: [unpaid("a", 110), unpaid("b", 150)] })
  state
}

fn add_revision(edit state: State, emergency_id: Str, passages: [Passage]) {
  _ = state.rounds.update("r", round => round.revisions.push(Revision { emergency_id, passages }))
}

// Enters the emergency `id` or declares it one, in a revision with these passages.
fn revise(edit state: State, id: Str, passages: [Passage]) {
  put_ship(edit state, id, Ship { ..fleets.ship(0, crossing: 30), is_emergency: true })
  add_revision(edit state, id, passages)
}

test "only the center revises a round, which may leave a ship with no time" {
  (closed, passages) = (with_closed_round(), [unpaid("c", 100), unpaid("a", 140)])
  expect refusal(closed, "center", closing, state => revise(edit state, "c", passages)) == ""
  for other in ["ann", ""] {
    expect refusal(closed, other, closing, state => revise(edit state, "c", passages))
      == "only the center runs rounds"
  }
}

test "a revision is added to what a closed round has, and changes none of it" {
  var revised = with_closed_round()
  revise(edit revised, "c", [unpaid("c", 100)])
  (rule, tampering) = ("a closed round only gains a revision", each(0..4))
  expect rule == refusal(revised, "center", closing, state => {
    revise(edit state, "d", [unpaid("c", 100), unpaid("d", 140)])
    _ = state.rounds.update("r", round => match tampering {
      0 => round.passages = [unpaid("a", 100), unpaid("b", 150)]
      1 => round.revisions[0].passages.push(unpaid("a", 140))
      2 => round.revisions.clear()
      else => round.closes_at += 1s
    })
  })

  expect rule == refusal(with_open_round(), "center", closing, state => {
    settle(edit state, [("a", 0)])
    revise(edit state, "c", [unpaid("c", 100)])
  })
}

test "only a new emergency revises a round, and nothing else of any ship changes" {
  var closed = with_closed_round()
  (rule, passages) = ("only a new emergency revises a round", [unpaid("b", 100)])
  expect refusal(closed, "center", closing, state => revise(edit state, "b", passages)) == ""
  expect refusal(closed, "center", closing, state => add_revision(edit state, "b", passages))
    == rule
  expect rule == refusal(closed, "center", closing, state => {
    put_ship(edit state, "b", fleets.emergency(0))
    add_revision(edit state, "b", passages)
  })

  expect ships_rule == refusal(closed, "center", closing, state => {
    put_ship(edit state, "a", fleets.emergency(0))
    revise(edit state, "b", passages)
  })

  revise(edit closed, "b", passages)
  expect refusal(closed, "center", closing, state => revise(edit state, "b", passages)) == rule
}

test "a revision only delays ships that are waiting" {
  var closed = with_closed_round()
  (rule, entering) = ("a revision only delays ships that are waiting", closing + 10m)
  for id in ["a", "c"] {
    passages = [unpaid(id, 150)]
    expect refusal(closed, "center", entering - 1s, state => revise(edit state, id, passages)) == ""
    expect refusal(closed, "center", entering, state => revise(edit state, id, passages)) == rule
  }

  earlier = [unpaid("c", 100), unpaid("b", 149)]
  expect refusal(closed, "center", closing, state => revise(edit state, "c", earlier)) == rule

  // An earlier emergency is moved, and then a held-over ship comes back.
  revise(edit closed, "c", [unpaid("c", 120)])
  for others in [[unpaid("c", 121), unpaid("d", 160)], [unpaid("c", 120), unpaid("b", 160)]] {
    expect refusal(closed, "center", closing, state => revise(edit state, "d", others)) == rule
  }
}

test "a revision's own payments balance, and it sends nobody to a time that has gone by" {
  closed = with_closed_round()
  paid = [unpaid("c", 100), Passage { ..unpaid("a", 140), payment: 1 }]
  expect refusal(closed, "center", closing, state => revise(edit state, "c", paid))
    == "each ship gets one passage, and the payments balance"
  late = [Passage { ..unpaid("c", 100), baseline: 101 }]
  expect refusal(closed, "center", closing + 1m, state => revise(edit state, "c", late))
    == past_rule
}

test "a round's revisions are limited, and their ships don't count toward its own" {
  var full = with_closed_round()
  for i in 2..max_ships { put_ship(edit full, "{i}", fleets.ship(0)) }
  for i in 1..max_revisions { revise(edit full, "e{i}", []) }
  expect refusal(full, "center", closing, state => revise(edit state, "last", [])) == ""
  revise(edit full, "last", [])
  expect refusal(full, "center", closing, state => revise(edit state, "more", []))
    == "a round's revisions are limited"
}
