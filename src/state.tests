// These tests break each rule in `State.rules` on purpose. The routes never do, so nothing else
// would notice if a rule were weakened or removed.

const closing = Moment.from_seconds(6_000)

fn round_from(from: Int) -> Round {
  Round { closes_at: closing, channel: Channel { from, until: from + 100, gap: 10 } }
}

fn with_open_round() -> State {
  var state = State {}
  state.rounds.put("r", round_from(100))
  state
}

// Returns the name of the rule that refuses this edit, or "" if none does.
fn refusal(before: State, user_id: Str, now: Moment, make_edit: fn(edit State)) -> Text {
  role = if user_id == "center" { center_role } else { 0 }
  var after = copy before, tx = saved_state.fake_tx(user_id, now, role)
  make_edit(edit after)
  saved_state.run_rules(before, after, edit tx)
  tx.broken_rule?.text() else ""
}

test "only the center runs rounds" {
  (open, now) = (with_open_round(), closing - 1s)
  expect refusal(open, "center", now, state => state.rounds.put("s", round_from(200))) == ""
  expect refusal(open, "ann", now, state => state.rounds.put("s", round_from(200)))
    == "only the center runs rounds"
  expect refusal(open, "ann", now, state => state.rounds.remove("r"))
    == "only the center runs rounds"
}

test "the longest round keeps the channel to its last minute" {
  var long = State {}
  channel = Channel { from: 100, until: 100 + max_length, gap: 0 }
  long.rounds.put("r", Round { closes_at: closing, channel })
  expect long.is_channel_taken("s", round_from(channel.until - 1).channel)
  expect not long.is_channel_taken("s", round_from(channel.until).channel)
}
