// Closing a round, which gives every ship its passage and payment in one change.
import server/http
import server/jobs
import server/saved_state { Tx }
import ./minutes
import ./promises
import ./state { database, Round, State }
import ./timetable
import ./trading { leaves_past_alone }

pub fn add_job(edit router: http.Router<Text>) {
  router.background(
    () => jobs.when_due(database, state => state.rounds.times(it => it.closing), close_if_due)
  )
}

// If the clock has just been set back, this saves nothing, and the job tries again later.
fn close_if_due(edit state: State, edit tx: Tx, round_id: Str) {
  round = state.rounds.get(round_id) else panic("a round that's due is stored")
  if round.closes_at <= tx.now and not round.is_closed() { close(edit state, edit tx, round_id) }
}

pub fn close(edit state: State, edit tx: Tx, round_id: Str) {
  proved require state.rounds.row(round_id)?.passages is none
  claim state.rounds.row(round_id) is some(round)
    and round.passages is some(passages)
    and promises.is_settled(state, round_id, round.channel, passages)
    and promises.is_safe_timetable(state, round_id, round.channel, passages)

  claim state.rounds.row(round_id)?.passages is some(passages)
    and every passage in passages { leaves_past_alone(passage, minutes.current(tx.now)) }

  // The passages are all that's saved of the costs that this reads.
  claim state.rounds.differs_only_at(old state.rounds, round_id)
    and identical(state.ships, old state.ships)
  claim (old state).rounds.row(round_id) is some(was)
    and state.rounds.row(round_id) is some(now)
    and now == Round { ..was, passages: now.passages }

  var round = state.rounds.get(round_id) else panic("only a stored round is closed")
  line = state.line(round_id)
  ids = line.map(((id, _)) => id)
  ships = line.map(((_, entry)) => entry.ship)
  costs = state.unseal(round_id, ids)
  baseline = timetable.arrival_order(round.channel, ships) catch _ {
    panic("the store's rules keep a passage for every ship")
  }

  passages = trading.trade(round.channel, minutes.current(tx.now), ids, ships, costs, baseline)
  spec channel = round.channel
  spec saved = passages
  round.passages = passages
  state.rounds.put(round_id, round)
  proof promises.baselines_are_true(state, round_id, channel, saved, ships)
  tx.allow_when_full()
}
