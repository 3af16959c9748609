// Closing a round, which gives every ship its passage and payment in one change.
import server/http
import server/jobs
import server/saved_state { Tx }
import ./exchanges
import ./minutes { Minute }
import ./money { HourlyCost }
import ./promises
import ./state { database, Entry, Passage, Round, State }
import ./timetable { Channel, is_arrival_order, is_safe, Ship }

pub fn add_job(edit router: http.Router<Text>) {
  router.background(
    () => jobs.when_due(database, state => state.rounds.times(it => it.closing), close_if_due)
  )
}

// If the clock has just been set back, this saves nothing, and the job tries again later.
fn close_if_due(edit state: State, edit tx: Tx, round_id: Str) {
  round = state.rounds.get(round_id) else panic("a round that's due is stored")
  if round.closes_at <= tx.now and not round.is_closed() { close(edit state, edit tx, round_id) }
}

pub fn close(edit state: State, edit tx: Tx, round_id: Str) {
  proved require state.rounds.row(round_id)?.passages is none
  claim state.rounds.row(round_id) is some(round)
    and round.passages is some(passages)
    and promises.is_settled(state, round_id, round.channel, passages)
    and promises.is_safe_timetable(state, round_id, round.channel, passages)

  claim state.rounds.row(round_id)?.passages is some(passages)
    and every passage in passages { leaves_past_alone(passage, minutes.current(tx.now)) }

  // The passages are all that's saved of the costs that this reads.
  claim state.rounds.differs_only_at(old state.rounds, round_id)
    and identical(state.ships, old state.ships)
  claim (old state).rounds.row(round_id) is some(was)
    and state.rounds.row(round_id) is some(now)
    and now == Round { ..was, passages: now.passages }

  var round = state.rounds.get(round_id) else panic("only a stored round is closed")
  line = state.line(round_id)
  ids = line.map(((id, _)) => id)
  ships = line.map(((_, entry)) => entry.ship)
  costs = state.unseal(round_id, ids)
  passages = passages_for(round.channel, minutes.current(tx.now), ids, ships, costs) catch _ {
    panic("the store's rules keep a passage for every ship")
  }

  spec channel = round.channel
  spec saved = passages
  round.passages = passages
  state.rounds.put(round_id, round)
  proof promises.baselines_are_true(state, round_id, channel, saved, ships)
  tx.allow_when_full()
}

spec fn leaves_past_alone(passage: Passage, now: Minute) -> Bool {
  (passage.start >= now and passage.baseline > now)
    or (passage.start == passage.baseline and passage.payment == 0)
}

// The rows that are saved, with the spec's promises stated of them.
fn passages_for(
  channel: Channel,
  now: Minute,
  ids: [Text],
  line: [Ship],
  costs: [HourlyCost?],
) -> List<Passage> {
  require ids.size == line.size and costs.size == line.size
  claim if succeeds {
    result.map(passage => passage.ship_id) == ids
      and is_arrival_order(channel, line, result.map(passage => passage.baseline))
      and is_safe(channel, line, result.map(passage => passage.start))
      and result.map(passage => passage.payment).sum() == 0
      and every passage in result { leaves_past_alone(passage, now) }
  }

  claim if succeeds {
    every i, passage in result {
      if costs[i] is some(cost) and not line[i].is_emergency {
        cost * (passage.start - passage.baseline) <= 60 * passage.payment
      } else {
        passage.start == passage.baseline and passage.payment == 0
      }
    }
  }

  // No agent is billed without getting an earlier time, or held back for nothing.
  claim if succeeds {
    every i, passage in result {
      (passage.payment >= 0 or passage.start < passage.baseline)
        and (passage.start <= passage.baseline or passage.payment > 0 or costs[i] == some(0))
    }
  }

  deal = exchanges.settle(channel, now, line, costs)
  List.filled_by(ids.size, i => {
    Passage {
      ship_id: ids[i],
      baseline: deal.baseline[i],
      start: deal.starts[i],
      payment: deal.payments[i],
    }
  })
}
