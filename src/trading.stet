// The one way from baselines to the passages that are saved, for closing and for a revision.
import ./deal { Deal }
import ./exchanges
import ./minutes { Minute }
import ./money { HourlyCost }
import ./state { Passage }
import ./timetable { Channel, is_safe, Ship }

// Makes the exchanges that save anything, and returns each ship's passage. Each list has an item
// for each ship, and odd cents go to the first ones.
pub fn trade(
  channel: Channel,
  now: Minute,
  ids: [Text],
  line: [Ship],
  costs: [HourlyCost?],
  baseline: [Minute],
) -> List<Passage> {
  require ids.size == line.size and costs.size == line.size and baseline.size == line.size
  proved require is_safe(channel, line, baseline)
  claim result.map(passage => passage.ship_id) == ids
    and result.map(passage => passage.baseline) == baseline
    and is_safe(channel, line, result.map(passage => passage.start))
    and result.map(passage => passage.payment).sum() == 0
    and every passage in result { leaves_past_alone(passage, now) }

  claim every i, passage in result {
    if costs[i] is some(cost) and not line[i].is_emergency {
      cost * (passage.start - passage.baseline) <= 60 * passage.payment
    } else {
      passage.start == passage.baseline and passage.payment == 0
    }
  }

  // No agent is billed without getting an earlier time, or held back for nothing.
  claim every i, passage in result {
    (passage.payment >= 0 or passage.start < passage.baseline)
      and (passage.start <= passage.baseline or passage.payment > 0 or costs[i] == some(0))
  }

  var deal = Deal(channel, now, line, costs, baseline)
  exchanges.make_all(edit deal)
  List.filled_by(ids.size, i => {
    Passage {
      ship_id: ids[i],
      baseline: deal.baseline[i],
      start: deal.starts[i],
      payment: deal.payments[i],
    }
  })
}

pub spec fn leaves_past_alone(passage: Passage, now: Minute) -> Bool {
  (passage.start >= now and passage.baseline > now)
    or (passage.start == passage.baseline and passage.payment == 0)
}
