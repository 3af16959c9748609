// The spec's promises, stated of the stored rows. `State.rules` has every route and job prove that
// it keeps them true. None of this runs.
import ./money { HourlyCost }
import ./state { is_ahead, Passage, State }
import ./timetable { Channel, ends_well_before, is_arrival_order, keeps_gap, may_enter, Ship }

pub spec fn closed_rounds_are_settled(state: State) -> Bool {
  every round_id: Text {
    if state.rounds.row(round_id) is some(round) and round.passages is some(passages) {
      is_settled(state, round_id, round.channel, passages)
    }
  }
}

// This is about each round's latest times, whether closing or a revision gave them.
pub spec fn timetables_are_safe(state: State) -> Bool {
  every round_id: Text {
    if state.rounds.row(round_id) is some(round) {
      is_safe_timetable(state, round_id, round.channel, round.latest())
    }
  }
}

// No ship has two of these passages, or one that's unsafe.
pub spec fn is_safe_timetable(
  state: State,
  round_id: Str,
  channel: Channel,
  passages: [Passage],
) -> Bool {
  every i, passage in passages {
    ship_in(state, round_id, passage) is some(ship)
      and may_enter(channel, ship, passage.start)
      and every j in 0..i {
        passages[j].ship_id != passage.ship_id
          and ship_in(state, round_id, passages[j]) is some(other)
          and keeps_gap(channel, ship, passage.start, other, passages[j].start)
      }
  }
}

pub spec fn rounds_are_apart(state: State) -> Bool {
  every a_id: Text, b_id: Text {
    if a_id != b_id and state.rounds.row(a_id) is some(a) and state.rounds.row(b_id) is some(b) {
      ends_well_before(a.channel, b.channel) or ends_well_before(b.channel, a.channel)
    }
  }
}

// The cost that a ship is judged by is one that its own agent stated, and none outlasts its ship.
pub spec fn costs_belong_to_agents(state: State) -> Bool {
  every round_id: Text, ship_id: Text, user_id: Text {
    cost = state.cost_stated_by(user_id, round_id, ship_id)
    if state.ships.row((round_id, ship_id)) is some(entry) {
      entry.agent_id != user_id or state.stated_cost(round_id, ship_id) == cost
    } else {
      cost is none
    }
  }
}

// While its ship is in the round, nobody else's change adds to, alters or erases what I stated.
pub spec fn leaves_others_costs(before: State, after: State, caller_id: Str) -> Bool {
  every round_id: Text, ship_id: Text, user_id: Text {
    if user_id != caller_id and after.ships.row((round_id, ship_id)) is not none {
      after.cost_stated_by(user_id, round_id, ship_id)
        == before.cost_stated_by(user_id, round_id, ship_id)
    }
  }
}

// The harm itself: no two ships are ever sent within the gap of either one's round.
pub proof fn no_two_ships_come_close(
  state: State,
  a_round: Str,
  a: Passage,
  b_round: Str,
  b: Passage,
) {
  require timetables_are_safe(state), rounds_are_apart(state)
  require a_round != b_round or a.ship_id != b.ship_id
  claim if state.rounds.row(a_round) is some(first)
      and first.latest().has(a)
      and state.rounds.row(b_round) is some(second)
      and second.latest().has(b) {
    ship_in(state, a_round, a) is some(a_ship)
      and ship_in(state, b_round, b) is some(b_ship)
      and max(a.start, b.start) - min(a.start + a_ship.crossing, b.start + b_ship.crossing)
        >= max(first.channel.gap, second.channel.gap)
  }
}

// Closing's passages are safe and fair by the ships and the costs that are stored for this round.
pub spec fn is_settled(state: State, round_id: Str, channel: Channel, passages: [Passage]) -> Bool {
  opaque
  lists_the_line(state, round_id, passages)
    and has_arrival_order_baselines(state, round_id, channel, passages)
    and passages.map(passage => passage.payment).sum() == 0
    and every i, passage in passages {
      ship_at_closing(state, round_id, passage.ship_id) is some(ship)
        and is_fair(ship, state.stated_cost(round_id, passage.ship_id), passage)
        and may_enter(channel, ship, passage.start)
        and every j in 0..i {
          ship_at_closing(state, round_id, passages[j].ship_id) is some(other)
            and keeps_gap(channel, ship, passage.start, other, passages[j].start)
        }
    }
}

pub spec fn ship_in(state: State, round_id: Str, passage: Passage) -> Ship? {
  state.ships.row((round_id, passage.ship_id))?.ship
}

// The ship as closing found it. If a revision made it an emergency, it wasn't one yet, and may not
// have been in the round.
pub spec fn ship_at_closing(state: State, round_id: Str, ship_id: Str) -> Ship? {
  entry = state.ships.row((round_id, ship_id)) else return none
  round = state.rounds.row(round_id) else return entry.ship
  if every revision in round.revisions { revision.emergency_id != ship_id } { return entry.ship }
  if round.passages is some(passages) and any passage in passages { passage.ship_id == ship_id } {
    Ship { ..entry.ship, is_emergency: false }
  } else {
    none
  }
}

// Each of the round's ships has just one passage, and they're listed in arrival order.
pub spec fn lists_the_line(state: State, round_id: Str, passages: [Passage]) -> Bool {
  every ship_id: Text {
    if ship_at_closing(state, round_id, ship_id) is not none {
      any passage in passages { passage.ship_id == ship_id }
    }
  }
    and every i, passage in passages {
      ship_at_closing(state, round_id, passage.ship_id) is some(ship) and every j in 0..i {
        ship_at_closing(state, round_id, passages[j].ship_id) is some(ahead)
          and is_ahead(passages[j].ship_id, ahead, passage.ship_id, ship)
      }
    }
}

// Each ship's baseline is the first safe time that the baselines ahead of it leave.
pub spec fn has_arrival_order_baselines(
  state: State,
  round_id: Str,
  channel: Channel,
  passages: [Passage],
) -> Bool {
  every i, passage in passages {
    fits_in_line(state, round_id, channel, passages, i, passage.baseline) and every time: Int {
      if fits_in_line(state, round_id, channel, passages, i, time) { passage.baseline <= time }
    }
  }
}

// The ship at this `place` could enter at this time, if those ahead of it kept their baselines.
pub spec fn fits_in_line(
  state: State,
  round_id: Str,
  channel: Channel,
  passages: [Passage],
  place: Int,
  time: Int,
) -> Bool {
  0 <= place < passages.size
    and ship_at_closing(state, round_id, passages[place].ship_id) is some(ship)
    and may_enter(channel, ship, time)
    and every j in 0..place {
      ship_at_closing(state, round_id, passages[j].ship_id) is some(ahead)
        and keeps_gap(channel, ship, time, ahead, passages[j].baseline)
    }
}

// The ship is no worse off than under arrival order. An emergency, or a ship with no stated cost,
// keeps its time and neither pays nor is paid.
pub spec fn is_fair(ship: Ship, cost: HourlyCost?, passage: Passage) -> Bool {
  if cost is some(hourly) and not ship.is_emergency {
    hourly * (passage.start - passage.baseline) <= 60 * passage.payment
  } else {
    passage.start == passage.baseline and passage.payment == 0
  }
}

// What `arrival_order` claims of a list of ships is what's promised of the stored ones.
pub proof fn baselines_are_true(
  state: State,
  round_id: Str,
  channel: Channel,
  passages: [Passage],
  line: [Ship],
) {
  require is_arrival_order(channel, line, passages.map(passage => passage.baseline))
  require every i, passage in passages {
    ship_at_closing(state, round_id, passage.ship_id) == some(line[i])
  }

  claim has_arrival_order_baselines(state, round_id, channel, passages)
}

// The change left what closing knew of this round's ships, and their costs, as it was.
pub spec fn has_same_ships(before: State, after: State, round_id: Str) -> Bool {
  every ship_id: Text {
    ship_at_closing(after, round_id, ship_id) == ship_at_closing(before, round_id, ship_id)
      and (ship_at_closing(before, round_id, ship_id) is none
        or after.stated_cost(round_id, ship_id) == before.stated_cost(round_id, ship_id))
  }
}

// This is all that a route needs, unless it closes a round.
pub proof fn untouched_rounds_stay_settled(before: State, after: State) {
  claim every round_id: Text {
    if before.rounds.row(round_id) is some(round)
        and round.passages is some(passages)
        and is_settled(before, round_id, round.channel, passages)
        and has_same_ships(before, after, round_id) {
      is_settled(after, round_id, round.channel, passages)
    }
  }
}
