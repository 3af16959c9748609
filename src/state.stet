// The stored data, and the rules that it follows.
part sealed

import error
import server/http { SignedIn }
import server/private_rows { Private }
import server/saved_state { Tx }
import server/store
import ./minutes { Minute }
import ./money { HourlyCost }
import ./promises
import ./revision_promises
import ./timetable { Channel, max_length, Ship }

// The role of the traffic center's accounts. Everyone else is an agent.
pub const center_role = 1

// What a ship gets at closing or in a revision. `baseline` is its start if nobody pays, and
// `payment` is the cents that it receives in that step alone, which is negative for a charge.
pub data Passage { ship_id: Text, baseline: Minute, start: Minute, payment: Int }

// The whole timetable after an emergency. A ship that has no passage in it is held over.
pub data Revision { emergency_id: Text, passages: List<Passage> }

pub const max_revisions = 20

// A stretch of the channel's time. It has `passages` once it has been shared out among its ships,
// and those stay as they were at closing.
pub data Round {
  closes_at: Moment,
  channel: Channel,
  passages: List<Passage>? = none,
  revisions: List<Revision> = [],
} where passages is not none or revisions.is_empty()

// The passages that a revision gave, where closing is revision 0. An open round has none.
pub fn Round.timetable(self, revision: Size) -> [Passage] {
  require revision <= @revisions.size

  if revision > 0 { return @revisions[revision - 1].passages }
  passages = @passages else return []
  passages
}

pub fn Round.latest(self) -> [Passage] {
  claim if @revisions.last() is some(revision) {
    result == revision.passages
  } else {
    result == (@passages else [])
  }

  @timetable(@revisions.size)
}

pub fn passage_of(ship_id: Str, passages: [Passage]) -> read Passage? {
  passages.first_where(passage => passage.ship_id == ship_id)
}

pub fn Round.is_closed(self) -> Bool { @passages is not none }

// The deadline counts even if the job that closes the round is late.
pub fn Round.is_open(self, now: Moment) -> Bool { now < @closes_at and not @is_closed() }

pub data RoundIndexes { start: store.Index<Minute>, closing: store.Due }

pub RoundIndexes is store.Indexes<Text, Round> {
  fn add_keys(edit self, _id: Text, round: Round) {
    @start.add(round.channel.from)
    if not round.is_closed() { @closing.add(round.closes_at) }
  }
}

pub type ShipName = Text
  where it.size <= 200 and not it.is_blank(), "must have 1 to 200 bytes, and not be blank"

// A ship in one round.
pub data Entry { name: ShipName, agent_id: Text, agent_name: Text, ship: Ship }

// This keeps closing short, since other writers wait for it. Each revision may add one more.
pub const max_ships = 200

pub type State {
  pub rounds: store.Table<Text, Round, store.InMemory, RoundIndexes> = store.Table(),
  pub ships: store.Table<(Text, Text), Entry> = store.Table(),  // by round and ship
  costs: store.Table<(Text, Text), Costs> = store.Table(),      // by the ship's key
}

pub State is store.Tables

pub fn State.empty() -> State { State {} }

// Whether a round other than `id` clashes with this channel time. No round or gap is longer than
// `max_length`, so only those that begin nearby can.
pub fn State.is_channel_taken(self, id: Str, channel: Channel) -> Bool {
  claim result == any other_id: Text {
    other_id != id and @rounds.row(other_id) is some(other) and other.channel.clashes_with(channel)
  }

  (earliest, latest) = (channel.from - channel.gap - max_length, channel.until + max_length)
  nearby = @rounds.all_by(it => it.start).after(earliest).before(latest).to_list()
  nearby.any(((other_id, other)) => other_id != id and other.channel.clashes_with(channel))
}

pub fn State.open_round(self, round_id: Str, now: Moment) -> Round {
  round = error.found(@rounds.get(round_id))
  if not round.is_open(now) { fail error.conflict("the round has closed", code: "closed") }
  round
}

// Emergencies come first, and nothing else puts a ship ahead of one that arrived before it. Ids
// break a tie, and they rise in the order that ships are entered.
pub spec fn is_ahead(a_id: Str, a: Ship, b_id: Str, b: Ship) -> Bool {
  if a.is_emergency != b.is_emergency { return a.is_emergency }
  a.arrives < b.arrives or (a.arrives == b.arrives and a_id < b_id)
}

// A round's ships and their ids, in arrival order. Ties stay in the order that they were entered.
pub fn State.line(self, round_id: Str) -> List<(Text, Entry)> {
  // It has all of the round's ships as they're stored, and no others.
  claim every (id, entry) in result { @ships.row((round_id, id)) == some(entry) }
  claim every id: Text {
    if @ships.row((round_id, id)) is not none {
      any (listed, _) in result { listed == id }
    }
  }

  // Only one order meets this, and it has no ship twice.
  claim every j in 0..result.size {
    every i in 0..j {
      is_ahead(result[i].0, result[i].1.ship, result[j].0, result[j].1.ship)
    }
  }

  rows = @ships.all().under(round_id).to_list()
  prove every row in rows { row.0.0 == round_id }
  prove every j in 0..rows.size {
    every i in 0..j { rows[i].0 < rows[j].0 }
  }

  entries = rows.map((((_, id), entry)) => (id, entry))
  prove every j in 0..entries.size {
    every i in 0..j { entries[i].0 < entries[j].0 }
  }

  entries.sorted_by(((_, entry)) => entry.ship.rank())
}

fn State.has_time_for_all(self, round_id: Str) -> Bool {
  ships = @line(round_id).map(((_, entry)) => entry.ship)
  round = @rounds.get(round_id) else return ships.is_empty()
  _ = timetable.arrival_order(round.channel, ships) catch _ { return false }
  true
}

// Whether the change from `before` made a revision for this ship's emergency.
fn State.is_revised_for(self, before: State, round_id: Str, ship_id: Str) -> Bool {
  was = before.rounds.get(round_id) else return false
  round = @rounds.get(round_id) else return false
  round.revisions.get(was.revisions.size) is some(revision) and revision.emergency_id == ship_id
}

// Whether the ship is a new emergency, or has become one and changed in no other way.
fn becomes_emergency(was: Entry?, new: Entry?) -> Bool {
  entry = new else return false
  earlier = was else return entry.ship.is_emergency
  not earlier.ship.is_emergency
    and entry == Entry { ..earlier, ship: Ship { ..earlier.ship, is_emergency: true } }
}

// A ship that has entered or is an earlier emergency keeps its time. No other but the revision's
// own emergency gets an earlier time, or one at all if it was held over.
pub fn State.only_delays(
  self,
  round_id: Str,
  previous: [Passage],
  made: Revision,
  now: Moment,
) -> Bool {
  previous.all(was => {
    has_entered = 60 * was.start <= now.seconds()
    if not has_entered and @ships.get((round_id, was.ship_id))?.ship.is_emergency != true {
      return true
    }

    passage_of(was.ship_id, made.passages) is some(passage)
      and passage.start == was.start
      and passage.payment == 0
  })
    and made.passages.all(passage => {
      passage.ship_id == made.emergency_id
        or (passage_of(passage.ship_id, previous) is some(was) and was.start <= passage.start)
    })
}

// The end of `State.rules` has every change keep these true.
pub proof fn new_store_keeps_promises() {
  claim promises.rounds_are_apart(State {})
  claim promises.costs_belong_to_agents(State {})
  claim promises.closed_rounds_are_settled(State {})
  claim promises.timetables_are_safe(State {})
}

pub const database = saved_state.Database<State>.new()

pub State is saved_state.Stored {
  keeps_members = true

  // This runs after every change, whichever route or job made it. If a rule is broken, nothing is
  // saved.
  fn rules(before: State, after: State, edit tx: Tx) {
    State { rounds, ships, costs } = after  // A new table won't compile until it's listed here.
    is_center = tx.role >= center_role

    // The job has no caller, and may only close a round whose time has come.
    center_runs_rounds = rounds.all_changes(before.rounds, (_, was, new) => {
      is_center
        or (was is some(due)
          and not due.is_closed()
          and due.closes_at <= tx.now
          and new is some(round)
          and round.is_closed()
          and round.channel == due.channel)
    })

    kept_center_runs_rounds = tx.keeps_rule("only the center runs rounds", center_runs_rounds)
    proved require kept_center_runs_rounds

    closing_is_final = rounds.all_changes(before.rounds, (_, was, new) => {
      if was is some(closed) and closed.is_closed() {
        new is some(round)
          and round.revisions.size == closed.revisions.size + 1
          and closed == Round { ..round, revisions: round.revisions[..closed.revisions.size] }
      } else {
        new is not some(round) or round.revisions.is_empty()
      }
    })

    kept_closing_is_final = tx.keeps_rule("a closed round only gains a revision", closing_is_final)
    proved require kept_closing_is_final

    revised_for_emergency = rounds.all_changes(before.rounds, (id, _, new) => {
      round = new else return true
      revision = round.revisions.last() else return true
      key = (id, revision.emergency_id)
      becomes_emergency(before.ships.get(key), ships.get(key))
    })

    kept_revised_for_emergency =
      tx.keeps_rule("only a new emergency revises a round", revised_for_emergency)
    proved require kept_revised_for_emergency

    revision_only_delays = rounds.all_changes(before.rounds, (id, was, new) => {
      (some(closed), some(round)) = (was, new) else return true
      revision = round.revisions.last() else return true
      before.only_delays(id, closed.latest(), revision, tx.now)
    })

    tx.guard_rule("a revision only delays ships that are waiting", revision_only_delays)

    few_revisions = rounds.all_changes(before.rounds, (_, _, new) => {
      new is not some(round) or round.revisions.size <= max_revisions
    })

    kept_few_revisions = tx.keeps_rule("a round's revisions are limited", few_revisions)
    proved require kept_few_revisions

    settled_in_full = rounds.all_changes(before.rounds, (id, _, new) => {
      round = new else return true
      passages = round.passages else return true
      ids = passages.map(passage => passage.ship_id)
      (not round.revisions.is_empty() or ids == after.line(id).map(((ship_id, _)) => ship_id))
        and round.latest().sum(passage => passage.payment) == 0
    })

    tx.guard_rule("each ship gets one passage, and the payments balance", settled_in_full)

    // However late a round closes or is revised, nobody is sent to a minute that's over, or paid to
    // give one up.
    past_is_not_traded = rounds.all_changes(before.rounds, (_, _, new) => {
      round = new else return true
      round.latest().all(passage => {
        tx.now.seconds() < 60 * (min(passage.start, passage.baseline) + 1)
          or (passage.start == passage.baseline and passage.payment == 0)
      })
    })

    kept_past_is_not_traded =
      tx.keeps_rule("a time that has gone by isn't traded", past_is_not_traded)
    proved require kept_past_is_not_traded

    // If nobody pays, a ship enters at the first second of its baseline. From then on, no trade may
    // involve it.
    entered_ships_stay = rounds.all_changes(before.rounds, (_, _, new) => {
      round = new else return true
      round.latest().all(passage => {
        tx.now.seconds() < 60 * passage.baseline
          or (passage.start == passage.baseline and passage.payment == 0)
      })
    })

    kept_entered_ships_stay =
      tx.keeps_rule("a ship that has entered doesn't trade", entered_ships_stay)
    proved require kept_entered_ships_stay

    // A round that was saved before the gap counted between rounds can still close.
    rounds_are_apart = rounds.all_changes(before.rounds, (id, was, new) => {
      round = new else return true
      was?.channel == round.channel or not after.is_channel_taken(id, round.channel)
    })

    kept_rounds_are_apart = tx.keeps_rule("rounds are a safe gap apart", rounds_are_apart)
    proved require kept_rounds_are_apart

    // Not even a revision may hand a ship over, since its amounts rest on its agent's cost.
    center_hands_over = ships.all_changes(before.ships, ((round_id, _), was, new) => {
      if was is none or new is none or was?.agent_id == new?.agent_id { return true }
      is_center
        and rounds.get(round_id) is some(round)
        and round.passages is none
        and tx.now < round.closes_at
    })

    kept_center_hands_over = tx.keeps_rule(
      "only the center changes a ship's agent, and only before closing",
      center_hands_over,
    )
    proved require kept_center_hands_over

    // This is also what keeps emergency priority out of agents' hands. Neither this nor the rule on
    // costs calls `is_open`, which the routes do, or a mistake there would change the rules too.
    center_enters_ships = ships.all_changes(before.ships, ((round_id, ship_id), _, _) => {
      is_center
        and before.rounds.get(round_id) is some(round)
        and ((round.passages is none and tx.now < round.closes_at)
          or after.is_revised_for(before, round_id, ship_id))
    })

    kept_center_enters_ships = tx.keeps_rule(
      "only the center edits ships, before closing or for an emergency",
      center_enters_ships,
    )
    proved require kept_center_enters_ships

    // Closing relies on this, and an edit to either a ship or its round can break it.
    all_can_pass = ships.all_changes(before.ships, ((round_id, ship_id), _, _) => {
      after.is_revised_for(before, round_id, ship_id) or after.has_time_for_all(round_id)
    })
      and rounds.all_changes(before.rounds, (id, was, new) => {
        was?.channel == new?.channel or after.has_time_for_all(id)
      })

    tx.guard_rule("every ship has a passage under arrival order", all_can_pass)

    within_quota = ships.all_changes(before.ships, ((round_id, ship_id), _, _) => {
      after.is_revised_for(before, round_id, ship_id) or ships.count_under(round_id) <= max_ships
    })

    tx.guard_rule(
      "a round's ships are limited",
      within_quota,
      message: "the round has too many ships",
    )

    agent_states_cost = costs.all_changes(before.costs, (key, was, new) => {
      entry = ships.get(key) else return new is none
      entry.agent_id == tx.user_id
        and differ_only_for(tx.user_id, was else Costs {}, new else Costs {})
        and rounds.get(key.0) is some(round)
        and round.passages is none
        and tx.now < round.closes_at
    })

    kept_agent_states_cost = tx.keeps_rule(
      "only a ship's agent states its cost, and only before closing",
      agent_states_cost,
    )
    proved require kept_agent_states_cost

    cost_goes_with_ship =
      ships.all_changes(before.ships, (key, _, new) => new is not none or not costs.has(key))
    kept_cost_goes_with_ship = tx.keeps_rule("a cost is deleted with its ship", cost_goes_with_ship)
    proved require kept_cost_goes_with_ship

    // Only tests skip this, to break a rule on purpose.
    if not tx.skips_proof {
      proved require if promises.rounds_are_apart(before) { promises.rounds_are_apart(after) }
      proved require if promises.costs_belong_to_agents(before) {
        promises.costs_belong_to_agents(after)
      }

      proved require promises.leaves_others_costs(before, after, tx.user_id)

      proof promises.untouched_rounds_stay_settled(before, after)
      proved require if promises.closed_rounds_are_settled(before) {
        promises.closed_rounds_are_settled(after)
      }

      proved require if promises.timetables_are_safe(before) { promises.timetables_are_safe(after) }
      proof revision_promises.revisions_only_delay(before, after, tx.now)
      proved require if promises.timetables_are_safe(before) { revision_only_delays }

      proved require revision_promises.new_revisions_are_sound(
        before,
        after,
        minutes.current(tx.now),
      )
    }
  }
}
