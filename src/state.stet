// The stored data, and the rules that it follows.
part sealed

import error
import server/http { SignedIn }
import server/private_rows { Private }
import server/saved_state { Tx }
import server/store
import ./minutes { Minute }
import ./money { HourlyCost }
import ./promises
import ./timetable { Channel, max_length, Ship }

// The role of the traffic center's accounts. Everyone else is an agent.
pub const center_role = 1

// What a ship gets at closing. `baseline` is its start under arrival order, and `payment` is the
// cents that it receives, which is negative for a charge.
pub data Passage { ship_id: Text, baseline: Minute, start: Minute, payment: Int }

// A stretch of the channel's time. It has `passages` once it has been shared out among its ships.
pub data Round { closes_at: Moment, channel: Channel, passages: List<Passage>? = none }

pub fn Round.is_closed(self) -> Bool { @passages is not none }

// The deadline counts even if the job that closes the round is late.
pub fn Round.is_open(self, now: Moment) -> Bool { now < @closes_at and not @is_closed() }

pub data RoundIndexes { start: store.Index<Minute>, closing: store.Due }

pub RoundIndexes is store.Indexes<Text, Round> {
  fn add_keys(edit self, _id: Text, round: Round) {
    @start.add(round.channel.from)
    if not round.is_closed() { @closing.add(round.closes_at) }
  }
}

pub type ShipName = Text
  where it.size <= 200 and not it.is_blank(), "must have 1 to 200 bytes, and not be blank"

// A ship in one round.
pub data Entry { name: ShipName, agent_id: Text, agent_name: Text, ship: Ship }

// This keeps closing short, since other writers wait for it.
pub const max_ships = 200

pub type State {
  pub rounds: store.Table<Text, Round, store.InMemory, RoundIndexes> = store.Table(),
  pub ships: store.Table<(Text, Text), Entry> = store.Table(),            // by round and ship
  costs: store.Table<(Text, Text), Private<HourlyCost>> = store.Table(),  // by the ship's key
}

pub State is store.Tables

// Whether a round other than `id` clashes with this channel time. No round or gap is longer than
// `max_length`, so only those that begin nearby can.
pub fn State.is_channel_taken(self, id: Str, channel: Channel) -> Bool {
  claim result == any other_id: Text {
    other_id != id and @rounds.row(other_id) is some(other) and other.channel.clashes_with(channel)
  }

  (earliest, latest) = (channel.from - channel.gap - max_length, channel.until + max_length)
  nearby = @rounds.all_by(it => it.start).after(earliest).before(latest).to_list()
  nearby.any(((other_id, other)) => other_id != id and other.channel.clashes_with(channel))
}

pub fn State.open_round(self, round_id: Str, now: Moment) -> Round {
  round = error.found(@rounds.get(round_id))
  if not round.is_open(now) { fail error.conflict("the round has closed", code: "closed") }
  round
}

// Emergencies come first, and nothing else puts a ship ahead of one that arrived before it. Ids
// break a tie, and they rise in the order that ships are entered.
pub spec fn is_ahead(a_id: Str, a: Ship, b_id: Str, b: Ship) -> Bool {
  if a.is_emergency != b.is_emergency { return a.is_emergency }
  a.arrives < b.arrives or (a.arrives == b.arrives and a_id < b_id)
}

// A round's ships and their ids, in arrival order. Ties stay in the order that they were entered.
pub fn State.line(self, round_id: Str) -> List<(Text, Entry)> {
  // It has all of the round's ships as they're stored, and no others.
  claim every (id, entry) in result { @ships.row((round_id, id)) == some(entry) }
  claim every id: Text {
    if @ships.row((round_id, id)) is not none {
      any (listed, _) in result { listed == id }
    }
  }

  // Only one order meets this, and it has no ship twice.
  claim every j in 0..result.size {
    every i in 0..j {
      is_ahead(result[i].0, result[i].1.ship, result[j].0, result[j].1.ship)
    }
  }

  rows = @ships.all().under(round_id).to_list()
  prove every row in rows { row.0.0 == round_id }
  prove every j in 0..rows.size {
    every i in 0..j { rows[i].0 < rows[j].0 }
  }

  entries = rows.map((((_, id), entry)) => (id, entry))
  prove every j in 0..entries.size {
    every i in 0..j { entries[i].0 < entries[j].0 }
  }

  entries.sorted_by(((_, entry)) => entry.ship.rank())
}

fn State.has_time_for_all(self, round_id: Str) -> Bool {
  ships = @line(round_id).map(((_, entry)) => entry.ship)
  round = @rounds.get(round_id) else return ships.is_empty()
  _ = timetable.arrival_order(round.channel, ships) catch _ { return false }
  true
}

// The end of `State.rules` has every change keep these true.
pub proof fn new_store_keeps_promises() {
  claim promises.rounds_are_apart(State {})
  claim promises.costs_belong_to_agents(State {})
  claim promises.closed_rounds_are_settled(State {})
}

pub const database = saved_state.Database<State>.new()

pub State is saved_state.Stored {
  keeps_members = true

  // This runs after every change, whichever route or job made it. If a rule is broken, nothing is
  // saved.
  fn rules(before: State, after: State, edit tx: Tx) {
    State { rounds, ships, costs } = after  // A new table won't compile until it's listed here.
    is_center = tx.role >= center_role

    // The job has no caller, and may only close a round whose time has come.
    center_runs_rounds = rounds.all_changes(before.rounds, (_, was, new) => {
      is_center
        or (was is some(due)
          and due.closes_at <= tx.now
          and new is some(round)
          and round.is_closed()
          and round.channel == due.channel)
    })

    kept_center_runs_rounds = tx.keeps_rule("only the center runs rounds", center_runs_rounds)
    proved require kept_center_runs_rounds

    closing_is_final = rounds.all_old_rows(before.rounds, round => not round.is_closed())
    kept_closing_is_final = tx.keeps_rule("a closed round never changes", closing_is_final)
    proved require kept_closing_is_final

    settled_in_full = rounds.all_changes(before.rounds, (id, _, new) => {
      passages = new?.passages else return true
      passages.map(passage => passage.ship_id) == after.line(id).map(((ship_id, _)) => ship_id)
        and passages.sum(passage => passage.payment) == 0
    })

    tx.guard_rule("each ship gets one passage, and the payments balance", settled_in_full)

    // However late a round closes, nobody is sent to a minute that's over, or paid to give one up.
    past_is_not_traded = rounds.all_changes(before.rounds, (_, _, new) => {
      passages = new?.passages else return true
      passages.all(passage => {
        tx.now.seconds() < 60 * (min(passage.start, passage.baseline) + 1)
          or (passage.start == passage.baseline and passage.payment == 0)
      })
    })

    kept_past_is_not_traded =
      tx.keeps_rule("a time that has gone by isn't traded", past_is_not_traded)
    proved require kept_past_is_not_traded

    // A round that was saved before the gap counted between rounds can still close.
    rounds_are_apart = rounds.all_changes(before.rounds, (id, was, new) => {
      round = new else return true
      was?.channel == round.channel or not after.is_channel_taken(id, round.channel)
    })

    kept_rounds_are_apart = tx.keeps_rule("rounds are a safe gap apart", rounds_are_apart)
    proved require kept_rounds_are_apart

    // This is also what keeps emergency priority out of agents' hands. Neither this nor the rule on
    // costs calls `is_open`, which the routes do, or a mistake there would change the rules too.
    center_enters_ships = ships.all_changes(before.ships, ((round_id, _), _, _) => {
      is_center
        and before.rounds.get(round_id) is some(round)
        and round.passages is none
        and tx.now < round.closes_at
    })

    kept_center_enters_ships =
      tx.keeps_rule("only the center edits ships, and only before closing", center_enters_ships)
    proved require kept_center_enters_ships

    // Otherwise a ship could be judged by a cost that someone else stated.
    agent_stays = ships.all_changes(before.ships, (_, was, new) => {
      was is none or new is none or was?.agent_id == new?.agent_id
    })

    kept_agent_stays = tx.keeps_rule("a ship keeps its agent", agent_stays)
    proved require kept_agent_stays

    // Closing relies on this, and an edit to either a ship or its round can break it.
    all_can_pass = ships.all_changes(
      before.ships,
      ((round_id, _), _, _) => after.has_time_for_all(round_id),
    )
      and rounds.all_changes(before.rounds, (id, was, new) => {
        was?.channel == new?.channel or after.has_time_for_all(id)
      })

    tx.guard_rule("every ship has a passage under arrival order", all_can_pass)

    within_quota = ships.all_changes(
      before.ships,
      ((round_id, _), _, _) => ships.count_under(round_id) <= max_ships,
    )
    tx.guard_rule(
      "a round's ships are limited",
      within_quota,
      message: "the round has too many ships",
    )

    agent_states_cost = costs.all_changes(before.costs, (key, _, new) => {
      entry = ships.get(key) else return new is none
      entry.agent_id == tx.user_id
        and (new is not some(cost) or cost.owner == tx.user_id)
        and rounds.get(key.0) is some(round)
        and round.passages is none
        and tx.now < round.closes_at
    })

    kept_agent_states_cost = tx.keeps_rule(
      "only a ship's agent states its cost, and only before closing",
      agent_states_cost,
    )
    proved require kept_agent_states_cost

    cost_goes_with_ship =
      ships.all_changes(before.ships, (key, _, new) => new is not none or not costs.has(key))
    kept_cost_goes_with_ship = tx.keeps_rule("a cost is deleted with its ship", cost_goes_with_ship)
    proved require kept_cost_goes_with_ship

    // Only tests skip this, to break a rule on purpose.
    if not tx.skips_proof {
      proved require if promises.rounds_are_apart(before) { promises.rounds_are_apart(after) }
      proved require if promises.costs_belong_to_agents(before) {
        promises.costs_belong_to_agents(after)
      }

      proof promises.untouched_rounds_stay_settled(before, after)
      proved require if promises.closed_rounds_are_settled(before) {
        promises.closed_rounds_are_settled(after)
      }
    }
  }
}
