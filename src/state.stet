// The stored data. src/rules.stet lists the rules that every change to it follows.
part sealed, rules, rules/rounds, rules/ships, rules/costs

import error
import server/http { SignedIn }
import server/private_rows { Private }
import server/saved_state { Tx }
import server/store
import ./minutes { Minute }
import ./money { HourlyCost }
import ./promises
import ./revision_promises
import ./timetable { Channel, max_length, Ship }

// The role of the traffic center's accounts. Everyone else is an agent.
pub const center_role = 1

// What a ship gets at closing or in a revision. `baseline` is its start if nobody pays, and
// `payment` is the cents that it receives in that step alone, which is negative for a charge.
pub data Passage { ship_id: Text, baseline: Minute, start: Minute, payment: Int }

// The whole timetable after an emergency. A ship that has no passage in it is held over.
pub data Revision { emergency_id: Text, passages: List<Passage> }

pub const max_revisions = 20

// A stretch of the channel's time. It has `passages` once it has been shared out among its ships,
// and those stay as they were at closing.
pub data Round {
  closes_at: Moment,
  channel: Channel,
  passages: List<Passage>? = none,
  revisions: List<Revision> = [],
} where passages is not none or revisions.is_empty()

// The passages that a revision gave, where closing is revision 0. An open round has none.
pub fn Round.timetable(self, revision: Size) -> [Passage] {
  require revision <= @revisions.size

  if revision > 0 { return @revisions[revision - 1].passages }
  passages = @passages else return []
  passages
}

pub fn Round.latest(self) -> [Passage] {
  claim if @revisions.last() is some(revision) {
    result == revision.passages
  } else {
    result == (@passages else [])
  }

  @timetable(@revisions.size)
}

pub fn passage_of(ship_id: Str, passages: [Passage]) -> read Passage? {
  passages.first_where(passage => passage.ship_id == ship_id)
}

pub fn Round.is_closed(self) -> Bool { @passages is not none }

// The deadline counts even if the job that closes the round is late.
pub fn Round.is_open(self, now: Moment) -> Bool { now < @closes_at and not @is_closed() }

pub data RoundIndexes { start: store.Index<Minute>, closing: store.Due }

pub RoundIndexes is store.Indexes<Text, Round> {
  fn add_keys(edit self, _id: Text, round: Round) {
    @start.add(round.channel.from)
    if not round.is_closed() { @closing.add(round.closes_at) }
  }
}

pub type ShipName = Text
  where it.size <= 200 and not it.is_blank(), "must have 1 to 200 bytes, and not be blank"

// A ship in one round.
pub data Entry { name: ShipName, agent_id: Text, agent_name: Text, ship: Ship }

// This keeps closing short, since other writers wait for it. Each revision may add one more.
pub const max_ships = 200

pub type State {
  pub rounds: store.Table<Text, Round, store.InMemory, RoundIndexes> = store.Table(),
  pub ships: store.Table<(Text, Text), Entry> = store.Table(),  // by round and ship
  costs: store.Table<(Text, Text), Costs> = store.Table(),      // by the ship's key
}

pub State is store.Tables

pub fn State.empty() -> State { State {} }

// Whether a round other than `id` clashes with this channel time. No round or gap is longer than
// `max_length`, so only those that begin nearby can.
pub fn State.is_channel_taken(self, id: Str, channel: Channel) -> Bool {
  claim result == any other_id: Text {
    other_id != id and @rounds.row(other_id) is some(other) and other.channel.clashes_with(channel)
  }

  (earliest, latest) = (channel.from - channel.gap - max_length, channel.until + max_length)
  nearby = @rounds.all_by(it => it.start).after(earliest).before(latest).to_list()
  nearby.any(((other_id, other)) => other_id != id and other.channel.clashes_with(channel))
}

pub fn State.open_round(self, round_id: Str, now: Moment) -> Round {
  round = error.found(@rounds.get(round_id))
  if not round.is_open(now) { fail error.conflict("the round has closed", code: "closed") }
  round
}

// Emergencies come first, and nothing else puts a ship ahead of one that arrived before it. Ids
// break a tie, and they rise in the order that ships are entered.
pub spec fn is_ahead(a_id: Str, a: Ship, b_id: Str, b: Ship) -> Bool {
  if a.is_emergency != b.is_emergency { return a.is_emergency }
  a.arrives < b.arrives or (a.arrives == b.arrives and a_id < b_id)
}

// A round's ships and their ids, in arrival order. Ties stay in the order that they were entered.
pub fn State.line(self, round_id: Str) -> List<(Text, Entry)> {
  // It has all of the round's ships as they're stored, and no others.
  claim every (id, entry) in result { @ships.row((round_id, id)) == some(entry) }
  claim every id: Text {
    if @ships.row((round_id, id)) is not none {
      any (listed, _) in result { listed == id }
    }
  }

  // Only one order meets this, and it has no ship twice.
  claim every j in 0..result.size {
    every i in 0..j {
      is_ahead(result[i].0, result[i].1.ship, result[j].0, result[j].1.ship)
    }
  }

  rows = @ships.all().under(round_id).to_list()
  prove every row in rows { row.0.0 == round_id }
  prove every j in 0..rows.size {
    every i in 0..j { rows[i].0 < rows[j].0 }
  }

  entries = rows.map((((_, id), entry)) => (id, entry))
  prove every j in 0..entries.size {
    every i in 0..j { entries[i].0 < entries[j].0 }
  }

  entries.sorted_by(((_, entry)) => entry.ship.rank())
}

pub const database = saved_state.Database<State>.new()
