// The stored data, and the rules that it follows.
import server/saved_state { Tx }
import server/store
import ./minutes { Minute }
import ./timetable { Channel, max_length }

// The role of the traffic center's accounts. Everyone else is an agent.
pub const center_role = 1

// A stretch of the channel's time, which is shared out among its ships at `closes_at`.
pub data Round { closes_at: Moment, channel: Channel }

pub data RoundIndexes { start: store.Index<Minute> }

pub RoundIndexes is store.Indexes<Text, Round> {
  fn add_keys(edit self, _id: Text, round: Round) { @start.add(round.channel.from) }
}

pub type State {
  pub rounds: store.Table<Text, Round, store.InMemory, RoundIndexes> = store.Table(),
}

pub State is store.Tables

// Whether a round other than `id` has any of this channel time. No round is longer than
// `max_length`, so one that began before that can't reach it.
pub fn State.is_channel_taken(self, id: Str, channel: Channel) -> Bool {
  nearby = @rounds.all_by(it => it.start).after(channel.from - max_length).before(channel.until)
  nearby.to_list().any(((other_id, other)) => other_id != id and other.channel.overlaps(channel))
}

pub const database = saved_state.Database<State>.new()

pub State is saved_state.Stored {
  keeps_members = true

  // This runs after every change, whichever route or job made it. If a rule is broken, nothing is
  // saved.
  fn rules(before: State, after: State, edit tx: Tx) {
    State { rounds } = after  // A new table won't compile until it's listed here.
    is_center = tx.role >= center_role

    center_runs_rounds = rounds.all_changes(before.rounds, (_, _, _) => is_center)
    tx.guard_rule("only the center runs rounds", center_runs_rounds)

    rounds_are_apart = rounds.all_changes(before.rounds, (id, _, new) => {
      new is not some(round) or not after.is_channel_taken(id, round.channel)
    })

    tx.guard_rule(
      "rounds never overlap",
      rounds_are_apart,
      message: "another round has the channel at that time",
    )
  }
}
