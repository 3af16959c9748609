// The stored data, and the rules that it follows.
import server/saved_state { Tx }
import server/store
import ./timetable { Channel }

// The role of the traffic center's accounts. Everyone else is an agent.
pub const center_role = 1

// A stretch of the channel's time, which is shared out among its ships at `closes_at`.
pub data Round { closes_at: Moment, channel: Channel }

pub type State { pub rounds: store.Table<Text, Round> = store.Table() }
pub State is store.Tables

pub const database = saved_state.Database<State>.new()

pub State is saved_state.Stored {
  keeps_members = true

  // This runs after every change, whichever route or job made it. If a rule is broken, nothing is
  // saved.
  fn rules(before: State, after: State, edit tx: Tx) {
    State { rounds } = after  // A new table won't compile until it's listed here.
    is_center = tx.role >= center_role

    center_runs_rounds = rounds.all_changes(before.rounds, (_, _, _) => is_center)
    tx.guard_rule("only the center runs rounds", center_runs_rounds)
  }
}
