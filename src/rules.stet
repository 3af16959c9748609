// The rules that every change to the stored data follows, whichever route or job made it. A change
// that breaks one saves nothing.
//
// Every rule in src/rules/ is checked as the server runs, and one that uses `keeps_rule` is also
// proved of every route and job. The rules don't call the routes' tests of the time, such as
// `Round.is_open`, or a mistake there would change them too.
part of state

pub State is saved_state.Stored {
  keeps_members = true

  fn rules(before: State, after: State, edit tx: Tx) {
    // A new table won't compile until it's listed here.
    State { rounds: _, ships: _, costs: _ } = after

    center_runs_rounds(before, after, edit tx)
    closing_is_final(before, after, edit tx)
    only_emergencies_revise(before, after, edit tx)
    revisions_only_delay(before, after, edit tx)
    revisions_are_limited(before, after, edit tx)
    rounds_are_settled_in_full(before, after, edit tx)
    no_trade_into_the_past(before, after, edit tx)
    entered_ships_stay(before, after, edit tx)
    rounds_keep_the_gap(before, after, edit tx)

    center_hands_over(before, after, edit tx)
    center_edits_ships(before, after, edit tx)
    all_ships_can_pass(before, after, edit tx)
    ships_are_limited(before, after, edit tx)

    agent_states_cost(before, after, edit tx)
    cost_goes_with_ship(before, after, edit tx)

    // Every route and job has to prove that it keeps the promises, and only tests skip that. With
    // no such line here, the prover wouldn't pass the rules' proofs on to the routes either.
    if not tx.skips_proof {
      proved require if promises.rounds_are_apart(before) { promises.rounds_are_apart(after) }
      proved require if promises.costs_belong_to_agents(before) {
        promises.costs_belong_to_agents(after)
      }

      proved require promises.leaves_others_costs(before, after, tx.user_id)

      proof promises.untouched_rounds_stay_settled(before, after)
      proved require if promises.closed_rounds_are_settled(before) {
        promises.closed_rounds_are_settled(after)
      }

      proved require if promises.timetables_are_safe(before) { promises.timetables_are_safe(after) }
      proved require revision_promises.new_revisions_are_sound(
        before,
        after,
        minutes.current(tx.now),
      )
    }
  }
}

// What those proofs assume of the rows before a change is true of an empty store.
pub proof fn new_store_keeps_promises() {
  claim promises.rounds_are_apart(State {})
  claim promises.costs_belong_to_agents(State {})
  claim promises.closed_rounds_are_settled(State {})
  claim promises.timetables_are_safe(State {})
}
