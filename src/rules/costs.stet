// The rules on the sealed costs.
part of state

fn agent_states_cost(before: State, after: State, edit tx: Tx) {
  holds = after.costs.all_changes(before.costs, (key, was, new) => {
    entry = after.ships.get(key) else return new is none
    entry.agent_id == tx.user_id
      and differ_only_for(tx.user_id, was else Costs {}, new else Costs {})
      and after.rounds.get(key.0) is some(round)
      and round.passages is none
      and tx.now < round.closes_at
  })

  kept = tx.keeps_rule("only a ship's agent states its cost, and only before closing", holds)
  proved require kept
}

// Whether the two differ in nothing but this agent's own cost.
fn differ_only_for(agent_id: Str, was: Costs, new: Costs) -> Bool {
  was.by_agent.all((id, _) => id == agent_id or new.by_agent.has(id))
    and new.by_agent.all((id, cost) => {
      if id == agent_id { cost.owner == agent_id } else { was.by_agent.get(id) == cost }
    })
}

fn cost_goes_with_ship(before: State, after: State, edit tx: Tx) {
  holds = after.ships.all_changes(before.ships, (key, _, new) => {
    new is not none or not after.costs.has(key)
  })

  kept = tx.keeps_rule("a cost is deleted with its ship", holds)
  proved require kept
}
