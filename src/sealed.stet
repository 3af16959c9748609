// The only ways to reach the stored costs. The table is private, so other modules can't count its
// rows or test a guess against one. Whatever is added here has to give nothing away.
part of state

// What each agent has stated for one ship, by their id. Only its present agent's cost counts.
data Costs { by_agent: Map<Text, Private<HourlyCost>> = Map() }

Costs is store.Row {
  version = 2
  fn upgrade(take old: Private<HourlyCost>) -> Costs {
    var costs = Costs {}
    costs.by_agent[old.owner] = old
    costs
  }
}

pub fn State.put_cost(edit self, round_id: Str, ship_id: Str, owner: Str, cost: HourlyCost) {
  claim @cost_stated_by(owner, round_id, ship_id) == some(cost)

  var costs = @costs.get((round_id, ship_id)) else Costs {}
  costs.by_agent[owner] = Private(owner, cost)
  @costs.put((round_id, ship_id), costs)
}

// Removes what one agent stated for one ship.
pub fn State.remove_cost(edit self, round_id: Str, ship_id: Str, owner: Str) {
  claim @cost_stated_by(owner, round_id, ship_id) is none

  // An empty row stays, or the kind of write would depend on whether others have stated costs.
  _ = @costs.update((round_id, ship_id), costs => { _ = costs.by_agent.swap_remove(owner) })
}

// Removes what every agent stated for one ship.
pub fn State.remove_ship_costs(edit self, round_id: Str, ship_id: Str) {
  @costs.remove((round_id, ship_id))
}

// Removes every cost of every ship in the round.
pub fn State.remove_round_costs(edit self, round_id: Str) {
  _ = @costs.remove_range(:under(round_id))
}

// Someone else's cost looks just like one that was never stated.
pub fn State.own_cost(self, caller: SignedIn<Text>, round_id: Str, ship_id: Str) -> HourlyCost? {
  claim result == @cost_stated_by(caller.id, round_id, ship_id)

  costs = try @costs.get((round_id, ship_id))
  stored = try costs.by_agent.get(caller.id)
  try stored.read(private_rows.read_as(caller.id))
}

// main.stet lets only closing and revising call this, so that no route can show a cost or try one
// out.
pub fn State.unseal(self, round_id: Str, ship_ids: [Text]) -> List<HourlyCost?> {
  claim result.size == ship_ids.size
  claim every i, id in ship_ids { result[i] == @stated_cost(round_id, id) }

  ship_ids.map(id => {
    entry = try @ships.get((round_id, id))
    costs = try @costs.get((round_id, id))
    stored = try costs.by_agent.get(entry.agent_id)
    try stored.read(private_rows.read_as(entry.agent_id))
  })
}

// The cost that a ship is judged by, which is one that its own agent stated.
pub spec fn State.stated_cost(self, round_id: Str, ship_id: Str) -> HourlyCost? {
  entry = @ships.row((round_id, ship_id)) else return none
  @cost_stated_by(entry.agent_id, round_id, ship_id)
}

pub spec fn State.cost_stated_by(self, user_id: Str, round_id: Str, ship_id: Str) -> HourlyCost? {
  costs = @costs.row((round_id, ship_id)) else return none
  stored = costs.by_agent.get(user_id) else return none
  cost = stored.read(private_rows.read_as(user_id)) else return none
  cost
}
