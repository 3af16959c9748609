// The only ways to reach the stored costs. The table is private, so other modules can't count its
// rows or test a guess against one. Whatever is added here has to give nothing away.
part of state

pub fn State.put_cost(edit self, round_id: Str, ship_id: Str, owner: Str, cost: HourlyCost) {
  claim @stated_cost(round_id, ship_id) == some(cost) and @is_cost_of(owner, round_id, ship_id)

  @costs.put((round_id, ship_id), Private(owner, cost))
}

pub fn State.remove_cost(edit self, round_id: Str, ship_id: Str) {
  claim @stated_cost(round_id, ship_id) is none

  @costs.remove((round_id, ship_id))
}

pub fn State.remove_costs(edit self, round_id: Str) { _ = @costs.remove_range(:under(round_id)) }

// Someone else's cost looks just like one that was never stated.
pub fn State.own_cost(self, caller: SignedIn<Text>, round_id: Str, ship_id: Str) -> HourlyCost? {
  claim result
    == if @is_cost_of(caller.id, round_id, ship_id) {
      @stated_cost(round_id, ship_id)
    } else {
      none
    }

  stored = try @costs.get((round_id, ship_id))
  try stored.read(private_rows.read_as(caller.id))
}

// main.stet lets only closing and revising call this, so that no route can show a cost or try one
// out.
pub fn State.unseal(self, round_id: Str, ship_ids: [Text]) -> List<HourlyCost?> {
  claim result.size == ship_ids.size
  claim every i, id in ship_ids { result[i] == @stated_cost(round_id, id) }

  ship_ids.map(id => {
    stored = try @costs.get((round_id, id))
    try stored.read(private_rows.read_as(stored.owner))
  })
}

pub spec fn State.stated_cost(self, round_id: Str, ship_id: Str) -> HourlyCost? {
  stored = @costs.row((round_id, ship_id)) else return none
  cost = stored.read(private_rows.read_as(stored.owner)) else return none
  cost
}

pub spec fn State.is_cost_of(self, user_id: Str, round_id: Str, ship_id: Str) -> Bool {
  @costs.row((round_id, ship_id)) is some(stored) and stored.owner == user_id
}
