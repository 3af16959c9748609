// Proves that no GET gives away someone else's cost. Nothing calls this code.
import error
import server/http { SignedIn }
import ./costs { CostResponse }
import ./money { HourlyCost }
import ./rounds { RoundResponse, RoundsResponse, Wanted }
import ./ship_replies { ShipResponse }
import ./state { State }

// Every GET route that reads the stored data, with its inputs. Add a case for each new one.
pub type Get =
  | all_rounds(Wanted)
  | round(Text)
  | all_ships(Text)
  | ship(Text, Text)
  | cost(Text, Text)

type Outcome =
  | all_rounds(RoundsResponse)
  | round(RoundResponse)
  | all_ships(List<ShipResponse>)
  | ship(ShipResponse)
  | cost(CostResponse)
  | refused(error.Error)

fn outcome_of(state: State, caller: SignedIn<Text>, get: Get) -> Outcome {
  {
    match get {
      :all_rounds(wanted) => :all_rounds(rounds.page_of(state, wanted))
      :round(round_id) => :round(rounds.round_for(state, round_id))
      :all_ships(round_id) => :all_ships(ship_replies.ships_for(state, caller, round_id))
      :ship(round_id, ship_id) => :ship(ship_replies.ship_for(state, caller, round_id, ship_id))
      :cost(round_id, ship_id) => :cost(costs.cost_for(state, caller, round_id, ship_id))
    }
  } catch refusal {
    :refused(refusal)
  }
}

// Stating, changing or removing a ship's cost makes no difference to any reply or refusal, for
// anyone but its owner, whoever has the ship. That's so in a closed round too, so there a reply
// depends on a cost only through the passages that closing and revisions saved.
pub fn hidden_cost_changes_no_reply(
  edit state: State,
  caller: SignedIn<Text>,
  get: Get,
  round_id: Str,
  ship_id: Str,
  owner: Str,
  other_cost: HourlyCost?,
) -> ProofOnly<Bool> fails nothing {
  claim result

  if owner == caller.id { return proof_only(true) }

  before = outcome_of(state, caller, get)
  if other_cost is some(cost) {
    state.put_cost(round_id, ship_id, owner, cost)
  } else {
    state.remove_cost(round_id, ship_id, owner)
  }

  after = outcome_of(state, caller, get)
  proof_only(identical(before, after))
}
