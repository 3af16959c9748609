// What the claims in src/ship_replies.stet say that a reply shows. None of this runs.
part of ship_replies

spec fn shows_time(shown: Moment?, stored: Minute?, later_by: Int) -> Bool {
  minute = stored else return shown is none
  shown is some(moment) and moment.seconds() == 60 * (minute + later_by)
}

spec fn shows_amount(charge: Int, compensation: Int, payment: Int) -> Bool {
  compensation - charge == payment and min(compensation, charge) == 0
}

spec fn PassageResponse.shows(self, ship: Ship, start: Minute?, payment: Int) -> Bool {
  shows_time(@enters_at, start, 0)
    and shows_time(@leaves_at, start, ship.crossing)
    and shows_amount(@charge_cents, @compensation_cents, payment)
}

spec fn StepResponse.shows(self, step: Step) -> Bool {
  @revision == step.revision
    and shows_time(@baseline_enters_at, step.baseline, 0)
    and shows_time(@enters_at, step.start, 0)
    and shows_amount(@charge_cents, @compensation_cents, step.payment)
}

// The reply has these steps, the last one's times, their net amount and the first one's baseline.
spec fn ShipResponse.shows(self, ship: Ship, steps: [Step]) -> Bool {
  steps.size > 0
    and steps[0].baseline is some(baseline)
    and @arrival_order_enters_at.seconds() == 60 * baseline
    and @passage is some(shown)
    and shown.shows(ship, steps[steps.size - 1].start, steps.sum(step => step.payment))
    and @history.size == steps.size
    and every i, step in steps { @history[i].shows(step) }
}

// The claims don't call `may_see`, or a mistake there would change them too.
spec fn is_for(caller: SignedIn<Text>, entry: Entry) -> Bool {
  caller.role >= center_role or caller.id == entry.agent_id
}

// The caller is the center or the ship's agent, and is shown what's stored.
spec fn is_true_for(
  state: State,
  caller: SignedIn<Text>,
  round_id: Str,
  shown: ShipResponse,
) -> Bool {
  entry = state.ships.row((round_id, shown.id)) else return false
  details = shown.details.value
  if not is_for(caller, entry)
      or shown.agent != entry.agent_name
      or details.name != entry.name
      or not details.describes(entry.ship) {
    return false
  }

  round = state.rounds.row(round_id) else return false
  if round.passages is none { return shown.passage is none and shown.history.size == 0 }
  shown.shows(entry.ship, history.steps_of(round, shown.id))
}
