// The rules on a round's ships.
part of state

// Not even a revision may hand a ship over, since its amounts rest on its agent's cost.
fn center_hands_over(before: State, after: State, edit tx: Tx) {
  holds = after.ships.all_changes(before.ships, ((round_id, _), was, new) => {
    if was is none or new is none or was?.agent_id == new?.agent_id { return true }
    tx.role >= center_role
      and after.rounds.get(round_id) is some(round)
      and round.passages is none
      and tx.now < round.closes_at
  })

  kept = tx.keeps_rule("only the center changes a ship's agent, and only before closing", holds)
  proved require kept
}

// This is also what keeps emergency priority out of agents' hands.
fn center_edits_ships(before: State, after: State, edit tx: Tx) {
  holds = after.ships.all_changes(before.ships, ((round_id, ship_id), _, _) => {
    tx.role >= center_role
      and before.rounds.get(round_id) is some(round)
      and ((round.passages is none and tx.now < round.closes_at)
        or after.is_revised_for(before, round_id, ship_id))
  })

  kept = tx.keeps_rule("only the center edits ships, before closing or for an emergency", holds)
  proved require kept
}

// Closing relies on this, and an edit to either a ship or its round can break it.
fn all_ships_can_pass(before: State, after: State, edit tx: Tx) {
  holds = after.ships.all_changes(before.ships, ((round_id, ship_id), _, _) => {
    after.is_revised_for(before, round_id, ship_id) or after.has_time_for_all(round_id)
  })
    and after.rounds.all_changes(before.rounds, (id, was, new) => {
      was?.channel == new?.channel or after.has_time_for_all(id)
    })

  tx.guard_rule("every ship has a passage under arrival order", holds)
}

fn ships_are_limited(before: State, after: State, edit tx: Tx) {
  holds = after.ships.all_changes(before.ships, ((round_id, ship_id), _, _) => {
    after.is_revised_for(before, round_id, ship_id)
      or after.ships.count_under(round_id) <= max_ships
  })

  tx.guard_rule("a round's ships are limited", holds, message: "the round has too many ships")
}

// Whether the change from `before` made a revision for this ship's emergency.
fn State.is_revised_for(self, before: State, round_id: Str, ship_id: Str) -> Bool {
  was = before.rounds.get(round_id) else return false
  round = @rounds.get(round_id) else return false
  round.revisions.get(was.revisions.size) is some(revision) and revision.emergency_id == ship_id
}

fn State.has_time_for_all(self, round_id: Str) -> Bool {
  ships = @line(round_id).map(((_, entry)) => entry.ship)
  round = @rounds.get(round_id) else return ships.is_empty()
  _ = timetable.arrival_order(round.channel, ships) catch _ { return false }
  true
}
