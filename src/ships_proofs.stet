// Proves that a change of agent alone changes nothing else. Nothing calls this code.
part of ships

// This saves what `amend` does for a body that has only `agent`. The round then has the same ships
// in the same order, with the same details and the same times under arrival order.
pub fn handover_changes_no_ship(
  edit state: State,
  tx: Tx,
  round_id: Str,
  ship_id: Str,
  agent_name: Str,
) -> ProofOnly<Bool> {
  claim if succeeds { result }

  round = error.found(state.rounds.get(round_id))
  entry = error.found(state.ships.get((round_id, ship_id)))
  before = state.line(round_id)
  handed = entries.new_entry(tx, agent_name, details_of(entry))
  prove handed.name == entry.name and handed.ship == entry.ship
  state.ships.put((round_id, ship_id), handed)
  after = state.line(round_id)
  prove is_in_line(before) and is_in_line(after)
  prove has_all(before, after)
  prove has_all(after, before)
  proof only_one_line(before, after)
  prove before.map(((_, each)) => each.ship) == after.map(((_, each)) => each.ship)
  was = entries.require_time_for_all(round, before)
  now = entries.require_time_for_all(round, after)
  proof_only(are_same_lines(before, after) and was == now)
}

spec fn is_same_ship(a: (Text, Entry), b: (Text, Entry)) -> Bool {
  a.0 == b.0 and a.1.name == b.1.name and a.1.ship == b.1.ship
}

spec fn are_same_lines(a: [(Text, Entry)], b: [(Text, Entry)]) -> Bool {
  a.size == b.size and every i in 0..a.size { is_same_ship(a[i], b[i]) }
}

spec fn has_all(line: [(Text, Entry)], others: [(Text, Entry)]) -> Bool {
  every other in others {
    any each in line { is_same_ship(each, other) }
  }
}

spec fn is_in_line(line: [(Text, Entry)]) -> Bool {
  every j in 0..line.size {
    every i in 0..j {
      is_ahead(line[i].0, line[i].1.ship, line[j].0, line[j].1.ship)
    }
  }
}

// The same ships can only line up in one way, whoever their agents are.
proof fn only_one_line(a: [(Text, Entry)], b: [(Text, Entry)]) {
  require is_in_line(a), is_in_line(b), has_all(a, b), has_all(b, a)
  claim are_same_lines(a, b)

  if a.size > 0 and b.size > 0 {
    prove is_same_ship(a[a.size - 1], b[b.size - 1])
    only_one_line(a[..a.size - 1], b[..b.size - 1])
  }
}
