// Revising a closed round for an emergency, which gives every ship its new passage in one change.
import error
import ./deal { Deal }
import ./exchanges
import ./minutes { Minute }
import ./money { HourlyCost }
import ./room { Slot }
import ./state { max_revisions, Passage, passage_of, Revision, State }
import ./timetable { Channel }

// The emergency has just been put in the round, or declared one. A refusal here undoes that.
pub fn revise(edit state: State, round_id: Str, emergency_id: Str, now: Minute) {
  var round = state.rounds.get(round_id) else panic("only a stored round is revised")
  turns = state.line(round_id).filter_map(((id, entry)) => {
    if id == emergency_id { return room.emergency_turn(id, entry.ship, now) }
    previous = try passage_of(id, round.latest())
    room.turn_from(previous.start, id, entry.ship, now)
  })

  // As at closing, odd cents go to the ships that were first in line.
  slots = room.make_room(round.channel, turns).sorted_by(slot => slot.turn.place_in_line())
  if not slots.any(slot => slot.turn.ship_id == emergency_id) {
    entry = state.ships.get((round_id, emergency_id)) else panic("the emergency has been put")
    fail error.with_sentence(
      error.conflict(code: "no_passage"),
      "the emergency has no passage left inside its tide windows and the round",
      [("ship", entry.name)],
    )
  }

  if round.revisions.size >= max_revisions {
    fail error.conflict("the round can't be revised again", code: "too_many_revisions")
  }

  costs = state.unseal(round_id, slots.map(slot => slot.turn.ship_id))
  round.revisions.push(Revision { emergency_id, passages: trade(round.channel, now, slots, costs) })
  state.rounds.put(round_id, round)
}

// The ships that made room trade from their baselines, and none goes before its previous time.
fn trade(channel: Channel, now: Minute, slots: [Slot], costs: [HourlyCost?]) -> List<Passage> {
  require costs.size == slots.size

  var deal = Deal.starting_from(
    channel,
    now,
    slots.map(slot => slot.turn.waiting_ship()),
    List.filled_by(slots.size, i => if slots[i].turn.makes_room() { costs[i] } else { none }),
    slots.map(slot => slot.baseline),
  )

  exchanges.trade(edit deal)
  List.filled_by(slots.size, i => {
    Passage {
      ship_id: slots[i].turn.ship_id,
      baseline: slots[i].baseline,
      start: deal.starts[i],
      payment: deal.payments[i],
    }
  })
}
