// Revising a closed round for an emergency, which gives every ship its new passage in one change.
part revising_proofs

import error
import ./minutes { Minute }
import ./money { HourlyCost }
import ./promises { is_fair, is_safe_timetable, ship_in }
import ./refusals
import ./revision_promises {
  fits, has_baselines_from_making_room, is_sound, keeps_times, Place, place_of, Role, tide_end,
}
import ./room { Slot, Turn }
import ./state { max_revisions, Passage, passage_of, Revision, Round, State }
import ./timetable { Channel, keeps_gap, may_enter }
import ./trading

// The emergency has just been put in the round, or declared one. A refusal here undoes that.
pub fn revise(
  edit state: State,
  round_id: Str,
  emergency_id: Str,
  now: Minute,
  may_hold_over: Bool,
) {
  // Unless hold-overs are allowed, each ship that had a time still has one.
  claim if succeeds and not may_hold_over {
    (old state).rounds.row(round_id) is some(was)
      and state.rounds.row(round_id) is some(round)
      and every had in was.latest() {
        any passage in round.latest() { passage.ship_id == had.ship_id }
      }
  }

  // The revision is all that's saved of the costs that this reads.
  claim state.rounds.differs_only_at(old state.rounds, round_id)
    and identical(state.ships, old state.ships)
  claim if succeeds {
    (old state).rounds.row(round_id) is some(was)
      and state.rounds.row(round_id) is some(round)
      and round.revisions.size == was.revisions.size + 1
      and round.revisions.size <= max_revisions
      and was == Round { ..round, revisions: round.revisions[..was.revisions.size] }
      and round.revisions.last() is some(made)
      and made.emergency_id == emergency_id
      and is_sound(state, round_id, was.channel, was.latest(), made, now)
      and is_safe_timetable(state, round_id, was.channel, made.passages)
      and keeps_times(state, round_id, was.latest(), made, now)
  }

  var round = state.rounds.get(round_id) else panic("only a stored round is revised")
  turns = turns_in(state, round_id, round.channel, round.latest(), emergency_id, now)

  // As at closing, odd cents go to the ships that were first in line.
  slots = room.make_room(round.channel, turns).sorted_by(slot => slot.turn.place_in_line())
  if not slots.any(slot => slot.turn.ship_id == emergency_id) {
    fail refusals.naming_ship(
      name_of(state, round_id, emergency_id),
      "no_passage",
      "the emergency has no passage left inside its tide windows and the round",
    )
  }

  if round.revisions.size >= max_revisions {
    fail error.conflict("the round can't be revised again", code: "too_many_revisions")
  }

  held_over = round.latest().filter(was => not slots.any(slot => slot.turn.ship_id == was.ship_id))
  if not may_hold_over and held_over.min_by(was => was.start) is some(first) {
    fail refusals.naming_ship(
      name_of(state, round_id, first.ship_id),
      "would_hold_over",
      "that would hold a ship over, which needs may_hold_over=true and can't be undone",
    )
  }

  costs = state.unseal(round_id, slots.map(slot => slot.turn.ship_id))
  made = Revision { emergency_id, passages: trade_slots(round.channel, now, slots, costs) }
  proof revision_is_sound(
    state,
    round_id,
    round.channel,
    round.latest(),
    made,
    now,
    turns,
    slots,
    costs,
  )
  round.revisions.push(made)
  state.rounds.put(round_id, round)
}

fn name_of(state: State, round_id: Str, ship_id: Str) -> Text {
  entry = state.ships.get((round_id, ship_id)) else panic("a revision's ships are stored")
  entry.name
}

// A turn for the emergency, and for each other ship that has a time.
fn turns_in(
  state: State,
  round_id: Str,
  channel: Channel,
  previous: [Passage],
  emergency_id: Str,
  now: Minute,
) -> List<Turn> {
  claim every j in 0..result.size {
    every i in 0..j { result[i].ship_id != result[j].ship_id }
  }

  claim are_the_turns(state, round_id, channel, previous, emergency_id, now, result)

  line = state.line(round_id)
  prove every j in 0..line.size {
    every i in 0..j { line[i].0 != line[j].0 }
  }

  line.filter_map(((id, entry)) => {
    if id == emergency_id { return room.emergency_turn(id, entry.ship, now) }
    was = try passage_of(id, previous)
    room.turn_from(channel, was.start, id, entry.ship, now)
  })
}

// The ships that made room trade from their baselines, and none goes before its previous time.
fn trade_slots(
  channel: Channel,
  now: Minute,
  slots: [Slot],
  costs: [HourlyCost?],
) -> List<Passage> {
  require costs.size == slots.size
  proved require room.are_safe(channel, slots)
  claim is_traded(channel, slots, costs, result)

  ids = slots.map(slot => slot.turn.ship_id)
  ships = slots.map(slot => slot.turn.waiting_ship())
  trading_costs = List.filled_by(slots.size, i => {
    if slots[i].turn.group is :makes_room(_) { costs[i] } else { none }
  })

  trading.trade(channel, now, ids, ships, trading_costs, slots.map(slot => slot.baseline))
}
