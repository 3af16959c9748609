// What each step of a revision claims, and why together they keep its promises. None of this runs.
part of revising

// The place that the promises should give a ship with this turn. The code and the promises each
// have their own names for the three groups, and only this matches them up.
spec fn place_for(turn: Turn) -> Place {
  role: Role = match turn.group {
    :stays => :keeps_its_time
    :emergency => :is_the_emergency
    :makes_room(_) => :gives_way
  }

  Place { role, earliest: turn.earliest }
}

// These are the turns of just the stored ships that have a place in the revision.
spec fn are_the_turns(
  state: State,
  round_id: Str,
  channel: Channel,
  previous: [Passage],
  emergency_id: Str,
  now: Minute,
  turns: [Turn],
) -> Bool {
  every turn in turns {
    state.ships.row((round_id, turn.ship_id))?.ship == some(turn.ship)
      and place_of(turn.ship_id, turn.ship, previous, emergency_id, now) == some(place_for(turn))
      and (turn.group is not :makes_room(tide_ends)
        or tide_ends == tide_end(channel, turn.ship, turn.earliest))
  }
    and every ship_id: Text {
      if state.ships.row((round_id, ship_id)) is some(entry)
          and place_of(ship_id, entry.ship, previous, emergency_id, now) is not none {
        any turn in turns { turn.ship_id == ship_id }
      }
    }
}

// Each slot's ship has a safe passage, is no worse off than at its baseline, and only trades if it
// made room.
spec fn is_traded(
  channel: Channel,
  slots: [Slot],
  costs: [HourlyCost?],
  passages: [Passage],
) -> Bool {
  passages.size == slots.size
    and costs.size == slots.size
    and passages.map(passage => passage.payment).sum() == 0
    and every i, passage in passages {
      turn = slots[i].turn
      passage.ship_id == turn.ship_id
        and passage.baseline == slots[i].baseline
        and passage.start >= turn.earliest
        and may_enter(channel, turn.ship, passage.start)
        and is_fair(turn.ship, costs[i], passage)
        and (turn.group is :makes_room(_)
          or (passage.start == passage.baseline and passage.payment == 0))
        and every j in 0..i {
          keeps_gap(channel, turn.ship, passage.start, slots[j].turn.ship, passages[j].start)
        }
    }
}

// What the steps claim of their lists is what's promised of the stored ships.
proof fn revision_is_sound(
  state: State,
  round_id: Str,
  channel: Channel,
  previous: [Passage],
  made: Revision,
  now: Minute,
  turns: [Turn],
  slots: [Slot],
  costs: [HourlyCost?],
) {
  require are_the_turns(state, round_id, channel, previous, made.emergency_id, now, turns)
  require room.is_room_made(channel, turns, slots), is_traded(channel, slots, costs, made.passages)
  require every i, slot in slots { costs[i] == state.stated_cost(round_id, slot.turn.ship_id) }
  require any slot in slots { slot.turn.ship_id == made.emergency_id }
  claim is_sound(state, round_id, channel, previous, made, now)

  prove every i, passage in made.passages {
    ship_in(state, round_id, passage) == some(slots[i].turn.ship)
      and place_of(passage.ship_id, slots[i].turn.ship, previous, made.emergency_id, now)
        == some(place_for(slots[i].turn))
  }

  prove every i, slot in slots {
    made.passages[i].ship_id == slot.turn.ship_id and made.passages[i].baseline == slot.baseline
  }

  prove is_safe_timetable(state, round_id, channel, made.passages)
  prove every turn in turns {
    if turn.group is :stays {
      any passage in made.passages {
        passage.ship_id == turn.ship_id and passage.start == turn.earliest
      }
    }
  }

  prove keeps_times(state, round_id, previous, made, now)
  prove every turn in turns {
    every time: Int {
      if fits(state, round_id, channel, previous, made, now, turn.ship_id, time) {
        room.is_left_for(turn, time, channel, slots)
      }
    }
  }

  prove has_baselines_from_making_room(state, round_id, channel, previous, made, now)
}
