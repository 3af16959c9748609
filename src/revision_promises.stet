// What a revision promises, stated of the stored rows. `State.rules` has every route and job prove
// it of any revision that it saves. None of this runs, and it shares nothing with src/room.stet.
import ./minutes { Minute }
import ./promises { is_fair, is_safe_timetable, ship_in }
import ./state { Passage, Revision, State }
import ./timetable { Channel, keeps_gap, may_enter, Ship }

// Any revision that the change added is sound, by the timetable before it.
pub spec fn new_revisions_are_sound(before: State, after: State, now: Minute) -> Bool {
  every round_id: Text {
    if before.rounds.row(round_id) is some(was)
        and after.rounds.row(round_id) is some(round)
        and round.revisions.size > was.revisions.size {
      is_sound(
        after,
        round_id,
        round.channel,
        was.latest(),
        round.revisions[was.revisions.size],
        now,
      )
    }
  }
}

// The revision is safe and fair by the ships and the costs that are stored for this round.
pub spec fn is_sound(
  state: State,
  round_id: Str,
  channel: Channel,
  previous: [Passage],
  made: Revision,
  now: Minute,
) -> Bool {
  opaque
  is_safe_timetable(state, round_id, channel, made.passages)
    and has_baselines_from_making_room(state, round_id, channel, previous, made, now)
    and made.passages.map(passage => passage.payment).sum() == 0
    and any passage in made.passages { passage.ship_id == made.emergency_id }
    and keeps_times(state, round_id, previous, made, now)
    and every passage in made.passages {
      ship_in(state, round_id, passage) is some(ship)
        and is_fair(ship, state.stated_cost(round_id, passage.ship_id), passage)
    }
}

// No ship goes before its earliest time, only those that give way trade, and each one that keeps
// its time has it.
pub spec fn keeps_times(
  state: State,
  round_id: Str,
  previous: [Passage],
  made: Revision,
  now: Minute,
) -> Bool {
  every passage in made.passages {
    ship_in(state, round_id, passage) is some(ship)
      and place_of(passage.ship_id, ship, previous, made.emergency_id, now) is some(place)
      and place.earliest <= min(passage.start, passage.baseline)
      and (place.role is :gives_way or (passage.start == passage.baseline and passage.payment == 0))
  }
    and every ship_id: Text {
      if state.ships.row((round_id, ship_id)) is some(entry)
          and place_of(ship_id, entry.ship, previous, made.emergency_id, now) is some(place)
          and place.role is :keeps_its_time {
        any passage in made.passages {
          passage.ship_id == ship_id and passage.start == place.earliest
        }
      }
    }
}

// What a revision does with a ship. These are README.md's steps 1, 2 and 3.
pub spec type Role = keeps_its_time | is_the_emergency | gives_way

// A ship's part in a revision, and the earliest time that it may have.
pub spec data Place { role: Role, earliest: Minute }

// Ships that have entered and earlier emergencies keep their times, and the others give way to this
// emergency. One that was held over has no place.
pub spec fn place_of(
  ship_id: Str,
  ship: Ship,
  previous: [Passage],
  emergency_id: Str,
  now: Minute,
) -> Place? {
  if ship_id == emergency_id { return Place { role: :is_the_emergency, earliest: now } }
  was = previous.first_where(passage => passage.ship_id == ship_id) else return none
  role: Role = if was.start <= now or ship.is_emergency { :keeps_its_time } else { :gives_way }
  Place { role, earliest: was.start }
}

// Whether ship `a` gets its baseline no later than `b`. Those that keep their times come first, and
// then the emergency. The rest go by when their tides end, and then by their previous times.
pub spec fn is_served_no_later(
  channel: Channel,
  a: Ship,
  a_place: Place,
  b: Ship,
  b_place: Place,
) -> Bool {
  match (a_place.role, b_place.role) {
    (:keeps_its_time, :is_the_emergency | :gives_way) | (:is_the_emergency, :gives_way) => true
    (:is_the_emergency | :gives_way, :keeps_its_time) | (:gives_way, :is_the_emergency) => false
    (:keeps_its_time, :keeps_its_time) | (:is_the_emergency, :is_the_emergency) =>
      a_place.earliest <= b_place.earliest
    (:gives_way, :gives_way) => {
      a_ends = tide_end(channel, a, a_place.earliest)
      b_ends = tide_end(channel, b, b_place.earliest)
      a_ends < b_ends or (a_ends == b_ends and a_place.earliest <= b_place.earliest)
    }
  }
}

// The end of the ship's window that holds this time, or of the round if that's sooner.
pub spec fn tide_end(channel: Channel, ship: Ship, time: Minute) -> Minute {
  if ship.tides is some(tides)
      and tides.first_where(tide => tide.from <= time < tide.until) is some(holding)
      and holding.until < channel.until {
    holding.until
  } else {
    channel.until
  }
}

// Each ship's baseline is the first safe time that the baselines ahead of it leave, and it's only
// held over if they leave none. No cost comes into this.
pub spec fn has_baselines_from_making_room(
  state: State,
  round_id: Str,
  channel: Channel,
  previous: [Passage],
  made: Revision,
  now: Minute,
) -> Bool {
  every passage in made.passages {
    fits(state, round_id, channel, previous, made, now, passage.ship_id, passage.baseline)
  }
    and every ship_id: Text, time: Int {
      if fits(state, round_id, channel, previous, made, now, ship_id, time) {
        any passage in made.passages { passage.ship_id == ship_id and passage.baseline <= time }
      }
    }
}

// The ship could enter at this time, if those ahead of it kept their baselines.
pub spec fn fits(
  state: State,
  round_id: Str,
  channel: Channel,
  previous: [Passage],
  made: Revision,
  now: Minute,
  ship_id: Str,
  time: Int,
) -> Bool {
  ship = state.ships.row((round_id, ship_id))?.ship else return false
  place = place_of(ship_id, ship, previous, made.emergency_id, now) else return false
  place.earliest <= time and may_enter(channel, ship, time) and every passage in made.passages {
    if passage.ship_id != ship_id
        and ship_in(state, round_id, passage) is some(other)
        and place_of(passage.ship_id, other, previous, made.emergency_id, now) is some(its_place)
        and is_served_no_later(channel, other, its_place, ship, place) {
      keeps_gap(channel, ship, time, other, passage.baseline)
    }
  }
}

// The store's rule on what a revision may move follows, if its emergency was still waiting.
pub proof fn kept_times_only_delay(before: State, after: State, now: Moment) {
  claim every round_id: Text {
    if before.rounds.row(round_id) is some(was)
        and after.rounds.row(round_id) is some(round)
        and round.revisions.last() is some(made)
        and is_safe_timetable(before, round_id, was.channel, was.latest())
        and is_safe_timetable(after, round_id, was.channel, made.passages)
        and keeps_times(after, round_id, was.latest(), made, minutes.current(now))
        and was_waiting(before, after, round_id, was.latest(), made.emergency_id, now) {
      before.only_delays(round_id, was.latest(), made, now)
    }
  }
}

// The emergency hadn't entered and wasn't one before, and no other ship has changed.
pub spec fn was_waiting(
  before: State,
  after: State,
  round_id: Str,
  previous: [Passage],
  emergency_id: Str,
  now: Moment,
) -> Bool {
  every was in previous {
    if was.ship_id == emergency_id {
      now.seconds() < 60 * was.start and ship_in(before, round_id, was)?.is_emergency != true
    } else {
      ship_in(after, round_id, was) == ship_in(before, round_id, was)
    }
  }
}
