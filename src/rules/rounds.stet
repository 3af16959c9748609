// The rules on rounds, and on the timetables that closing and revisions save in them.
part of state

// The job has no caller, and may only close a round whose time has come.
fn center_runs_rounds(before: State, after: State, edit tx: Tx) {
  holds = after.rounds.all_changes(before.rounds, (_, was, new) => {
    tx.role >= center_role
      or (was is some(due)
        and not due.is_closed()
        and due.closes_at <= tx.now
        and new is some(round)
        and round.is_closed()
        and round.channel == due.channel)
  })

  kept = tx.keeps_rule("only the center runs rounds", holds)
  proved require kept
}

fn closing_is_final(before: State, after: State, edit tx: Tx) {
  holds = after.rounds.all_changes(before.rounds, (_, was, new) => {
    if was is some(closed) and closed.is_closed() {
      new is some(round)
        and round.revisions.size == closed.revisions.size + 1
        and closed == Round { ..round, revisions: round.revisions[..closed.revisions.size] }
    } else {
      new is not some(round) or round.revisions.is_empty()
    }
  })

  kept = tx.keeps_rule("a closed round only gains a revision", holds)
  proved require kept
}

fn only_emergencies_revise(before: State, after: State, edit tx: Tx) {
  holds = after.rounds.all_changes(before.rounds, (id, _, new) => {
    round = new else return true
    revision = round.revisions.last() else return true
    key = (id, revision.emergency_id)
    becomes_emergency(before.ships.get(key), after.ships.get(key))
  })

  kept = tx.keeps_rule("only a new emergency revises a round", holds)
  proved require kept
}

// Whether the ship is a new emergency, or has become one and changed in no other way.
fn becomes_emergency(was: Entry?, new: Entry?) -> Bool {
  entry = new else return false
  earlier = was else return entry.ship.is_emergency
  not earlier.ship.is_emergency
    and entry == Entry { ..earlier, ship: Ship { ..earlier.ship, is_emergency: true } }
}

// This can't use `keeps_rule`, since its proof assumes that the stored timetables are safe. That's
// proved of what this release saves, so the guard is for rounds that an earlier one saved.
fn revisions_only_delay(before: State, after: State, edit tx: Tx) {
  holds = after.rounds.all_changes(before.rounds, (id, was, new) => {
    (some(closed), some(round)) = (was, new) else return true
    revision = round.revisions.last() else return true
    before.only_delays(id, closed.latest(), revision, tx.now)
  })

  tx.guard_rule("a revision only delays ships that are waiting", holds)
  if not tx.skips_proof {
    proof revision_promises.kept_times_only_delay(before, after, tx.now)
    proved require if promises.timetables_are_safe(before) { holds }
  }
}

// A ship that has entered or is an earlier emergency keeps its time. No other but the revision's
// own emergency gets an earlier time, or one at all if it was held over.
pub fn State.only_delays(
  self,
  round_id: Str,
  previous: [Passage],
  made: Revision,
  now: Moment,
) -> Bool {
  previous.all(was => {
    has_entered = 60 * was.start <= now.seconds()
    if not has_entered and @ships.get((round_id, was.ship_id))?.ship.is_emergency != true {
      return true
    }

    passage_of(was.ship_id, made.passages) is some(passage)
      and passage.start == was.start
      and passage.payment == 0
  })
    and made.passages.all(passage => {
      passage.ship_id == made.emergency_id
        or (passage_of(passage.ship_id, previous) is some(was) and was.start <= passage.start)
    })
}

fn revisions_are_limited(before: State, after: State, edit tx: Tx) {
  holds = after.rounds.all_changes(before.rounds, (_, _, new) => {
    new is not some(round) or round.revisions.size <= max_revisions
  })

  kept = tx.keeps_rule("a round's revisions are limited", holds)
  proved require kept
}

fn rounds_are_settled_in_full(before: State, after: State, edit tx: Tx) {
  holds = after.rounds.all_changes(before.rounds, (id, _, new) => {
    round = new else return true
    passages = round.passages else return true
    ids = passages.map(passage => passage.ship_id)
    (not round.revisions.is_empty() or ids == after.line(id).map(((ship_id, _)) => ship_id))
      and round.latest().sum(passage => passage.payment) == 0
  })

  tx.guard_rule("each ship gets one passage, and the payments balance", holds)
}

// This is about the time that a trade gives a ship. However late a round closes or is revised, that
// may be the minute that's under way, but not one that's over.
fn no_trade_into_the_past(before: State, after: State, edit tx: Tx) {
  holds = all_trades(before, after, passage => tx.now.seconds() < 60 * (passage.start + 1))
  kept = tx.keeps_rule("no trade sends a ship to a time that has gone by", holds)
  proved require kept
}

// This is about the time that a trade takes from a ship. If nobody pays, the ship enters at the
// first second of its baseline, and from then on no trade may involve it.
fn entered_ships_stay(before: State, after: State, edit tx: Tx) {
  holds = all_trades(before, after, passage => tx.now.seconds() < 60 * passage.baseline)
  kept = tx.keeps_rule("a ship that has entered doesn't trade", holds)
  proved require kept
}

// Whether the change only saved passages that are allowed, or are at their baselines and unpaid.
fn all_trades(before: State, after: State, is_allowed: fn(Passage) -> Bool) -> Bool {
  after.rounds.all_changes(before.rounds, (_, _, new) => {
    round = new else return true
    round.latest().all(passage => {
      is_allowed(passage) or (passage.start == passage.baseline and passage.payment == 0)
    })
  })
}

// A round that was saved before the gap counted between rounds can still close.
fn rounds_keep_the_gap(before: State, after: State, edit tx: Tx) {
  holds = after.rounds.all_changes(before.rounds, (id, was, new) => {
    round = new else return true
    was?.channel == round.channel or not after.is_channel_taken(id, round.channel)
  })

  kept = tx.keeps_rule("rounds are a safe gap apart", holds)
  proved require kept
}
