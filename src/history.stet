// A ship's history in a closed round, which is read from the round's saved timetables.
import ./minutes { Minute }
import ./state { Passage, passage_of, Round }

// What closing or a revision did to one ship. Both times are none if it held the ship over.
pub data Step { revision: Size, baseline: Minute?, start: Minute?, payment: Int }

fn step_at(round: Round, ship_id: Str, revision: Size) -> Step {
  require revision <= round.revisions.size

  passage = passage_of(ship_id, round.timetable(revision))
  Step {
    revision,
    baseline: passage?.baseline,
    start: passage?.start,
    payment: passage?.payment else 0,
  }
}

// The steps that gave the ship a time, or changed its time or amount, oldest first.
pub fn steps_of(round: Round, ship_id: Str) -> List<Step> {
  claim result == history_before(round.revisions.size + 1, round, ship_id)

  // So a reply loses nothing by showing the last step's time, and the sum of the steps' amounts.
  claim result.last()?.start == start_in(round.revisions.size, round, ship_id)
  claim result.sum(step => step.payment)
    == range_list(0, round.revisions.size + 1).sum(revision => payment_in(revision, round, ship_id))

  var steps = List<Step>(), start: Minute? = none
  for revision in 0..round.revisions.size + 1 {
    invariant steps == history_before(revision, round, ship_id)
    invariant start == start_in(revision - 1, round, ship_id) and steps.last()?.start == start
    invariant steps.sum(step => step.payment)
      == range_list(0, revision).sum(each => payment_in(each, round, ship_id))

    step = step_at(round, ship_id, revision)
    if step.start != start or step.payment != 0 { steps.push(step) }
    start = step.start
  }

  steps
}

// The claims don't call `timetable` or `passage_of`, or a mistake there would change them too.
spec fn stored_in(revision: Int, round: Round, ship_id: Str) -> Passage? {
  if revision == 0 and round.passages is some(passages) {
    return passages.first_where(passage => passage.ship_id == ship_id)
  }

  made = round.revisions.get(revision - 1) else return none
  made.passages.first_where(passage => passage.ship_id == ship_id)
}

spec fn start_in(revision: Int, round: Round, ship_id: Str) -> Minute? {
  stored_in(revision, round, ship_id)?.start
}

spec fn payment_in(revision: Int, round: Round, ship_id: Str) -> Int {
  stored_in(revision, round, ship_id)?.payment else 0
}

// The ship's history from closing up to this revision, which isn't included.
spec fn history_before(end: Int, round: Round, ship_id: Str) -> [Step] {
  if not (0 < end <= round.revisions.size + 1) { return [] }
  (revision, earlier) = (end - 1, history_before(end - 1, round, ship_id))
  (start, payment) = (start_in(revision, round, ship_id), payment_in(revision, round, ship_id))
  if start == start_in(revision - 1, round, ship_id) and payment == 0 { return earlier }
  baseline = stored_in(revision, round, ship_id)?.baseline
  earlier + [Step { revision, baseline, start, payment }]
}

// `State.rules` lets a closed round change in just this way, so a history is only ever added to.
pub proof fn revision_only_adds(was: Round, round: Round, ship_id: Str) {
  require round.revisions.size == was.revisions.size + 1
  require round.passages == was.passages and round.revisions[..was.revisions.size] == was.revisions
  claim steps_of(was, ship_id).is_prefix_of(steps_of(round, ship_id))

  prove every end in 0..=round.revisions.size {
    history_before(end, was, ship_id) == history_before(end, round, ship_id)
  }
}
