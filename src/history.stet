// A ship's history in a closed round, which is read from the round's saved timetables.
import ./minutes { Minute }
import ./state { passage_of, Round }

// What closing or a revision did to one ship. Both times are none if it held the ship over.
pub data Step { revision: Size, baseline: Minute?, start: Minute?, payment: Int }

fn step_at(round: Round, ship_id: Str, revision: Size) -> Step {
  require revision <= round.revisions.size

  passage = passage_of(ship_id, round.timetable(revision))
  Step {
    revision,
    baseline: passage?.baseline,
    start: passage?.start,
    payment: passage?.payment else 0,
  }
}

// The steps that gave the ship a time, or changed its time or amount, oldest first.
pub fn steps_of(round: Round, ship_id: Str) -> List<Step> {
  var steps = List<Step>(), start: Minute? = none
  for revision in 0..round.revisions.size + 1 {
    step = step_at(round, ship_id, revision)
    if step.start != start or step.payment != 0 { steps.push(step) }
    start = step.start
  }

  steps
}
