import ./fleets { strait }
import ./state { Passage, Revision }

// The steps of the ship "a", if closing and each revision give it this baseline, start and payment.
fn steps_from(given: [(Minute, Minute, Int)?]) -> List<(Int, Minute?, Minute?, Int)> {
  timetables = given.map(each => {
    var passages: List<Passage> = [Passage { ship_id: "b", baseline: 900, start: 900, payment: 7 }]
    if each is some((baseline, start, payment)) {
      passages.push(Passage { ship_id: "a", baseline, start, payment })
    }

    passages
  })

  revisions = timetables[1..].map(passages => Revision { emergency_id: "e", passages })
  round = Round { closes_at: Moment.epoch(), channel: strait, passages: timetables[0], revisions }
  steps_of(round, "a").map(step => (Int(step.revision), step.baseline, step.start, step.payment))
}

expect steps_of(Round { closes_at: Moment.epoch(), channel: strait }, "a") == []

test "a revision is a step only if it changes the ship's time or amount" {
  expect steps_from([(60, 0, -5), (0, 0, 0), (60, 0, 0), (60, 0, -3), (60, 60, 0)])
    == [(0, 60, 0, -5), (3, 60, 0, -3), (4, 60, 60, 0)]
}

test "a new emergency's history begins with its revision" {
  expect steps_from([none, none, (60, 60, 0), (60, 60, 0)]) == [(2, 60, 60, 0)]
}

test "a ship is held over once, until it gets a time again" {
  expect steps_from([(0, 0, 0), none, none, (90, 90, 0)])
    == [(0, 0, 0, 0), (1, none, none, 0), (3, 90, 90, 0)]
}
