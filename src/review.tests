import ./plan { LegAngles }
import ./robot { Angle, Robot }

fn standing() -> Row { Row { ms: 1000, angles: [[0, 0, 0]; 6] } }

fn with_leg(row: Row, leg: Leg, angles: LegAngles) -> Row {
  var changed = copy row
  changed.angles[Int(leg)] = angles
  changed
}

fn review_of(rows: List<Row>) -> List<Review> { review(Plan { robot: Robot.sample(), rows }) }

test "the sample walk has no trouble, and takes turns on its tripods" {
  reviews = review(Plan.sample())
  expect reviews.all(row => not row.has_trouble())
  expect reviews.map(row => row.stance.grounded_feet().size) == [6, 3, 6, 3]
}

test "a row that leans is unbalanced, and so are the moves into and out of it" {
  var leaning = standing()
  for leg in 0..3 { leaning.angles[leg] = [0, 20, 0] }
  reviews = review_of([standing(), leaning])
  expect reviews.map(row => row.is_balanced) == [true, false]

  // A foot is 2 mm up once its thigh has risen a little over 2 of its 20 degrees.
  expect reviews.map(row => row.tips_at) == [11, 1]
}

test "it can tip halfway between two balanced rows" {
  // The left middle foot leaves the ground before the left front and rear have landed.
  up: LegAngles = [0, 20, 0]
  first = with_leg(with_leg(standing(), :left_front, up), :left_rear, up)
  second = with_leg(standing(), :left_middle, up)
  reviews = review_of([first, second])
  expect reviews.all(row => row.is_balanced and row.tips_at == 11 and row.has_trouble())
}

test "the move from the last row back to the first can be the only one that's too fast" {
  hips: [Angle] = [0, 20, 40]
  rows = hips.map(hip => Row { ..with_leg(standing(), :right_rear, [hip, 20, 0]), ms: 100 })
  reviews = review_of(rows)
  expect reviews.map(row => row.is_too_fast()) == [false, false, true]
  expect flagged_joints(reviews[2].too_fast) == [(:right_rear, :hip)]
}

test "a joint may turn at exactly its top speed, in the time of the row that it leaves" {
  turned = with_leg(standing(), :left_front, [0, 30, 0])
  expect not review_of([Row { ..standing(), ms: 100 }, turned]).any(row => row.is_too_fast())
  expect review_of([Row { ..standing(), ms: 99 }, turned]).map(row => row.is_too_fast())
    == [true, false]
}

test "a single row stands still" {
  expect not review_of([Row { ..standing(), ms: 1 }])[0].has_trouble()
}

test "an angle past a limit is flagged, and one on it isn't" {
  row = with_leg(with_leg(standing(), :left_rear, [-45, 76, 0]), :right_front, [-46, 75, 0])
  expect flagged_joints(review_of([row])[0].outside_limits)
    == [(:left_rear, :lift), (:right_front, :hip)]
}
