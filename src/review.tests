import ./plan { LegAngles }
import ./robot { Angle, Robot }

fn standing() -> Row { Row { ms: 1000, angles: [[0, 0, 0]; 6] } }

fn with_leg(row: Row, leg: Leg, angles: LegAngles) -> Row {
  var changed = copy row
  changed.angles[Int(leg)] = angles
  changed
}

fn review_of(rows: List<Row>) -> List<Review> { review(Plan { robot: Robot.sample(), rows }) }

test "the sample walk has no trouble, and takes turns on its tripods" {
  reviews = review(Plan.sample())
  expect reviews.all(row => not row.has_trouble())
  expect reviews.map(row => row.stance.grounded_feet().size) == [6, 3, 6, 3]
}

test "a row that leans is unbalanced, and so is the move into it" {
  var leaning = standing()
  for leg in 0..3 { leaning.angles[leg] = [0, 20, 0] }
  reviews = review_of([standing(), leaning])
  expect reviews.map(row => row.stance.is_balanced()) == [true, false]

  // A foot is 2 mm up once its thigh has risen a little over 2 of its 20 degrees.
  expect reviews.map(row => row.balance) == [:tips(11), :tips(0)]
}

test "it can tip halfway between two balanced rows" {
  // The left middle foot leaves the ground before the left front and rear have landed.
  up: LegAngles = [0, 20, 0]
  first = with_leg(with_leg(standing(), :left_front, up), :left_rear, up)
  second = with_leg(standing(), :left_middle, up)
  reviews = review_of([first, second])
  expect reviews.all(
    row => row.stance.is_balanced() and row.balance == :tips(11) and row.has_trouble()
  )
}

test "exactly 5 mm inside is steady, a micrometer less is thin, and on the outline tips" {
  // With its front feet up, the robot's outline ends at its middle feet.
  row = with_leg(with_leg(standing(), :left_front, [0, 20, 0]), :right_front, [0, 20, 0])
  (weight_x, front_grams, expected) =
    each((-5, 0, Balance.steady), (-5, 1, Balance.thin(0, 4.999)), (0, 0, Balance.tips(0)))
  var robot = Robot { ..Robot.sample(), weight_x, body_grams: 1_000_000 }
  for edit limb in robot.limbs { limb.grams = 0 }
  robot.limbs[0].grams = front_grams
  expect review(Plan { robot, rows: [row] })[0].balance == expected
}

test "the move from the last row back to the first can be the only one that's too fast" {
  hips: [Angle] = [0, 20, 40]
  rows = hips.map(hip => Row { ..with_leg(standing(), :right_rear, [hip, 20, 0]), ms: 100 })
  reviews = review_of(rows)
  expect reviews.map(row => row.is_too_fast()) == [false, false, true]
  expect flagged_joints(reviews[2].too_fast) == [(:right_rear, :hip)]
}

test "a joint may turn at exactly its top speed, in the time of the row that it leaves" {
  turned = with_leg(standing(), :left_front, [0, 30, 0])
  expect not review_of([Row { ..standing(), ms: 100 }, turned]).any(row => row.is_too_fast())
  expect review_of([Row { ..standing(), ms: 99 }, turned]).map(row => row.is_too_fast())
    == [true, false]
}

test "a single row stands still" {
  expect not review_of([Row { ..standing(), ms: 1 }])[0].has_trouble()
}

test "an angle past a limit is flagged, and one on it isn't" {
  row = with_leg(with_leg(standing(), :left_rear, [-45, 76, 0]), :right_front, [-46, 75, 0])
  expect flagged_joints(review_of([row])[0].outside_limits)
    == [(:left_rear, :lift), (:right_front, :hip)]
}

fn with_hip(leg: Leg, hip: Angle) -> Row { with_leg(standing(), leg, [hip, 0, 0]) }

test "a foot that swings without lifting drags, and the others aren't blamed" {
  leg = each(Leg.all)
  reviews = review_of([standing(), with_hip(leg, 20)])
  expect reviews.all(row => row.dragging == [leg] and row.has_trouble())
}

test "a foot that swings in the air doesn't drag" {
  up = with_leg(standing(), :left_front, [0, 21, -18])
  across = with_leg(standing(), :left_front, [30, 21, -18])
  expect not review_of([standing(), up, across, up]).any(row => row.drags())
}

test "the body can sway over six planted feet" {
  forward = Row {
    ms: 500,
    angles: [[-11, -1, 9], [-14, 0, 2], [-14, 0, -6], [11, -1, 9], [14, 0, 2], [14, 0, -6]],
  }

  expect not review_of([standing(), forward]).any(row => row.drags())
}

test "two tripods that fight each other are both blamed" {
  var plan = Plan.sample()
  plan.remove_row(1)
  expect review(plan)[0].dragging == Leg.all
}

test "a slide is caught even if each row moves the foot by less than the tolerance" {
  // A degree moves the foot by 1.4 mm, and the tolerance is 5.
  hips: [Angle] = [0, 1, 2, 3, 4, 5, 6, 7, 8, 7, 6, 5, 4, 3, 2, 1]
  reviews = review_of(hips.map(hip => with_hip(:left_middle, hip)))
  expect reviews[7].dragging == [:left_middle] and reviews[15].dragging == [:left_middle]
  expect not review_of([standing(), with_hip(:left_middle, 3)]).any(row => row.drags())
}

type Small = Int where -12 <= it <= 12

test "it doesn't matter which row of the cycle is written first" (legs: List<(Leg, Small, Small)>) {
  rows = [standing()]
    + legs.first_items(5).map(((leg, hip, lift)) => with_leg(standing(), leg, [hip, lift, 0]))
  (before, after) = (review_of(rows), review_of(copy rows[1..] + [rows[0]]))
  for at, row in after {
    was = before[(at + 1) % rows.size]
    expect row.dragging == was.dragging
      and row.balance == was.balance
      and row.too_fast == was.too_fast
  }
}

test "feet that have slid don't go on dragging while the robot holds still" {
  // With spacings in floating point, rounding blamed two feet at -27 and 27 degrees.
  swung = with_hip(:left_middle, each(-45, -27, 27, 45))
  expect review_of([standing(), swung, swung]).map(row => row.drags()) == [true, false, true]
}
