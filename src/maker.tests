import ./gait { Pattern }
import ./gait_model
import ./plan { Plan }
import ./review
import ./robot { Limb, Speed, per_joint }
import ./stance_model { Vector }

const sample = Robot.sample()
const usual = Gait.new(sample)

fn has_trouble(robot: Robot, rows: [Row]) -> Bool {
  review.review(Plan { robot, rows }).any(found => found.has_trouble())
}

fn in_the_air(robot: Robot, rows: [Row], at: Size) -> List<Leg> {
  stance = review.review(Plan { robot, rows })[at].stance
  Leg.all.filter(leg => not stance.leg(leg).is_grounded)
}

test "a tripod for the sample" {
  rows = make_rows(sample, usual)
  expect rows.size == 8 and rows.all(row => row.ms == 100) and not has_trouble(sample, rows)
  expect rows[0].angles
    == [[10, 0, -4], [-11, 0, 1], [8, 0, 7], [8, 0, 7], [-11, 0, 1], [10, 0, -4]]
  expect rows[1..].map(row => row.angles[0])
    == [[5, 21, -21], [0, 21, -19], [-4, 21, -15], [-8, 0, 7], [-4, 0, 3], [0, 0, 0], [5, 0, -2]]
}

test "a wave for longer legs" {
  var machine = sample
  for edit limb in machine.limbs {
    (limb.hip_length, limb.thigh_length, limb.shin_length) = (28, 62, 110)
  }

  rows = make_rows(machine, Gait { ..Gait.new(machine), pattern: :wave, stride: 100 })
  expect rows.size == 24 and rows.all(row => row.ms == 100) and not has_trouble(machine, rows)
  expect rows[0].angles[2] == [18, -3, 17]
  expect in_the_air(machine, rows, 1) == [:left_rear] and rows[1].angles[2] == [10, 18, -10]
  expect in_the_air(machine, rows, 9) == [:left_front] and rows[9].angles[0] == [13, 19, -21]
  expect in_the_air(machine, rows, 23) == [:right_front] and rows[23].angles[3] == [10, 18, -10]
}

test "a ripple to the left" {
  rows = make_rows(sample, Gait { ..usual, pattern: :ripple, heading: 90 })
  expect rows.size == 12 and not has_trouble(sample, rows)
  expect rows[0].angles[0] == [6, -2, 15] and rows[0].angles[1] == [0, 0, 0]
  expect in_the_air(sample, rows, 1) == [:left_rear, :right_middle]
  expect rows[1].angles[2] == [4, 21, -25] and rows[1].angles[4] == [0, 20, -10]
}

test "a turn on the spot" {
  rows = make_rows(sample, Gait { ..usual, stride: 0, turn: 30 })
  expect not has_trouble(sample, rows)
  expect rows[0].angles
    == [[-14, 0, -2], [12, 0, 0], [-13, 0, 4], [14, 0, -2], [-12, 0, 0], [13, 0, 4]]
}

test "a wave along an arc" {
  rows = make_rows(sample, Gait { ..usual, pattern: :wave, turn: 30 })
  expect [0, 2, 4].map(at => rows[at].angles[2]) == [[-6, -3, 17], [-2, 21, -19], [6, -3, -12]]
  expect rows[20].angles[3] == [-36, 0, 5] and not has_trouble(sample, rows)
}

test "each leg uses its own measures" {
  var machine = sample
  machine.limbs[0].shin_length = 70
  rows = make_rows(machine, Gait.new(machine))
  expect [0, 1, 5].map(leg => rows[0].angles[leg]) == [[10, 0, -5], [-11, 10, -9], [10, 10, -14]]
  expect in_the_air(machine, rows, 0).is_empty() and not has_trouble(machine, rows)
}

test "every row is slowed for the slowest move, even the one from the last row to the first" {
  expect make_rows(sample, Gait { ..usual, row_ms: each(1, 73, 74) }).all(row => row.ms == 74)

  var machine = sample
  machine.limbs[3].motors[2].top_speed = 100
  expect make_rows(machine, usual).all(row => row.ms == 220)
}

test "a refusal names the earliest row, its first leg and that leg's first joint" {
  expect make_rows(sample, Gait { ..usual, body_height: 140 }) fails Refusal {
    row: 0,
    leg: :left_front,
    problem: :out_of_reach,
  }

  expect make_rows(sample, Gait { ..usual, body_height: 120 }) fails Refusal {
    row: 0,
    leg: :left_middle,
    problem: :past_limit(:knee, 68),
  }

  expect make_rows(sample, Gait { ..usual, step_height: 70 }) fails Refusal {
    row: 1,
    leg: :left_front,
    problem: :past_limit(:lift, 85),
  }
}

test "a limit is named ahead of a later leg that can't reach" {
  var machine = sample
  (machine.limbs[1].motors[0].low, machine.limbs[1].motors[2].high) = (-10, 0)
  machine.limbs[2].shin_length = 10
  expect make_rows(machine, usual) fails Refusal {
    row: 0,
    leg: :left_middle,
    problem: :past_limit(:hip, -11),
  }
}

// This hip needs 10.2° in the first row.
test "it's the rounded angle that has to be within the limits" {
  var machine = sample
  machine.limbs[0].motors[0].high = 10
  expect make_rows(machine, usual) == make_rows(sample, usual)
}

fn gap(limb: Limb, degrees: [F64; 3], place: Vector) -> F64 {
  (_, foot) = stance_model.knee_and_foot(limb, degrees)
  (foot.x - place.x).hypot(foot.y - place.y).hypot(foot.z - place.z)
}

// Each foot is as near its place in the model as half a degree of each joint accounts for.
fn expect_feet_in_place(robot: Robot, gait: Gait, rows: [Row]) {
  for leg in Leg.all {
    for at, place in gait_model.path(robot, gait, leg) {
      degrees = per_joint(joint => F64(rows[at].angles[Int(leg)][joint]))
      (_, foot) = stance_model.knee_and_foot(robot.limb(leg), degrees)
      var slack = 0.001
      for joint in 0..3 {
        var turned = copy degrees
        turned[joint] += 0.5
        slack += gap(robot.limb(leg), turned, foot)
      }

      expect gap(robot.limb(leg), degrees, place) <= slack
    }
  }
}

fn expect_no_joint_flagged(robot: Robot, gait: Gait, rows: [Row]) {
  reviews = review.review(Plan { robot, rows })
  expect not reviews.any(found => found.is_too_fast() or found.breaks_limits())

  ms = rows[0].ms
  expect ms >= gait.row_ms and rows.all(row => row.ms == ms)
  if ms > gait.row_ms {
    quicker = Plan { robot, rows: rows.map(row => Row { ..row, ms: ms - 1 }) }
    expect review.review(quicker).any(found => found.is_too_fast())
  }
}

fn is_deserved(refusal: Refusal, robot: Robot, gait: Gait) -> Bool {
  limb = robot.limb(refusal.leg)
  if refusal.problem is :past_limit(joint, needed) {
    return not limb.motors[Int(joint)].allows(needed)
  }

  // The thigh, the shin and the line from the lift's axis to the place make no triangle.
  place = gait_model.path(robot, gait, refusal.leg)[refusal.row]
  from_hip = (place.x - F64(limb.mount_x)).hypot(place.y - F64(limb.mount_y))
  span = (from_hip - F64(limb.hip_length)).hypot(place.z)
  sides = [F64(limb.thigh_length), F64(limb.shin_length), span]
  sides.any(side => 2.0 * side > sides.sum() - 0.001)
}

test "any robot and gait are refused with cause, or give a walk that keeps the rules" (
  machine: Robot,
  gait: Gait,
) {
  rows = make_rows(machine, gait) catch refusal {
    expect is_deserved(refusal, machine, gait)
    return
  }

  expect_feet_in_place(machine, gait, rows)
  expect_no_joint_flagged(machine, gait, rows)
}

type Change = Int where -10 <= it <= 10

// Nearly every generated robot is refused, so these are near the sample, with joints that turn
// freely.
test "a robot with uneven legs is given a walk that keeps the rules" (
  legs: [([Change; 6], Speed); 6],
  pattern: Pattern,
  heading: Angle,
  changes: [Change; 5],
) {
  var machine = sample
  for i, (by, top_speed) in legs {
    edit limb = machine.limbs[i]
    limb.mount_x += by[0]
    limb.mount_y += by[1]
    limb.direction += by[2]
    limb.hip_length += by[3]
    limb.thigh_length += by[4]
    limb.shin_length += by[5]
    for edit motor in limb.motors { (motor.low, motor.high) = (-180, 180) }
    limb.motors[i % 3].top_speed = top_speed
  }

  gait = Gait {
    pattern,
    heading,
    stride: 30 + changes[0],
    turn: changes[1],
    step_height: 11 + changes[2],
    body_height: 75 + changes[3],
    row_ms: 50 + changes[4],
  }

  rows = make_rows(machine, gait)
  expect_feet_in_place(machine, gait, rows)
  expect_no_joint_flagged(machine, gait, rows)
}
