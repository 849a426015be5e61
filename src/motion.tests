import ./outline { Point }
import ./robot { Angle, Length, Robot }
import ./stance_model { Vector }

fn hips_at(angles: [Angle]) -> Plan {
  Plan { robot: Robot.sample(), rows: angles.map(hip => Row { ms: 100, angles: [[hip, 0, 0]; 6] }) }
}

fn hip_during(plan: Plan, at: Size, percent: Percent) -> F64 {
  in_degrees(pose_during(plan, at, percent))[0][0]
}

test "a joint turns steadily to the next row, and from the last row to the first" {
  plan = hips_at([-10, 30, 25])
  percents: [Percent] = [0, 25, 50, 100]
  expect percents.map(percent => hip_during(plan, 0, percent)) == [-10.0, 0.0, 10.0, 30.0]
  expect percents.map(percent => hip_during(plan, 2, percent)) == [25.0, 16.25, 7.5, -10.0]
}

test "a joint goes the long way round, since a servo can't turn past 180 degrees" {
  expect hip_during(hips_at([-170, 170]), each(0, 1), 50) == 0.0
}

test "a joint that stays at an angle is at exactly that angle throughout" {
  for angle in -180..=180 {
    plan = hips_at([angle])
    expect every percent in 0..=100 { hip_during(plan, 0, percent) == F64(angle) }
  }
}

// `slack` is in micrometers.
fn is_near(point: Point, model: Vector, slack: F64) -> Bool {
  (F64(point.x) - model.x * 1000.0).abs() < slack
    and (F64(point.y) - model.y * 1000.0).abs() < slack
}

// Rounding moves a place by half a micrometer. A height is between two places, and the weight is
// rounded again.
fn expect_as_in_model(robot: Robot, from: Row, to: Row, percent: Percent) {
  model = stance_model.figure(robot, per_leg(leg => per_joint(joint => {
    (start, end) = (F64(from.angles[leg][joint]), F64(to.angles[leg][joint]))
    start + (end - start) * F64(percent) / 100.0
  })))

  // The same move is made from the first row, and from the last row back to the first.
  stance = stance_during(Plan { robot, rows: [from, to, to] }, 0, percent)
  expect stance == stance_during(Plan { robot, rows: [to, to, from] }, 2, percent)

  expect is_near(stance.weight, model.weight, 1.501)
  for i, leg in stance.legs {
    expect is_near(leg.knee, model.knees[i], 0.501) and is_near(leg.foot, model.feet[i], 0.501)
    expect (F64(leg.height) - model.feet[i].z * 1000.0).abs() < 1.001

    clearance = model.feet[i].z - F64(robot.ground_tolerance)
    if clearance.abs() > 0.001001 { expect leg.is_grounded == (clearance < 0.0) }
  }
}

test "the feet, the weight and the grounded feet are as in a model, for any robot and move" (
  robot: Robot,
  from: Row,
  to: Row,
  percent: Percent,
) {
  expect_as_in_model(robot, from, to, percent)
}

type Bend = Int where -25 <= it <= 25

// In most poses of a generated robot, one foot is far below the rest.
test "they're as in the model all through a move that keeps the feet near the ground" (
  bends: [[[Bend; 3]; 6]; 2],
) {
  rows = bends.map(row => Row {
    ms: 100,
    angles: per_leg(i => per_joint(joint => Angle(row[i][joint]))),
  })

  ground_tolerance: Length = each(2, 15)
  for percent in 0..=100 by 10 {
    expect_as_in_model(Robot { ..Robot.sample(), ground_tolerance }, rows[0], rows[1], percent)
  }
}
