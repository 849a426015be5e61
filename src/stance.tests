import ./robot { Angle, per_joint }

const straight: LegDegrees = [0.0, 0.0, 0.0]
const raised: LegDegrees = [0.0, 30.0, 0.0]

fn with_raised(robot: Robot, legs: [Leg]) -> Stance {
  var degrees = [straight; 6]
  for leg in legs { degrees[Int(leg)] = raised }
  Stance.new(robot, degrees)
}

fn left_middle_at(degrees: LegDegrees) -> PlacedLeg {
  Stance.new(Robot.sample(), [straight, degrees, straight, straight, straight, straight])
    .leg(:left_middle)
}

// That leg is mounted at (0, 45), points left, and has parts of 25, 55 and 80 mm.
test "each joint turns the way that the help says" {
  expect left_middle_at(straight).foot == Point { x: 0, y: 125_000 }
  expect left_middle_at([90.0, 0.0, 0.0]).foot == Point { x: -80_000, y: 45_000 }

  lifted = left_middle_at([0.0, 90.0, 0.0])
  expect lifted.knee.y == 70_000 and lifted.foot.y == 150_000 and lifted.height == 135_000

  stretched = left_middle_at([0.0, 0.0, 90.0])
  expect stretched.foot.y == 205_000 and stretched.height == 80_000
}

test "it stands on six feet, and on a tripod" {
  standing = with_raised(Robot.sample(), [])
  expect standing.grounded_feet().size == 6 and standing.is_balanced()
  expect standing.margin() == 100.0

  tripod = with_raised(Robot.sample(), [:left_front, :right_middle, :left_rear])
  expect tripod.legs.map(leg => leg.is_grounded) == [false, true, false, true, false, true]
  expect tripod.is_balanced()
}

test "it tips with one side raised" {
  expect not with_raised(Robot.sample(), [:left_front, :left_middle, :left_rear]).is_balanced()
}

test "with the front feet raised, the battery's place decides" {
  front: [Leg] = [:left_front, :right_front]
  expect not with_raised(Robot { ..Robot.sample(), weight_x: 10 }, front).is_balanced()
  expect with_raised(Robot { ..Robot.sample(), weight_x: -10 }, front).is_balanced()
}

test "the legs' weight moves the center" {
  var robot = Robot { ..Robot.sample(), body_grams: 100, weight_x: 10 }
  for edit limb in robot.limbs { limb.grams = 0 }
  expect with_raised(robot, []).weight == Point { x: 10_000, y: 0 }

  robot.limbs[1].grams = 100
  expect with_raised(robot, []).weight == Point { x: 5_000, y: 62_500 }
}

test "a foot touches the ground up to the tolerance" {
  var robot = Robot.sample()
  robot.limbs[0].shin_length = 78
  robot.limbs[1].shin_length = 77
  stance = with_raised(robot, [])
  expect stance.leg(:left_front).is_grounded and not stance.leg(:left_middle).is_grounded
}

test "no foot is grounded when it rests on its belly or its knees" {
  degrees: LegDegrees = each([0.0, 80.0, 40.0], [0.0, -60.0, 180.0])
  stance = Stance.new(Robot.sample(), [degrees; 6])
  expect stance.grounded_feet().is_empty() and not stance.is_balanced() and stance.margin() is none
}

test "any robot can be placed in any pose" (robot: Robot, angles: [[Angle; 3]; 6]) {
  stance = Stance.new(robot, per_leg(leg => per_joint(joint => F64(angles[leg][joint]))))
  expect stance.legs.all(leg => leg.height >= 0)
  expect stance.grounded_feet().size >= 3 or not stance.is_balanced()
}
