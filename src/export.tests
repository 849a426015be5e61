import ./robot { Angle, Sag }
import ./sheet { Sheet }

fn servo() -> Motor {
  Motor { low: -50, high: 50, top_speed: 300, zero: 1500, quarter_turn: 1000 }
}

test "a position is the nearest step" {
  expect position(servo(), 0) == 1500 and position(servo(), 45) == 2000
  expect position(servo(), 5) == 1556 and position(servo(), -5) == 1444
  expect position(Motor { ..servo(), quarter_turn: -1000 }, 5) == 1444
}

test "at a limit it rounds inward" {
  // The limits are at 944.4 and 2055.6.
  expect position(servo(), 50) == 2055 and position(servo(), -50) == 945
  expect position(Motor { ..servo(), quarter_turn: -1000 }, 50) == 945
}

test "there's no position outside the limits, or if no step is between them" {
  expect position(servo(), each(51, -51)) is none
  expect position(Motor { ..servo(), low: 1, high: 2, quarter_turn: 10 }, 1) is none
}

test "the file has a heading and a line for each row" {
  var plan = Plan.sample()
  plan.rows[1].ms = 75
  plan.robot.limbs[5].motors[2].zero = 512
  lines = to_csv(plan).lines().map(line => Text(line))
  expect lines.size == 5
  expect lines[0]
    == "ms,LF_hip,LF_lift,LF_knee,LM_hip,LM_lift,LM_knee,LR_hip,LR_lift,LR_knee,"
      + "RF_hip,RF_lift,RF_knee,RM_hip,RM_lift,RM_knee,RR_hip,RR_lift,RR_knee"
  expect lines[2]
    == "75,1500,1500,1500,1500,1733,1300,1500,1500,1500,1500,1733,1300,1500,1500,1500,1500,1733,312"
}

test "an angle outside its limits stops the export, which says where" {
  var plan = Plan.sample()
  plan.rows[2].angles[4][1] = 76
  expect to_csv(plan) fails Refusal {
    row: 2,
    leg: :right_middle,
    joint: :lift,
    problem: :outside_limits,
  }
}

test "each number in the file turns its joint to an angle within its limits" (
  motors: [Motor; 3],
  leg: Leg,
) {
  var plan = Plan.sample()
  plan.robot.limbs[Int(leg)].motors = motors
  for at, edit row in plan.rows {
    for joint, motor in motors {
      row.angles[Int(leg)][joint] = motor.low + (motor.high - motor.low) * at / 3
    }
  }

  text = to_csv(plan) catch refusal {
    motor = motors[Int(refusal.joint)]
    expect (motor.high - motor.low) * motor.quarter_turn.abs() < 90
    return
  }

  for line in text.lines()[1..] {
    for joint, motor in motors {
      steps = line.split(',').get(1 + 3 * Int(leg) + joint)?.to_int() else panic("it isn't whole")
      degrees = F64((steps - motor.zero) * 90) / F64(motor.quarter_turn)
      expect F64(motor.low) <= degrees <= F64(motor.high)
    }
  }
}

fn sagging(sag: Sag) -> Plan {
  var plan = Plan.sample()
  for edit limb in plan.robot.limbs { limb.lift_sag = sag }
  plan
}

test "sag can take a lift to its lowest angle, but not past it" {
  var plan = sagging(4)
  plan.robot.limbs[0].motors[1].low = -5

  // That limit is at 1444.4.
  expect to_csv(plan).lines()[1].starts_with("200,1378,1445,")
  plan.robot.limbs[0].motors[1].low = -4
  expect to_csv(plan) fails Refusal {
    row: 0,
    leg: :left_front,
    joint: :lift,
    problem: :past_limit_with_sag(-5),
  }
}

test "sag doesn't let through a lift that the table has above its limit" {
  var plan = sagging(4)
  plan.rows = [plan.rows[0]]
  plan.robot.limbs[1].motors[1].high = -1
  expect to_csv(plan) fails Refusal {
    row: 0,
    leg: :left_middle,
    joint: :lift,
    problem: :outside_limits,
  }
}

test "sag can't take a lift past half a turn" {
  var plan = sagging(30)
  plan.rows[0].angles = [[0, -170, 170]; 6]
  for edit limb in plan.robot.limbs { limb.motors = [Motor { ..servo(), low: -180, high: 180 }; 3] }
  expect to_csv(plan) fails Refusal {
    row: 0,
    leg: :left_front,
    joint: :lift,
    problem: :past_limit_with_sag(-200),
  }
}

fn refusal_of(plan: Plan) -> Refusal? {
  _ = to_csv(plan) catch refusal { return refusal }
  none
}

type Lift = Int where -60 <= it <= 60
type Tolerance = Int where 0 <= it <= 60

test "an export with sag is that of a walk whose grounded lifts were lowered by hand" (
  sags: [Sag; 6],
  lifts: [Lift; 6],
  tolerance: Tolerance,
  is_reversed: Bool,
) {
  var plan = Plan.sample()
  plan.robot.ground_tolerance = tolerance
  for leg, lift in lifts { plan.rows[2].angles[leg][1] = lift }
  if is_reversed { plan.robot.limbs[4].motors[1].quarter_turn = -777 }

  var by_hand = copy plan
  for leg, sag in sags { plan.robot.limbs[leg].lift_sag = sag }
  for at, found in Sheet.new(plan).reviews {
    for leg, sag in sags {
      if found.stance.legs[leg].is_grounded { by_hand.rows[at].angles[leg][1] -= sag }
    }
  }

  expected = to_csv(by_hand) catch refusal {
    needed = by_hand.rows[2].angle(refusal.leg, :lift)
    expect needed < -60 and refusal.row == 2 and refusal.joint is :lift
    expect refusal_of(plan) == Refusal { ..refusal, problem: :past_limit_with_sag(needed) }
    return
  }

  expect to_csv(plan) == expected
}
