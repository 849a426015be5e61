// Turns the angles into motor positions, and those into CSV.
import csv
import ./plan { Plan, Row }
import ./robot { Angle, Joint, Leg, Motor, Robot }

// Where the motor would be at this angle if it could stop between steps, in 90ths of a step.
spec fn exact(motor: Motor, angle: Int) -> Int { motor.zero * 90 + angle * motor.quarter_turn }

spec fn is_within_limits(motor: Motor, steps: Int) -> Bool {
  exact(motor, motor.low) <= steps * 90 <= exact(motor, motor.high)
    or exact(motor, motor.high) <= steps * 90 <= exact(motor, motor.low)
}

// The position is inside the joint's limits, and less than a step from the angle that was asked
// for.
spec fn is_faithful(motor: Motor, angle: Int, steps: Int) -> Bool {
  is_within_limits(motor, steps) and -90 < steps * 90 - exact(motor, angle) < 90
}

// The angle is within the joint's limits, and so is at least one of the motor's steps.
spec fn has_position(motor: Motor, angle: Int) -> Bool {
  motor.low <= angle <= motor.high and any steps: Int { is_within_limits(motor, steps) }
}

// Returns the nearest whole position that's within the joint's limits. It's none if the angle is
// outside them, or if they're so close together that the motor has no step between them.
pub fn position(motor: Motor, angle: Angle) -> Int? {
  claim if result is some(steps) { is_faithful(motor, angle, steps) }
  claim if result is some(steps) {
    every other: Int {
      if is_within_limits(motor, other) {
        (steps * 90 - exact(motor, angle)).abs() <= (other * 90 - exact(motor, angle)).abs()
      }
    }
  }

  claim (result is not none) == has_position(motor, angle)

  if not motor.allows(angle) { return none }
  (at_low, at_high) = (motor.low * motor.quarter_turn, motor.high * motor.quarter_turn)
  (least, most) = (min(at_low, at_high).ceil_div(90), max(at_low, at_high).floor_div(90))
  if least > most { return none }

  // At a limit, the nearest step may be just past it, so that rounds inward.
  nearest = (angle * motor.quarter_turn + 45).floor_div(90)
  motor.zero + nearest.clamp(least, most)
}

// The first joint that has no position.
pub data Refusal { row: Size, leg: Leg, joint: Joint }

spec fn has_positions(robot: Robot, row: Row) -> Bool {
  every leg in 0..6, joint in 0..3 {
    has_position(robot.limbs[leg].motors[joint], row.angles[leg][joint])
  }
}

pub spec fn can_be_exported(plan: Plan) -> Bool {
  every row in plan.rows { has_positions(plan.robot, row) }
}

spec fn is_just(refusal: Refusal, plan: Plan) -> Bool {
  plan.rows.get(refusal.row) is some(row)
    and not has_position(
      plan.robot.limbs[Int(refusal.leg)].motors[Int(refusal.joint)],
      row.angles[Int(refusal.leg)][Int(refusal.joint)],
    )
}

type Positions = [[Int; 3]; 6]

spec fn is_faithful_row(robot: Robot, row: Row, positions: Positions) -> Bool {
  every leg in 0..6, joint in 0..3 {
    is_faithful(robot.limbs[leg].motors[joint], row.angles[leg][joint], positions[leg][joint])
  }
}

fn positions(plan: Plan) -> List<Positions> {
  claim succeeds == can_be_exported(plan)
  claim if fails refusal { is_just(refusal, plan) }
  claim if succeeds {
    result.size == plan.rows.size
      and every at in 0..result.size { is_faithful_row(plan.robot, plan.rows[at], result[at]) }
  }

  var found = List<Positions>()
  for at, row in plan.rows { found.push(row_positions(plan.robot, row, at)) }
  found
}

fn row_positions(robot: Robot, row: Row, at: Size) -> Positions {
  claim succeeds == has_positions(robot, row)
  claim if fails Refusal { row: named, leg, joint } {
    named == at
      and not has_position(
        robot.limbs[Int(leg)].motors[Int(joint)],
        row.angles[Int(leg)][Int(joint)],
      )
  }

  claim if succeeds { is_faithful_row(robot, row, result) }

  var found = [[0; 3]; 6]
  for leg in 0..6 {
    for joint in 0..3 {
      found[leg][joint] = position(robot.limbs[leg].motors[joint], row.angles[leg][joint])
        else fail Refusal { row: at, leg: Leg.all[leg], joint: Joint.all[joint] }
    }
  }

  found
}

// A heading, and then a line for each row: its time, and its 18 positions.
pub fn to_csv(plan: Plan) -> Text {
  // Nothing but a joint's limits can stop an export, and the joint that's named is one that did.
  claim succeeds == can_be_exported(plan)
  claim if fails refusal { is_just(refusal, plan) }

  var writer = csv.Writer.for_programs(',', :lf)
  writer.write_cell("ms")
  for leg in Leg.all {
    for joint in Joint.all { writer.write_cell("{leg.label}_{joint.name}") }
  }

  writer.end_row()
  for at, row in positions(plan) {
    writer.write_cell("{plan.rows[at].ms}")
    for leg in row {
      for steps in leg { writer.write_cell("{steps}") }
    }

    writer.end_row()
  }

  writer.take_text()
}
