// Turns the angles into motor positions, and those into CSV.
part proofs/export

import csv
import system
import ./motion { stance_during }
import ./plan { Plan }
import ./robot { Joint, Leg, Motor, Robot, per_joint, per_leg }

// Where the motor would be at this angle if it could stop between steps, in 90ths of a step.
spec fn exact(motor: Motor, angle: Int) -> Int { motor.zero * 90 + angle * motor.quarter_turn }

spec fn is_within_limits(motor: Motor, steps: Int) -> Bool {
  exact(motor, motor.low) <= steps * 90 <= exact(motor, motor.high)
    or exact(motor, motor.high) <= steps * 90 <= exact(motor, motor.low)
}

// The position is inside the joint's limits, and less than a step from the angle that was asked
// for.
spec fn is_faithful(motor: Motor, angle: Int, steps: Int) -> Bool {
  is_within_limits(motor, steps) and -90 < steps * 90 - exact(motor, angle) < 90
}

// The angle is within the joint's limits, and so is at least one of the motor's steps.
spec fn has_position(motor: Motor, angle: Int) -> Bool {
  motor.low <= angle <= motor.high and any steps: Int { is_within_limits(motor, steps) }
}

// Returns the nearest whole position that's within the joint's limits. It's none if the angle is
// outside them, or if they're so close together that the motor has no step between them.
pub fn position(motor: Motor, angle: Int) -> Int? {
  claim if result is some(steps) { is_faithful(motor, angle, steps) }
  claim if result is some(steps) {
    every other: Int {
      if is_within_limits(motor, other) {
        (steps * 90 - exact(motor, angle)).abs() <= (other * 90 - exact(motor, angle)).abs()
      }
    }
  }

  claim (result is not none) == has_position(motor, angle)

  if not motor.allows(angle) { return none }
  (at_low, at_high) = (motor.low * motor.quarter_turn, motor.high * motor.quarter_turn)
  (least, most) = (min(at_low, at_high).ceil_div(90), max(at_low, at_high).floor_div(90))
  if least > most { return none }

  // At a limit, the nearest step may be just past it, so that rounds inward.
  nearest = (angle * motor.quarter_turn + 45).floor_div(90)
  motor.zero + nearest.clamp(least, most)
}

// The angle that a motor is sent to. It's the table's, less the sag for the lift of a leg that's on
// the ground in that row.
pub spec fn sent_angle(plan: Plan, at: Int, leg: Int, joint: Int) -> Int {
  is_loaded = joint == Int(Joint.lift) and stance_during(plan, at, 0).legs[leg].is_grounded
  plan.rows[at].angles[leg][joint] - if is_loaded { plan.robot.limbs[leg].lift_sag } else { 0 }
}

pub fn sent_angles(plan: Plan, at: Size) -> [[Int; 3]; 6] {
  require at < plan.rows.size
  claim every leg in 0..6, joint in 0..3 { result[leg][joint] == sent_angle(plan, at, leg, joint) }

  stance = stance_during(plan, at, 0)
  per_leg(leg => per_joint(joint => {
    is_loaded = Joint.all[joint] is :lift and stance.legs[leg].is_grounded
    plan.rows[at].angles[leg][joint] - if is_loaded { plan.robot.limbs[leg].lift_sag } else { 0 }
  }))
}

// The motor can be sent there, and the joint is still within its limits once it has sagged.
spec fn can_be_sent(plan: Plan, at: Int, leg: Int, joint: Int) -> Bool {
  motor = plan.robot.limbs[leg].motors[joint]
  has_position(motor, sent_angle(plan, at, leg, joint))
    and motor.low <= plan.rows[at].angles[leg][joint] <= motor.high
}

pub type Problem =
  | outside_limits  // as the angle is in the table
  | past_limit_with_sag(needed: Int)
  | no_whole_position  // no step of the motor is between its limits

// The first joint that has no position, and why.
pub data Refusal { row: Size, leg: Leg, joint: Joint, problem: Problem }

pub fn Refusal.reason(self, robot: Robot) -> Text {
  (name, motor) = ("{@leg.label} {@joint.name}", robot.motor(@leg, @joint))
  match @problem {
    :outside_limits => "{name} is outside its limits in row {@row + 1}"
    :past_limit_with_sag(needed) => {
      limits = "{motor.low}° to {motor.high}°"
      "{name} would need {needed}° with sag in row {@row + 1}, outside {limits}"
    }
    :no_whole_position => "{name} has no whole motor position between its limits"
  }
}

spec fn has_positions(plan: Plan, at: Int) -> Bool {
  every leg in 0..6, joint in 0..3 { can_be_sent(plan, at, leg, joint) }
}

pub spec fn can_be_exported(plan: Plan) -> Bool {
  every at in 0..plan.rows.size { has_positions(plan, at) }
}

spec fn is_justified(refusal: Refusal, plan: Plan) -> Bool {
  Refusal { row, leg, joint, problem } = refusal
  row < plan.rows.size
    and not can_be_sent(plan, row, Int(leg), Int(joint))
    and is_problem_of(problem, plan, row, Int(leg), Int(joint))
}

spec fn is_problem_of(problem: Problem, plan: Plan, at: Int, leg: Int, joint: Int) -> Bool {
  motor = plan.robot.limbs[leg].motors[joint]
  sent = sent_angle(plan, at, leg, joint)
  is_table_within = motor.low <= plan.rows[at].angles[leg][joint] <= motor.high
  is_sent_within = motor.low <= sent <= motor.high
  match problem {
    :outside_limits => not is_table_within
    :past_limit_with_sag(needed) => is_table_within and not is_sent_within and needed == sent
    :no_whole_position => is_table_within and is_sent_within and not has_position(motor, sent)
  }
}

type Positions = [[Int; 3]; 6]

// The number depends on nothing but the motor and the angle that it's sent to, so a sag can't shift
// another joint by even a step.
spec fn is_position_of(plan: Plan, at: Int, leg: Int, joint: Int, steps: Int) -> Bool {
  (motor, angle) = (plan.robot.limbs[leg].motors[joint], sent_angle(plan, at, leg, joint))
  is_faithful(motor, angle, steps) and position(motor, angle) == steps
}

spec fn is_faithful_row(plan: Plan, at: Int, positions: Positions) -> Bool {
  every leg in 0..6, joint in 0..3 { is_position_of(plan, at, leg, joint, positions[leg][joint]) }
}

fn positions(plan: Plan) -> List<Positions> {
  claim succeeds == can_be_exported(plan)
  claim if fails refusal { is_justified(refusal, plan) }
  claim if succeeds {
    result.size == plan.rows.size
      and every at in 0..result.size { is_faithful_row(plan, at, result[at]) }
  }

  var found = List<Positions>()
  for at in 0..plan.rows.size { found.push(row_positions(plan, at)) }
  found
}

fn row_positions(plan: Plan, at: Size) -> Positions {
  require at < plan.rows.size
  claim succeeds == has_positions(plan, at)
  claim if fails refusal { refusal.row == at and is_justified(refusal, plan) }
  claim if succeeds { is_faithful_row(plan, at, result) }

  sent = sent_angles(plan, at)
  var found = [[0; 3]; 6]
  for leg, limb in plan.robot.limbs {
    for joint, motor in limb.motors {
      wanted = plan.rows[at].angles[leg][joint]
      found[leg][joint] = joint_position(motor, wanted, sent[leg][joint]) catch problem {
        fail Refusal { row: at, leg: Leg.all[leg], joint: Joint.all[joint], problem }
      }
    }
  }

  found
}

// `wanted` is the angle in the table, and `sent` has any sag taken off.
fn joint_position(motor: Motor, wanted: Int, sent: Int) -> Int {
  if not motor.allows(wanted) { fail Problem.outside_limits }
  if not motor.allows(sent) { fail Problem.past_limit_with_sag(sent) }
  position(motor, sent) else fail Problem.no_whole_position
}

// Read as CSV, the text has a heading, and then a line for each row of the walk in turn.
pub spec fn is_export_of(text: [u8], plan: Plan) -> Bool {
  opaque
  lines = csv.table_of(text, ',')
  csv.is_table(text, ',', system.no_limit)
    and lines.size == 1 + plan.rows.size
    and is_heading(lines[0])
    and every at in 0..plan.rows.size { is_line_for(lines[1 + at], plan, at) }
}

// After the time come the legs in order, each with its hip, lift and knee.
spec fn column_of(leg: Leg, joint: Joint) -> Int { 1 + 3 * Int(leg) + Int(joint) }

spec fn is_heading(cells: [List<u8>]) -> Bool {
  cells.size == 19 and cells[0] == "ms" and every leg: Leg, joint: Joint {
    cells[column_of(leg, joint)] == leg.label + "_" + joint.name
  }
}

spec fn is_line_for(cells: [List<u8>], plan: Plan, at: Int) -> Bool {
  cells.size == 19 and parsed_int(cells[0]) == plan.rows[at].ms and every leg: Leg, joint: Joint {
    parsed_int(cells[column_of(leg, joint)]) is some(steps)
      and is_position_of(plan, at, Int(leg), Int(joint), steps)
  }
}

// A heading, and then a line for each row: its time, and its 18 positions.
pub fn to_csv(plan: Plan) -> Text {
  claim if succeeds { is_export_of(result, plan) }

  // Nothing but a joint's limits can stop an export, and the joint that's named is one that did.
  claim succeeds == can_be_exported(plan)
  claim if fails refusal { is_justified(refusal, plan) }

  var lines: List<List<Text>> = [heading()]
  for at, row in positions(plan) {
    invariant lines.size == 1 + at and is_heading(as_bytes(lines[0]))
    invariant every i in 0..at { is_line_for(as_bytes(lines[1 + i]), plan, i) }

    line = cells(plan.rows[at].ms, row)
    proof line_is_faithful(line, plan, at, row)
    lines.push(line)
  }

  written(lines)
}

fn heading() -> List<Text> {
  claim is_heading(as_bytes(result))

  ["ms"] + List.filled_by(18, i => "{Leg.all[i / 3].label}_{Joint.all[i % 3].name}")
}

fn cells(ms: Int, row: Positions) -> List<Text> {
  claim spells(result, ms, row)

  ["{ms}"] + List.filled_by(18, i => "{row[i / 3][i % 3]}")
}

// Whoever reads the text as CSV gets these cells back.
fn written(lines: [List<Text>]) -> Text {
  proved require every line in lines { line.size == 19 }
  claim csv.is_table(result, ',', system.no_limit) and csv.table_of(result, ',').size == lines.size
  claim every k in 0..lines.size { csv.table_of(result, ',')[k] == as_bytes(lines[k]) }

  var writer = csv.Writer.for_programs(',', :lf)
  for at, line in lines {
    invariant not writer.escapes_formulas() and writer.separator_byte() == ','

    spec before = writer.pending_text()
    writer.write_row(line)
    proof csv.written_table_grows(writer.pending_text(), before, lines, at, writer)
  }

  proof csv.written_table_reads_back(writer.pending_text(), lines, ',', false)
  writer.take_text()
}
