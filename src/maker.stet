// Makes the rows of a walk from a gait, or finds the first place where the robot can't follow it.
import ./gait { Gait }
import ./plan { LegAngles, Milliseconds, Row }
import ./reach
import ./robot { Angle, Joint, Leg, Robot }

pub type Problem = out_of_reach | past_limit(joint: Joint, needed: Angle)
pub data Refusal { row: Size, leg: Leg, problem: Problem }

type Angles = [LegAngles; 6]

pub fn make_rows(robot: Robot, gait: Gait) -> List<Row> {
  var poses = List<Angles>()
  for row in 0..gait.pattern.row_count() { poses.push(row_angles(robot, gait, row)) }

  var ms = gait.row_ms
  for row, from in poses {
    ms = max(ms, time_to_move(robot, from, poses[(row + 1) % poses.size]))
  }

  poses.map(angles => Row { ms, angles })
}

fn row_angles(robot: Robot, gait: Gait, row: Size) -> Angles {
  var angles: Angles = [[0; 3]; 6]
  for i, leg in Leg.all { angles[i] = leg_angles(robot, gait, row, leg) }
  angles
}

fn leg_angles(robot: Robot, gait: Gait, row: Size, leg: Leg) -> LegAngles {
  angles = needed_angles(robot, gait, row, leg)
    else fail Refusal { row, leg, problem: :out_of_reach }
  for i, joint in Joint.all {
    if not robot.motor(leg, joint).allows(angles[i]) {
      fail Refusal { row, leg, problem: :past_limit(joint, angles[i]) }
    }
  }

  angles
}

fn needed_angles(robot: Robot, gait: Gait, row: Size, leg: Leg) -> LegAngles? {
  reach.angles_for(robot.limb(leg), gait.foot_place(robot, leg, row))
}

// The least time that a row can have if no joint is to be too fast.
fn time_to_move(robot: Robot, from: Angles, to: Angles) -> Milliseconds {
  var ms: Milliseconds = 1
  for leg in 0..6 {
    for joint in 0..3 {
      degrees = (to[leg][joint] - from[leg][joint]).abs()
      ms = max(ms, (degrees * 1000).ceil_div(robot.limbs[leg].motors[joint].top_speed))
    }
  }

  ms
}

pub fn Refusal.reason(self, robot: Robot) -> Text {
  match @problem {
    :out_of_reach => "{@leg.label} can't reach its place in row {@row + 1}"
    :past_limit(joint, needed) => {
      motor = robot.motor(@leg, joint)
      limits = "{motor.low}° to {motor.high}°"
      "{@leg.label} {joint.name} would need {needed}° in row {@row + 1}, outside {limits}"
    }
  }
}
