// Makes the rows of a walk from a gait, or finds the first place where the robot can't follow it.
part proofs/maker

import ./gait { Gait }
import ./plan { LegAngles, Milliseconds, Plan, Row, index_after }
import ./reach
import ./review { Review, is_any_flagged }
import ./robot { Angle, Joint, Leg, Robot }

pub type Problem = out_of_reach | past_limit(joint: Joint, needed: Angle)
pub data Refusal { row: Size, leg: Leg, problem: Problem }

type Angles = [LegAngles; 6]

// The foot can reach its place in this row, with each joint within its limits.
spec fn can_place(robot: Robot, gait: Gait, row: Int, leg: Leg) -> Bool {
  needed_angles(robot, gait, row, leg) is some(angles)
    and every joint in 0..3 { robot.limb(leg).motors[joint].allows(angles[joint]) }
}

spec fn can_place_all(robot: Robot, gait: Gait, row: Int) -> Bool {
  every leg: Leg { can_place(robot, gait, row, leg) }
}

// The problem is real, and is the first in its row.
spec fn is_justified(refusal: Refusal, robot: Robot, gait: Gait) -> Bool {
  Refusal { row, leg, problem } = refusal
  (needed, motors) = (needed_angles(robot, gait, row, leg), robot.limb(leg).motors)
  (every other: Leg {
    if Int(other) < Int(leg) { can_place(robot, gait, row, other) }
  })
    and match problem {
      :out_of_reach => needed is none
      :past_limit(joint, angle) => needed is some(angles)
        and angles[Int(joint)] == angle
        and not motors[Int(joint)].allows(angle)
        and every earlier in 0..Int(joint) { motors[earlier].allows(angles[earlier]) }
    }
}

spec fn is_within_limits(robot: Robot, angles: Angles) -> Bool {
  every leg in 0..6, joint in 0..3 {
    motor = robot.limbs[leg].motors[joint]
    motor.low <= angles[leg][joint] <= motor.high
  }
}

// Every joint can make the move in this time.
spec fn keeps_up(robot: Robot, from: Angles, to: Angles, ms: Int) -> Bool {
  every leg in 0..6, joint in 0..3 {
    (to[leg][joint] - from[leg][joint]).abs() * 1000
      <= robot.limbs[leg].motors[joint].top_speed * ms
  }
}

spec fn keeps_up_until(end: Int, robot: Robot, poses: [Angles], ms: Int) -> Bool {
  every at in 0..end {
    keeps_up(robot, poses[at], poses[if at + 1 == poses.size { 0 } else { at + 1 }], ms)
  }
}

// The time is enough for every move. It's the one that was asked for, or else the least that is.
spec fn is_least_time(ms: Int, asked: Int, robot: Robot, poses: [Angles]) -> Bool {
  keeps_up_until(poses.size, robot, poses, ms)
    and (ms == asked or (ms > asked and not keeps_up_until(poses.size, robot, poses, ms - 1)))
}

pub fn make_rows(robot: Robot, gait: Gait) -> List<Row> {
  claim succeeds == every row in 0..gait.pattern.row_count() { can_place_all(robot, gait, row) }
  claim if fails refusal {
    refusal.row < gait.pattern.row_count()
      and is_justified(refusal, robot, gait)
      and every row in 0..refusal.row { can_place_all(robot, gait, row) }
  }

  claim if succeeds {
    result.size == gait.pattern.row_count() and every at in 0..result.size, leg: Leg {
      needed_angles(robot, gait, at, leg) == result[at].angles[Int(leg)]
    }
  }

  claim if succeeds {
    every row in result {
      is_within_limits(robot, row.angles) and row.ms == result[0].ms
    }
  }

  claim if succeeds {
    is_least_time(result[0].ms, gait.row_ms, robot, result.map(row => row.angles))
  }

  var poses = List<Angles>()
  for row in 0..gait.pattern.row_count() { poses.push(row_angles(robot, gait, row)) }

  ms = row_time(robot, poses, gait.row_ms)
  poses.map(angles => Row { ms, angles })
}

fn row_time(robot: Robot, poses: [Angles], asked: Milliseconds) -> Milliseconds {
  claim is_least_time(result, asked, robot, poses)

  var ms = asked
  for at, from in poses {
    invariant ms >= asked and keeps_up_until(at, robot, poses, ms)

    // If the time has grown, some move so far needs all of it.
    invariant ms == asked or not keeps_up_until(at, robot, poses, ms - 1)

    ms = max(ms, time_to_move(robot, from, poses[index_after(at, poses.size)]))
  }

  ms
}

fn row_angles(robot: Robot, gait: Gait, row: Size) -> Angles {
  claim succeeds == can_place_all(robot, gait, row)
  claim if fails refusal { refusal.row == row and is_justified(refusal, robot, gait) }
  claim if succeeds {
    is_within_limits(robot, result)
      and every leg: Leg { needed_angles(robot, gait, row, leg) == result[Int(leg)] }
  }

  var angles: Angles = [[0; 3]; 6]
  for i, leg in Leg.all {
    invariant every done: Leg {
      if Int(done) < i {
        can_place(robot, gait, row, done)
          and needed_angles(robot, gait, row, done) == angles[Int(done)]
      }
    }

    angles[i] = leg_angles(robot, gait, row, leg)
  }

  angles
}

fn leg_angles(robot: Robot, gait: Gait, row: Size, leg: Leg) -> LegAngles {
  angles = needed_angles(robot, gait, row, leg)
    else fail Refusal { row, leg, problem: :out_of_reach }
  for i, joint in Joint.all {
    if not robot.motor(leg, joint).allows(angles[i]) {
      fail Refusal { row, leg, problem: :past_limit(joint, angles[i]) }
    }
  }

  angles
}

fn needed_angles(robot: Robot, gait: Gait, row: Size, leg: Leg) -> LegAngles? {
  reach.angles_for(robot.limb(leg), gait.foot_place(robot, leg, row))
}

// The least time that a row can have if no joint is to be too fast.
fn time_to_move(robot: Robot, from: Angles, to: Angles) -> Milliseconds {
  claim every time: Int {
    if time >= 1 { keeps_up(robot, from, to, time) == (time >= result) }
  }

  var ms: Milliseconds = 1
  for leg in 0..6 {
    for joint in 0..3 {
      ms = max(ms, robot.limbs[leg].motors[joint].ms_to_turn(from[leg][joint], to[leg][joint]))
    }
  }

  ms
}

pub fn Refusal.reason(self, robot: Robot) -> Text {
  match @problem {
    :out_of_reach => "{@leg.label} can't reach its place in row {@row + 1}"
    :past_limit(joint, needed) => {
      motor = robot.motor(@leg, joint)
      limits = "{motor.low}° to {motor.high}°"
      "{@leg.label} {joint.name} would need {needed}° in row {@row + 1}, outside {limits}"
    }
  }
}
