// The poses that the robot goes through on its way from each row to the next.
import ./plan { Plan, Row }
import ./robot { per_joint, per_leg }
import ./stance { LegDegrees, Stance }

// How far a move has got, from 0 at its own row to 100 at the next.
pub type Percent = Int where 0 <= it <= 100

// Each joint's angle in hundredths of a degree, which is exact at each hundredth of a move.
pub type Pose = [[Int; 3]; 6]

pub fn stance_during(plan: Plan, at: Size, percent: Percent) -> Stance {
  require at < plan.rows.size
  claim identical(result, Stance.new(plan.robot, in_degrees(pose_during(plan, at, percent))))

  Stance.new(plan.robot, in_degrees(pose_during(plan, at, percent)))
}

// The walk repeats, so the last row leads back to the first.
pub spec fn next_row(plan: Plan, at: Int) -> Int {
  if at + 1 == plan.rows.size { 0 } else { at + 1 }
}

// Every joint turns at a steady speed from one row to the next.
fn pose_during(plan: Plan, at: Size, percent: Percent) -> Pose {
  require at < plan.rows.size
  claim is_steady(result, plan.rows[at], plan.rows[next_row(plan, at)], percent)

  // No joint overshoots either row, so if they're within its limits, the whole move is.
  claim is_between(result, plan.rows[at], plan.rows[next_row(plan, at)])

  (from, to) = (plan.rows[at].angles, plan.row_after(at).angles)
  per_leg(leg => per_joint(joint => from[leg][joint] * (100 - percent) + to[leg][joint] * percent))
}

// Each joint starts at its angle in the table, and each percent adds a hundredth of its turn.
spec fn is_steady(pose: Pose, from: Row, to: Row, percent: Int) -> Bool {
  every leg in 0..6, joint in 0..3 {
    (start, end) = (from.angles[leg][joint], to.angles[leg][joint])
    pose[leg][joint] == start * 100 + (end - start) * percent
  }
}

spec fn is_between(pose: Pose, from: Row, to: Row) -> Bool {
  every leg in 0..6, joint in 0..3 {
    (start, end) = (from.angles[leg][joint], to.angles[leg][joint])
    min(start, end) * 100 <= pose[leg][joint] <= max(start, end) * 100
  }
}

fn in_degrees(pose: Pose) -> [LegDegrees; 6] {
  claim every leg in 0..6, joint in 0..3 {
    identical(result[leg][joint], F64(pose[leg][joint]) / 100.0)
  }

  per_leg(leg => per_joint(joint => F64(pose[leg][joint]) / 100.0))
}

// Nothing jumps where two moves meet, even at the end of the walk.
pub proof fn moves_join(plan: Plan, at: Size) {
  require at < plan.rows.size
  claim pose_during(plan, at, 100) == pose_during(plan, next_row(plan, at), 0)
}
