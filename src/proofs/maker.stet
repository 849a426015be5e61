// What the review makes of a walk that's made.
part of maker

pub proof fn no_joint_is_flagged(plan: Plan, reviews: List<Review>, gait: Gait) {
  require review.flags_joints(reviews, plan)
  require make_rows(plan.robot, gait) succeeds, make_rows(plan.robot, gait) == plan.rows
  claim every found in reviews {
    not is_any_flagged(found.outside_limits) and not is_any_flagged(found.too_fast)
  }

  poses = plan.rows.map(row => row.angles)

  prove every at in 0..plan.rows.size { not is_any_flagged(reviews[at].too_fast) } by {
    next = if at + 1 == plan.rows.size { 0 } else { at + 1 }
    prove keeps_up(plan.robot, poses[at], poses[next], plan.rows[at].ms)
  }
}
