// What's wrong with each row, and with the move from it to the next.
import ./drag
import ./motion { Percent, next_row, stance_during }
import ./plan { Milliseconds, Plan, Row }
import ./robot { Angle, Joint, Leg, Motor, per_joint, per_leg }
import ./stance { Stance, is_over_its_feet, is_well_inside }

// A flag for each joint of each leg.
pub type JointFlags = [[Bool; 3]; 6]

// A real robot won't stand on a margin that's less than this, in millimeters.
pub const thin_margin = 5.0

// How the robot stands in a row's own pose, which is at 0%, and on its way to the next row.
pub type Balance =
  | steady
  | thin(percent: Percent, margin: F64)  // the least margin, and the first moment that has it
  | tips(percent: Percent)               // the first moment that isn't balanced

pub data Review {
  stance: Stance,
  balance: Balance,
  dragging: List<Leg>,
  too_fast: JointFlags,
  outside_limits: JointFlags,
}

pub fn review(plan: Plan) -> List<Review> {
  // Each row gets a review, which has its own pose.
  claim result.size == plan.rows.size
  claim every at in 0..plan.rows.size { identical(result[at].stance, stance_during(plan, at, 0)) }

  // Balance. A row that isn't said to tip is balanced at each hundredth of the way to the next, and
  // one that isn't thin either has the weight well inside all that way.
  claim every at in 0..plan.rows.size { is_balance_of(result[at].balance, plan, at) }
  claim every row in result {
    (row.balance is not :tips(0)) == is_over_its_feet(row.stance)
  }

  claim every at in 0..plan.rows.size {
    result[at].tips()
      == any percent in 0..100 { not stance_during(plan, at, percent).is_balanced() }
  }

  claim every at in 0..plan.rows.size {
    (result[at].tips() or result[at].is_thin())
      == any percent in 0..100 { not is_well_inside(stance_during(plan, at, percent)) }
  }

  // Dragging.
  claim every at in 0..plan.rows.size { result[at].dragging == drag.dragging_feet(plan)[at] }

  // Speed and limits. The walk repeats, so the last row has to get back to the first in time.
  claim flags_joints(result, plan)

  dragging = drag.dragging_feet(plan)
  List.filled_by(plan.rows.size, at => review_row(plan, at, dragging[at]))
}

// A joint is flagged just when, at its top speed, it would still be short when the time is up.
spec fn flags_speed(flags: JointFlags, plan: Plan, from: Row, to: Row) -> Bool {
  every leg in 0..6, joint in 0..3 {
    reach = plan.robot.limbs[leg].motors[joint].top_speed * from.ms
    start = from.angles[leg][joint] * 1000
    flags[leg][joint] == not (start - reach <= to.angles[leg][joint] * 1000 <= start + reach)
  }
}

// An angle that's right on a limit isn't flagged.
spec fn flags_limits(flags: JointFlags, plan: Plan, row: Row) -> Bool {
  every leg in 0..6, joint in 0..3 {
    (motor, angle) = (plan.robot.limbs[leg].motors[joint], row.angles[leg][joint])
    flags[leg][joint] == (angle < motor.low or angle > motor.high)
  }
}

// Each row's review flags just the joints that are too fast or outside their limits.
pub spec fn flags_joints(reviews: [Review], plan: Plan) -> Bool {
  reviews.size == plan.rows.size and every at in 0..plan.rows.size {
    flags_limits(reviews[at].outside_limits, plan, plan.rows[at])
      and flags_speed(reviews[at].too_fast, plan, plan.rows[at], plan.rows[next_row(plan, at)])
  }
}

fn review_row(plan: Plan, at: Size, dragging: [Leg]) -> Review {
  require at < plan.rows.size
  claim identical(result.stance, stance_during(plan, at, 0))
  claim (result.balance is not :tips(0)) == is_over_its_feet(result.stance)
  claim result.tips()
    == any percent in 0..100 { not stance_during(plan, at, percent).is_balanced() }
  claim is_balance_of(result.balance, plan, at)
  claim (result.balance is :steady) == is_steady_until(100, plan, at)
  claim result.dragging == dragging
  claim flags_limits(result.outside_limits, plan, plan.rows[at])
  claim flags_speed(result.too_fast, plan, plan.rows[at], plan.rows[next_row(plan, at)])

  row = plan.rows[at]
  Review {
    stance: stance_during(plan, at, 0),
    balance: balance_during(plan, at),
    dragging,
    too_fast: too_fast(plan, row, plan.row_after(at)),
    outside_limits: flag_joints((leg, joint) => {
      not plan.robot.limbs[leg].motors[joint].allows(row.angles[leg][joint])
    }),
  }
}

fn too_fast(plan: Plan, from: Row, to: Row) -> JointFlags {
  claim flags_speed(result, plan, from, to)

  flag_joints((leg, joint) => {
    motor = plan.robot.limbs[leg].motors[joint]
    falls_short(motor, from.angles[leg][joint], to.angles[leg][joint], from.ms)
  })
}

fn falls_short(motor: Motor, from: Angle, to: Angle, ms: Milliseconds) -> Bool {
  claim result == ((to - from).abs() * 1000 > motor.top_speed * ms)

  motor.ms_to_turn(from, to) > ms
}

inline fn flag_joints(is_flagged: fn(Size, Size) -> Bool) -> JointFlags {
  per_leg(leg => per_joint(joint => is_flagged(leg, joint)))
}

spec fn is_balance_of(balance: Balance, plan: Plan, at: Int) -> Bool {
  opaque

  match balance {
    :steady => is_steady_until(100, plan, at)
    :thin(percent, margin) => stands_until(100, plan, at)
      and margin < 5.0
      and is_least_until(100, percent, margin, plan, at)
    :tips(percent) => percent < 100
      and stands_until(percent, plan, at)
      and not stance_during(plan, at, percent).is_balanced()
  }
}

spec fn is_steady_until(end: Percent, plan: Plan, at: Int) -> Bool {
  every percent in 0..end { is_well_inside(stance_during(plan, at, percent)) }
}

spec fn stands_until(end: Percent, plan: Plan, at: Int) -> Bool {
  every percent in 0..end { stance_during(plan, at, percent).is_balanced() }
}

// Of the moments before `end`, `first` is the earliest with the least margin, which is `least`.
spec fn is_least_until(end: Percent, first: Percent, least: F64, plan: Plan, at: Int) -> Bool {
  first < end and stance_during(plan, at, first).margin() == least and every percent in 0..end {
    stance_during(plan, at, percent).margin() is some(margin)
      and if percent < first { margin > least } else { margin >= least }
  }
}

fn balance_during(plan: Plan, at: Size) -> Balance {
  require at < plan.rows.size
  claim is_balance_of(result, plan, at)
  claim (result is :tips(_))
    == any percent in 0..100 { not stance_during(plan, at, percent).is_balanced() }
  claim (result is :steady) == is_steady_until(100, plan, at)

  var first: Percent = 0, least = thin_margin
  for percent in 0..100 {
    invariant stands_until(percent, plan, at)
    invariant if least < 5.0 {
      is_least_until(percent, first, least, plan, at)
    } else {
      least == 5.0 and is_steady_until(percent, plan, at)
    }

    stance = stance_during(plan, at, percent)
    if not stance.is_balanced() { return :tips(percent) }
    margin = stance.margin() else panic("a balanced robot has feet on the ground")
    if margin < least { (first, least) = (percent, margin) }
  }

  if least < thin_margin { :thin(first, least) } else { :steady }
}

pub fn Review.tips(self) -> Bool { @balance is :tips(_) }
pub fn Review.is_thin(self) -> Bool { @balance is :thin(_, _) }
pub fn Review.drags(self) -> Bool { not @dragging.is_empty() }
pub fn Review.is_too_fast(self) -> Bool { has_flag(@too_fast) }
pub fn Review.breaks_limits(self) -> Bool { has_flag(@outside_limits) }

pub spec fn is_any_flagged(flags: JointFlags) -> Bool {
  any leg in 0..6, joint in 0..3 { flags[leg][joint] }
}

// The review found nothing of any kind.
pub spec fn is_clear(found: Review) -> Bool {
  found.balance is :steady
    and found.dragging.size == 0
    and not is_any_flagged(found.too_fast)
    and not is_any_flagged(found.outside_limits)
}

pub fn Review.has_trouble(self) -> Bool {
  claim result == not is_clear(self)

  @tips() or @is_thin() or @drags() or @is_too_fast() or @breaks_limits()
}

fn has_flag(flags: JointFlags) -> Bool {
  claim result == is_any_flagged(flags)

  flags.any(leg => leg.has(true))
}

pub fn flagged_joints(flags: JointFlags) -> List<(Leg, Joint)> {
  claim every leg: Leg, joint: Joint { result.has((leg, joint)) == flags[Int(leg)][Int(joint)] }
  claim result.is_empty() == not is_any_flagged(flags)

  var found = List<(Leg, Joint)>()
  for i, leg in Leg.all {
    for k, joint in Joint.all {
      invariant every l: Leg, j: Joint {
        found.has((l, j))
          == ((Int(l) < i or (Int(l) == i and Int(j) < k)) and flags[Int(l)][Int(j)])
      }

      if flags[Int(leg)][Int(joint)] { found.push((leg, joint)) }
    }
  }

  found
}
