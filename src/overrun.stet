// Finds the lifts that keep up with the table, but not with the angles that an export sends them.
part proofs/overrun

import ./export { sent_angle, sent_angles }
import ./motion { next_row }
import ./plan { Plan, index_after }
import ./robot { Joint, Leg }
import ./review { is_any_flagged }
import ./sheet { Sheet }

// `ms` is the time that this leg's lift needs to get from this row to the next.
pub data Overrun { row: Size, leg: Leg, ms: Int }

const lift = Int(Joint.lift)

// At its top speed, the motor gets from this row's sent angle to the next row's in this time.
spec fn gets_there(plan: Plan, at: Int, leg: Int, joint: Int, ms: Int) -> Bool {
  turn = sent_angle(plan, next_row(plan, at), leg, joint) - sent_angle(plan, at, leg, joint)
  turn.abs() * 1000 <= plan.robot.limbs[leg].motors[joint].top_speed * ms
}

pub spec fn keeps_to_top_speeds(plan: Plan) -> Bool {
  every at in 0..plan.rows.size, leg in 0..6, joint in 0..3 {
    gets_there(plan, at, leg, joint, plan.rows[at].ms)
  }
}

// The least whole time in which the lift gets there.
spec fn ms_needed(plan: Plan, at: Int, leg: Int) -> Int {
  turn = sent_angle(plan, next_row(plan, at), leg, lift) - sent_angle(plan, at, leg, lift)
  (turn.abs() * 1000).ceil_div(plan.robot.limbs[leg].motors[lift].top_speed)
}

spec fn overruns(sheet: Sheet, at: Int, leg: Int) -> Bool {
  not sheet.reviews[at].too_fast[leg][lift]
    and ms_needed(sheet.plan, at, leg) > sheet.plan.rows[at].ms
}

// The lift doesn't overrun, or it needs less time than `found`, or as much and doesn't come first.
spec fn is_covered(found: Overrun?, sheet: Sheet, at: Int, leg: Int) -> Bool {
  ms = ms_needed(sheet.plan, at, leg)
  not overruns(sheet, at, leg)
    or (found is some(named)
      and (ms < named.ms or (ms == named.ms and 6 * at + leg >= 6 * named.row + Int(named.leg))))
}

spec fn is_real(found: Overrun, sheet: Sheet) -> Bool {
  found.row < sheet.plan.rows.size
    and overruns(sheet, found.row, Int(found.leg))
    and found.ms == ms_needed(sheet.plan, found.row, Int(found.leg))
}

// The one that needs the longest. A tie goes to the earliest row, and then to the first leg.
pub fn worst(sheet: Sheet) -> Overrun? {
  claim if result is some(found) { is_real(found, sheet) }
  claim every at in 0..sheet.plan.rows.size, leg in 0..6 { is_covered(result, sheet, at, leg) }

  var found: Overrun? = none
  for at, row in sheet.plan.rows {
    next = index_after(at, sheet.plan.rows.size)
    (from, to) = (sent_angles(sheet.plan, at), sent_angles(sheet.plan, next))
    for leg, limb in sheet.plan.robot.limbs {
      invariant if found is some(named) {
        is_real(named, sheet) and 6 * named.row + Int(named.leg) < 6 * at + leg
      }

      invariant every done in 0..at, other in 0..6 { is_covered(found, sheet, done, other) }
      invariant every other in 0..leg { is_covered(found, sheet, at, other) }

      ms = limb.motors[lift].ms_to_turn(from[leg][lift], to[leg][lift])
      prove next == next_row(sheet.plan, at)
      prove ms == ms_needed(sheet.plan, at, leg)
      is_flagged = sheet.reviews[at].too_fast[leg][lift]
      if not is_flagged and ms > row.ms and ms > (found?.ms else 0) {
        found = Overrun { row: at, leg: Leg.all[leg], ms }
      }
    }
  }

  found
}
