// Finds the feet that drag. The body may glide and turn over its grounded feet as it likes, but
// feet that grip stay the same distance apart. So a foot drags when that spacing changes.
import ./blame { Pairs }
import ./motion { stance_during }
import ./outline { Point }
import ./plan { Plan }
import ./robot { Leg, Length }
import ./stance { Stance }

// Returns the feet that drag in the move from each row.
pub fn dragging_feet(plan: Plan) -> List<List<Leg>> {
  var tracker = Tracker.new(plan.robot.slip_tolerance), found = List<List<Leg>>()

  // A foot that's down in the first row may have landed near the last. So the first lap only
  // brings the tracker up to date, and the second one counts.
  for _ in 0..2 {
    found.clear()
    for at in 0..plan.rows.size {
      for percent in 1..=100 { tracker.follow(stance_during(plan, at, percent)) }
      found.push(tracker.take_dragging())
    }
  }

  found
}

// The narrowest and widest that two feet have been apart since they last landed or slid.
type Grip { narrowest: Int, widest: Int }

// Follows each pair of feet through a walk. `tolerance` is in micrometers.
type Tracker { tolerance: Size, grips: [[Grip?; 6]; 6], slid: Pairs }

fn Tracker.new(tolerance_mm: Length) -> Tracker {
  Tracker { tolerance: tolerance_mm * 1000, grips: [[none; 6]; 6], slid: [[false; 6]; 6] }
}

// Call this with each moment of the walk in turn.
fn Tracker.follow(edit self, stance: Stance) {
  for i, first in Leg.all {
    for second in Leg.all[i + 1..] { @follow_pair(stance, first, second) }
  }
}

fn Tracker.follow_pair(edit self, stance: Stance, first: Leg, second: Leg) {
  (a, b) = (stance.leg(first), stance.leg(second))
  edit slot = @grips[Int(first)][Int(second)]
  if not (a.is_grounded and b.is_grounded) {
    slot = none
    return
  }

  spacing = whole_distance(a.foot, b.foot)
  grip = slot else Grip { narrowest: spacing, widest: spacing }
  if spacing > grip.narrowest + @tolerance or spacing < grip.widest - @tolerance {
    @slid[Int(first)][Int(second)] = true
  }

  // A slide takes the far end of the range along with it.
  slot = Grip {
    narrowest: grip.narrowest.clamp(spacing - @tolerance, spacing),
    widest: grip.widest.clamp(spacing, spacing + @tolerance),
  }
}

// In whole micrometers. In floating point, adding the tolerance to a spacing and taking it off
// again can change it, and then feet that are standing still seem to slide.
fn whole_distance(a: Point, b: Point) -> Int {
  ((b.x - a.x) * (b.x - a.x) + (b.y - a.y) * (b.y - a.y)).isqrt()
}

// Returns the feet that have dragged since the last call.
fn Tracker.take_dragging(edit self) -> List<Leg> {
  blame.fewest_feet(replace(edit @slid, [[false; 6]; 6]))
}
