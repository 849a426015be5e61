// Finds the feet that drag. The body may glide and turn over its grounded feet as it likes, but
// feet that grip stay the same distance apart. So a foot drags when that spacing changes.
part proofs/drag

import ./blame { Pairs }
import ./grip { Grip, Spacing }
import ./motion { Percent, stance_during }
import ./plan { Plan }
import ./robot { Leg }
import ./stance { Stance }

// Two feet's spacing at each hundredth of each move. Moment 0 is 1% of the way from the first row.
spec fn lap(plan: Plan, a: Int, b: Int) -> [Spacing?] {
  opaque

  claim result.size == plan.rows.size * 100

  range_list(0, plan.rows.size * 100).map(moment => {
    if 0 <= a < b < 6 and 0 <= moment < plan.rows.size * 100 {
      spacing_during(plan, moment / 100, moment % 100 + 1, a, b)
    } else {
      none
    }
  })
}

fn spacing_during(plan: Plan, at: Size, percent: Percent, a: Size, b: Size) -> Spacing? {
  spacing(stance_during(plan, at, percent), a, b)
}

// The two feet slide against each other at some moment from `from` up to `to`.
spec fn slides(plan: Plan, a: Int, b: Int, from: Int, to: Int) -> Bool {
  any moment in from..to {
    grip.is_sliding(lap(plan, a, b), plan.robot.slip_tolerance * 1000, moment)
  }
}

spec fn are_sliding(slid: Pairs, plan: Plan, from: Int, to: Int) -> Bool {
  every a in 0..6, b in 0..6 { slid[a][b] == (a < b and slides(plan, a, b, from, to)) }
}

// These are the feet to blame for the pairs that slide in the move from this row.
pub spec fn are_dragging(feet: [Leg], plan: Plan, at: Int) -> Bool {
  opaque
  any slid: Pairs {
    are_sliding(slid, plan, at * 100, at * 100 + 100)
      and blame.is_fair(feet, slid)
      and blame.covers(feet, slid)
  }
}

// Both feet are down from one moment to a later one, and their spacing ends up changed by more than
// the tolerance. That may take any number of rows, and may go round past the last.
spec fn creeps(plan: Plan, a: Leg, b: Leg, from: Int, to: Int) -> Bool {
  spacings = lap(plan, Int(a), Int(b))
  from < to
    and (every moment in from..=to { grip.spacing_at(spacings, moment) is not none })
    and grip.spacing_at(spacings, from) is some(start)
    and grip.spacing_at(spacings, to) is some(end)
    and (end - start).abs() > plan.robot.slip_tolerance * 1000
}

// One of the two feet is flagged in some row on the way.
spec fn is_flagged(found: [List<Leg>], a: Leg, b: Leg, from: Int, to: Int) -> Bool {
  any moment in from + 1..=to {
    found.size > 0
      and found.get(moment.floor_mod(found.size * 100) / 100) is some(feet)
      and (feet.has(a) or feet.has(b))
  }
}

// Returns the feet that drag in the move from each row.
pub fn dragging_feet(plan: Plan) -> List<List<Leg>> {
  claim result.size == plan.rows.size
  claim every at, feet in result { are_dragging(feet, plan, at) }

  // No slide is too slow to be flagged.
  claim every a: Leg, b: Leg, from: Int, to: Int {
    if Int(a) < Int(b) and creeps(plan, a, b, from, to) { is_flagged(result, a, b, from, to) }
  } by {
    creep_is_flagged(plan, result, a, b, from, to)
  }

  // A foot that's down in the first row may have landed near the last. So the first lap only
  // brings the grips up to date, and the second one counts.
  var grips: Grips = [[none; 6]; 6]
  for at in 0..plan.rows.size {
    // The first lap's moments are negative, so that it ends at moment 0.
    invariant have_followed(grips, plan, (at - plan.rows.size) * 100)

    _ = follow_move(edit grips, plan, at, proof_only((at - plan.rows.size) * 100))
  }

  var found = List<List<Leg>>()
  for at in 0..plan.rows.size {
    found.push(blame.fewest_feet(follow_move(edit grips, plan, at, proof_only(at * 100))))
  }

  found
}

// A grip for each pair of feet, with the earlier leg first.
type Grips = [[Grip?; 6]; 6]

// Returns the pairs that slide in the move from this row. `start` is its first moment.
fn follow_move(edit grips: Grips, plan: Plan, at: Size, start: ProofOnly<Int>) -> Pairs {
  require at < plan.rows.size
  proved require start == at * 100 or start == (at - plan.rows.size) * 100
  proved require have_followed(grips, plan, start)
  claim have_followed(grips, plan, start + 100)
  claim if start >= 0 { are_sliding(result, plan, start, start + 100) }

  var slid = [[false; 6]; 6]
  for done in 0..100 {
    stance = stance_during(plan, at, done + 1)
    spec grips_before = grips
    spec slid_before = slid
    follow(edit grips, edit slid, stance, plan.robot.slip_tolerance * 1000)

    prove every a in 0..6, b in 0..6 {
      if a < b {
        spacing(stance, a, b) == grip.spacing_at(lap(plan, a, b), start + done)
      }
    } by {
      moment_is_in_move(plan, a, b, at, done, start)
    }

    proof one_more_moment(plan, start, start + done, stance, grips_before, slid_before, grips, slid)
  }

  slid
}

// Moves every grip on to this stance, and adds the pairs that slide there.
fn follow(edit grips: Grips, edit slid: Pairs, stance: Stance, tolerance: Size) {
  claim every a in 0..6, b in 0..6 {
    if a < b {
      is_step(
        old grips[a][b],
        old slid[a][b],
        grips[a][b],
        slid[a][b],
        spacing(stance, a, b),
        tolerance,
      )
    } else {
      slid[a][b] == old slid[a][b]
    }
  }

  for a in 0..6 {
    for b in a + 1..6 {
      invariant every i in 0..6, j in 0..6 {
        if i < j and (i < a or (i == a and j < b)) {
          is_step(
            old grips[i][j],
            old slid[i][j],
            grips[i][j],
            slid[i][j],
            spacing(stance, i, j),
            tolerance,
          )
        } else {
          slid[i][j] == old slid[i][j] and grips[i][j] == old grips[i][j]
        }
      }

      (next, is_sliding) = grip.follow(grips[a][b], spacing(stance, a, b), tolerance)
      grips[a][b] = next
      if is_sliding { slid[a][b] = true }
    }
  }
}

// In whole micrometers. In floating point, adding the tolerance to a spacing and taking it off
// again can change it, and then feet that are standing still seem to slide.
fn spacing(stance: Stance, a: Size, b: Size) -> Spacing? {
  require a < 6, b < 6
  claim (result is not none) == (stance.legs[a].is_grounded and stance.legs[b].is_grounded)
  claim if result is some(length) {
    (one, other) = (stance.legs[a].foot, stance.legs[b].foot)
    length * length
      <= (one.x - other.x).power(2) + (one.y - other.y).power(2)
      < (length + 1) * (length + 1)
  }

  (one, other) = (stance.legs[a], stance.legs[b])
  if not (one.is_grounded and other.is_grounded) { return none }
  (dx, dy) = (one.foot.x - other.foot.x, one.foot.y - other.foot.y)
  (dx * dx + dy * dy).isqrt()
}
