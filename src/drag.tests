import ./plan { Row }
import ./robot { Angle, Robot, per_joint, per_leg }

// A slow model. It keeps every moment of the walk and looks back from each, with no tracker.
fn dragging_in_model(plan: Plan) -> List<List<Leg>> {
  moments = List.filled_by(plan.rows.size * 100, i => stance_during(plan, i / 100, i % 100))
  var slid = List.filled(plan.rows.size, List<(Leg, Leg)>())
  for i, first in Leg.all {
    for second in Leg.all[i + 1..] {
      apart = moments.map(stance => micrometers_apart(stance, first, second))
      for now in 1..=moments.size {
        if has_just_slid(apart, now, plan.robot.slip_tolerance * 1000) {
          slid[(now - 1) / 100].push_unique((first, second))
        }
      }
    }
  }

  slid.map(pairs => fewest_to_blame(pairs))
}

fn micrometers_apart(stance: Stance, first: Leg, second: Leg) -> F64? {
  (a, b) = (stance.leg(first), stance.leg(second))
  if not a.is_grounded or not b.is_grounded { return none }
  (F64(a.foot.x - b.foot.x).powi(2) + F64(a.foot.y - b.foot.y).powi(2)).sqrt().floor()
}

// Feet that have been at this spacing before can get back to it by flexing. So this looks back for
// a spacing that's too far from it, until it finds that they weren't down or were here already.
fn has_just_slid(apart: [F64?], now: Int, tolerance: Int) -> Bool {
  here = apart[now % apart.size] else return false
  previous = apart[now - 1] else return false
  for back in 1..apart.size {
    earlier = apart[(now - back).floor_mod(apart.size)] else return false
    if (here - earlier) * (here - previous) <= 0.0 { return false }
    if (here - earlier).abs() > F64(tolerance) { return true }
  }

  false
}

fn fewest_to_blame(pairs: [(Leg, Leg)]) -> List<Leg> {
  for count in 0..6 {
    blamed = Leg.all.filter(leg => count > 0 and can_explain(without(pairs, leg), count - 1))
    if not blamed.is_empty() or pairs.is_empty() { return blamed }
  }

  panic("five feet explain anything")
}

fn without(pairs: [(Leg, Leg)], leg: Leg) -> List<(Leg, Leg)> {
  pairs.filter(((first, second)) => first != leg and second != leg)
}

fn can_explain(pairs: [(Leg, Leg)], count: Int) -> Bool {
  (first, second) = pairs.first() else return true
  count > 0 and [first, second].any(leg => can_explain(without(pairs, leg), count - 1))
}

type Swing = Int where -30 <= it <= 30
type Lift = Int where 0 <= it <= 8
type Tolerance = Int where 0 <= it <= 30

// Each row moves one leg, maybe off the ground, and leaves the rest where the last row had them.
type Moves = List<(Leg, Swing, Lift)> where it.size <= 4

test "the feet that drag are those that a slow model finds" (moves: Moves, slip: Tolerance) {
  var rows: List<Row> = [Row { ms: 100, angles: [[0, 0, 0]; 6] }]
  for (leg, hip, lift) in moves {
    rows.push(rows[rows.size - 1])
    rows[rows.size - 1].angles[Int(leg)] = [hip, lift, 0]
  }

  plan = Plan { robot: Robot { ..Robot.sample(), slip_tolerance: slip }, rows }
  expect dragging_feet(plan) == dragging_in_model(plan)
}

type Nudge = Int where -4 <= it <= 4

test "they're the model's too when every joint of the sample walk is a little off" (
  nudges: [[[Nudge; 3]; 6]; 4],
) {
  var plan = Plan.sample()
  for at, edit row in plan.rows {
    row.angles =
      per_leg(i => per_joint(joint => Angle(row.angles[i][joint] + nudges[at][i][joint])))
  }

  expect dragging_feet(plan) == dragging_in_model(plan)
}

fn swinging(hips: [Angle]) -> Plan {
  var plan = Plan {
    robot: Robot.sample(),
    rows: hips.map(_ => Row { ms: 100, angles: [[0, 0, 0]; 6] }),
  }

  for at, hip in hips { plan.rows[at].angles[1][0] = hip }
  plan
}

test "a slide that takes hundreds of rows, and goes past the end of the table, is caught" {
  // The hip creeps out by a degree every 40 rows and back again, and the tolerance is 5 mm.
  creep: [Angle] = [3, 4, 5, 4, 3, 2, 1, 0, 1, 2]
  found = dragging_feet(swinging(creep.flat_map(hip => List.filled(40, hip))))
  expect List.filled_by(found.size, at => at).filter(at => found[at].has(:left_middle))
    == [39, 79, 239, 279]
}

test "a spacing may change by just the tolerance, and no more" {
  // Both middle legs point straight out, and raising a thigh to 90° takes its length off the gap.
  var plan = swinging([0, 0])
  for edit limb in plan.robot.limbs { limb.shin_length = 0 }
  plan.rows[1].angles[1][1] = 90
  plan.robot.ground_tolerance = 100
  plan.robot.slip_tolerance = each(54, 55)
  expect dragging_feet(plan)[0].has(:left_middle) == (plan.robot.slip_tolerance == 54)
}
