// A slow model of where a gait puts the feet. It moves the body across the floor a little at a
// time, and shares no formula or table with gait.stet.
import ./gait { Gait, Pattern }
import ./robot { Leg, Robot }
import ./stance_model { Vector }

table groups(pattern: Pattern) -> Str {
  :tripod => "LF RM LR, RF LM RR"
  :ripple => "LR RM, LM RF, LF RR"
  :wave   => "LR, LM, LF, RR, RM, RF"
}

const moves = 2000

// The body starts at the floor's origin, facing along x, and walks for that many cycles.
fn seen_from_body(spot: Vector, gait: Gait, cycles: F64) -> Vector {
  (distance, turn) = (F64(gait.stride) * cycles / F64(moves), F64(gait.turn) * cycles / F64(moves))
  var x = 0.0, y = 0.0, facing = 0.0
  for _ in 0..moves {
    facing += turn / 2.0
    x += distance * (facing + F64(gait.heading)).to_radians().cos()
    y += distance * (facing + F64(gait.heading)).to_radians().sin()
    facing += turn / 2.0
  }

  range = (spot.x - x).hypot(spot.y - y)
  bearing = (spot.y - y).atan2(spot.x - x) - facing.to_radians()
  Vector { x: range * bearing.cos(), y: range * bearing.sin(), z: -F64(gait.body_height) }
}

// Where the foot is in each row, with `z` measured from the hips. It's right to a micrometer.
pub fn path(robot: Robot, gait: Gait, leg: Leg) -> List<Vector> {
  order = groups(gait.pattern).split(',').list()
  count = 4 * order.size
  (_, home) = stance_model.knee_and_foot(robot.limb(leg), [0.0; 3])

  // It's down from the row that it lands in, to its group's first row in the next cycle.
  first = 4 * (order.find_where(group => group.contains(leg.label)) else panic("every leg steps"))
  (landing, lifting) = (first + 4, first + count)
  halfway = F64(landing + lifting) / 2.0
  var places = List.filled(count, home)
  for row in landing..=lifting {
    places[row % count] = seen_from_body(home, gait, (F64(row) - halfway) / F64(count))
  }

  (from, to) = (places[first], places[landing % count])
  for row in first + 1..landing {
    places[row] = Vector {
      x: places[row - 1].x + (to.x - from.x) / 4.0,
      y: places[row - 1].y + (to.y - from.y) / 4.0,
      z: F64(gait.step_height - gait.body_height),
    }
  }

  places
}
