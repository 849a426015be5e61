// A slow model of the distance to the outline. It never works out which feet are on the outline.
import ./outline { Point }

// In micrometers. Whether the weight is inside comes from `surrounds`, which is proved.
pub fn shortest_distance(feet: [Point], weight: Point) -> F64? {
  is_inside = outline.surrounds(feet, weight)
  var lengths = List<F64>()
  for a in feet {
    for b in feet {
      if not is_inside {
        // From outside, the nearest place is on a stretch between two feet, or is a foot.
        lengths.push(distance_to_stretch(a, b, weight))
      } else if a != b {
        // From inside, the shortest way out is square to a line between two feet.
        lengths.push(distance_past_every_foot(feet, weight, b.y - a.y, a.x - b.x))
      }
    }
  }

  lengths.min_by(length => length)
}

// How far the weight has to go in the direction (dx, dy) to leave no foot ahead of it.
fn distance_past_every_foot(feet: [Point], weight: Point, dx: Int, dy: Int) -> F64 {
  reaches = feet.map(foot => (foot.x - weight.x) * dx + (foot.y - weight.y) * dy)
  F64(reaches.max() else panic("there are feet")) / F64(dx).hypot(F64(dy))
}

fn distance_to_stretch(a: Point, b: Point, weight: Point) -> F64 {
  (dx, dy) = (F64(b.x - a.x), F64(b.y - a.y))
  (x, y) = (F64(weight.x - a.x), F64(weight.y - a.y))
  along = if a == b { 0.0 } else { ((x * dx + y * dy) / (dx * dx + dy * dy)).clamp(0.0, 1.0) }
  (x - along * dx).hypot(y - along * dy)
}
