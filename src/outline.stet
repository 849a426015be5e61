// Whether the weight is inside the outline of some feet. It's all whole numbers, so it's exact.
part proofs/outline

// Micrometers. A kilometer is far more than the longest leg can reach.
pub type Coordinate = Int where -1_000_000_000 <= it <= 1_000_000_000

// A place seen from above. x is forward, and y is to the robot's left.
pub data Point { x: Coordinate, y: Coordinate }

// Positive if `point` is left of the line that runs from `from` through `to`, and 0 if it's on it.
fn turn(from: Point, to: Point, point: Point) -> Int {
  (to.x - from.x) * (point.y - from.y) - (to.y - from.y) * (point.x - from.x)
}

// How far `foot` is past `weight` in the direction (dx, dy), times the length of that direction.
spec fn reach(weight: Point, foot: Point, dx: Int, dy: Int) -> Int {
  (foot.x - weight.x) * dx + (foot.y - weight.y) * dy
}

spec fn is_stopped(weight: Point, feet: [Point], dx: Int, dy: Int) -> Bool {
  any foot in feet { reach(weight, foot, dx, dy) > 0 }
}

// What "inside the outline" means: whichever way the robot might fall, a foot is there to stop it.
pub spec fn is_inside(weight: Point, feet: [Point]) -> Bool {
  every dx: Int, dy: Int {
    if dx != 0 or dy != 0 { is_stopped(weight, feet, dx, dy) }
  }
}

// A weight that's exactly on the outline isn't inside it.
pub fn surrounds(feet: [Point], weight: Point) -> Bool {
  claim result == is_inside(weight, feet)

  proof no_gap_means_inside(weight, feet)
  proof inside_means_no_gap(weight, feet)

  // Seen from the weight, each foot needs another less than half a turn to its left.
  feet.any(foot => foot != weight)
    and feet.all(foot => foot == weight or feet.any(next => turn(weight, foot, next) > 0))
}

fn distance(a: Point, b: Point) -> F64 {
  claim if a == b { result == 0.0 }
  claim if a != b { 0.5 <= result <= 1e10 }

  (dx, dy) = (b.x - a.x, b.y - a.y)
  square = dx * dx + dy * dy
  prove if a == b { square == 0 } else { square >= 1 }
  F64(square).sqrt()
}

// The sides of the outline, in no order. Where feet are in a line, the sides overlap.
pub fn sides(feet: [Point]) -> List<(Point, Point)> {
  var found = List<(Point, Point)>()
  for from in feet {
    for to in feet {
      if from != to and feet.all(foot => turn(from, to, foot) >= 0) { found.push((from, to)) }
    }
  }

  found
}

// How far the weight is from the outline, on either side of it. It's none if there are no feet.
pub fn distance_to_outline(feet: [Point], weight: Point) -> F64? {
  claim (result is none) == feet.is_empty()
  claim if result is some(length) { length >= 0.0 }

  to_sides = sides(feet).map(((from, to)) => distance_to_side(from, to, weight))

  // If there are no sides, all of the feet are in one place, and that's the outline.
  to_sides.min_by(length => length) else distance(try feet.first(), weight)
}

fn distance_to_side(from: Point, to: Point, point: Point) -> F64 {
  claim result >= 0.0

  is_beside = is_ahead(from, to, point) and is_ahead(to, from, point)
  if not is_beside { return min(distance(from, point), distance(to, point)) }
  F64(turn(from, to, point).abs()) / distance(from, to)
}

fn is_ahead(from: Point, to: Point, point: Point) -> Bool {
  (to.x - from.x) * (point.x - from.x) + (to.y - from.y) * (point.y - from.y) > 0
}
