// Why looking for a gap of half a turn between the feet tells whether the weight is inside them.
part of outline

spec fn has_foot_on_left(weight: Point, feet: [Point], foot: Point) -> Bool {
  any next in feet { turn(weight, foot, next) > 0 }
}

spec fn has_no_gap(weight: Point, feet: [Point]) -> Bool {
  (any foot in feet { foot != weight })
    and every foot in feet { foot == weight or has_foot_on_left(weight, feet, foot) }
}

// If no foot is to the left of some foot, nothing stops a fall to that side.
proof fn inside_means_no_gap(weight: Point, feet: [Point]) {
  claim if is_inside(weight, feet) { has_no_gap(weight, feet) }

  if is_inside(weight, feet) {
    prove is_stopped(weight, feet, 1, 0)
    prove every foot in feet {
      if foot != weight { has_foot_on_left(weight, feet, foot) }
    } by {
      dx = weight.y - foot.y
      dy = foot.x - weight.x
      prove is_stopped(weight, feet, dx, dy)
    }
  }
}

// If nothing stops some fall, the feet are all in one half of the plane, and one is leftmost there.
proof fn no_gap_means_inside(weight: Point, feet: [Point]) {
  claim if has_no_gap(weight, feet) { is_inside(weight, feet) }

  if has_no_gap(weight, feet) {
    prove every dx: Int, dy: Int {
      if dx != 0 or dy != 0 { is_stopped(weight, feet, dx, dy) }
    } by {
      if not is_stopped(weight, feet, dx, dy) { one_is_leftmost(weight, feet, dx, dy) }
    }
  }
}

spec fn is_leftmost(weight: Point, feet: [Point], foot: Point) -> Bool {
  foot != weight and every next in feet { turn(weight, foot, next) <= 0 }
}

proof fn one_is_leftmost(weight: Point, feet: [Point], dx: Int, dy: Int) {
  require dx != 0 or dy != 0, every foot in feet { reach(weight, foot, dx, dy) <= 0 }
  claim (every foot in feet { foot == weight })
    or any foot in feet { is_leftmost(weight, feet, foot) }

  last = feet.last() else return
  rest = feet[..feet.size - 1]
  one_is_leftmost(weight, rest, dx, dy)
  best = rest.first_where(foot => is_leftmost(weight, rest, foot)) else {
    prove last == weight or is_leftmost(weight, feet, last)
    return
  }

  if turn(weight, best, last) <= 0 {
    // The last foot isn't farther left, so the same one is still leftmost.
    prove is_leftmost(weight, feet, best)
  } else if rest.first_where(foot => turn(weight, last, foot) > 0) is some(opposite) {
    prove every foot in feet { turn(weight, opposite, foot) <= 0 } by {
      half_turn_is_last(weight, best, last, opposite, foot, dx, dy)
    }

    // A foot that's left of the last one too is exactly opposite `best`, at the other edge.
    prove is_leftmost(weight, feet, opposite)
  } else {
    // Otherwise the last foot takes over.
    prove is_leftmost(weight, feet, last)
  }
}

// Within half of the plane, two left turns that add up to half a turn end at its edge.
proof fn half_turn_is_last(
  weight: Point,
  a: Point,
  b: Point,
  c: Point,
  other: Point,
  dx: Int,
  dy: Int,
) {
  require dx != 0 or dy != 0
  require reach(weight, a, dx, dy) <= 0, reach(weight, b, dx, dy) <= 0
  require reach(weight, c, dx, dy) <= 0, reach(weight, other, dx, dy) <= 0
  require turn(weight, a, b) > 0, turn(weight, b, c) > 0, turn(weight, a, c) <= 0
  claim turn(weight, c, other) <= 0

  reaches_cancel(weight, a, b, c, dx, dy)
  prove reach(weight, c, dx, dy) == 0
  not_both_on_edge(weight, b, c, dx, dy)
  reaches_cancel(weight, b, c, other, dx, dy)
}

proof fn reaches_cancel(weight: Point, a: Point, b: Point, c: Point, dx: Int, dy: Int) {
  claim turn(weight, a, b) * reach(weight, c, dx, dy)
      + turn(weight, b, c) * reach(weight, a, dx, dy)
    == turn(weight, a, c) * reach(weight, b, dx, dy)
}

proof fn not_both_on_edge(weight: Point, a: Point, b: Point, dx: Int, dy: Int) {
  require dx != 0 or dy != 0, turn(weight, a, b) > 0
  claim reach(weight, a, dx, dy) != 0 or reach(weight, b, dx, dy) != 0

  prove turn(weight, a, b) * dx
    == reach(weight, a, dx, dy) * (b.y - weight.y) - reach(weight, b, dx, dy) * (a.y - weight.y)

  // The same holds for dy, so if both reaches were 0, the direction would be too.
  prove turn(weight, a, b) * dy
    == reach(weight, b, dx, dy) * (a.x - weight.x) - reach(weight, a, dx, dy) * (b.x - weight.x)
}

pub proof fn inside_has_feet_all_round(weight: Point, feet: [Point]) {
  claim if is_inside(weight, feet) {
    (any foot in feet { foot.x > weight.x })
      and (any foot in feet { foot.x < weight.x })
      and (any foot in feet { foot.y > weight.y })
      and (any foot in feet { foot.y < weight.y })
  }

  if is_inside(weight, feet) {
    prove is_stopped(weight, feet, 1, 0) and is_stopped(weight, feet, -1, 0)
    prove is_stopped(weight, feet, 0, 1) and is_stopped(weight, feet, 0, -1)
  }
}
