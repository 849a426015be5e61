test "each measure can be set, and no other changes" {
  (measure, leg) = (each(all()), each(Leg.left_middle, Leg.right_rear))
  var robot = Robot.sample()
  measure.set(edit robot, leg, 7)
  for other in all() {
    for other_leg in Leg.all {
      is_set = other == measure and (other_leg == leg or measure is :body(_))
      expect other.get(robot, other_leg)
        == if is_set { 7 } else { other.get(Robot.sample(), other_leg) }
    }
  }
}

test "any number is either taken as it is or refused" (measure: Measure, leg: Leg, value: Int) {
  var robot = Robot.sample()
  measure.set(edit robot, leg, value) catch _ {
    expect robot == Robot.sample()
    return
  }

  expect measure.get(robot, leg) == value
}

test "limits can't cross, a motor has to move and a body has to weigh something" {
  var robot = Robot.sample()
  expect Measure.motor(:hip, :low).set(edit robot, :left_front, 46) fails Refused { .. }
  expect Measure.motor(:hip, :high).set(edit robot, :left_front, -46) fails Refused { .. }
  expect Measure.motor(:hip, :quarter_turn).set(edit robot, :left_front, 0) fails Refused { .. }
  expect Measure.body(:grams).set(edit robot, :left_front, 0) fails Refused { .. }
}
