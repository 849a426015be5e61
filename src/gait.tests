import ./gait_model

const sample = Robot.sample()

fn is_at(place: Place, x: F64, y: F64, z: F64) -> Bool {
  (place.x - x).hypot(place.y - y) < 0.001 and place.z == z
}

test "the body starts as high as the shortest shin" {
  var machine = sample
  machine.limbs[each(0..6)].shin_length = 70
  expect Gait.new(sample).body_height == 80 and Gait.new(machine).body_height == 70
}

// This foot's home is at (0, 125).
test "in a tripod, a foot goes back by half the stride, and is carried forward again" {
  for row, x in [15.0, 7.5, 0.0, -7.5, -15.0, -7.5, 0.0, 7.5] {
    z = if row <= 4 { -80.0 } else { -60.0 }
    expect is_at(Gait.new(sample).foot_place(sample, :left_middle, row), x, 125.0, z)
  }
}

test "a stride with a turn keeps each grounded foot on a circle about the arc's center" {
  gait = Gait { ..Gait.new(sample), pattern: each(Pattern.all), turn: 30 }
  radius = 60.0 / F64(30).to_radians()
  for row in 0..gait.pattern.row_count() {
    foot = gait.foot_place(sample, :right_middle, row)
    if foot.z == -80.0 {
      expect (foot.x.hypot(foot.y - radius) - (125.0 + radius)).abs() < 1e-9
    }
  }
}

test "each foot is where a slow model puts it, for any robot and gait" (
  machine: Robot,
  gait: Gait,
  leg: Leg,
) {
  path = gait_model.path(machine, gait, leg)
  expect path.size == gait.pattern.row_count()
  for row, model in path {
    expect is_at(gait.foot_place(machine, leg, row), model.x, model.y, model.z)
  }
}
