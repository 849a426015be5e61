import ./robot { Angle, Robot }

fn hips_at(angles: [Angle]) -> Plan {
  Plan { robot: Robot.sample(), rows: angles.map(hip => Row { ms: 100, angles: [[hip, 0, 0]; 6] }) }
}

fn hip_during(plan: Plan, at: Size, percent: Percent) -> F64 {
  in_degrees(pose_during(plan, at, percent))[0][0]
}

test "a joint turns steadily to the next row, and from the last row to the first" {
  plan = hips_at([-10, 30, 25])
  percents: [Percent] = [0, 25, 50, 100]
  expect percents.map(percent => hip_during(plan, 0, percent)) == [-10.0, 0.0, 10.0, 30.0]
  expect percents.map(percent => hip_during(plan, 2, percent)) == [25.0, 16.25, 7.5, -10.0]
}

test "a joint goes the long way round, since a servo can't turn past 180 degrees" {
  expect hip_during(hips_at([-170, 170]), each(0, 1), 50) == 0.0
}

test "a joint that stays at an angle is at exactly that angle throughout" {
  for angle in -180..=180 {
    plan = hips_at([angle])
    expect every percent in 0..=100 { hip_during(plan, 0, percent) == F64(angle) }
  }
}
