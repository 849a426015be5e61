fn track(plan: Plan, leg: Leg, joint: Joint) -> List<Int> {
  plan.rows.map(row => Int(row.angle(leg, joint)))
}

test "a delayed copy goes round past the last row" {
  var plan = Plan.sample()
  plan.copy_leg(LegCopy { from: :left_front, to: :left_middle, delay: each(1, 5) })
  expect track(plan, :left_front, :hip) == [-11, 0, 14, 0]
  expect track(plan, :left_middle, :hip) == [0, -11, 0, 14]
  expect track(plan, :left_middle, :lift) == [21, -1, 0, 0]
}

test "a mirror reverses only the hip" {
  var plan = Plan.sample()
  plan.copy_leg(LegCopy { from: :left_front, to: :right_front, is_mirrored: true })
  expect track(plan, :right_front, :hip) == [11, 0, -14, 0]
  expect track(plan, :right_front, :knee) == [9, 0, -6, -18]
}

test "a leg copied onto itself is shifted, and not smeared" {
  var plan = Plan.sample()
  plan.copy_leg(LegCopy { from: :left_front, to: :left_front, delay: 1 })
  expect track(plan, :left_front, :hip) == [0, -11, 0, 14]
}

test "splitting the last row adds one halfway back to the first, in the same time" {
  var plan = Plan.sample()
  plan.rows[3].ms = 201
  plan.split_row(3)
  expect track(plan, :left_front, :lift) == [-1, 0, 0, 21, 10]
  expect plan.rows.map(row => Int(row.ms)) == [200, 200, 200, 100, 101]
}

test "a row is repeated below itself, and can be removed" {
  var plan = Plan.sample()
  plan.repeat_row(2)
  expect track(plan, :left_front, :hip) == [-11, 0, 14, 14, 0] and plan.cycle_ms() == 1000
  plan.remove_row(0)
  expect track(plan, :left_front, :hip) == [0, 14, 14, 0]
}
