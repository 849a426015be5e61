// Filling in the copy form, and copying a leg with it.
import ./keystrokes { down, escape, home, left, right, up }
import ./plan { Plan }
import ./screens { plan_after, screen_after }

test "a copy starts as the opposite leg, mirrored and half a cycle later" {
  screen = screen_after("c")
  expect screen.contains("‹ right front ›") and screen.contains("‹ 2 of 4 rows ›")
  expect screen.contains("‹ yes, reverse the hip ›")
  expect plan_after("-20\rc\r").rows[2].angles[3] == [20, -1, 9]
}

test "each answer in the copy dialog can be changed" {
  // From the left middle to the right rear, 3 rows later, and not mirrored.
  keys = "c" + up + right + down + right + right + down + right + down + right + "\r"
  expect plan_after(keys).rows.map(row => Int(row.angle(:right_rear, :hip))) == [0, -14, 0, 14]
  expect screen_after(keys).contains("Copied left middle to right rear.")
}

test "a copy to the same side isn't mirrored, and its delay goes round" {
  opened = home + "c"
  for answer in [
    "From    ‹ left front",
    "To      ‹ right front",
    "‹ 2 of 4 rows",
    "Mirror  ‹ yes",
  ] {
    expect screen_after(opened).contains(answer)
  }

  same_side = opened + left
  expect screen_after(same_side).contains("To      ‹ left rear ›")
  expect screen_after(same_side).contains("Mirror  ‹ no ›")

  undelayed = same_side + down + right + right
  expect screen_after(undelayed).contains("Delay   ‹ 0 of 4 rows ›")
  expect plan_after(undelayed + "\r").rows.map(row => Int(row.angle(:left_rear, :hip)))
    == [-11, 0, 14, 0]
}

test "the copy dialog keeps keys from the table, and Escape closes it" {
  expect plan_after("c]d5" + right + escape) == Plan.sample()
  expect not screen_after("c" + escape).contains("Copy a leg")
}

test "a copy that breaks the other leg's limits says so" {
  var plan = Plan.sample()
  plan.robot.limbs[3].motors[0].high = 15
  expect screen_after("-20\rc\r", plan).contains("but some angles are outside its limits")
}
