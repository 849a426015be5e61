// The robot's screen, and entering its measures.
import ./keystrokes { end, right, to_measure, up }
import ./plan { Plan }
import ./screens { plan_after, screen_after, selected_after }
import ./troubled_walks { tips_halfway }

test "Tab shows the robot, where a length is entered for one leg or for all" {
  expect screen_after("\t").contains("shin length, mm          80   80   80   80   80   80")
  one = to_measure(:limb(:shin_length)) + right + "95\r"
  expect screen_after(one).contains("shin length, mm          80   95   80   80   80   80")
  expect screen_after(one + "\t").contains("○●○ ○○○ TIPS")
  expect plan_after(one + "a").robot.limbs.all(limb => limb.shin_length == 95)
  expect plan_after(one + "a\tuu") == Plan.sample()
}

// The other tests reach a measure by its name, so this one holds them in their order.
test "the measures are in order: the leg's, each motor's and then the body's" {
  var titles: List<Text> = ["hip length", "thigh length", "shin length", "mounted forward"]
  titles += ["mounted left", "points at", "leg weight", "lift sag"]
  for joint in ["hip", "lift", "knee"] {
    for title in ["lowest", "highest", "top speed", "motor at 0°", "steps in 90°"] {
      titles.push("{joint} {title}")
    }
  }

  titles += ["body weight", "its center forward", "its center left", "ground", "slip"]
  lines = screen_after("\t", size: (80, 40)).lines().map(line => Text(line))
  for at, title in titles { expect lines[2 + at].starts_with(title) }
}

test "the body's measures are at the end, with one cell each" {
  expect selected_after("\t" + end + up.repeat(5)) == "400"
  expect plan_after("\t" + up.repeat(4) + "25\r").robot.weight_x == 25
}

test "narrowing a limit flags the angles past it, and doesn't change them" {
  keys = to_measure(:motor(:hip, :high)) + "10\t"
  expect plan_after(keys).rows == Plan.sample().rows
    and screen_after(keys).contains("ok 98   limit")
}

test "a value that one leg can't take is given to none" {
  var plan = Plan.sample()
  plan.robot.limbs[0].motors[0] = robot.Motor { ..plan.robot.limbs[0].motors[0], low: 50, high: 60 }
  plan.robot.limbs[1].motors[0].high = 60
  expect plan_after(to_measure(:motor(:hip, :low)) + "a", plan) == plan
}

test "any robot can be shown" (machine: robot.Robot) {
  plan = Plan { ..tips_halfway(), robot: machine }
  expect screen_after(each("t", "\t"), plan).contains("2 rows in 400 ms")
}
