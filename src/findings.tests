// What the screen says about balance and trouble.
import ./app { App }
import ./keystrokes { center_at, down, home, right, to_angle, up }
import ./motion
import ./outline_model
import ./robot { Joint }
import ./screens { frame_after, screen_after, style_of, words_in_table }
import ./styles
import ./troubled_walks { Faults, tips_halfway }

// These keys tuck the left middle foot in, so that it's down but inside the outline of the others.
const tuck_in = to_angle(:left_middle, :lift) + "-20" + right + "-20\r"

fn number_after(screen: Str, before: Str) -> F64 {
  rest = screen.cut_text(before).1 else panic("{before} isn't shown")
  rest.words().first()?.to_float() else panic("no number follows {before}")
}

// How far inside the outline the weight is at each hundredth of a move, in millimeters, by the slow
// model. It's none if the weight ever isn't inside.
fn margins_during(plan: Plan, at: Size) -> List<F64>? {
  var margins = List<F64>()
  for percent in 0..100 {
    stance = motion.stance_during(plan, at, percent)
    if not stance.is_balanced() { return none }
    shortest = try outline_model.shortest_distance(stance.grounded_feet(), stance.weight)
    margins.push(shortest / 1000.0)
  }

  margins
}

type Bend = Int where -60 <= it <= 60
type Shift = Int where -50 <= it <= 50
type Steps = Int where 0 <= it <= 19

type Tweak = Int where -3 <= it <= 3

test "the panel says how far inside the weight is, and which feet are up" {
  screen = screen_after(down)
  expect screen.contains("Balanced: the weight is 50.0 mm inside.")
  expect screen.contains("In the air: LM 20, RF 20, RR 20 mm.")
  expect screen.contains("No trouble from here to row 3.")
}

test "the panel explains each kind of trouble" {
  var plan = Plan.sample()
  plan.rows[3].ms = 70
  plan.rows[3].angles[1][0] = 46
  plan.robot.weight_x = 90
  screen = screen_after(up, plan, (100, 40))
  expect screen.contains("mm outside.") and screen.contains("Tips in this row.")
  expect screen.contains("Drags LM going to row 1.")
  expect screen.contains("LM hip is outside -45° to 45°.")
  expect screen.contains("LF lift needs 74 ms to reach row 1.")
}

test "the table, the title and the panel tell of just the trouble that there is" (faults: Faults) {
  (plan, expected) = (faults.plan(), faults.words())
  screen = screen_after("", plan, (140, 40))
  expect words_in_table(screen) == expected

  troubled = expected.count(words => words != "")
  title = if troubled == 0 {
    Text("  no trouble")
  } else {
    "  trouble in {troubled.with_noun("row", "rows")}"
  }

  expect screen.lines()[0].trim().ends_with(title)

  var app = App.new(plan)
  expect style_of(frame_after(edit app, ""), title.trim())
    == if troubled == 0 { styles.good } else { styles.bad }

  for at, words in expected {
    panel = screen_after(down.repeat(at), plan, (140, 40))
    expect panel.contains("No trouble from here") == (words == "")
    expect panel.contains(" is outside ") == words.contains("limit")
    expect panel.contains("% of the way to row")
      == (words.contains("tip") or words.contains("thin"))
    expect panel.contains("Tips ") == words.contains("tip")
    expect panel.contains("Only ") == words.contains("thin")
    expect panel.contains("Drags ") == words.contains("drag")
    expect panel.contains(" ms to reach row") == words.contains("fast")
  }
}

test "a robot that rests on its belly is said to tip" {
  var plan = Plan.sample()
  plan.rows[0].angles = [[0, 75, 45]; 6]
  screen = screen_after("", plan)
  expect screen.contains("○○○ ○○○ TIPS") and screen.contains("Tips: no foot is on the ground.")
}

test "t goes to the moment when it tips, and then round to the others" {
  expect screen_after("", tips_halfway()).contains("Tips 11% of the way to row 2.")
  screen = screen_after("t", tips_halfway())
  expect screen.contains("11% of the way from row 1 to 2") and screen.contains("mm outside.")
  expect screen_after("tt", tips_halfway()).contains("11% of the way from row 2 to 1")
  expect screen_after("ttt", tips_halfway()) == screen
  expect screen_after("t").contains("No row has any trouble.")
}

test "a weight that's only just inside is pointed out, and one on the outline tips" {
  // With its front feet up, the robot's outline ends at its middle feet.
  var plan = Plan.sample()
  plan.rows[0].angles = [[0, 20, 0], [0, 0, 0], [0, 0, 0], [0, 20, 0], [0, 0, 0], [0, 0, 0]]
  for edit limb in plan.robot.limbs { limb.grams = 0 }
  (weight_x, expected) = each(
    (-5, "Balanced: the weight is 5.0 mm inside."),
    (-4, "Barely balanced: only 4.0 mm inside."),
    (0, "Tips: the weight is right on the outline."),
    (1, "Tips: the weight is 1.0 mm outside."),
  )
  plan.robot.weight_x = weight_x
  expect screen_after("", plan).contains(expected)
}

test "the margin is to the outline and not to a foot inside it, in a row and between rows" {
  screen = screen_after(tuck_in)
  expect screen.contains("  14  -20  -20│ -14    0   -6│●●● ●●● ok 98")
  expect screen.contains("Balanced: the weight is 97.9 mm inside.")
  expect screen_after(tuck_in + ".").contains("Balanced: the weight is 98.1 mm inside.")
}

test "a weight that's over a foot inside the outline isn't barely balanced" {
  var app = App.new(Plan.sample())
  frame = frame_after(edit app, tuck_in + center_at(-10, 110))
  expect frame.text().lines()[3].contains("ok 35") and style_of(frame, "ok 35") == styles.good
  expect style_of(frame, "Balanced: the weight is 35.3 mm inside.") == styles.good
}

test "with a foot tucked in, a weight near the outline is still pointed out" {
  (leftward, expected, style) = each(
    (162, "Barely balanced: only 2.8 mm inside.", styles.caution),
    (180, "Tips: the weight is 8.5 mm outside.", styles.bad),
  )
  var app = App.new(Plan.sample())
  expect style_of(frame_after(edit app, tuck_in + center_at(0, leftward)), expected) == style
}

test "every distance that's shown is to the outline, and the warning goes by it" (
  knees: [Bend; 6],
  near: Leg,
  shift: (Shift, Shift),
  steps: Steps,
) {
  var plan = Plan.sample()
  for leg, knee in knees { plan.rows[0].angles[leg] = [0, 0, knee] }
  plan.robot.ground_tolerance = each(2, 50)

  // The weight is put near a foot, which may be on the outline, inside it or in the air.
  foot = motion.stance_during(plan, 0, 0).leg(near).foot
  (plan.robot.weight_x, plan.robot.weight_y) = (foot.x / 1000 + shift.0, foot.y / 1000 + shift.1)
  for edit limb in plan.robot.limbs { limb.grams = 0 }

  var app = App.new(plan)
  for keys in [Text(""), ".".repeat(steps)] {
    frame = frame_after(edit app, keys)
    (screen, stance) = (frame.text(), app.stance())
    shortest = outline_model.shortest_distance(stance.grounded_feet(), stance.weight)
      else panic("some foot is always down in these poses")

    millimeters = shortest / 1000.0
    (words, style) = if not stance.is_balanced() {
      ("Tips: the weight is ", styles.bad)
    } else if millimeters < 5.0 {
      ("Barely balanced: only ", styles.caution)
    } else {
      ("Balanced: the weight is ", styles.good)
    }

    is_on_outline = screen.contains("right on the outline")
    shown = if is_on_outline { 0.0 } else { number_after(screen, words) }
    expect (shown - millimeters).abs() < 0.0501 and style_of(frame, words) == style
    if keys.is_empty() and stance.is_balanced() {
      expect (number_after(screen, " ok ") - millimeters).abs() < 0.5001
      expect style_of(frame, " ok ") == style
    }
  }
}

test "a walk that all but tips in mid-step is thin, and t goes to the closest moments" {
  keys = center_at(58, 0)
  screen = screen_after(keys)
  expect words_in_table(screen) == ["", "thin", "", "thin"] and screen.count("ok 17   thin") == 2
  expect screen.contains("trouble in 2 rows")

  (first, second) = (screen_after(keys + "t"), screen_after(keys + "tt"))
  expect first.contains("90% of the way from row 2 to 3")
  expect first.contains("Only 0.2 mm inside 90% of the way to row 3.")
  expect second.contains("90% of the way from row 4 to 1")
}

test "a row is thin at 4.8 mm, and not at 5.4" {
  expect screen_after(center_at(49, 0)).contains("no trouble")
  screen = screen_after(center_at(50, 0) + down)
  expect words_in_table(screen) == ["", "thin", "", "thin"]
  expect screen.contains("Only 4.8 mm inside 90% of the way to row 3.")
}

test "a row that tips isn't thin as well" {
  screen = screen_after(center_at(59, 0) + "t")
  expect words_in_table(screen) == ["", "tip", "", "tip"]
  expect screen.contains("88% of the way from row 2 to 3") and not screen.contains("Only")
}

test "a row that's thin and too fast counts once, and its troubles begin with thin" {
  screen = screen_after(center_at(58, 0) + up + home + "60\r")
  expect words_in_table(screen)[3] == "thin fast" and screen.contains("trouble in 2 rows")
  (before, after) = screen.cut_text("Only 0.2 mm inside 90% of the way to row 1.")
  expect not before.contains(" needs ") and after?.contains(" needs ") == true
}

test "a robot that stands still on a thin margin is thin in its own row" {
  screen = screen_after("d{down}dd" + center_at(82, 0) + each("", ".t"))
  expect screen.contains("ok 3    thin") and screen.contains("trouble in 1 row")
  expect screen.contains("Row 1") and screen.contains("Only 3.1 mm inside in this row.")
}

test "whichever way the weight is moved, a row is thin or tips just when the model says so" (
  heading: robot.Angle,
  tweaks: List<(Leg, Joint, Tweak)>,
) {
  var plan = Plan.sample()
  for i, (leg, joint, by) in tweaks.first_items(8) {
    plan.rows[i % 4].angles[Int(leg)][Int(joint)] += by
  }

  for distance in 40..=120 by 8 {
    plan.robot.weight_x =
      (F64(distance) * F64(heading).to_radians().cos()).to_int() else panic("it's small")
    plan.robot.weight_y =
      (F64(distance) * F64(heading).to_radians().sin()).to_int() else panic("it's small")
    var app = App.new(plan)
    for at in 0..4 {
      screen = frame_after(edit app, if at == 0 { "" } else { down }).text()
      (line, margins) = (screen.lines()[3 + at], margins_during(plan, at) else [])
      is_thin = margins.any(margin => margin < 5.0)
      expect line.contains("tip") == margins.is_empty()
      expect line.contains("thin") == is_thin and screen.contains("Only ") == is_thin
      if not is_thin { continue }

      percent = margins.find_where(margin => margins.all(other => margin < other + 1e-9))
        else panic("one is the least")
      moment = if percent == 0 {
        Text("in this row")
      } else {
        "{percent}% of the way to row {(at + 1) % 4 + 1}"
      }

      expect screen.contains(" mm inside {moment}.")
      expect (number_after(screen, "Only ") - margins[percent]).abs() < 0.0501
    }
  }
}
