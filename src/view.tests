// Moving about, playing, the status line and the help.
import ./keystrokes {
  all_keys, center_at, down, end, escape, home, left, page_down, page_up, right, to_measure, up,
}
import ./plan { Plan }
import ./robot { Joint, Leg }
import ./screens {
  frame_after, message_line, plan_after, render, screen_after, selected_after, style_of,
  words_in_table,
}
import ./troubled_walks { Faults, tips_halfway }

test "the table shows each row's angles, grounded feet and balance" {
  screen = screen_after("")
  expect screen.contains("4 rows in 800 ms  no trouble")
  expect screen.contains("  1 200│ -11   -1    9│  14    0    2│ -14    0   -6│●●● ●●● ok 98")
  expect screen.contains("  2 200│   0    0    0│   0   21  -18│   0    0    0│●○● ○●○ ok 50")
}

test "the arrows move the cursor, and go round from the first row to the last" {
  expect selected_after("") == "-11" and selected_after(down + down) == "14"
  expect selected_after(right + up) == "21"
}

test "PgDn and PgUp move by eight rows, and stop at the ends" {
  var app = App.new(Plan.sample())
  expect frame_after(edit app, "g" + left + "\r").text().starts_with("Walk  24 rows")
  for row in [9, 17, 24, 24] {
    expect frame_after(edit app, page_down).text().contains("╭ Row {row} ")
  }

  for row in [16, 8, 1, 1] {
    expect frame_after(edit app, page_up).text().contains("╭ Row {row} ")
  }
}

test "the line above the keys explains the selected cell" {
  expect message_line(screen_after(right)) == "LF lift, from -60° to 75°. More raises the thigh."
  expect message_line(screen_after(right + end))
    == "RR knee, from -60° to 60°. More swings the shin outward."
  expect message_line(screen_after(right + end + home)) == "Milliseconds from this row to the next."
}

test "a narrow screen turns to the legs that the cursor is on, and a wide one shows all six" {
  expect screen_after(end).contains("right rear") and not screen_after(end).contains("left rear")
  wide = screen_after("", size: (125, 24))
  expect wide.contains("left front") and wide.contains("right rear")
}

test "a long walk scrolls to the cursor" {
  var plan = Plan.sample()
  for _ in 0..96 { plan.repeat_row(0) }
  expect screen_after(up, plan).contains("100 200│")
}

test "a row that tips isn't marked ok, and its trouble is named" {
  var plan = Plan.sample()
  plan.rows[1].angles[4] = [0, 21, -18]
  plan.rows[1].ms = 10
  screen = screen_after("", plan)
  expect screen.contains("●○● ○○○ TIPS    tip") and screen.contains("fast")
  expect screen.contains("trouble in 2 rows")
}

// The screen from the top of the view from above, which is below the table's marks for the feet.
fn from_above(screen: Str) -> Text { screen.cut_text("From above").1 else panic("it isn't drawn") }

test "the view from above follows the steps between rows" {
  expect from_above(screen_after("")).count("●") == 6
  expect from_above(screen_after(".".repeat(10))).count("●") == 3
}

test "the view from above shows a grounded foot when a raised one swings close to it" {
  var plan = Plan.sample()
  (plan.rows[1].angles[0], plan.rows[1].angles[1]) =
    each(([25, 0, 0], [-45, 21, -30]), ([45, 0, 0], [-20, 21, -30]))
  picture = from_above(screen_after(down, plan))
  expect picture.count("●") == 3 and picture.contains("LF ●")
}

test "words of trouble that don't fit end in an ellipsis" (faults: Faults) {
  expected = faults.words()
  for at, shown in words_in_table(screen_after("", faults.plan(), (each(48, 62, 78, 80), 24))) {
    expect shown == expected[at]
      or (shown.strip_suffix("…") is some(start)
        and start.size >= 7
        and expected[at].starts_with(start))
  }
}

test "the view steps between rows, in both directions" {
  expect screen_after("...,").contains("10% of the way from row 1 to 2")
  expect screen_after(",").contains("95% of the way from row 4 to 1")
  expect screen_after(".".repeat(20)).contains("Row 2")
}

fn press_and_wait(edit session: ui.Session, edit app: App, keys: Str, ticks: Int) {
  session.send_keys(keys)
  for tick in 0..=ticks {
    if tick > 0 { session.advance(playback_tick) }
    _ = render(edit session, edit app)
  }
}

test "space plays the walk until another key is pressed" {
  var app = App.new(Plan.sample()), session = ui.Session.new((80, 24))
  press_and_wait(edit session, edit app, " ", 23)
  press_and_wait(edit session, edit app, each(" ", "t"), 10)
  expect app.cursor.row == 1 and app.cursor.percent == 15
}

test "space doesn't play while a number is being typed" {
  var app = App.new(Plan.sample()), session = ui.Session.new((80, 24))
  keys = each("12 ", "99 ", "12.5 ")
  press_and_wait(edit session, edit app, keys, 3)
  expect app.typed == keys and app.cursor.percent == 0
}

test "typing shows in the cell, and the keys edit the table" {
  expect selected_after("-3") == "-3" and selected_after("30\r]]\{") == "22"
  expect screen_after("99\r").contains("99 is outside -45 to 45.")
  expect screen_after("n").contains("5 rows in 1000 ms")
    and screen_after("h").contains("5 rows in 800 ms")
  expect screen_after("ddur").contains("2 rows in 400 ms")
}

test "h leaves the cursor in a new row halfway to the next, where a half goes toward 0" {
  var app = App.new(Plan.sample())
  screen = frame_after(edit app, "h").text()
  expect screen.contains("╭ Row 2 ") and screen.contains("  2 100│  -5    0    4│")
  expect app.sheet.plan.rows.map(row => Int(row.ms)) == [100, 100, 200, 200, 200]
}

test "Tab shows the robot, where a length is entered for one leg or for all" {
  expect screen_after("\t").contains("shin length, mm          80   80   80   80   80   80")
  one = to_measure(:limb(:shin_length)) + right + "95\r"
  expect screen_after(one).contains("shin length, mm          80   95   80   80   80   80")
  expect screen_after(one + "\t").contains("○●○ ○○○ TIPS")
  expect plan_after(one + "a").robot.limbs.all(limb => limb.shin_length == 95)
  expect plan_after(one + "a\tuu") == Plan.sample()
}

// The other tests reach a measure by its name, so this one holds them in their order.
test "the measures are in order: the leg's, each motor's and then the body's" {
  var titles: List<Text> = ["hip length", "thigh length", "shin length", "mounted forward"]
  titles += ["mounted left", "points at", "leg weight", "lift sag"]
  for joint in ["hip", "lift", "knee"] {
    for title in ["lowest", "highest", "top speed", "motor at 0°", "steps in 90°"] {
      titles.push("{joint} {title}")
    }
  }

  titles += ["body weight", "its center forward", "its center left", "ground", "slip"]
  lines = screen_after("\t", size: (80, 40)).lines().map(line => Text(line))
  for at, title in titles { expect lines[2 + at].starts_with(title) }
}

test "the body's measures are at the end, with one cell each" {
  expect selected_after("\t" + end + up.repeat(5)) == "400"
  expect plan_after("\t" + up.repeat(4) + "25\r").robot.weight_x == 25
}

test "narrowing a limit flags the angles past it, and doesn't change them" {
  keys = to_measure(:motor(:hip, :high)) + "10\t"
  expect plan_after(keys).rows == Plan.sample().rows
    and screen_after(keys).contains("ok 98   limit")
}

test "a value that one leg can't take is given to none" {
  var plan = Plan.sample()
  plan.robot.limbs[0].motors[0] = robot.Motor { ..plan.robot.limbs[0].motors[0], low: 50, high: 60 }
  plan.robot.limbs[1].motors[0].high = 60
  expect plan_after(to_measure(:motor(:hip, :low)) + "a", plan) == plan
}

test "rows can't be changed from the robot's screen" {
  expect plan_after("\t" + each("d", "n", "h", "c\r")) == Plan.sample()
}

test "a key for the other screen says so, and leaves nothing to undo" {
  (keys, other) = if each(false, true) {
    ("\t" + each("n", "h", "d", "c", "t"), "walk")
  } else {
    (Text("a"), "robot")
  }

  expect message_line(screen_after(keys))
    == "That key is for the {other}'s screen. Press Tab to go there."
  expect message_line(screen_after(keys + "u")) == "There's nothing to undo."
}

test "undo and redo go back to the screen and the cell where the change was made" {
  var app = App.new(Plan.sample())
  _ = frame_after(edit app, to_measure(:limb(:thigh_length)) + "62\r")
  for (keys, thigh) in [("\t" + down + down + "u", 55), (Text("\tr"), 62)] {
    frame = frame_after(edit app, keys)
    expect frame.text().starts_with("Robot") and ui.highlighted_text(frame).trim() == "{thigh}"
    expect app.cursor.measure == :limb(:thigh_length) and app.cursor.leg == :left_front
  }
}

test "the help fits a small terminal, and keeps keys from the table" {
  expect screen_after("?").contains("arrows") and screen_after("?").contains("shin pointing down.")
  expect screen_after("?").contains("thin   it stays inside, but comes less than 5 mm")
  expect screen_after("?").contains("g      make a walk")
  expect plan_after("?d]") == Plan.sample()
  expect not screen_after("?" + each(escape, "\r", "?", "q")).contains("arrows")
}

type Columns = Int where 0 <= it <= 140
type Rows = Int where 0 <= it <= 45

test "any keys can be pressed on a screen of any size" (choices: List<u8>, size: (Columns, Rows)) {
  var app = App.new(tips_halfway())
  _ = frame_after(
    edit app,
    choices.first_items(20).map(choice => all_keys[choice % all_keys.size]).join(""),
    size,
  )
  expect app.cursor.row < app.sheet.plan.rows.size
}

test "any robot can be shown" (machine: robot.Robot) {
  plan = Plan { ..tips_halfway(), robot: machine }
  expect screen_after(each("t", "\t"), plan).contains("2 rows in 400 ms")
}

test "thin is in yellow, and tip in red" {
  (forward, word, style) = each((58, "thin", styles.caution), (59, "tip", styles.bad))
  var app = App.new(Plan.sample())
  expect style_of(frame_after(edit app, center_at(forward, 0)), word) == style
}

test "a warning is in red, and other news in green" {
  (keys, text, style) =
    each(("99\r", "99 is outside", styles.bad), ("t", "No row has", styles.good))
  var app = App.new(Plan.sample())
  expect style_of(frame_after(edit app, keys), text) == style
}

// Each character of a line, with its style. All of the table's are one column wide.
fn cells_of(frame: tui.Frame, line: Size) -> List<(Char, tui.Style)> {
  frame.runs()[line].flat_map(run => run.text.char_list().map(char => (char, run.style)))
}

type Turn = Int where -50 <= it <= 50
type Lean = Int where -120 <= it <= 120

test "the table marks each joint, each foot and the balance as the review found them" (
  turns: List<(Leg, Joint, Turn)>,
  lean: Lean,
) {
  var plan = Plan.sample()
  plan.robot.weight_x = lean
  for edit row in plan.rows { row.ms = 100 }
  for i, (leg, joint, angle) in turns { plan.rows[i % 4].angles[Int(leg)][Int(joint)] = angle }

  // The cursor is moved to the time, since the cell that it's on has a style of its own.
  var app = App.new(plan)
  for at, found in copy app.sheet.reviews {
    frame = frame_after(edit app, if at == 0 { home } else { down }, (140, 80))
    cells = cells_of(frame, 3 + at)
    columns = cells.split_where(cell => cell.0 == '│')
    (legs, verdict) = (columns[1..7], columns[7])
    for leg in Leg.all {
      for joint in Joint.all {
        style = legs[Int(leg)][3 + 5 * Int(joint)].1
        is_outside = found.outside_limits[Int(leg)][Int(joint)]
        expect (style == tui.Style { ..styles.bad, underline: true }) == is_outside
        expect (style == styles.caution)
          == (found.too_fast[Int(leg)][Int(joint)] and not is_outside)
      }

      (mark, style) = verdict[Int(leg) + if leg.is_left { 0 } else { 1 }]
      expect mark == if found.stance.legs[Int(leg)].is_grounded { '●' } else { '○' }
      expect (style == styles.caution) == found.dragging.has(leg)
    }

    (screen, line) = (frame.text(), frame.text().lines()[3 + at])
    expect line.contains(" ok ") == found.stance.is_balanced()
      and line.contains(" TIPS ") != found.stance.is_balanced()
    if found.drags() {
      expect screen.contains("Drags {found.dragging.map(leg => leg.label).join(", ")} going")
    }
  }
}
