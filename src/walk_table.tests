// The walk's table, as it's drawn.
import extra/tui
import ./keystrokes { center_at, down, end, home, up }
import ./plan { Plan }
import ./screens { frame_after, screen_after, style_of, words_in_table }
import ./troubled_walks { Faults }

// Each character of a line, with its style. All of the table's are one column wide.
fn cells_of(frame: tui.Frame, line: Size) -> List<(Char, tui.Style)> {
  frame.runs()[line].flat_map(run => run.text.char_list().map(char => (char, run.style)))
}

type Turn = Int where -50 <= it <= 50
type Lean = Int where -120 <= it <= 120

test "the table shows each row's angles, grounded feet and balance" {
  screen = screen_after("")
  expect screen.contains("4 rows in 800 ms  no trouble")
  expect screen.contains("  1 200│ -11   -1    9│  14    0    2│ -14    0   -6│●●● ●●● ok 98")
  expect screen.contains("  2 200│   0    0    0│   0   21  -18│   0    0    0│●○● ○●○ ok 50")
}

test "a narrow screen turns to the legs that the cursor is on, and a wide one shows all six" {
  expect screen_after(end).contains("right rear") and not screen_after(end).contains("left rear")
  wide = screen_after("", size: (125, 24))
  expect wide.contains("left front") and wide.contains("right rear")
}

test "a long walk scrolls to the cursor" {
  var plan = Plan.sample()
  for _ in 0..96 { plan.repeat_row(0) }
  expect screen_after(up, plan).contains("100 200│")
}

test "a row that tips isn't marked ok, and its trouble is named" {
  var plan = Plan.sample()
  plan.rows[1].angles[4] = [0, 21, -18]
  plan.rows[1].ms = 10
  screen = screen_after("", plan)
  expect screen.contains("●○● ○○○ TIPS    tip") and screen.contains("fast")
  expect screen.contains("trouble in 2 rows")
}

test "words of trouble that don't fit end in an ellipsis" (faults: Faults) {
  expected = faults.words()
  for at, shown in words_in_table(screen_after("", faults.plan(), (each(48, 62, 78, 80), 24))) {
    expect shown == expected[at]
      or (shown.strip_suffix("…") is some(start)
        and start.size >= 7
        and expected[at].starts_with(start))
  }
}

test "thin is in yellow, and tip in red" {
  (forward, word, style) = each((58, "thin", styles.caution), (59, "tip", styles.bad))
  var app = App.new(Plan.sample())
  expect style_of(frame_after(edit app, center_at(forward, 0)), word) == style
}

test "the table marks each joint, each foot and the balance as the review found them" (
  turns: List<(Leg, Joint, Turn)>,
  lean: Lean,
) {
  var plan = Plan.sample()
  plan.robot.weight_x = lean
  for edit row in plan.rows { row.ms = 100 }
  for i, (leg, joint, angle) in turns { plan.rows[i % 4].angles[Int(leg)][Int(joint)] = angle }

  // The cursor is moved to the time, since the cell that it's on has a style of its own.
  var app = App.new(plan)
  for at, found in copy app.sheet.reviews {
    frame = frame_after(edit app, if at == 0 { home } else { down }, (140, 80))
    cells = cells_of(frame, 3 + at)
    columns = cells.split_where(cell => cell.0 == '│')
    (legs, verdict) = (columns[1..7], columns[7])
    for leg in Leg.all {
      for joint in Joint.all {
        style = legs[Int(leg)][3 + 5 * Int(joint)].1
        is_outside = found.outside_limits[Int(leg)][Int(joint)]
        expect (style == tui.Style { ..styles.bad, underline: true }) == is_outside
        expect (style == styles.caution)
          == (found.too_fast[Int(leg)][Int(joint)] and not is_outside)
      }

      (mark, style) = verdict[Int(leg) + if leg.is_left { 0 } else { 1 }]
      expect mark == if found.stance.legs[Int(leg)].is_grounded { '●' } else { '○' }
      expect (style == styles.caution) == found.dragging.has(leg)
    }

    (screen, line) = (frame.text(), frame.text().lines()[3 + at])
    expect line.contains(" ok ") == found.stance.is_balanced()
      and line.contains(" TIPS ") != found.stance.is_balanced()
    if found.drags() {
      expect screen.contains("Drags {found.dragging.map(leg => leg.label).join(", ")} going")
    }
  }
}
