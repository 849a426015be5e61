// Moving about, playing, the status line and the help.
import ./keystrokes {
  all_keys, down, end, escape, home, left, page_down, page_up, right, to_measure, up,
}
import ./plan { Plan }
import ./screens {
  frame_after, message_line, plan_after, render, screen_after, selected_after, style_of,
}
import ./troubled_walks { tips_halfway }

test "the arrows move the cursor, and go round from the first row to the last" {
  expect selected_after("") == "-11" and selected_after(down + down) == "14"
  expect selected_after(right + up) == "21"
}

test "PgDn and PgUp move by eight rows, and stop at the ends" {
  var app = App.new(Plan.sample())
  expect frame_after(edit app, "g" + left + "\r").text().starts_with("Walk  24 rows")
  for row in [9, 17, 24, 24] {
    expect frame_after(edit app, page_down).text().contains("╭ Row {row} ")
  }

  for row in [16, 8, 1, 1] {
    expect frame_after(edit app, page_up).text().contains("╭ Row {row} ")
  }
}

test "the line above the keys explains the selected cell" {
  expect message_line(screen_after(right)) == "LF lift, from -60° to 75°. More raises the thigh."
  expect message_line(screen_after(right + end))
    == "RR knee, from -60° to 60°. More swings the shin outward."
  expect message_line(screen_after(right + end + home)) == "Milliseconds from this row to the next."
}

// The screen from the top of the view from above, which is below the table's marks for the feet.
fn from_above(screen: Str) -> Text { screen.cut_text("From above").1 else panic("it isn't drawn") }

test "the view from above follows the steps between rows" {
  expect from_above(screen_after("")).count("●") == 6
  expect from_above(screen_after(".".repeat(10))).count("●") == 3
}

test "the view from above shows a grounded foot when a raised one swings close to it" {
  var plan = Plan.sample()
  (plan.rows[1].angles[0], plan.rows[1].angles[1]) =
    each(([25, 0, 0], [-45, 21, -30]), ([45, 0, 0], [-20, 21, -30]))
  picture = from_above(screen_after(down, plan))
  expect picture.count("●") == 3 and picture.contains("LF ●")
}

test "the view steps between rows, in both directions" {
  expect screen_after("...,").contains("10% of the way from row 1 to 2")
  expect screen_after(",").contains("95% of the way from row 4 to 1")
  expect screen_after(".".repeat(20)).contains("Row 2")
}

fn press_and_wait(edit session: ui.Session, edit app: App, keys: Str, ticks: Int) {
  session.send_keys(keys)
  for tick in 0..=ticks {
    if tick > 0 { session.advance(playback_tick) }
    _ = render(edit session, edit app)
  }
}

test "space plays the walk until another key is pressed" {
  var app = App.new(Plan.sample()), session = ui.Session.new((80, 24))
  press_and_wait(edit session, edit app, " ", 23)
  press_and_wait(edit session, edit app, each(" ", "t"), 10)
  expect app.cursor.row == 1 and app.cursor.percent == 15
}

test "space doesn't play while a number is being typed" {
  var app = App.new(Plan.sample()), session = ui.Session.new((80, 24))
  keys = each("12 ", "99 ", "12.5 ")
  press_and_wait(edit session, edit app, keys, 3)
  expect app.typed == keys and app.cursor.percent == 0
}

test "typing shows in the cell, and the keys edit the table" {
  expect selected_after("-3") == "-3" and selected_after("30\r]]\{") == "22"
  expect screen_after("99\r").contains("99 is outside -45 to 45.")
  expect screen_after("n").contains("5 rows in 1000 ms")
    and screen_after("h").contains("5 rows in 800 ms")
  expect screen_after("ddur").contains("2 rows in 400 ms")
}

test "h leaves the cursor in a new row halfway to the next, where a half goes toward 0" {
  var app = App.new(Plan.sample())
  screen = frame_after(edit app, "h").text()
  expect screen.contains("╭ Row 2 ") and screen.contains("  2 100│  -5    0    4│")
  expect app.sheet.plan.rows.map(row => Int(row.ms)) == [100, 100, 200, 200, 200]
}

test "rows can't be changed from the robot's screen" {
  expect plan_after("\t" + each("d", "n", "h", "c\r")) == Plan.sample()
}

test "a key for the other screen says so, and leaves nothing to undo" {
  (keys, other) = if each(false, true) {
    ("\t" + each("n", "h", "d", "c", "t"), "walk")
  } else {
    (Text("a"), "robot")
  }

  expect message_line(screen_after(keys))
    == "That key is for the {other}'s screen. Press Tab to go there."
  expect message_line(screen_after(keys + "u")) == "There's nothing to undo."
}

test "undo and redo go back to the screen and the cell where the change was made" {
  var app = App.new(Plan.sample())
  _ = frame_after(edit app, to_measure(:limb(:thigh_length)) + "62\r")
  for (keys, thigh) in [("\t" + down + down + "u", 55), (Text("\tr"), 62)] {
    frame = frame_after(edit app, keys)
    expect frame.text().starts_with("Robot") and ui.highlighted_text(frame).trim() == "{thigh}"
    expect app.cursor.measure == :limb(:thigh_length) and app.cursor.leg == :left_front
  }
}

test "the help fits a small terminal, and keeps keys from the table" {
  expect screen_after("?").contains("arrows") and screen_after("?").contains("shin pointing down.")
  expect screen_after("?").contains("thin   it stays inside, but comes less than 5 mm")
  expect screen_after("?").contains("g      make a walk")
  expect plan_after("?d]") == Plan.sample()
  expect not screen_after("?" + each(escape, "\r", "?", "q")).contains("arrows")
}

type Columns = Int where 0 <= it <= 140
type Rows = Int where 0 <= it <= 45

test "any keys can be pressed on a screen of any size" (choices: List<u8>, size: (Columns, Rows)) {
  var app = App.new(tips_halfway())
  _ = frame_after(
    edit app,
    choices.first_items(20).map(choice => all_keys[choice % all_keys.size]).join(""),
    size,
  )
  expect app.cursor.row < app.sheet.plan.rows.size
}

test "a warning is in red, and other news in green" {
  (keys, text, style) =
    each(("99\r", "99 is outside", styles.bad), ("t", "No row has", styles.good))
  var app = App.new(Plan.sample())
  expect style_of(frame_after(edit app, keys), text) == style
}
