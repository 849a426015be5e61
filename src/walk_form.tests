// Filling in the walk form, and making a walk with it.
import extra/term_ui as ui
import ./app { App }
import ./findings
import ./keystrokes {
  backspace, center_at, down, escape, fill, left, pasted, printable_ascii, right, to_measure, up,
}
import ./plan { Plan }
import ./screens { answers, frame_after, plan_after, screen_after, selected_after, style_of }
import ./styles

const first_answers = "‹ tripod › 60 0 0 20 80 100"

const to_shins = to_measure(:limb(:shin_length))

test "g opens the form on either screen, and Escape closes it" {
  start = each("", "\t")
  expect answers(screen_after(start + "g")) == first_answers
  expect screen_after(start + "g" + escape) == screen_after(start)
}

test "Up and Down go round the form's fields, and Left and Right round the patterns" {
  expect selected_after(each("g", "\tg")) == "‹ tripod ›" and selected_after("g" + down) == "60"
  expect selected_after("g" + up) == "100"
  expect screen_after("g" + up + up).contains("From the floor to the hips.")

  (keys, pattern) = each((Text(right), "ripple"), (right + right, "wave"), (Text(left), "wave"))
  expect answers(screen_after("g" + each("", down) + keys)) == "‹ {pattern} › 60 0 0 20 80 100"
}

test "each field takes the numbers in its range, and changes no other field" {
  (field, low, high) = each(
    (Field.stride, 0, 10_000),
    (Field.heading, -180, 180),
    (Field.turn, -180, 180),
    (Field.step_height, 1, 10_000),
    (Field.body_height, 0, 10_000),
    (Field.row_time, 1, 3_600_000),
  )
  (edge, past) = each((low, low - 1), (high, high + 1))
  var expected = first_answers.words().map(word => Text(word))
  expected[2 + Int(field)] = "{edge}"

  screen = screen_after("g" + down.repeat(Int(field)) + "{edge}\r{past}\r")
  expect answers(screen) == expected.join(" ")
  expect screen.contains("{past} is outside {low} to {high}.")
}

test "a number in the form is typed, pasted or nudged, and is entered by moving on" {
  keys = each(
    "71{down}",
    Text("71\t"),
    "719{backspace}\r",
    pasted("71\n") + "\r",
    "}}\{]][",
    "71\r5{escape}",
  )
  expect answers(screen_after("g" + down + keys)) == "‹ tripod › 71 0 0 20 80 100"
  expect answers(screen_after("g{down}71{right}")) == "‹ ripple › 71 0 0 20 80 100"
}

test "what the form can't take is refused, and its key does nothing else" {
  var app = App.new(Plan.sample())
  (at, text) = each((1, "6cm"), (1, ".5"), (1, "1 500"), (1, "-1"), (0, "1"))
  _ = frame_after(edit app, "g" + down.repeat(at))
  var expected = copy app
  screen = frame_after(edit app, text + each("\r", "\t", down, right)).text()
  refusal = app.notice?.text else panic("it wasn't refused")
  expected.warn(refusal)
  expect app == expected and answers(screen) == first_answers and screen.contains(refusal)
}

test "what's typed in the form shows there, and not in the table behind it" {
  screen = screen_after(each("", "\t") + "g{down}777")
  expect answers(screen) == "‹ tripod › 777 0 0 20 80 100"
  expect screen.contains("777_") and screen.count("777") == 2
  expect screen.lines()[23].trim() == "Enter sets it  Esc drops it  Backspace erases"
}

test "in the form, every character but a nudge is only typed" {
  var app = App.new(Plan.sample())
  _ = frame_after(edit app, "g" + down)
  expected = copy app
  for key in printable_ascii.filter(key => not `[]{}`.contains(key)) {
    _ = frame_after(edit app, key + "]")
    expect app.typed == key + "]"
    _ = frame_after(edit app, escape)
    expect app == expected
  }
}

test "the form takes its body height from the shins each time, and keeps its other values" {
  short_shin = to_shins + "70\r"
  expect answers(screen_after(short_shin + "g")) == "‹ tripod › 60 0 0 20 70 100"

  keys = "g" + right + fill(:heading, "90") + escape + short_shin
  expect answers(screen_after(keys + "g")) == "‹ ripple › 60 90 0 20 70 100"
  expect answers(screen_after(keys + "ug")) == "‹ ripple › 60 90 0 20 80 100"
}

test "the body height follows the shins until it's typed, and is kept from then on" {
  looked = "g" + escape + to_shins + "110\rag"
  expect answers(screen_after(looked)) == "‹ tripod › 60 0 0 20 110 100"

  typed = looked + up + up + "95\r" + escape + "100\rag"
  expect answers(screen_after(typed)) == "‹ tripod › 60 0 0 20 95 100"
  expect answers(screen_after(typed + escape + "ug")) == "‹ tripod › 60 0 0 20 95 100"
  expect selected_after(typed) == "‹ tripod ›"
}

test "only a number or a nudge that's taken sets the body height, even to what it was" {
  (keys, height) = each(
    (Text("]"), 81),
    (Text("]["), 80),
    (Text("80\r"), 80),
    (pasted("75") + down, 75),
    (Text("-1\r"), 110),
    (Text("7.5\r"), 110),
    ("75" + escape, 110),
    (right + left + "\t", 110),
    (down + "][", 110),
  )

  // Escape closes the form, and so does making the walk.
  screen = screen_after(to_shins + "g" + up + up + keys + each(escape, "\r\t") + "110\rag")
  expect answers(screen) == "‹ tripod › 60 0 0 20 {height} 100"
}

test "Enter makes the walk and closes the form on its first row, from wherever it was opened" {
  start = each(Text(""), Text("\t"), down + "...", "n".repeat(10))
  var app = App.new(Plan.sample())
  frame = frame_after(edit app, start + "g\r")
  screen = frame.text()
  expect screen.starts_with("Walk  8 rows in 800 ms  no trouble") and answers(screen) is none
  expect screen.contains("  1 100│  10    0   -4│ -11    0    1│   8    0    7│●●● ●●● ok")
  expect screen.contains("╭ Row 1 ") and ui.highlighted_text(frame).trim() == "10"
  expect style_of(frame, "Made 8 rows of 100 ms.") == styles.good
  expect app.sheet.plan.robot == Plan.sample().robot
}

test "making a walk is one step to undo, which shows the walk" {
  keys = each("", "\t") + "g" + fill(:stride, "50") + each("\r", "\rg\r")
  expect plan_after(keys + "u") == Plan.sample() and plan_after(keys + "ur") == plan_after(keys)
  expect screen_after(keys + "u").starts_with("Walk  4 rows")
  expect screen_after(keys + "ur").starts_with("Walk  8 rows")
  expect screen_after(keys + "uu").contains("There's nothing to undo.")
}

test "a walk is made for the legs that were entered" {
  keys = "\t28\ra{down}62\ra{down}110\rag"
  expect answers(screen_after(keys)) == "‹ tripod › 60 0 0 20 110 100"

  screen = screen_after(keys + left + fill(:stride, "100") + "\r")
  expect screen.contains("24 rows in 2400 ms  no trouble")
  expect screen.lines()[3].contains("│  18   -3   17│●●● ●●●")
}

test "the form keeps its values after it has made a walk" {
  keys = "g" + right + fill(:heading, "90") + "\r"
  expect screen_after(keys).contains("12 rows in 1200 ms  no trouble")
  expect answers(screen_after(keys + each("g", "ug"))) == "‹ ripple › 60 90 0 20 80 100"
}

test "the message says when the rows were slowed" {
  (ms, expected) = each(("1", "74 ms, slowed for the joints."), ("74", "74 ms."))
  screen = screen_after("g" + fill(:row_time, ms) + "\r")
  expect screen.contains("Made 8 rows of {expected}") and screen.contains("592 ms  no trouble")
}

test "a walk that's refused says why, leaves the form open and changes nothing" {
  (field, value, reason) = each(
    (Field.body_height, "140", "LF can't reach its place in row 1"),
    (Field.body_height, "120", "LM knee would need 68° in row 1, outside -60° to 60°"),
    (Field.step_height, "70", "LF lift would need 85° in row 2, outside -60° to 75°"),
  )
  var app = App.new(Plan.sample())
  _ = frame_after(edit app, each("", "\t", "..") + "g" + fill(field, value))
  var expected = copy app
  expected.warn("Not made: {reason}.")

  screen = frame_after(edit app, "\r").text()
  expect app == expected and screen.contains(reason) and answers(screen) is not none
  expect frame_after(edit app, escape + "u").text().contains("There's nothing to undo.")
  expect app.sheet.plan == Plan.sample()
}

test "a walk that tips is still made, with a warning" {
  var app = App.new(Plan.sample())
  frame = frame_after(edit app, center_at(70, 0) + "g\r")
  expect app.sheet.plan.rows == plan_after("g\r").rows
  expect style_of(frame, "Made 8 rows of 100 ms, but this walk has trouble.") == styles.bad
  expect app.sheet.reviews.map(findings.trouble_words)
    == ["", "", "thin", "tip", "", "", "thin", "tip"]

  again = frame_after(edit app, "g" + fill(:stride, "20") + "\r")
  expect again.text().contains("no trouble")
  expect style_of(again, "Made 8 rows of 100 ms.") == styles.good
}

test "a walk that's slowed and has trouble says both" {
  screen = screen_after(center_at(70, 0) + "g" + fill(:row_time, "1") + "\r")
  expect screen.contains("Made 8 rows of 74 ms, slowed for the joints, but this walk has trouble.")
}
