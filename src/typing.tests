// Typing, erasing and pasting numbers.
import extra/term_ui as ui
import extra/tui
import server/scenarios { read_file }
import ./app { App }
import ./keystrokes {
  all_keys, backspace, between, ctrl_h, down, escape, paste_end, paste_start, pasted,
  printable_ascii, right, to_measure,
}
import ./main { exported_rows, finish, on_machine, press, saved_angle, screen, start }
import ./measures { Measure }
import ./plan { Plan }
import ./screens { answers, frame_after, plan_after, render, screen_after, selected_after }

// A cell of either screen, by the keys that reach it.
type Cell { is_robot: Bool, downs: Downs, rights: Rights }
type Downs = Int where 0 <= it <= 27
type Rights = Int where 0 <= it <= 18

fn app_at(cell: Cell) -> App {
  var app = App.new(Plan.sample())
  if cell.is_robot { app.run(:switch_screen) }
  app.run(:move(:first))
  for _ in 0..cell.downs { app.run(:move(:down)) }
  for _ in 0..cell.rights { app.run(:move(:right)) }
  app
}

const first_chars = "0123456789-+_−x½"
const later_chars = "0123456789-., /+;_xE°½deq]"

fn pick(chars: Str, choice: u8) -> Char { chars.char_list()[choice % chars.char_count()] }

// What people put between thousands or before decimals, in one country or another.
const digit_marks = ".,'’·_ \u{a0}\u{202f}"

const hip_zero = Measure.motor(:hip, :zero)

// Sends the bytes as they are, followed by a pause.
fn type_bytes(edit app: App, bytes: [u8]) {
  var session = ui.Session.new((80, 24)), parser = tui.InputParser.new(4096)
  parser.push(bytes)
  parser.flush()
  while parser.next_without_alt() is some(event) { session.send_event(event) }
  _ = render(edit session, edit app)
}

test "in any cell, what's typed is stored as it was typed, or is refused and nothing changes" (
  cell: Cell,
  first: u8,
  later: List<u8>,
) {
  var app = app_at(cell), text = "{pick(first_chars, first)}"
  for choice in later.first_items(5) { text.push_char(pick(later_chars, choice)) }
  cursor = copy app.cursor

  expect frame_after(edit app, text).text().contains("{text}_")
  expect app.sheet.plan == Plan.sample() and app.cursor == cursor

  entered = frame_after(edit app, "\r")
  expect app.typed == "" and app.cursor == cursor
  notice = copy app.notice else {
    expect text.to_int() is some(number) and ui.highlighted_text(entered).trim() == "{number}"
    return
  }

  expect notice.is_warning and app.sheet.plan == Plan.sample()
  expect frame_after(edit app, "u").text().contains("There's nothing to undo.")
  if text.has('.') or text.has(',') {
    expect notice.text.contains(text) and notice.text.contains("a whole number is needed")
  }
}

test "in any cell, every printable character joins what's typed, and does nothing else" (
  cell: Cell,
  first: u8,
  other: Char,
) {
  var app = app_at(cell), expected = copy app
  var text = "{pick(first_chars, first)}{printable_ascii.join("")}"
  if not other.is_unsafe_to_print() and other >= ' ' { text.push_char(other) }
  _ = frame_after(edit app, text)
  expect app.typed == text

  _ = frame_after(edit app, escape)
  expect app == expected
}

test "quit, nudge and help are typed in mid-number, and work once it's entered" with scenarios {
  on_machine(() => {
    program = start()
    press(program, "5q]?", "5q]?_")
    typing = screen(program)
    keys = typing.lines()[23]
    expect not typing.contains("Help")
    expect keys.contains("Enter") and keys.contains("Esc") and not keys.contains("q")

    press(program, backspace.repeat(3) + "\r", "1 200│   5")
    press(program, "]", "1 200│   6")
    expect finish(program) == 0 and saved_angle() == 6
  })
}

test "while something is typed, the line of keys offers none that would only be typed" (
  cell: Cell,
) {
  var app = app_at(cell)
  usual = frame_after(edit app, "").text()
  expect frame_after(edit app, each("5", "x")).text().lines()[23].trim()
    == "Enter sets it  Esc drops it  Backspace erases"
  expect frame_after(edit app, each(escape, backspace)).text() == usual
}

test "the key that tries to enter a refused number does nothing but say so" {
  key = each(all_keys.filter(key => key != backspace and not printable_ascii.has(key)))
  var app = app_at(Cell { is_robot: each(false, true), downs: 1, rights: 1 }), expected = copy app
  _ = frame_after(edit app, each("99999", "-", "2.5") + key)
  expected.warn(app.notice?.text else panic("it wasn't refused"))
  expect app == expected
}

test "a length with a point is refused, for one leg or for all" {
  keys = to_measure(:limb(:thigh_length)) + "62.5\r"
  expect plan_after(keys + each("", "a")) == Plan.sample()
  expect screen_after(keys).contains(`Can't take "62.5": a whole number is needed`)
  expect screen_after(keys + "u").contains("There's nothing to undo.")
}

test "a point shows with what's being typed, and Backspace takes it away" {
  typing = screen_after("-12.5")
  expect typing.contains("-12.5_") and typing.contains("Row 1")

  refused = "-12.5" + right
  expect screen_after(refused).contains("a whole number is needed")
  expect selected_after(refused) == "-11" and plan_after(refused) == Plan.sample()
  expect selected_after(refused + "-12.5" + backspace + backspace + "\r") == "-12"
}

test "a point or a comma steps only while nothing is typed" {
  expect screen_after(".").contains("5% of the way from row 1 to 2")
  keys = ".7." + each(Text(escape), backspace + backspace) + ",,"
  expect screen_after(keys).contains("95% of the way from row 4 to 1")
  expect plan_after(keys) == Plan.sample()

  expect screen_after("-.,").contains("-.,_") and screen_after("-.,").contains("Row 1")
  expect screen_after(".5").contains("5% of the way") and selected_after(".5\r") == "5"
}

test "a stray key in a number gets it refused, but a plus sign may come first" {
  text = each("1/2", "6;5", "2+3", "6·5")
  expect plan_after(text + "\r") == Plan.sample()
  expect screen_after(text + "\r").contains("Can't read {text} as a number.")
  expect selected_after("+5\r") == "5" and selected_after("1x" + backspace + "2\r") == "12"
}

test "a slip for the minus sign gets the number refused, and doesn't leave it positive" {
  text = each("_20", "−20", "–20")
  expect plan_after(text + "\r") == Plan.sample()
  expect screen_after(text + "\r").contains("Can't read {text} as a number.")
}

test "in any cell, a mark between digits gets the number refused, and doesn't split it" (
  cell: Cell,
  before: i8,
  after: u8,
) {
  var app = app_at(cell), expected = copy app
  text = "{before}{each(digit_marks.char_list())}{after}"
  _ = frame_after(edit app, text + "\r")
  refusal = app.notice?.text else panic("{text} wasn't refused")
  expected.warn(refusal)
  expect refusal.contains(text) and app == expected
}

test "a position with a comma or a space is refused, and isn't exported or saved" with scenarios {
  on_machine(() => {
    (program, text) = (start(), each("1,500", "1 500"))
    press(program, to_measure(hip_zero) + text + "\r", "\"{text}\": a whole number is needed")
    expect screen(program).contains("hip motor at 0°        1500 1500")
    expect read_file("motors.csv") is none

    exports = each(true, false)
    if exports {
      press(program, "e", "Exported 4 rows")
      expect exported_rows()[0].starts_with("200,1378,")
    }

    expect finish(program) == 0 and read_file("walk.json") is none
    expect (read_file("motors.csv") is not none) == exports
  })
}

test "a unit after an angle is refused, and no row is deleted or exported" with scenarios {
  on_machine(() => {
    program = start()
    press(program, "20deg\r", "Can't read 20deg as a number.")
    expect screen(program).contains("4 rows in 800 ms") and screen(program).contains("1 200│ -11")
    press(program, "u", "There's nothing to undo.")
    expect finish(program) == 0
    expect read_file("motors.csv") is none and read_file("walk.json") is none
  })
}

test "a unit or an exponent in a measure is refused, and a works after Enter" with scenarios {
  on_machine(() => {
    program = start()
    thigh = Measure.limb(:thigh_length)
    press(program, to_measure(thigh) + "6cm\r", "Can't read 6cm as a number.")
    press(program, between(thigh, hip_zero) + "1e3\r", "Can't read 1e3 as a number.")
    expect screen(program).contains("hip motor at 0°        1500 1500")
    press(program, between(hip_zero, thigh), "thigh length, mm         55   55")
    press(program, "62\ra", "thigh length, mm         62   62   62   62   62   62")
    expect finish(program) == 0 and read_file("motors.csv") is none
  })
}

test "Ctrl-H erases in a cell and in the form, and with nothing typed changes no cell" {
  expect plan_after("1{ctrl_h}2\r").rows[0].angle(:left_front, :hip) == 2
  expect answers(screen_after("g{down}9{ctrl_h}40\r")) == "‹ tripod › 40 0 0 20 80 100"
  expect plan_after(each("", "\t") + ctrl_h + "\r") == Plan.sample()
}

test "among any keys, it makes no difference which code is sent for Backspace" (choices: List<u8>) {
  keys =
    choices.first_items(8).map(choice => all_keys[choice % all_keys.size] + "12".repeat(choice % 2))
  start = each("", "\t", "g{down}")
  var by_ctrl_h = App.new(Plan.sample()), by_delete = copy by_ctrl_h
  _ = frame_after(edit by_ctrl_h, start + keys.join(ctrl_h))
  _ = frame_after(edit by_delete, start + keys.join(backspace))
  expect by_ctrl_h == by_delete
}

test "a number can be pasted, in part or along with the end of its line" {
  keys = each(pasted("-25"), "-" + pasted("2") + "5", pasted("-25\r\n"))
  expect plan_after(keys + "\r").rows[0].angle(:left_front, :hip) == -25
}

test "in any cell, it makes no difference which part of a number is pasted" (
  cell: Cell,
  first: u8,
  later: List<u8>,
) {
  chars =
    [pick(first_chars, first)] + later.first_items(5).map(choice => pick("0123456789-.,x½", choice))
  parts = chars.map(char => "{char}")
  from = each(0..parts.size)
  to = each(from + 1..=parts.size)
  keys = parts[..from].join("") + pasted(parts[from..to].join("")) + parts[to..].join("")

  var by_paste = app_at(cell), by_keys = copy by_paste
  _ = frame_after(edit by_paste, keys + "\r")
  _ = frame_after(edit by_keys, parts.join("") + "\r")
  expect by_paste == by_keys
}

test "whatever is pasted is only typed, and never obeyed" (cell: Cell, text: Text) {
  var app = app_at(cell), expected = copy app
  commands = all_keys.filter(key => not key.starts_with(escape)).join("")
  _ = frame_after(edit app, pasted(commands + text.replace(escape, "")))
  expect app.typed.starts_with(commands.trim_start())

  app.run(:cancel)
  expect app == expected
}

test "a dialog keeps a paste from the table" {
  expect plan_after(each("c", "?") + pasted("25") + escape + "\r") == Plan.sample()
}

test "in any cell or the form, bytes that aren't UTF-8 are typed, and the number is refused" (
  cell: Cell,
  first: u8,
  later: List<u8>,
) {
  // The first is never ASCII, and those after it are digits now and then.
  noise = [first | 0x80]
    + later.first_items(4).map(byte => if byte < 40 { '0' + byte % 10 } else { byte | 0x80 })
  if noise.utf8() is not none { return }

  var app = app_at(cell)
  if each(false, true) { _ = frame_after(edit app, "g" + down) }
  var expected = copy app
  (before, after) = each(("", "20"), ("2", ""), ("1", "2"), ("", "d"))
  (opening, closing) = each(("", ""), (paste_start, paste_end))
  type_bytes(edit app, concat([before, opening, noise, closing, after]))
  expect app.typed.contains("\u{fffd}")
  expect app.typed.starts_with(before) and app.typed.ends_with(after)

  _ = frame_after(edit app, "\r")
  expected.warn(app.notice?.text else panic("it wasn't refused"))
  expect app == expected
}

test "a byte that isn't UTF-8 can be erased, and a dialog keeps it from the table" {
  var app = App.new(Plan.sample())
  type_bytes(edit app, concat([each("c", "?"), [0xbd], escape]))
  expect app == App.new(Plan.sample())

  type_bytes(edit app, concat(["2", [0xbd], backspace, "\r"]))
  expect app.sheet.plan.rows[0].angle(:left_front, :hip) == 2
}

test "a number with a byte that isn't UTF-8 is refused, and the next is taken" with scenarios {
  on_machine(() => {
    program = start()
    runs: List<List<u8>> = [[0x96, 0x32, 0x30], [0x32, 0xbd], [0x31, 0xe9, 0x32], [0x32, 0xe9]]
    for run in runs {
      program.type_bytes(run)
      press(program, "\r", "Can't read ")
      press(program, "u", "There's nothing to undo.")
      expect screen(program).contains("1 200│ -11")
    }

    press(program, "20\r", "1 200│  20")
  })
}

test "a terminal's report, or a key that has no job, isn't typed" {
  expect plan_after("1" + each("\x1b[?62;c", "\x1b[99~", "\x1b[I", "\x1bOP") + "2\r")
    == plan_after("12\r")
}
