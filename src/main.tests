// Runs the real main on a simulated machine, where waiting takes no time. Other files' tests use
// these helpers too.
import extra/tui
import server/scenarios {
  HostProcess, becomes_true, read_file, run_command, start_command, wait, write_file,
}
import ./keystrokes { backspace, between, fill, home, to_angle, to_leg, to_measure, to_sag, up }
import ./measures { Measure }
import ./screens { message_line }

pub fn screen(program: HostProcess) -> Text {
  var pane = tui.Pane.new(80, 24, 0)
  _ = pane.push(program.terminal_output().bytes)
  pane.frame(0).text()
}

// Types the keys, and waits for the screen to show the text.
pub fn press(program: HostProcess, keys: Str, expected: Str) {
  program.type_text(keys)
  expect becomes_true(2s, () => screen(program).contains(expected))
}

pub fn start(arguments: Str = "walk.json") -> HostProcess {
  program = start_command(arguments, has_terminal: true)
  press(program, "", "left front")
  program
}

pub fn finish(program: HostProcess) -> Int? {
  program.type_text("q")
  program.wait_for_exit(10s)
}

pub fn on_machine(scene: fn()) { scenarios.run(main, autostart: false, scene) }

// `read_file` doesn't follow a link.
pub fn saved_plan(file: Str = "walk.json") -> Plan? {
  json.decode_saved<Plan>(try read_file(file)) catch e { panic("{e}") }
}

// The left front hip in row 1, which is where the cursor starts.
pub fn saved_angle(file: Str = "walk.json") -> Int? {
  (try saved_plan(file)).rows[0].angle(:left_front, :hip)
}

// The export's lines after the heading.
pub fn exported_rows(file: Str = "motors.csv") -> List<Text> {
  (read_file(file) else panic("it wasn't written")).lines()[1..].map(line => Text(line))
}

// Types the keys, exports, and returns the lines after the heading.
pub fn export_after(program: HostProcess, keys: Str) -> List<Text> {
  program.type_text(keys + "e")
  wait(1s)
  expect screen(program).contains("Exported")
  exported_rows()
}

// The program wrote this before it knew of sag.
pub const saved_before_sag: [u8] = embed "saved_before_sag.json"

test "a new file starts as the sample, and isn't written until something changes" with scenarios {
  on_machine(() => {
    program = start()
    expect screen(program).contains("This is a sample.")
    expect finish(program) == 0 and read_file("walk.json") is none
  })
}

test "a file that isn't a valid plan is left alone" with scenarios {
  on_machine(() => {
    sample = json.encode(Plan.sample())
    text = each(
      Text("shopping list"),
      sample.replace(`"ms":200`, `"ms":0`),
      sample.replace(`"low":-45`, `"low":46`),
      sample.replace(`"body_grams":400`, `"body_grams":0`),
      sample.replace(`"lift_sag":0`, `"lift_sag":31`),
      sample.replace(`"quarter_turn":1000`, `"quarter_turn":0`),
      "{sample.cut_text(`"rows":`).0}\"rows\":[]\}",
    )
    write_file("walk.json", text)
    result = run_command("walk.json")
    expect result.exit_code == 1 and result.stderr.contains("can't read")
    expect read_file("walk.json") == text
  })
}

test "it says so if there's no terminal or no file" with scenarios {
  on_machine(() => {
    expect run_command("walk.json").stderr.contains("can't use the terminal")
    expect run_command("").exit_code == 2
  })
}

const hip_zero = Measure.motor(:hip, :zero)

test "a position with a comma or a space is refused, and isn't exported or saved" with scenarios {
  on_machine(() => {
    (program, text) = (start(), each("1,500", "1 500"))
    press(program, to_measure(hip_zero) + text + "\r", "\"{text}\": a whole number is needed")
    expect screen(program).contains("hip motor at 0°        1500 1500")
    expect read_file("motors.csv") is none

    exports = each(true, false)
    if exports {
      press(program, "e", "Exported 4 rows")
      expect exported_rows()[0].starts_with("200,1378,")
    }

    expect finish(program) == 0 and read_file("walk.json") is none
    expect (read_file("motors.csv") is not none) == exports
  })
}

test "a unit after an angle is refused, and no row is deleted or exported" with scenarios {
  on_machine(() => {
    program = start()
    press(program, "20deg\r", "Can't read 20deg as a number.")
    expect screen(program).contains("4 rows in 800 ms") and screen(program).contains("1 200│ -11")
    press(program, "u", "There's nothing to undo.")
    expect finish(program) == 0
    expect read_file("motors.csv") is none and read_file("walk.json") is none
  })
}

test "a unit or an exponent in a measure is refused, and a works after Enter" with scenarios {
  on_machine(() => {
    program = start()
    thigh = Measure.limb(:thigh_length)
    press(program, to_measure(thigh) + "6cm\r", "Can't read 6cm as a number.")
    press(program, between(thigh, hip_zero) + "1e3\r", "Can't read 1e3 as a number.")
    expect screen(program).contains("hip motor at 0°        1500 1500")
    press(program, between(hip_zero, thigh), "thigh length, mm         55   55")
    press(program, "62\ra", "thigh length, mm         62   62   62   62   62   62")
    expect finish(program) == 0 and read_file("motors.csv") is none
  })
}

test "quit, nudge and help are typed in mid-number, and work once it's entered" with scenarios {
  on_machine(() => {
    program = start()
    press(program, "5q]?", "5q]?_")
    typing = screen(program)
    keys = typing.lines()[23]
    expect not typing.contains("Help")
    expect keys.contains("Enter") and keys.contains("Esc") and not keys.contains("q")

    press(program, backspace.repeat(3) + "\r", "1 200│   5")
    press(program, "]", "1 200│   6")
    expect finish(program) == 0 and saved_angle() == 6
  })
}

test "a file from before sag opens and exports as it did, and can be given a sag" with scenarios {
  on_machine(() => {
    write_file("walk.json", saved_before_sag)
    first = start()
    press(first, "e", "Exported 2 rows")
    expect exported_rows() == [
      "200,1500,1450,1500,1500,1733,1300,1500,1500,1500,1500,1733,1300,1500,1500,1500,1500,1733,1300",
      "200,1500,1683,1300,1500,1500,1500,1500,1733,1300,1500,1500,1500,1500,1733,1300,1500,1500,1500",
    ]

    press(first, to_sag, "lift sag, °               0    0    0    0    0    0")
    first.type_text(to_leg(:left_rear) + "3\r")
    expect finish(first) == 0
    press(start(), "\t", "lift sag, °               0    0    3    0    0    0")

    var expected = Plan.sample()
    expected.rows = [expected.rows[1], expected.rows[3]]
    for edit limb in expected.robot.limbs { limb.hip_length = 28 }
    expected.robot.limbs[0].shin_length = 82
    expected.robot.limbs[0].motors[1].zero = 1450
    expected.robot.limbs[2].lift_sag = 3
    expect saved_plan() == expected
  })
}

fn lifts(line: Str) -> Text {
  cells = line.split(',').list()
  List.filled_by(6, leg => Text(cells[2 + 3 * leg])).join(" ")
}

test "sag comes off the grounded lifts before they're rounded" with scenarios {
  on_machine(() => {
    program = start()
    expect export_after(program, to_sag)[0]
      == "200,1378,1489,1600,1656,1500,1522,1344,1500,1433,1344,1500,1433,1656,1500,1522,1378,1489,1600"

    lines = export_after(program, "4\ra")
    expect lines[0]
      == "200,1378,1444,1600,1656,1456,1522,1344,1456,1433,1344,1456,1433,1656,1456,1522,1378,1444,1600"
    expect lifts(lines[1]) == "1456 1733 1456 1733 1456 1733"

    press(program, "\t", "  1 200│ -11   -1    9│  14    0    2│ -14    0   -6│●●● ●●● ok 98")
    expect screen(program).contains("no trouble")
  })
}

test "one leg's sag works on a reversed motor, and changes no other column" with scenarios {
  on_machine(() => {
    program = start()
    before = export_after(program, "")
    to_steps = between(:limb(:lift_sag), :motor(:lift, :quarter_turn))
    after = export_after(program, to_sag + to_leg(:right_middle) + "6" + to_steps + "-1000\r")
    expect after.size == 4
    for at, line in before {
      var cells = line.split(',').map(cell => Text(cell))
      cells[14] = if at < 3 { "1567" } else { "1267" }
      expect after[at] == cells.join(",")
    }
  })
}

test "a lift gets its sag just when the table shows its foot on the ground" with scenarios {
  on_machine(() => {
    program = start()
    raised = export_after(program, to_sag + "4\ra\t" + to_angle(:left_middle, :lift) + "5\r")
    expect screen(program).contains("In the air: LM 6 mm.")
    expect lifts(raised[0]) == "1444 1556 1456 1456 1456 1444"

    to_tolerance = between(:limb(:lift_sag), :body(:ground_tolerance))
    grounded = export_after(program, "\t" + to_tolerance + "10\t")
    expect screen(program).lines()[3].contains("●●● ●●●")
    expect lifts(grounded[0]) == "1444 1511 1456 1456 1456 1444"
  })
}

test "a walk that's made gets its sag only as it's exported" with scenarios {
  on_machine(() => {
    program = start()
    lines = export_after(program, to_sag + "4\rag\r")
    expect screen(program).contains("  1 100│  10    0   -4│")
    expect lines.size == 8 and lines[0].starts_with("100,1611,1456,1456,")
    expect lifts(lines[1]) == "1733 1456 1733 1456 1733 1456"
  })
}

test "a sag that takes a lift past its limit stops the export, which says so" with scenarios {
  on_machine(() => {
    var plan = Plan.sample()
    (plan.robot.limbs[2].lift_sag, plan.robot.limbs[2].motors[1].low) = (4, -4)
    write_file("walk.json", json.encode(plan))
    write_file("motors.csv", "before")
    program = start()
    press(
      program,
      "\te",
      "Not exported: LR lift would need -5° with sag in row 3, outside -4° to 75°.",
    )
    expect screen(program).contains("Row 3") and read_file("motors.csv") == "before"

    // The cursor is on that lift.
    expect lifts(export_after(program, "]")[2]).starts_with("1500 1500 1456 ")
  })
}

// Types the keys, exports, and returns the line above the line of keys.
fn message_after(program: HostProcess, keys: Str) -> Text {
  _ = export_after(program, keys)
  message_line(screen(program))
}

fn make_walk(row_time: Int) -> Text { "g" + fill(:row_time, "{row_time}") + "\r" }

test "an export says when sag makes the lifts of a walk that's made too fast" with scenarios {
  on_machine(() => {
    (sag, row_time, ending) = each(
      (10, 100, ", but with sag LF lift needs 104 ms in row 1."),
      (4, 1, ", but with sag LF lift needs 84 ms in row 1."),
      (4, 83, ", but with sag LF lift needs 84 ms in row 1."),
      (4, 84, "."),
      (0, 1, "."),
    )
    program = start()
    expect message_after(program, to_sag + "{sag}\ra" + make_walk(row_time))
      == "Exported 8 rows to motors.csv{ending}"
    expect screen(program).contains("8 rows in {8 * max(row_time, 74)} ms  no trouble")
    if sag == 4 {
      expect lifts(export_after(program, "")[1]) == "1733 1456 1733 1456 1733 1456"
    }
  })
}

const hurry_row_4 = up + home + "90\r"

test "an export names the lift that needs the longest, on the way to row 1 too" with scenarios {
  on_machine(() => {
    program = start()
    done = "Exported 4 rows to motors.csv"
    expect message_after(program, hurry_row_4 + to_sag + "5\r") == "{done}."
    expect message_after(program, "6\r") == "{done}, but with sag LF lift needs 94 ms in row 4."
    expect message_after(program, to_leg(:right_middle) + "8\r")
      == "{done}, but with sag RM lift needs 97 ms in row 4."
    expect screen(program).contains("no trouble")
  })
}

test "an export tells of both trouble and sag, on one line" with scenarios {
  on_machine(() => {
    program = start()
    to_center = between(:limb(:lift_sag), :body(:weight_x))
    expect message_after(program, hurry_row_4 + to_sag + "6\r" + to_center + "58\t")
      == "Exported motors.csv with trouble; with sag LF lift needs 94 ms in row 4."
    expect screen(program).count("thin") == 2 and not screen(program).contains("fast")
  })
}

test "a number with a byte that isn't UTF-8 is refused, and the next is taken" with scenarios {
  on_machine(() => {
    program = start()
    runs: List<List<u8>> = [[0x96, 0x32, 0x30], [0x32, 0xbd], [0x31, 0xe9, 0x32], [0x32, 0xe9]]
    for run in runs {
      program.type_bytes(run)
      press(program, "\r", "Can't read ")
      press(program, "u", "There's nothing to undo.")
      expect screen(program).contains("1 200│ -11")
    }

    press(program, "20\r", "1 200│  20")
  })
}
