// Runs the real main on a simulated machine, where waiting takes no time. Other files' tests use
// these helpers too.
import extra/tui
import server/scenarios {
  HostProcess, becomes_true, read_file, run_command, start_command, wait, write_file,
}
import ./keystrokes { backspace, between, to_measure }
import ./measures { Measure }

pub fn screen(program: HostProcess) -> Text {
  var pane = tui.Pane.new(80, 24, 0)
  _ = pane.push(program.terminal_output().bytes)
  pane.frame(0).text()
}

// Types the keys, and waits for the screen to show the text.
pub fn press(program: HostProcess, keys: Str, expected: Str) {
  program.type_text(keys)
  expect becomes_true(2s, () => screen(program).contains(expected))
}

pub fn start(arguments: Str = "walk.json") -> HostProcess {
  program = start_command(arguments, has_terminal: true)
  press(program, "", "left front")
  program
}

pub fn finish(program: HostProcess) -> Int? {
  program.type_text("q")
  program.wait_for_exit(10s)
}

pub fn on_machine(scene: fn()) { scenarios.run(main, autostart: false, scene) }

// `read_file` doesn't follow a link.
pub fn saved_plan(file: Str = "walk.json") -> Plan? {
  json.decode_saved<Plan>(try read_file(file)) catch e { panic("{e}") }
}

// The left front hip in row 1, which is where the cursor starts.
pub fn saved_angle(file: Str = "walk.json") -> Int? {
  (try saved_plan(file)).rows[0].angle(:left_front, :hip)
}

// The export's lines after the heading.
pub fn exported_rows(file: Str = "motors.csv") -> List<Text> {
  (read_file(file) else panic("it wasn't written")).lines()[1..].map(line => Text(line))
}

// Types the keys, exports, and returns the lines after the heading.
pub fn export_after(program: HostProcess, keys: Str) -> List<Text> {
  program.type_text(keys + "e")
  wait(1s)
  expect screen(program).contains("Exported")
  exported_rows()
}

// The program wrote this before it knew of sag.
pub const saved_before_sag: [u8] = embed "saved_before_sag.json"

test "a new file starts as the sample, and isn't written until something changes" with scenarios {
  on_machine(() => {
    program = start()
    expect screen(program).contains("This is a sample.")
    expect finish(program) == 0 and read_file("walk.json") is none
  })
}

test "a file that isn't a valid plan is left alone" with scenarios {
  on_machine(() => {
    sample = json.encode(Plan.sample())
    text = each(
      Text("shopping list"),
      sample.replace(`"ms":200`, `"ms":0`),
      sample.replace(`"low":-45`, `"low":46`),
      sample.replace(`"body_grams":400`, `"body_grams":0`),
      sample.replace(`"lift_sag":0`, `"lift_sag":31`),
      sample.replace(`"quarter_turn":1000`, `"quarter_turn":0`),
      "{sample.cut_text(`"rows":`).0}\"rows\":[]\}",
    )
    write_file("walk.json", text)
    result = run_command("walk.json")
    expect result.exit_code == 1 and result.stderr.contains("can't read")
    expect read_file("walk.json") == text
  })
}

test "it says so if there's no terminal or no file" with scenarios {
  on_machine(() => {
    expect run_command("walk.json").stderr.contains("can't use the terminal")
    expect run_command("").exit_code == 2
  })
}

const hip_zero = Measure.motor(:hip, :zero)

test "a position with a comma or a space is refused, and isn't exported or saved" with scenarios {
  on_machine(() => {
    (program, text) = (start(), each("1,500", "1 500"))
    press(program, to_measure(hip_zero) + text + "\r", "\"{text}\": a whole number is needed")
    expect screen(program).contains("hip motor at 0°        1500 1500")
    expect read_file("motors.csv") is none

    exports = each(true, false)
    if exports {
      press(program, "e", "Exported 4 rows")
      expect exported_rows()[0].starts_with("200,1378,")
    }

    expect finish(program) == 0 and read_file("walk.json") is none
    expect (read_file("motors.csv") is not none) == exports
  })
}

test "a unit after an angle is refused, and no row is deleted or exported" with scenarios {
  on_machine(() => {
    program = start()
    press(program, "20deg\r", "Can't read 20deg as a number.")
    expect screen(program).contains("4 rows in 800 ms") and screen(program).contains("1 200│ -11")
    press(program, "u", "There's nothing to undo.")
    expect finish(program) == 0
    expect read_file("motors.csv") is none and read_file("walk.json") is none
  })
}

test "a unit or an exponent in a measure is refused, and a works after Enter" with scenarios {
  on_machine(() => {
    program = start()
    thigh = Measure.limb(:thigh_length)
    press(program, to_measure(thigh) + "6cm\r", "Can't read 6cm as a number.")
    press(program, between(thigh, hip_zero) + "1e3\r", "Can't read 1e3 as a number.")
    expect screen(program).contains("hip motor at 0°        1500 1500")
    press(program, between(hip_zero, thigh), "thigh length, mm         55   55")
    press(program, "62\ra", "thigh length, mm         62   62   62   62   62   62")
    expect finish(program) == 0 and read_file("motors.csv") is none
  })
}

test "quit, nudge and help are typed in mid-number, and work once it's entered" with scenarios {
  on_machine(() => {
    program = start()
    press(program, "5q]?", "5q]?_")
    typing = screen(program)
    keys = typing.lines()[23]
    expect not typing.contains("Help")
    expect keys.contains("Enter") and keys.contains("Esc") and not keys.contains("q")

    press(program, backspace.repeat(3) + "\r", "1 200│   5")
    press(program, "]", "1 200│   6")
    expect finish(program) == 0 and saved_angle() == 6
  })
}

test "a number with a byte that isn't UTF-8 is refused, and the next is taken" with scenarios {
  on_machine(() => {
    program = start()
    runs: List<List<u8>> = [[0x96, 0x32, 0x30], [0x32, 0xbd], [0x31, 0xe9, 0x32], [0x32, 0xe9]]
    for run in runs {
      program.type_bytes(run)
      press(program, "\r", "Can't read ")
      press(program, "u", "There's nothing to undo.")
      expect screen(program).contains("1 200│ -11")
    }

    press(program, "20\r", "1 200│  20")
  })
}
