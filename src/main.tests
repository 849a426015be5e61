// Runs the real main on a simulated machine, where waiting takes no time. Other files' tests use
// these helpers too.
import json
import extra/tui
import server/scenarios {
  HostProcess, becomes_true, read_file, run_command, start_command, wait, write_file,
}
import ./keystrokes { down, up }
import ./plan { Plan }

pub fn screen(program: HostProcess) -> Text {
  var pane = tui.Pane.new(80, 24, 0)
  _ = pane.push(program.terminal_output().bytes)
  pane.frame(0).text()
}

// Types the keys, and waits for the screen to show the text.
pub fn press(program: HostProcess, keys: Str, expected: Str) {
  program.type_text(keys)
  expect becomes_true(2s, () => screen(program).contains(expected))
}

pub fn start(arguments: Str = "walk.json") -> HostProcess {
  program = start_command(arguments, has_terminal: true)
  press(program, "", "left front")
  program
}

pub fn finish(program: HostProcess) -> Int? {
  program.type_text("q")
  program.wait_for_exit(10s)
}

pub fn on_machine(scene: fn()) { scenarios.run(main, autostart: false, scene) }

// `read_file` doesn't follow a link.
pub fn saved_plan(file: Str = "walk.json") -> Plan? {
  json.decode_saved<Plan>(try read_file(file)) catch e { panic("{e}") }
}

// The left front hip in row 1, which is where the cursor starts.
pub fn saved_angle(file: Str = "walk.json") -> Int? {
  (try saved_plan(file)).rows[0].angle(:left_front, :hip)
}

// The export's lines after the heading.
pub fn exported_rows(file: Str = "motors.csv") -> List<Text> {
  (read_file(file) else panic("it wasn't written")).lines()[1..].map(line => Text(line))
}

// Types the keys, exports, and returns the lines after the heading.
pub fn export_after(program: HostProcess, keys: Str) -> List<Text> {
  program.type_text(keys + "e")
  wait(1s)
  expect screen(program).contains("Exported")
  exported_rows()
}

// The program wrote this before it knew of sag.
pub const saved_before_sag: [u8] = embed "saved_before_sag.json"

test "the example in README.md goes from entering a robot to its export" with scenarios {
  on_machine(() => {
    program = start()
    press(program, "\t28\ra{down}62\ra{down}90\ra{up.repeat(6)}75\r", "its center forward, mm   75")
    press(program, "g\r", "Made 8 rows of 100 ms, but this walk has trouble.")
    press(program, "t", "99% of the way from row 3 to 4")
    press(program, "g{down}20\r\r", "8 rows in 800 ms  no trouble")
    press(program, "e", "Exported 8 rows to motors.csv.")
    expect finish(program) == 0
      and exported_rows()[..2] == [
        "100,1533,1500,1489,1467,1500,1500,1533,1500,1522,1533,1500,1522,1467,1500,1500,1533,1500,1489",
        "100,1511,1711,1311,1478,1500,1500,1511,1711,1322,1511,1500,1511,1478,1711,1311,1511,1500,1489",
      ]
  })
}

test "a new file starts as the sample, and isn't written until something changes" with scenarios {
  on_machine(() => {
    program = start()
    expect screen(program).contains("This is a sample.")
    expect finish(program) == 0 and read_file("walk.json") is none
  })
}

test "a file that isn't a valid plan is left alone" with scenarios {
  on_machine(() => {
    sample = json.encode(Plan.sample())
    text = each(
      Text("shopping list"),
      sample.replace(`"ms":200`, `"ms":0`),
      sample.replace(`"low":-45`, `"low":46`),
      sample.replace(`"body_grams":400`, `"body_grams":0`),
      sample.replace(`"lift_sag":0`, `"lift_sag":31`),
      sample.replace(`"quarter_turn":1000`, `"quarter_turn":0`),
      "{sample.cut_text(`"rows":`).0}\"rows\":[]\}",
    )
    write_file("walk.json", text)
    result = run_command("walk.json")
    expect result.exit_code == 1 and result.stderr.contains("can't read")
    expect read_file("walk.json") == text
  })
}

test "it says so if there's no terminal or no file" with scenarios {
  on_machine(() => {
    expect run_command("walk.json").stderr.contains("can't use the terminal")
    expect run_command("").exit_code == 2
  })
}
