// Lift sag, from entering it to the export and its warning.
import json
import server/scenarios { HostProcess, read_file, write_file }
import ./keystrokes { between, fill, home, right, to_angle, to_leg, to_sag, up }
import ./main {
  export_after, exported_rows, finish, on_machine, press, saved_before_sag, saved_plan, screen,
  start,
}
import ./plan { Plan }
import ./robot
import ./screens { message_line, plan_after, screen_after }
import ./troubled_walks { tips_halfway }

fn sags_after(keys: Str) -> List<Int> {
  plan_after(keys).robot.limbs.map(limb => Int(limb.lift_sag))
}

fn lifts(line: Str) -> Text {
  cells = line.split(',').list()
  List.filled_by(6, leg => Text(cells[2 + 3 * leg])).join(" ")
}

// Types the keys, exports, and returns the line above the line of keys.
fn message_after(program: HostProcess, keys: Str) -> Text {
  _ = export_after(program, keys)
  message_line(screen(program))
}

fn make_walk(row_time: Int) -> Text { "g" + fill(:row_time, "{row_time}") + "\r" }

const hurry_row_4 = up + home + "90\r"

test "the lift's sag is below the leg's weight, and is entered like any measure" {
  lines = screen_after(to_sag).lines().map(line => Text(line))
  at = lines.find_where(line => line.starts_with("leg weight, g")) else panic("it isn't shown")
  expect lines[at + 1].starts_with("lift sag, °               0    0    0    0    0    0")

  expect sags_after(to_sag + right + each("4\r", "]]]]][")) == [0, 4, 0, 0, 0, 0]
  expect sags_after(to_sag + "4\ra") == [4, 4, 4, 4, 4, 4]
}

test "a sag is a whole number from 0 to 30" {
  refused = to_sag + each("31\r", "-1\r", "2.5\r", "[")
  expect plan_after(refused) == Plan.sample()
  expect screen_after(refused + "u").contains("There's nothing to undo.")
  expect screen_after(to_sag + "31\r").contains("31 is outside 0 to 30.")

  expect sags_after(to_sag + "30\r") == [30, 0, 0, 0, 0, 0]
  expect plan_after(to_sag + "30\ru") == Plan.sample()
}

test "sag changes nothing on the walk's screen, or in a walk that's made" (sags: [robot.Sag; 6]) {
  plan = each(Plan.sample(), tips_halfway())
  var sagging = copy plan
  for leg, sag in sags { sagging.robot.limbs[leg].lift_sag = sag }
  keys = each("", "t...", "g\r")
  expect screen_after(keys, sagging, (125, 40)) == screen_after(keys, plan, (125, 40))
}

test "a file from before sag opens and exports as it did, and can be given a sag" with scenarios {
  on_machine(() => {
    write_file("walk.json", saved_before_sag)
    first = start()
    press(first, "e", "Exported 2 rows")
    expect exported_rows() == [
      "200,1500,1450,1500,1500,1733,1300,1500,1500,1500,1500,1733,1300,1500,1500,1500,1500,1733,1300",
      "200,1500,1683,1300,1500,1500,1500,1500,1733,1300,1500,1500,1500,1500,1733,1300,1500,1500,1500",
    ]

    press(first, to_sag, "lift sag, °               0    0    0    0    0    0")
    first.type_text(to_leg(:left_rear) + "3\r")
    expect finish(first) == 0
    press(start(), "\t", "lift sag, °               0    0    3    0    0    0")

    var expected = Plan.sample()
    expected.rows = [expected.rows[1], expected.rows[3]]
    for edit limb in expected.robot.limbs { limb.hip_length = 28 }
    expected.robot.limbs[0].shin_length = 82
    expected.robot.limbs[0].motors[1].zero = 1450
    expected.robot.limbs[2].lift_sag = 3
    expect saved_plan() == expected
  })
}

test "sag comes off the grounded lifts before they're rounded" with scenarios {
  on_machine(() => {
    program = start()
    expect export_after(program, to_sag)[0]
      == "200,1378,1489,1600,1656,1500,1522,1344,1500,1433,1344,1500,1433,1656,1500,1522,1378,1489,1600"

    lines = export_after(program, "4\ra")
    expect lines[0]
      == "200,1378,1444,1600,1656,1456,1522,1344,1456,1433,1344,1456,1433,1656,1456,1522,1378,1444,1600"
    expect lifts(lines[1]) == "1456 1733 1456 1733 1456 1733"

    press(program, "\t", "  1 200│ -11   -1    9│  14    0    2│ -14    0   -6│●●● ●●● ok 98")
    expect screen(program).contains("no trouble")
  })
}

test "one leg's sag works on a reversed motor, and changes no other column" with scenarios {
  on_machine(() => {
    program = start()
    before = export_after(program, "")
    to_steps = between(:limb(:lift_sag), :motor(:lift, :quarter_turn))
    after = export_after(program, to_sag + to_leg(:right_middle) + "6" + to_steps + "-1000\r")
    expect after.size == 4
    for at, line in before {
      var cells = line.split(',').map(cell => Text(cell))
      cells[14] = if at < 3 { "1567" } else { "1267" }
      expect after[at] == cells.join(",")
    }
  })
}

test "a lift gets its sag just when the table shows its foot on the ground" with scenarios {
  on_machine(() => {
    program = start()
    raised = export_after(program, to_sag + "4\ra\t" + to_angle(:left_middle, :lift) + "5\r")
    expect screen(program).contains("In the air: LM 6 mm.")
    expect lifts(raised[0]) == "1444 1556 1456 1456 1456 1444"

    to_tolerance = between(:limb(:lift_sag), :body(:ground_tolerance))
    grounded = export_after(program, "\t" + to_tolerance + "10\t")
    expect screen(program).lines()[3].contains("●●● ●●●")
    expect lifts(grounded[0]) == "1444 1511 1456 1456 1456 1444"
  })
}

test "a walk that's made gets its sag only as it's exported" with scenarios {
  on_machine(() => {
    program = start()
    lines = export_after(program, to_sag + "4\rag\r")
    expect screen(program).contains("  1 100│  10    0   -4│")
    expect lines.size == 8 and lines[0].starts_with("100,1611,1456,1456,")
    expect lifts(lines[1]) == "1733 1456 1733 1456 1733 1456"
  })
}

test "a sag that takes a lift past its limit stops the export, which says so" with scenarios {
  on_machine(() => {
    var plan = Plan.sample()
    (plan.robot.limbs[2].lift_sag, plan.robot.limbs[2].motors[1].low) = (4, -4)
    write_file("walk.json", json.encode(plan))
    write_file("motors.csv", "before")
    program = start()
    press(
      program,
      "\te",
      "Not exported: LR lift would need -5° with sag in row 3, outside -4° to 75°.",
    )
    expect screen(program).contains("Row 3") and read_file("motors.csv") == "before"

    // The cursor is on that lift.
    expect lifts(export_after(program, "]")[2]).starts_with("1500 1500 1456 ")
  })
}

test "an export says when sag makes the lifts of a walk that's made too fast" with scenarios {
  on_machine(() => {
    (sag, row_time, ending) = each(
      (10, 100, ", but with sag LF lift needs 104 ms in row 1."),
      (4, 1, ", but with sag LF lift needs 84 ms in row 1."),
      (4, 83, ", but with sag LF lift needs 84 ms in row 1."),
      (4, 84, "."),
      (0, 1, "."),
    )
    program = start()
    expect message_after(program, to_sag + "{sag}\ra" + make_walk(row_time))
      == "Exported 8 rows to motors.csv{ending}"
    expect screen(program).contains("8 rows in {8 * max(row_time, 74)} ms  no trouble")
    if sag == 4 {
      expect lifts(export_after(program, "")[1]) == "1733 1456 1733 1456 1733 1456"
    }
  })
}

test "an export names the lift that needs the longest, on the way to row 1 too" with scenarios {
  on_machine(() => {
    program = start()
    done = "Exported 4 rows to motors.csv"
    expect message_after(program, hurry_row_4 + to_sag + "5\r") == "{done}."
    expect message_after(program, "6\r") == "{done}, but with sag LF lift needs 94 ms in row 4."
    expect message_after(program, to_leg(:right_middle) + "8\r")
      == "{done}, but with sag RM lift needs 97 ms in row 4."
    expect screen(program).contains("no trouble")
  })
}

test "an export tells of both trouble and sag, on one line" with scenarios {
  on_machine(() => {
    program = start()
    to_center = between(:limb(:lift_sag), :body(:weight_x))
    expect message_after(program, hurry_row_4 + to_sag + "6\r" + to_center + "58\t")
      == "Exported motors.csv with trouble; with sag LF lift needs 94 ms in row 4."
    expect screen(program).count("thin") == 2 and not screen(program).contains("fast")
  })
}
