// What the user is told about an export.
import json
import server/scenarios { read_file, write_file }
import ./keystrokes { center_at, to_measure }
import ./main { exported_rows, finish, on_machine, press, screen, start }
import ./plan { Plan }
import ./robot { Motor }
import ./troubled_walks { Faults }

test "a walk that's made is exported and saved like any other" with scenarios {
  on_machine(() => {
    program = start()
    press(program, "g\re", "Exported 8 rows to motors.csv.")
    rows = exported_rows()
    expect rows.size == 8 and rows[0].starts_with("100,1611,1500,1456,")
    expect finish(program) == 0 and screen(start()).contains("8 rows in 800 ms  no trouble")
  })
}

test "a walk with trouble is exported with a warning" with scenarios {
  on_machine(() => {
    press(start(), "45\re", "but this walk still has trouble")
    expect read_file("motors.csv") is not none
  })
}

test "a thin walk is exported as it is, with a warning" with scenarios {
  on_machine(() => {
    program = start()
    press(program, "e", "Exported 4 rows to motors.csv.")
    untouched = read_file("motors.csv")
    write_file("motors.csv", "before")
    press(program, center_at(58, 0) + "e", "but this walk still has trouble.")
    expect read_file("motors.csv") == untouched
  })
}

test "each kind of trouble is enough for the warning" with scenarios {
  on_machine(() => {
    faults = each(Faults { tip: true }, Faults { drag: true }, Faults { fast: true })
    write_file("walk.json", json.encode(faults.plan()))
    press(start(), "e", "Exported 4 rows to motors.csv, but this walk still has trouble.")
  })
}

test "limits that have no step between them stop the export, which says so" with scenarios {
  on_machine(() => {
    var plan = Plan.sample()
    plan.robot.limbs[5].motors[0] = Motor {
      low: 1,
      high: 2,
      top_speed: 300,
      zero: 0,
      quarter_turn: 10,
    }

    for edit row in plan.rows { row.angles[5][0] = 1 }
    write_file("walk.json", json.encode(plan))
    press(start(), "e", "Not exported: RR hip has no whole motor position between its limits.")
    expect read_file("motors.csv") is none
  })
}

test "an angle outside its limits leaves the last export as it was" with scenarios {
  on_machine(() => {
    write_file("motors.csv", "before")
    program = start()
    press(
      program,
      to_measure(:motor(:hip, :high)) + "10\re",
      "LF hip is outside its limits in row 3.",
    )
    expect screen(program).contains("Row 3") and read_file("motors.csv") == "before"
  })
}
