// What the user is told about an export.
import json
import server/scenarios { read_file, write_file }
import ./keystrokes { center_at, to_measure }
import ./main { exported_rows, finish, on_machine, press, screen, start }
import ./plan { Row }
import ./robot { Motor }
import ./troubled_walks { Faults }

test "a walk that's made is exported and saved like any other" with scenarios {
  on_machine(() => {
    program = start()
    press(program, "g\re", "Exported 8 rows to motors.csv.")
    rows = exported_rows()
    expect rows.size == 8 and rows[0].starts_with("100,1611,1500,1456,")
    expect finish(program) == 0 and screen(start()).contains("8 rows in 800 ms  no trouble")
  })
}

test "a walk with trouble is exported with a warning" with scenarios {
  on_machine(() => {
    press(start(), "45\re", "but this walk still has trouble")
    expect read_file("motors.csv") is not none
  })
}

test "a thin walk is exported as it is, with a warning" with scenarios {
  on_machine(() => {
    program = start()
    press(program, "e", "Exported 4 rows to motors.csv.")
    untouched = read_file("motors.csv")
    write_file("motors.csv", "before")
    press(program, center_at(58, 0) + "e", "but this walk still has trouble.")
    expect read_file("motors.csv") == untouched
  })
}

test "each kind of trouble is enough for the warning" with scenarios {
  on_machine(() => {
    faults = each(Faults { tip: true }, Faults { drag: true }, Faults { fast: true })
    write_file("walk.json", json.encode(faults.plan()))
    press(start(), "e", "Exported 4 rows to motors.csv, but this walk still has trouble.")
  })
}

test "limits that have no step between them stop the export, which says so" with scenarios {
  on_machine(() => {
    var plan = Plan.sample()
    plan.robot.limbs[5].motors[0] = Motor {
      low: 1,
      high: 2,
      top_speed: 300,
      zero: 0,
      quarter_turn: 10,
    }

    for edit row in plan.rows { row.angles[5][0] = 1 }
    write_file("walk.json", json.encode(plan))
    press(start(), "e", "Not exported: RR hip has no whole motor position between its limits.")
    expect read_file("motors.csv") is none
  })
}

test "an angle outside its limits leaves the last export as it was" with scenarios {
  on_machine(() => {
    write_file("motors.csv", "before")
    program = start()
    press(
      program,
      to_measure(:motor(:hip, :high)) + "10\re",
      "LF hip is outside its limits in row 3.",
    )
    expect screen(program).contains("Row 3") and read_file("motors.csv") == "before"
  })
}

type Lift = Int where 0 <= it <= 12
type Pace = Int where 1 <= it <= 12
type Haste = Int where 1 <= it <= 3

// The ranges are small, so that there are ties and moves at just the top speed.
test "an export's message goes by the angles in the file" (
  legs: [(robot.Sag, Haste); 6],
  rows: [([Lift; 6], Pace); 3],
  is_still: Bool,
) {
  var plan = Plan.sample()
  plan.robot.slip_tolerance = 100
  plan.rows = rows.map(((lifts, pace)) => Row {
    ms: 20 * pace,
    angles: robot.per_leg(leg => [0, if is_still and leg % 2 == 0 { 0 } else { lifts[leg] }, 0]),
  })

  // A step is a degree, so each position is the angle that's sent.
  for leg, (sag, haste) in legs {
    edit limb = plan.robot.limbs[leg]
    limb.lift_sag = sag / 5 * 5
    limb.motors[1] = Motor { ..limb.motors[1], top_speed: 100 * haste, zero: 0, quarter_turn: 90 }
  }

  var app = App.new(plan)
  app.run(:export)
  sent = (app.take_export() else panic("it's within its limits")).lines()[1..].map(line => {
    line.split(',').map(cell => cell.to_int() else panic("it's whole"))
  })

  var longest = 0, words = Text()
  for at, found in app.sheet.reviews {
    for i, leg in Leg.all {
      degrees = (sent[(at + 1) % 3][2 + 3 * i] - sent[at][2 + 3 * i]).abs()
      var ms = 0
      while ms * plan.robot.motor(leg, :lift).top_speed < degrees * 1000 { ms += 1 }
      if ms > sent[at][0] and not found.too_fast[i][1] and ms > longest {
        (longest, words) = (ms, "with sag {leg.label} lift needs {ms} ms in row {at + 1}.")
      }
    }
  }

  app.report_export("motors.csv")
  Notice { text, is_warning } = app.notice else panic("there's always a message")
  has_trouble = app.sheet.reviews.any(found => found.has_trouble())
  expect text.contains("sag") == (longest > 0) and text.ends_with(words)
  expect text.contains("trouble") == has_trouble and is_warning == (has_trouble or longest > 0)
}

test "a message of both trouble and sag fits 80 columns, with any time and a row up to 99999" {
  var plan = Plan.sample()
  for edit row in plan.rows { row.ms = 100_000 }
  (plan.robot.limbs[0].lift_sag, plan.robot.limbs[0].motors[1].top_speed) = (30, 1)
  plan.rows[3].angles[0][1] = 75
  plan.robot.slip_tolerance = 0
  var app = App.new(plan)
  app.report_export("motors.csv")
  text = app.notice?.text else panic("there's always a message")
  expect text.contains("trouble") and text.ends_with("LF lift needs 106000 ms in row 4.")
  expect text.replace("row 4", "row 99999").size <= 80
}
