// What's selected, how that moves, and reading and setting its number.
part of app

// A column of the table that can be edited.
pub type Column = time | angle(Leg, Joint)

pub type Screen = walk | robot

// Each screen keeps its place while the other is shown, or a dialog is open.
pub data Cursor {
  screen: Screen = :walk,
  row: Size = 0,
  // How far the overhead view has got from this row toward the next.
  percent: Percent = 0,
  column: Column = :angle(:left_front, :hip),
  // The place on the robot's screen.
  measure: Measure = :limb(:hip_length),
  leg: Leg = :left_front,
}

// Where a number goes when it's typed or nudged. It's highlighted, and the status line explains it.
pub type Selection =
  | walk_cell(row: Size, column: Column)
  | robot_cell(Measure, Leg)
  | field_of(WalkForm)

pub fn App.selection(self) -> Selection {
  match @dialog {
    some(:walk_form(form)) => :field_of(form)
    // These dialogs take no numbers, so the cell behind them stays selected.
    some(:help) | some(:copy_form(_)) | none => match @cursor.screen {
      :walk => :walk_cell(@cursor.row, @cursor.column)
      :robot => :robot_cell(@cursor.measure, @cursor.leg)
    }
  }
}

fn App.selected_value(self) -> Int {
  match @selection() {
    :walk_cell(row, :time) => @sheet.plan.rows[row].ms
    :walk_cell(row, :angle(leg, joint)) => @sheet.plan.rows[row].angle(leg, joint)
    :robot_cell(measure, leg) => measure.get(@sheet.plan.robot, leg)
    :field_of(form) => form.selected.get(form.gait)
  }
}

fn App.set_selected(edit self, value: Int) {
  claim if succeeds { @selected_value() == value } else { identical(self, old self) }

  // A number for the walk form never lands in the cell behind it.
  claim if old @dialog is some(:walk_form(_)) {
    @dialog is some(:walk_form(_)) and identical(self, App { ..old self, dialog: @dialog })
  }

  match @selection() {
    :walk_cell(row, column) => @change((edit plan) => set_cell(edit plan, row, column, value))
    :robot_cell(measure, leg) => @change((edit plan) => measure.set(edit plan.robot, leg, value))
    :field_of(form) => @dialog = :walk_form(form.with_value(value))
  }
}

fn set_cell(edit plan: Plan, row: Size, column: Column, value: Int) {
  match column {
    :time => plan.rows[row].ms = entry.within(value, 1, max_ms)
    :angle(leg, joint) => {
      // An angle may be outside its limits, if they were narrowed later. It can still come closer.
      (motor, was) = (plan.robot.motor(leg, joint), plan.rows[row].angle(leg, joint))
      is_closer = was <= value < motor.low or motor.high < value <= was
      angle = if is_closer { value } else { entry.within(value, motor.low, motor.high) }
      plan.rows[row].angles[Int(leg)][Int(joint)] = angle
    }
  }
}

fn App.move(edit self, direction: Direction) {
  match edit @dialog {
    some(:copy_form(form)) => form.move(direction, @sheet.plan.rows.size)
    some(:walk_form(form)) => form.move(direction)
    some(:help) => {}
    none => @move_cursor(direction)
  }
}

fn App.move_cursor(edit self, direction: Direction) {
  match @cursor.screen {
    :walk => {
      @cursor.percent = 0
      @cursor.row = direction.row_from(@cursor.row, @sheet.plan.rows.size)
      all = columns()
      at = all.find(@cursor.column) else panic("every column is listed")
      @cursor.column = all[direction.column_from(at, all.size)]
    }
    :robot => {
      all = measures.all()
      @cursor.measure = all[direction.row_from(@cursor.measure.index(), all.size)]
      @cursor.leg = Leg.all[direction.column_from(Int(@cursor.leg), Leg.all.size)]
    }
  }
}

fn columns() -> List<Column> {
  var all: List<Column> = [:time]
  for leg in Leg.all {
    for joint in Joint.all { all.push(:angle(leg, joint)) }
  }

  all
}
