// The commands that change the plan, and undoing them.
part of app

// A plan that undo or redo can bring back, and where the change was made.
type Version { plan: Plan, cursor: Cursor }

// Every edit goes through here. It works on a copy, so one that's refused changes nothing.
fn App.change<E>(edit self, apply: fn(edit Plan) fails E) {
  var plan = copy @sheet.plan
  apply(edit plan)
  @cursor.percent = 0
  if plan == @sheet.plan { return }

  @past.push(Frozen.of(Version { plan: @sheet.plan, cursor: @cursor }))
  @future.clear()
  @sheet = Frozen.of(Sheet.new(plan))
}

fn App.undo(edit self) {
  version = @past.pop() else fail Refused { reason: "There's nothing to undo." }
  @future.push(@exchange(version.value))
}

fn App.redo(edit self) {
  version = @future.pop() else fail Refused { reason: "There's nothing to redo." }
  @past.push(@exchange(version.value))
}

// Brings a version back, and returns the one that it replaces.
fn App.exchange(edit self, version: Version) -> Frozen<Version> {
  replaced = Frozen.of(Version { plan: @sheet.plan, cursor: version.cursor })
  @sheet = Frozen.of(Sheet.new(version.plan))
  @cursor = Cursor { ..version.cursor, row: min(version.cursor.row, version.plan.rows.size - 1) }
  replaced
}

fn App.enter_typed(edit self) {
  // The cell gets just the number that was typed. If that's refused, it's dropped and that's all.
  claim if succeeds and not (old @typed).is_empty() { parsed_int(old @typed) == @selected_value() }
  claim if fails { identical(self, App { ..old self, typed: "" }) }
  claim if (old @typed).is_empty() { succeeds and identical(@sheet, old @sheet) }

  typed = replace(edit @typed, "")
  if typed.is_empty() { return }
  @set_selected(entry.whole_number(typed))
}

fn App.give_all_legs(edit self) {
  (measure, value) = (@cursor.measure, @selected_value())
  @change((edit plan) => for leg in Leg.all { measure.set(edit plan.robot, leg, value) })
}

fn App.repeat_row(edit self) {
  at = @cursor.row
  @change((edit plan) => plan.repeat_row(at))
  @cursor.row = at + 1
}

fn App.split_row(edit self) {
  at = @cursor.row
  if @sheet.plan.rows[at].ms < 2 { fail Refused { reason: "A move of 1 ms can't be halved." } }
  @change((edit plan) => plan.split_row(at))
  @cursor.row = at + 1
}

fn App.remove_row(edit self) {
  at = @cursor.row
  if @sheet.plan.rows.size == 1 { fail Refused { reason: "A walk needs at least one row." } }
  @change((edit plan) => plan.remove_row(at))
  @cursor.row = min(at, @sheet.plan.rows.size - 1)
  @inform("Deleted row {at + 1}. Press u to bring it back.")
}

// The copy is exact, even where the other leg's limits are narrower. The review flags those angles.
fn App.copy_leg(edit self, how: LegCopy) {
  claim is_same_but_for(@sheet.plan, old @sheet.plan, how.to)
  claim is_copied(@sheet.plan, old @sheet.plan, how)

  @close_dialog()
  @cursor.column = :angle(how.to, :hip)
  @change((edit plan) => plan.copy_leg(how))
  done = "Copied {how.from.title} to {how.to.title}"
  if @sheet.reviews.any(row => row.outside_limits[Int(how.to)].has(true)) {
    @warn("{done}, but some angles are outside its limits.")
  } else {
    @inform("{done}.")
  }
}

fn App.make_walk(edit self, gait: Gait) {
  claim @sheet.plan.robot == old @sheet.plan.robot
  claim if fails { identical(self, old self) }
  claim if succeeds { @sheet.plan.rows == maker.make_rows(@sheet.plan.robot, gait) }

  // No motor is sent past its limits, or faster than it can go.
  claim if succeeds {
    every found in @sheet.reviews {
      not is_any_flagged(found.outside_limits) and not is_any_flagged(found.too_fast)
    }
  }

  claim if succeeds {
    @notice is some(notice)
      and notice.is_warning == (any found in @sheet.reviews { not is_clear(found) })
  }

  rows = maker.make_rows(@sheet.plan.robot, gait) catch refusal {
    fail Refused { reason: "Not made: {refusal.reason(@sheet.plan.robot)}." }
  }

  // The cursor moves first, so that undo and redo show the walk, and not the robot's screen.
  @close_dialog()
  @cursor = Cursor { ..@cursor, screen: :walk, row: 0 }
  @change((edit plan) => plan.rows = rows)
  proof maker.no_joint_is_flagged(@sheet.plan, @sheet.reviews, gait)

  slowed = if rows[0].ms > gait.row_ms { ", slowed for the joints" } else { "" }
  done = "Made {rows.size} rows of {rows[0].ms} ms{slowed}"
  if @sheet.has_trouble() {
    @warn("{done}, but this walk has trouble.")
  } else {
    @inform("{done}.")
  }
}
