// The state of the interface, and what the user can do to it. It knows nothing about the terminal.
part dialogs, editing, selection

import ./copy_form { CopyForm }
import ./direction { Direction }
import ./entry { Refused }
import ./export
import ./gait { Gait }
import ./maker
import ./measures { Measure }
import ./motion { Percent }
import ./overrun
import ./plan { LegCopy, Plan, is_copied, is_same_but_for, max_ms }
import ./review { is_any_flagged, is_clear }
import ./robot { Joint, Leg }
import ./sheet { Sheet }
import ./stance { Stance }
import ./walk_form { Field, WalkForm }

pub type Command =
  | type_char(Char)
  | erase
  | cancel
  | enter
  | move(Direction)
  | switch_screen
  | step_forward
  | step_back
  | play
  | next_trouble
  | nudge(i8)
  | repeat_row
  | split_row
  | remove_row
  | give_all_legs
  | undo
  | redo
  | export
  | open_help
  | open_copy_form
  | open_walk_form
  | confirm_dialog
  | close_dialog
  | quit

pub type App {
  pub readonly sheet: Frozen<Sheet>,
  pub readonly cursor: Cursor = Cursor {},
  // A number that's being typed for the selection.
  pub readonly typed: Text = "",
  pub readonly dialog: Dialog? = none,
  // The walk form keeps its values from one opening to the next.
  last_walk_form: WalkForm? = none,
  pub readonly is_playing: Bool = false,
  pub readonly is_done: Bool = false,
  // What the last command has to say.
  pub readonly notice: Notice? = none,
  // Why the plan isn't saved. It stays on the screen until it is.
  pub save_trouble: Text? = none,
  // Motor positions that are waiting to be written.
  exported: Text? = none,
  past: List<Frozen<Version>> = [],
  future: List<Frozen<Version>> = [],
}
  // All that's ever put out to be written is an export of the walk on the screen.
  claim every method {
    if @exported is some(text) and @exported != old @exported {
      export.is_export_of(text, @sheet.plan)
    }
  }

pub data Notice { text: Text, is_warning: Bool = false }

const step_percent = 5

pub fn App.new(take plan: Plan) -> App { App { sheet: Frozen.of(Sheet.new(plan)) } }

// What the overhead view shows.
pub fn App.stance(self) -> Stance {
  motion.stance_during(@sheet.plan, @cursor.row, @cursor.percent)
}

// Any command stops the playback. One that's refused says why.
pub fn App.run(edit self, command: Command) {
  // Tipping, dragging and speed never stop an export.
  claim if command is :export
      and (old @typed).is_empty()
      and export.can_be_exported(old @sheet.plan) {
    @exported is some(text) and export.is_export_of(text, old @sheet.plan)
  }

  // Typing doesn't touch the walk, the robot or the export.
  claim if command is :type_char(char) {
    identical(self, App {
      ..old self,
      typed: "{old @typed}{char}",
      is_playing: false,
      notice: none,
    })
  }

  @is_playing = command is :play and not @is_playing
  @notice = none
  @obey(command) catch refused {
    @is_playing = false
    @warn(refused.reason)
  }
}

fn App.obey(edit self, command: Command) {
  claim if command is :export
      and (old @typed).is_empty()
      and export.can_be_exported(old @sheet.plan) {
    @exported is some(text) and export.is_export_of(text, old @sheet.plan)
  }

  // As in a spreadsheet, going on to anything else enters what was typed.
  if command is not :type_char(_) | :erase | :cancel { @enter_typed() }
  if screen_of(command) is some(screen) and screen != @cursor.screen {
    fail Refused { reason: "That key is for the {screen.name}'s screen. Press Tab to go there." }
  }

  match command {
    :type_char(char) => @typed.push_char(char)
    :erase => _ = @typed.pop()
    :cancel => @typed.clear()
    :enter | :play => {}
    :move(direction) => @move(direction)
    :switch_screen => @cursor.screen = if @cursor.screen is :walk { :robot } else { :walk }
    :step_forward => @step_forward()
    :step_back => @step(-step_percent)
    :next_trouble => @go_to_next_trouble()
    :nudge(amount) => @set_selected(@selected_value() + amount)
    :repeat_row => @repeat_row()
    :split_row => @split_row()
    :remove_row => @remove_row()
    :give_all_legs => @give_all_legs()
    :undo => @undo()
    :redo => @redo()
    :export => {
      prove if (old @typed).is_empty() { identical(@sheet.plan, old @sheet.plan) }
      @prepare_export()
      prove if (old @typed).is_empty() {
        @exported is some(text) and export.is_export_of(text, old @sheet.plan)
      }
    }
    :open_help => @dialog = :help
    :open_copy_form => @open_copy_form()
    :open_walk_form => @open_walk_form()
    :confirm_dialog => @confirm_dialog()
    :close_dialog => @close_dialog()
    :quit => @is_done = true
  }
}

// The only screen that a command works on, so that it can't change what's out of sight.
fn screen_of(command: Command) -> Screen? {
  if command is :repeat_row | :split_row | :remove_row | :open_copy_form | :next_trouble {
    return :walk
  }

  if command is :give_all_legs { :robot } else { none }
}

pub fn App.inform(edit self, text: Str) { @notice = Notice { text } }
pub fn App.warn(edit self, text: Str) { @notice = Notice { text, is_warning: true } }

// If some joint has no position, the cursor goes to it.
fn App.prepare_export(edit self) {
  claim succeeds == export.can_be_exported(@sheet.plan) and identical(@sheet, old @sheet)
  claim if succeeds {
    @exported is some(text) and export.is_export_of(text, @sheet.plan)
  } else {
    @exported == old @exported
  }

  @exported = export.to_csv(@sheet.plan) catch refusal {
    export.Refusal { row, leg, joint, .. } = refusal
    @cursor = Cursor { ..@cursor, screen: :walk, row, percent: 0, column: :angle(leg, joint) }
    fail Refused { reason: "Not exported: {refusal.reason(@sheet.plan.robot)}." }
  }
}

pub fn App.take_export(edit self) -> Text? {
  claim result == old @exported and @exported is none

  @exported.take()
}

pub fn App.report_export(edit self, file_name: Str) {
  claim @notice is some(notice) and match overrun.worst(@sheet) {
    some(found) => notice.is_warning and notice.text.ends_with(found.words())
    none => notice.is_warning == (any found in @sheet.reviews { not is_clear(found) })
      and if notice.is_warning {
        notice.text.ends_with(", but this walk still has trouble.")
      } else {
        notice.text.ends_with(" to " + file_name + ".")
      }
  }

  claim if any found in @sheet.reviews { not is_clear(found) } {
    @notice is some(notice) and notice.text.contains("trouble")
  }

  // No motor is sent faster than it can go without a warning.
  claim overrun.keeps_to_top_speeds(@sheet.plan) or @notice?.is_warning == true

  done = "Exported {@sheet.plan.rows.size.with_noun("row", "rows")} to {file_name}"
  has_trouble = @sheet.reviews.any(row => row.has_trouble())
  match overrun.worst(@sheet) {
    // This leaves out the count of rows, to fit 80 columns.
    some(found) if has_trouble => @warn("Exported {file_name} with trouble; {found.words()}")
    some(found) => @warn("{done}, but {found.words()}")
    none if has_trouble => @warn("{done}, but this walk still has trouble.")
    none => {
      proof overrun.none_is_missed(@sheet.value)
      @inform("{done}.")
    }
  }
}

pub fn App.step_forward(edit self) { @step(step_percent) }

fn App.step(edit self, percent: Int) {
  place = (@cursor.row * 100 + @cursor.percent + percent).floor_mod(@sheet.plan.rows.size * 100)
  @cursor = Cursor { ..@cursor, row: place / 100, percent: place % 100 }
}

// If a row tips or is thin, this goes to the moment when it tips or comes closest.
fn App.go_to_next_trouble(edit self) {
  var places = List<(Size, Percent)>()
  for row, found in @sheet.reviews {
    if found.has_trouble() {
      places.push((row, if found.balance is :tips(moment) | :thin(moment, _) { moment } else { 0 }))
    }
  }

  later = places.first_where(place => place > (@cursor.row, @cursor.percent))
  (row, percent) = later else places.first() else return @inform("No row has any trouble.")
  @cursor = Cursor { ..@cursor, row, percent }
}
