// The state of the interface, and what the user can do to it. It knows nothing about the terminal.
part dialogs, editing, exporting, selection

import ./copy_form { CopyForm }
import ./direction { Direction }
import ./entry { Refused }
import ./export
import ./gait { Gait }
import ./maker
import ./measures { Measure }
import ./motion { Percent }
import ./overrun { Overrun }
import ./plan { LegCopy, Plan, is_copied, is_same_but_for, max_ms }
import ./review { is_any_flagged, is_clear }
import ./robot { Joint, Leg }
import ./sheet { Sheet }
import ./stance { Stance }
import ./walk_form { Field, WalkForm }

pub type Command =
  | type_char(Char)
  | erase
  | cancel
  | enter
  | move(Direction)
  | switch_screen
  | step_forward
  | step_back
  | play
  | next_trouble
  | nudge(i8)
  | repeat_row
  | split_row
  | remove_row
  | give_all_legs
  | undo
  | redo
  | export
  | open_help
  | open_copy_form
  | open_walk_form
  | confirm_dialog
  | close_dialog
  | quit

pub type App {
  pub readonly sheet: Frozen<Sheet>,
  pub readonly cursor: Cursor = Cursor {},
  // A number that's being typed for the selection.
  pub readonly typed: Text = "",
  pub readonly dialog: Dialog? = none,
  // The walk form keeps its values from one opening to the next.
  last_walk_form: WalkForm? = none,
  pub readonly is_playing: Bool = false,
  pub readonly is_done: Bool = false,
  // What the last command has to say.
  pub readonly notice: Notice? = none,
  // Why the plan isn't saved. It stays on the screen until it is.
  pub save_trouble: Text? = none,
  // Motor positions that are waiting to be written.
  exported: Text? = none,
  past: List<Frozen<Version>> = [],
  future: List<Frozen<Version>> = [],
}
  // All that's ever put out to be written is an export of the walk on the screen.
  claim every method {
    if @exported is some(text) and @exported != old @exported {
      export.is_export_of(text, @sheet.plan)
    }
  }

pub data Notice { text: Text, is_warning: Bool = false }

const step_percent = 5

pub fn App.new(take plan: Plan) -> App { App { sheet: Frozen.of(Sheet.new(plan)) } }

// What the overhead view shows.
pub fn App.stance(self) -> Stance {
  motion.stance_during(@sheet.plan, @cursor.row, @cursor.percent)
}

// Any command stops the playback. One that's refused says why.
pub fn App.run(edit self, command: Command) {
  // Tipping, dragging and speed never stop an export.
  claim if command is :export
      and (old @typed).is_empty()
      and export.can_be_exported(old @sheet.plan) {
    @exported is some(text) and export.is_export_of(text, old @sheet.plan)
  }

  // Typing doesn't touch the walk, the robot or the export.
  claim if command is :type_char(char) {
    identical(self, App {
      ..old self,
      typed: "{old @typed}{char}",
      is_playing: false,
      notice: none,
    })
  }

  @is_playing = command is :play and not @is_playing
  @notice = none
  @obey(command) catch refused {
    @is_playing = false
    @warn(refused.reason)
  }
}

fn App.obey(edit self, command: Command) {
  claim if command is :export
      and (old @typed).is_empty()
      and export.can_be_exported(old @sheet.plan) {
    @exported is some(text) and export.is_export_of(text, old @sheet.plan)
  }

  // As in a spreadsheet, going on to anything else enters what was typed.
  if command is not :type_char(_) | :erase | :cancel { @enter_typed() }
  if screen_of(command) is some(screen) and screen != @cursor.screen {
    fail Refused { reason: "That key is for the {screen.name}'s screen. Press Tab to go there." }
  }

  match command {
    :type_char(char) => @typed.push_char(char)
    :erase => _ = @typed.pop()
    :cancel => @typed.clear()
    :enter | :play => {}
    :move(direction) => @move(direction)
    :switch_screen => @cursor.screen = if @cursor.screen is :walk { :robot } else { :walk }
    :step_forward => @step_forward()
    :step_back => @step(-step_percent)
    :next_trouble => @go_to_next_trouble()
    :nudge(amount) => @set_selected(@selected_value() + amount)
    :repeat_row => @repeat_row()
    :split_row => @split_row()
    :remove_row => @remove_row()
    :give_all_legs => @give_all_legs()
    :undo => @undo()
    :redo => @redo()
    :export => {
      prove if (old @typed).is_empty() { identical(@sheet.plan, old @sheet.plan) }
      @prepare_export()
      prove if (old @typed).is_empty() {
        @exported is some(text) and export.is_export_of(text, old @sheet.plan)
      }
    }
    :open_help => @dialog = :help
    :open_copy_form => @open_copy_form()
    :open_walk_form => @open_walk_form()
    :confirm_dialog => @confirm_dialog()
    :close_dialog => @close_dialog()
    :quit => @is_done = true
  }
}

// The only screen that a command works on, so that it can't change what's out of sight.
fn screen_of(command: Command) -> Screen? {
  if command is :repeat_row | :split_row | :remove_row | :open_copy_form | :next_trouble {
    return :walk
  }

  if command is :give_all_legs { :robot } else { none }
}

pub fn App.inform(edit self, text: Str) { @notice = Notice { text } }
pub fn App.warn(edit self, text: Str) { @notice = Notice { text, is_warning: true } }

pub fn App.step_forward(edit self) { @step(step_percent) }

fn App.step(edit self, percent: Int) {
  place = (@cursor.row * 100 + @cursor.percent + percent).floor_mod(@sheet.plan.rows.size * 100)
  @cursor = Cursor { ..@cursor, row: place / 100, percent: place % 100 }
}

// If a row tips or is thin, this goes to the moment when it tips or comes closest.
fn App.go_to_next_trouble(edit self) {
  var places = List<(Size, Percent)>()
  for row, found in @sheet.reviews {
    if found.has_trouble() {
      places.push((row, if found.balance is :tips(moment) | :thin(moment, _) { moment } else { 0 }))
    }
  }

  later = places.first_where(place => place > (@cursor.row, @cursor.percent))
  (row, percent) = later else places.first() else return @inform("No row has any trouble.")
  @cursor = Cursor { ..@cursor, row, percent }
}
