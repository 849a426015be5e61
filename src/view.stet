// What the screen shows, and what each key does.
import extra/term_ui as ui
import extra/tui { Key }
import ./app { App, Command, Dialog, Selection }
import ./copy_form { CopyForm, Question }
import ./findings
import ./overhead
import ./robot_table
import ./styles
import ./walk_form { Field, WalkForm }
import ./walk_table

const playback_tick = 40ms

const help = """
  arrows Home End PgUp PgDn  move      Tab  the walk or the robot
  0-9 -  type a number, then Enter     Esc  drop what's typed
  [ ]    nudge by 1                    \{ \}  nudge by 10
  n      new row, the same as this     c    copy a leg to another
  h      new row, halfway to the next  a    same measure for all legs
  d      delete this row               u r  undo, redo
  , .    step between the rows         t    go to the next trouble
  space  play, in slow motion          e    export the motor positions
  g      make a walk from a pattern and a stride
  q      quit (changes are saved as you make them)

  ● foot on the ground   ○ foot in the air   + center of weight
  ok 50  the weight is 50 mm inside the outline of the grounded feet
  tip    it isn't inside, in this row or on the way to the next
  thin   it stays inside, but comes less than 5 mm from the outline
  drag   grounded feet slide against each other on the way to the next
  fast   a joint can't reach the next row in time
  limit  an angle is outside its joint's limits

  At 0°, 0°, 0° a leg sticks straight out, with its shin pointing down.
  """

// This runs again after every key or timer, so it changes the state only inside a handler.
pub fn show(edit app: App) {
  title_line(app)
  match app.cursor.screen {
    :walk => walk_screen(app)
    :robot => robot_screen(app)
  }

  status_line(app)
  if app.dialog is some(dialog) { show_dialog(edit app, dialog) }
  if app.is_playing and ui.every("playback", playback_tick) { app.step_forward() }
  handle_input(edit app)
}

fn handle_input(edit app: App) {
  ui.on_event(event => {
    if event is :paste(text) {
      if app.dialog is some(dialog) and not dialog.takes_numbers() { return false }

      // A cell that's copied from a spreadsheet comes with the end of its line.
      for char in text.trim().chars { app.run(:type_char(char)) }
    } else {
      key = key_of(event) else return false
      app.run(command_for(app.dialog, key, not app.typed.is_empty()) else return false)
    }

    if app.is_done { ui.quit() }
    true
  })
}

fn key_of(event: tui.Event) -> Key? {
  match event {
    :key(key, :plain) => key
    :key(:char('h'), :ctrl) => :backspace  // as some terminals send it
    // A terminal that isn't set to UTF-8 has sent some character, but there's no telling which.
    :unknown(bytes) if bytes.utf8() is none => :char('\u{fffd}')
    else => none
  }
}

// An open dialog gets all of the keys.
fn command_for(dialog: Dialog?, key: Key, is_typing: Bool) -> Command? {
  match dialog {
    none => table_command(key, is_typing)
    some(:help) => help_command(key)
    some(:copy_form(_)) => copy_form_command(key)
    some(:walk_form(_)) => walk_form_command(key, is_typing)
  }
}

fn table_command(key: Key, is_typing: Bool) -> Command? {
  // No character is dropped, since the rest of its number would then be taken for another.
  claim if key is :char(_) { result is not none }

  // Once anything is typed, no character is a command, so a unit after a number does no harm.
  claim if is_typing and key is :char(char) { result == :type_char(char) }

  match key {
    :up => :move(:up)
    :down => :move(:down)
    :left => :move(:left)
    :right => :move(:right)
    :page_up => :move(:page_up)
    :page_down => :move(:page_down)
    :home => :move(:first)
    :end => :move(:last)
    :tab => :switch_screen
    :backspace => :erase
    :escape => :cancel
    :enter => :enter
    :char(char) if is_typing => :type_char(char)
    :char('.') => :step_forward
    :char(',') => :step_back
    :char(' ') => :play
    :char('t') => :next_trouble
    :char(']') => :nudge(1)
    :char('[') => :nudge(-1)
    :char('}') => :nudge(10)
    :char('{') => :nudge(-10)
    :char('n') => :repeat_row
    :char('h') => :split_row
    :char('d') => :remove_row
    :char('c') => :open_copy_form
    :char('g') => :open_walk_form
    :char('a') => :give_all_legs
    :char('u') => :undo
    :char('r') => :redo
    :char('e') => :export
    :char('?') => :open_help
    :char('q') => :quit
    :char(char) => :type_char(char)
    else => none
  }
}

fn help_command(key: Key) -> Command? {
  if key is :escape | :enter | :char('?') | :char('q') { :close_dialog } else { none }
}

fn copy_form_command(key: Key) -> Command? {
  match key {
    :up => :move(:up)
    :down => :move(:down)
    :left => :move(:left)
    :right => :move(:right)
    :enter => :confirm_dialog
    :escape => :close_dialog
    else => none
  }
}

fn walk_form_command(key: Key, is_typing: Bool) -> Command? {
  // No character is dropped here either, and none is one of the table's commands.
  claim if key is :char(char) {
    result == :type_char(char) or (not is_typing and result is some(:nudge(_)))
  }

  match key {
    :enter if not is_typing => :confirm_dialog
    :escape if not is_typing => :close_dialog
    :tab => :enter
    :char(char) if char is not '[' | ']' | '{' | '}' => :type_char(char)
    else => table_command(key, is_typing)
  }
}

fn title_line(app: App) {
  plan = app.sheet.plan
  style = if app.sheet.has_trouble() { styles.bad } else { styles.good }
  ui.row(gap: 2, () => {
    ui.label(if app.cursor.screen is :walk { "Walk" } else { "Robot" }, style: styles.heading)
    ui.label("{plan.rows.size.with_noun("row", "rows")} in {plan.cycle_ms()} ms")
    ui.label(findings.summary(app.sheet.reviews), style: style)
  })
}

fn walk_screen(app: App) {
  ui.with_size((columns, rows) => {
    ui.canvas((edit frame) => walk_table.draw(edit frame, app))
    height = min(rows * 6 / 11, 20)
    ui.row(height: :fixed(height), () => {
      overhead_panel(app, min(2 * height + 10, columns * 2 / 5), height)
      findings_panel(app)
    })
  })
}

fn robot_screen(app: App) {
  ui.with_size((columns, rows) => ui.row(() => {
    ui.canvas((edit frame) => robot_table.draw(edit frame, app))
    spare = min(columns - robot_table.full_width(app.sheet.plan.robot) - 1, 50)
    if spare >= 20 { overhead_panel(app, spare, min(spare / 2, rows)) }
  }))
}

fn overhead_panel(app: App, width: Size, height: Size) {
  ui.panel("From above", width: :fixed(width), height: :fixed(height), () => {
    others = app.sheet.reviews.map(row => row.stance)
    ui.canvas((edit frame) => overhead.draw(edit frame, app.stance(), others))
  })
}

fn findings_panel(app: App) {
  (at, stance) = (app.cursor.row, app.stance())
  (percent, next) = (app.cursor.percent, findings.next_number(app.sheet.plan, at))
  title = if percent == 0 {
    "Row {at + 1}"
  } else {
    "{percent}% of the way from row {at + 1} to {next}"
  }

  ui.panel(title, width: :fill, height: :fill, padding: (1, 0), () => {
    ui.text(findings.balance(stance), style: styles.of_balance(stance))
    ui.text(findings.raised_feet(stance))
    ui.label("")
    troubles = findings.troubles(app.sheet.plan, at, app.sheet.reviews[at])
    if troubles.is_empty() {
      ui.text("No trouble from here to row {next}.")
    } else {
      ui.text(troubles.join("\n"), style: styles.caution)
    }
  })
}

fn status_line(app: App) {
  if app.save_trouble is some(trouble) { ui.text(trouble, style: styles.bad) }
  if app.notice is some(notice) {
    ui.text(notice.text, style: if notice.is_warning { styles.bad } else { styles.good })
  } else if app.typed.is_empty() {
    ui.label(about_selection(app))
  } else {
    ui.label("{app.typed}_  {about_selection(app)}", style: styles.heading)
  }

  keys = hints(app.selection(), is_typing: not app.typed.is_empty())
  ui.label(keys, style: styles.muted)
}

table hints(selection: Selection, is_typing: Bool) -> Str {
  _                 | true  => "Enter sets it  Esc drops it  Backspace erases"
  :field_of(_)      | false => "↑↓ choose  ←→ pattern  0-9 type  [ ] nudge  Enter make the walk  Esc close"
  :walk_cell(_, _)  | false => "Tab robot  0-9 type  [ ] nudge  c copy leg  t trouble  e export  ? help  q quit"
  :robot_cell(_, _) | false => "Tab walk  0-9 type  [ ] nudge  a same for all legs  u undo  ? help  q quit"
}

fn about_selection(app: App) -> Text {
  match app.selection() {
    :walk_cell(_, :time) => "Milliseconds from this row to the next."
    :walk_cell(_, :angle(leg, joint)) => {
      motor = app.sheet.plan.robot.motor(leg, joint)
      "{leg.label} {joint.name}, from {motor.low}° to {motor.high}°. More {joint.effect}."
    }
    :robot_cell(measure, _) => measure.help()
    :field_of(form) => form.selected.help
  }
}

fn show_dialog(edit app: App, dialog: Dialog) {
  (title, width): (Str, Size) = match dialog {
    :help => ("Help (Esc closes it)", 75)
    :copy_form(_) => ("Copy a leg", 56)
    :walk_form(_) => ("Make a walk", 36)
  }

  ui.dialog(title, title, width: :fixed(width), () => {
    match dialog {
      :help => ui.column(padding: (1, 0), () => ui.text(help))
      :copy_form(form) => copy_form_lines(form, app.sheet.plan.rows.size)
      :walk_form(form) => walk_form_lines(form, app.typed)
    }

    // While a dialog is open, only a handler that's inside it gets any input.
    handle_input(edit app)
  })
}

fn copy_form_lines(form: CopyForm, row_count: Size) {
  for question in Question.all {
    answer = "‹ {form.answer(question, row_count)} ›"
    form_line(question.title, answer, question == form.selected, title_width: 8)
  }

  ui.label("")
  ui.label(" ↑↓ choose  ←→ change  Enter copy  Esc cancel", style: styles.muted)
}

fn walk_form_lines(form: WalkForm, typed: Str) {
  for field in Field.all {
    is_selected = field == form.selected
    answer = if is_selected and not typed.is_empty() {
      Text(typed)
    } else {
      field.answer(form.gait)
    }

    form_line(field.title, answer, is_selected, title_width: 20)
  }
}

fn form_line(title: Str, answer: Str, is_selected: Bool, title_width: Size) {
  ui.row(padding: (1, 0), () => {
    ui.label(title, width: :fixed(title_width))
    ui.label(answer, style: tui.Style { reverse: is_selected })
  })
}
