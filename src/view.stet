// What the screen shows, and what each key does.
import extra/term_ui as ui
import extra/tui { Key }
import ./app { App, Command, Screen }
import ./copy_form { Question }
import ./findings
import ./overhead
import ./robot_table
import ./styles
import ./walk_form { Field }
import ./walk_table

const playback_tick = 40ms

const help = """
  arrows Home End PgUp PgDn  move      Tab  the walk or the robot
  0-9 -  type a number, then Enter     Esc  drop what's typed
  [ ]    nudge by 1                    \{ \}  nudge by 10
  n      new row, the same as this     c    copy a leg to another
  h      new row, halfway to the next  a    same measure for all legs
  d      delete this row               u r  undo, redo
  , .    step between the rows         t    go to the next trouble
  space  play, in slow motion          e    export the motor positions
  g      make a walk from a pattern and a stride
  q      quit (changes are saved as you make them)

  ● foot on the ground   ○ foot in the air   + center of weight
  ok 50  the weight is 50 mm inside the outline of the grounded feet
  tip    it isn't inside, in this row or on the way to the next
  thin   it stays inside, but comes less than 5 mm from the outline
  drag   grounded feet slide against each other on the way to the next
  fast   a joint can't reach the next row in time
  limit  an angle is outside its joint's limits

  At 0°, 0°, 0° a leg sticks straight out, with its shin pointing down.
  """

// This runs again after every key or timer, so it changes the state only inside a handler.
pub fn show(edit app: App) {
  title_line(app)
  match app.cursor.screen {
    :walk => walk_screen(app)
    :robot => robot_screen(app)
  }

  status_line(app)
  copy_dialog(edit app)
  form_dialog(edit app)
  if app.is_helping { help_dialog(edit app) }
  if app.is_playing and ui.every("playback", playback_tick) { app.step_forward() }
  handle_input(edit app, command_for)
}

// `meaning` is given a key, and whether anything is typed.
fn handle_input(edit app: App, meaning: fn(Key, Bool) -> Command?) {
  ui.on_event(event => {
    if event is :paste(text) {
      // A cell that's copied from a spreadsheet comes with the end of its line.
      for char in text.trim().chars { app.run(:type_char(char)) }
    } else {
      key = key_of(event) else return false
      app.run(meaning(key, not app.typed.is_empty()) else return false)
    }

    if app.is_done { ui.quit() }
    true
  })
}

fn key_of(event: tui.Event) -> Key? {
  match event {
    :key(key, :plain) => key
    :key(:char('h'), :ctrl) => :backspace  // as some terminals send it
    // A terminal that isn't set to UTF-8 has sent some character, but there's no telling which.
    :unknown(bytes) if bytes.utf8() is none => :char('\u{fffd}')
    else => none
  }
}

fn command_for(key: Key, is_typing: Bool) -> Command? {
  // No character is dropped, since the rest of its number would then be taken for another.
  claim if key is :char(_) { result is not none }

  // Once anything is typed, no character is a command, so a unit after a number does no harm.
  claim if is_typing and key is :char(char) { result == :type_char(char) }

  match key {
    :up => :move(:up)
    :down => :move(:down)
    :left => :move(:left)
    :right => :move(:right)
    :page_up => :move(:page_up)
    :page_down => :move(:page_down)
    :home => :move(:first)
    :end => :move(:last)
    :tab => :switch_screen
    :backspace => :erase
    :escape => :cancel
    :enter => :enter
    :char(char) if is_typing => :type_char(char)
    :char('.') => :step_forward
    :char(',') => :step_back
    :char(' ') => :play
    :char('t') => :next_trouble
    :char(']') => :nudge(1)
    :char('[') => :nudge(-1)
    :char('}') => :nudge(10)
    :char('{') => :nudge(-10)
    :char('n') => :repeat_row
    :char('h') => :split_row
    :char('d') => :remove_row
    :char('c') => :start_copy
    :char('g') => :open_form
    :char('a') => :give_all_legs
    :char('u') => :undo
    :char('r') => :redo
    :char('e') => :export
    :char('?') => :help
    :char('q') => :quit
    :char(char) => :type_char(char)
    else => none
  }
}

fn form_command_for(key: Key, is_typing: Bool) -> Command? {
  // No character is dropped here either, and none is one of the table's commands.
  claim if key is :char(char) {
    result == :type_char(char) or (not is_typing and result is some(:nudge(_)))
  }

  match key {
    :enter if not is_typing => :make_walk
    :escape if not is_typing => :close_form
    :tab => :enter
    :char(char) if char is not '[' | ']' | '{' | '}' => :type_char(char)
    else => command_for(key, is_typing)
  }
}

fn title_line(app: App) {
  plan = app.sheet.plan
  style = if app.sheet.reviews.any(row => row.has_trouble()) { styles.bad } else { styles.good }
  ui.row(gap: 2, () => {
    ui.label(if app.cursor.screen is :walk { "Walk" } else { "Robot" }, style: styles.heading)
    ui.label("{plan.rows.size.with_noun("row", "rows")} in {plan.cycle_ms()} ms")
    ui.label(findings.summary(app.sheet.reviews), style: style)
  })
}

fn walk_screen(app: App) {
  ui.with_size((columns, rows) => {
    ui.canvas((edit frame) => walk_table.draw(edit frame, app))
    height = min(rows * 6 / 11, 20)
    ui.row(height: :fixed(height), () => {
      overhead_panel(app, min(2 * height + 10, columns * 2 / 5), height)
      findings_panel(app)
    })
  })
}

fn robot_screen(app: App) {
  ui.with_size((columns, rows) => ui.row(() => {
    ui.canvas((edit frame) => robot_table.draw(edit frame, app))
    spare = min(columns - robot_table.full_width(app.sheet.plan.robot) - 1, 50)
    if spare >= 20 { overhead_panel(app, spare, min(spare / 2, rows)) }
  }))
}

fn overhead_panel(app: App, width: Size, height: Size) {
  ui.panel("From above", width: :fixed(width), height: :fixed(height), () => {
    others = app.sheet.reviews.map(row => row.stance)
    ui.canvas((edit frame) => overhead.draw(edit frame, app.stance(), others))
  })
}

fn findings_panel(app: App) {
  (at, stance) = (app.cursor.row, app.stance())
  (percent, next) = (app.cursor.percent, findings.next_number(app.sheet.plan, at))
  title = if percent == 0 {
    "Row {at + 1}"
  } else {
    "{percent}% of the way from row {at + 1} to {next}"
  }

  ui.panel(title, width: :fill, height: :fill, padding: (1, 0), () => {
    ui.text(findings.balance(stance), style: styles.of_balance(stance))
    ui.text(findings.raised_feet(stance))
    ui.label("")
    troubles = findings.troubles(app.sheet.plan, at, app.sheet.reviews[at])
    if troubles.is_empty() {
      ui.text("No trouble from here to row {next}.")
    } else {
      ui.text(troubles.join("\n"), style: styles.caution)
    }
  })
}

fn status_line(app: App) {
  if app.save_trouble is some(trouble) { ui.text(trouble, style: styles.bad) }
  if app.notice is some(notice) {
    ui.text(notice.text, style: if notice.is_warning { styles.bad } else { styles.good })
  } else if app.typed.is_empty() {
    ui.label(about_cell(app))
  } else {
    ui.label("{app.typed}_  {about_cell(app)}", style: styles.heading)
  }

  keys =
    hints(app.cursor.screen, is_in_form: app.form is not none, is_typing: not app.typed.is_empty())
  ui.label(keys, style: styles.muted)
}

table hints(screen: Screen, is_in_form: Bool, is_typing: Bool) -> Str {
  _      | _     | true  => "Enter sets it  Esc drops it  Backspace erases"
  _      | true  | false => "↑↓ choose  ←→ pattern  0-9 type  [ ] nudge  Enter make the walk  Esc close"
  :walk  | false | false => "Tab robot  0-9 type  [ ] nudge  c copy leg  t trouble  e export  ? help  q quit"
  :robot | false | false => "Tab walk  0-9 type  [ ] nudge  a same for all legs  u undo  ? help  q quit"
}

fn about_cell(app: App) -> Text {
  if app.form is some(form) { return form.selected.help }
  if app.cursor.screen is :robot { return app.cursor.measure.help() }
  :angle(leg, joint) = app.cursor.column else return "Milliseconds from this row to the next."
  motor = app.sheet.plan.robot.motor(leg, joint)
  "{leg.label} {joint.name}, from {motor.low}° to {motor.high}°. More {joint.effect}."
}

fn copy_dialog(edit app: App) {
  form = app.copying else return
  count = app.sheet.plan.rows.size
  ui.dialog("copy", "Copy a leg", width: :fixed(56), () => {
    for question in Question.all {
      ui.row(padding: (1, 0), () => {
        ui.label(question.title, width: :fixed(8))
        ui.label("‹ {form.answer(question, count)} ›", style: tui.Style {
          reverse: question == form.selected,
        })
      })
    }

    ui.label("")
    ui.label(" ↑↓ choose  ←→ change  Enter copy  Esc cancel", style: styles.muted)
    if ui.is_pressed(:up) { app.copying = form.selecting(-1) }
    if ui.is_pressed(:down) { app.copying = form.selecting(1) }
    if ui.is_pressed(:left) { app.copying = form.turning(-1, count) }
    if ui.is_pressed(:right) { app.copying = form.turning(1, count) }
    if ui.is_pressed(:enter) { app.run(:copy_leg(form.how)) }
    if ui.is_pressed(:escape) { app.copying = none }
  })
}

fn form_dialog(edit app: App) {
  form = app.form else return
  ui.dialog("form", "Make a walk", width: :fixed(36), () => {
    for field in Field.all {
      ui.row(padding: (1, 0), () => {
        ui.label(field.title, width: :fixed(20))
        text = field.answer(form.gait)
        if field == form.selected {
          ui.label(if app.typed.is_empty() { text } else { app.typed }, style: tui.Style {
            reverse: true,
          })
        } else {
          ui.label(text)
        }
      })
    }

    handle_input(edit app, form_command_for)
  })
}

fn help_dialog(edit app: App) {
  ui.dialog("help", "Help (Esc closes it)", width: :fixed(75), () => {
    ui.column(padding: (1, 0), () => ui.text(help))
    if ui.is_pressed(:escape)
        or ui.is_pressed(:enter)
        or ui.is_pressed(:char('?'))
        or ui.is_pressed(:char('q')) {
      app.is_helping = false
    }
  })
}
