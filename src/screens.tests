// Presses keys in the view, with no terminal, and reads what it shows.
import extra/term_ui as ui
import extra/tui
import ./app { App }
import ./plan { Plan }
import ./view
import ./walk_form { Field }

pub fn render(edit session: ui.Session, edit app: App) -> tui.Frame {
  session.render((edit provider) => with ui.View = edit provider { view.show(edit app) })
}

pub fn frame_after(edit app: App, keys: Str, size: (Int, Int) = (80, 24)) -> tui.Frame {
  var session = ui.Session.new(size)
  session.send_keys(keys, uses_alt: false)
  render(edit session, edit app)
}

pub fn screen_after(keys: Str, plan: Plan = Plan.sample(), size: (Int, Int) = (80, 24)) -> Text {
  var app = App.new(plan)
  frame_after(edit app, keys, size).text()
}

pub fn selected_after(keys: Str) -> Text {
  var app = App.new(Plan.sample())
  ui.highlighted_text(frame_after(edit app, keys)).trim()
}

pub fn plan_after(keys: Str, plan: Plan = Plan.sample()) -> Plan {
  var app = App.new(plan)
  _ = frame_after(edit app, keys)
  app.sheet.plan
}

// The line above the line of keys.
pub fn message_line(screen: Str) -> Text { screen.lines()[22].trim() }

// The style that the first `text` on the screen is drawn in.
pub fn style_of(frame: tui.Frame, text: Str) -> tui.Style? {
  frame.runs().flat_map(line => line).first_where(run => run.text.contains(text))?.style
}

// What each of the four rows says after its feet and its balance.
pub fn words_in_table(screen: Str) -> List<Text> {
  screen.lines()[3..7].map(line => {
    verdict = line.cut_text(" ok ").1 else panic("every row is balanced")
    verdict.words().list()[1..].join(" ")
  })
}

// What the form shows in each field. It's none if the form is closed.
pub fn answers(screen: Str) -> Text? {
  form = try screen.cut_text("╭ Make a walk").1
  var found = List<Text>()
  for field in Field.all {
    rest = try form.cut_text(field.title).1
    found.push(rest.cut_text("│").0.trim())
  }

  found.join(" ")
}
