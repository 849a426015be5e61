// What the screen shows, and what each key does.
import extra/term_ui as ui
import extra/tui { Key }
import ./app { App, Command }
import ./styles
import ./walk_table

// This runs again after every key or timer, so it changes the state only inside a handler.
pub fn show(edit app: App) {
  title_line(app)
  ui.canvas((edit frame) => walk_table.draw(edit frame, app))
  ui.label("q quit", style: styles.muted)

  ui.on_event(event => {
    :key(key, :plain) = event else return false
    app.run(command_for(key) else return false)
    true
  })

  if ui.is_pressed(:char('q')) { ui.quit() }
}

table command_for(key: Key) -> Command? {
  :up        => :move(:up)
  :down      => :move(:down)
  :left      => :move(:left)
  :right     => :move(:right)
  :page_up   => :move(:page_up)
  :page_down => :move(:page_down)
  :home      => :move(:first)
  :end       => :move(:last)
  else       => none
}

fn title_line(app: App) {
  plan = app.sheet.plan
  troubled = app.sheet.reviews.count(row => row.has_trouble())
  ui.row(gap: 2, () => {
    ui.label("Walk", style: styles.heading)
    ui.label("{plan.rows.size.with_noun("row", "rows")} in {plan.cycle_ms()} ms")
    if troubled == 0 {
      ui.label("no trouble", style: styles.good)
    } else {
      ui.label("trouble in {troubled.with_noun("row", "rows")}", style: styles.bad)
    }
  })
}
