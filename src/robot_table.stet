// Draws the robot's measures: a line for each, and a column for each leg.
import extra/tui { Frame, Style }
import ./app { App }
import ./measures { Measure }
import ./robot { Leg, Robot }
import ./styles

const title_width = 22

fn cell_width(robot: Robot) -> Int {
  var widest = 4
  for measure in measures.all() {
    for leg in Leg.all { widest = max(widest, "{measure.get(robot, leg)}".size) }
  }

  widest + 1
}

// The width that shows all six legs.
pub fn full_width(robot: Robot) -> Int { title_width + Leg.all.size * cell_width(robot) }

pub fn draw(edit frame: Frame, app: App) {
  width = cell_width(app.sheet.plan.robot)
  leg_room = ((frame.columns - title_width) / width).clamp(1, 6)
  first_leg = styles.first_in_view(Int(app.cursor.leg), 6, leg_room)
  legs = Leg.all[first_leg..first_leg + leg_room]

  (all, room) = (measures.all(), frame.rows - 1)
  first = styles.first_in_view(app.cursor.measure.index(), all.size, room)
  more = (if first > 0 { "↑" } else { "" }) + (if first + room < all.size { "↓" } else { "" })
  frame.put(0, 0, if more.is_empty() { "" } else { "{more} more" }, styles.muted)
  frame.put(title_width, 0, legs.map(leg => leg.label.pad_start(width)).join(""), styles.heading)

  for at in first..min(first + room, all.size) {
    draw_line(edit frame, 1 + at - first, app, all[at], legs, width)
  }
}

fn draw_line(edit frame: Frame, line: Int, app: App, measure: Measure, legs: [Leg], width: Int) {
  is_current = app.selection() is :robot_cell(selected, _) and selected == measure
  frame.put(0, line, measure.title(), if is_current { styles.heading } else { styles.plain })

  // A measure of the body has one cell, whichever leg the cursor came from.
  is_shared = measure is :body(_)
  for at, leg in legs.first_items(if is_shared { 1 } else { 6 }) {
    text = "{measure.get(app.sheet.plan.robot, leg)}".pad_start(width)
    column = title_width + at * width
    if is_current and (is_shared or leg == app.cursor.leg) {
      frame.put(column, line, styles.selected_text(text, app.typed), Style { reverse: true })
    } else {
      frame.put(column, line, text, styles.plain)
    }
  }
}
