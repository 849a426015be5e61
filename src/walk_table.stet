// Draws the table: a line for each row, with as many legs as fit, and what the review found.
import extra/tui { Frame, Style }
import ./app { App, Column }
import ./findings
import ./review { Review }
import ./robot { Joint, Leg }
import ./styles

const heading_rows = 2
const joint_widths = [4, 5, 5]
const leg_width = joint_widths.sum()

// The feet, the balance and two words of trouble, with a space before each.
const verdict_width = 1 + 7 + 1 + 7 + 1 + 9

// The widths of the columns, and the legs that are in view.
type Layout { number: Int, time: Int, legs: List<Leg> }

fn Layout.new(app: App, width: Int) -> Layout {
  rows = app.sheet.plan.rows
  number = max("{rows.size}".size, 3)
  time = 1 + (rows.map(row => max("{row.ms}".size, 3)).max() else panic("a walk has a row"))

  // The legs turn a page at a time, so that the columns keep still while the cursor crosses them.
  room = ((width - number - time - verdict_width) / (leg_width + 1)).clamp(1, 6)
  selected = if app.cursor.column is :angle(leg, _) { Int(leg) } else { 0 }
  first = min(selected / room * room, 6 - room)
  Layout { number, time, legs: copy Leg.all[first..first + room] }
}

pub fn draw(edit frame: Frame, app: App) {
  layout = Layout.new(app, frame.columns)
  draw_headings(edit frame, layout)
  (count, room) = (app.sheet.plan.rows.size, frame.rows - heading_rows)
  first = styles.first_in_view(app.cursor.row, count, room)
  for at in first..min(first + room, count) {
    draw_row(edit frame, heading_rows + at - first, app, layout, at)
  }
}

fn draw_headings(edit frame: Frame, layout: Layout) {
  more_before = if layout.legs.has(:left_front) { "" } else { "‹" }
  frame.put(0, 0, more_before.pad_start(layout.number + layout.time), styles.heading)
  for leg in layout.legs {
    frame.append("│", styles.muted)
    frame.append(leg.title.pad_start(leg_width), styles.heading)
  }

  frame.append("│", styles.muted)
  frame.append(if layout.legs.has(:right_rear) { "" } else { "›" }, styles.heading)

  frame.put(0, 1, "row".pad_start(layout.number) + "ms".pad_start(layout.time), styles.muted)
  for _ in layout.legs {
    frame.append("│", styles.muted)
    for joint in Joint.all {
      frame.append(joint.name.pad_start(joint_widths[Int(joint)]), styles.muted)
    }
  }

  frame.append("│L feet R balance trouble", styles.muted)
}

fn draw_row(edit frame: Frame, line: Int, app: App, layout: Layout, at: Size) {
  (row, found) = (app.sheet.plan.rows[at], app.sheet.reviews[at])
  number_style = if at == app.cursor.row { styles.heading } else { styles.muted }
  frame.put(0, line, "{at + 1}".pad_start(layout.number), number_style)
  draw_cell(edit frame, app, at, :time, "{row.ms}".pad_start(layout.time), styles.plain)
  for leg in layout.legs {
    frame.append("│", styles.muted)
    for joint in Joint.all {
      text = "{row.angle(leg, joint)}".pad_start(joint_widths[Int(joint)])
      draw_cell(edit frame, app, at, :angle(leg, joint), text, angle_style(found, leg, joint))
    }
  }

  frame.append("│", styles.muted)
  draw_verdict(edit frame, found)
}

fn draw_cell(edit frame: Frame, app: App, at: Size, column: Column, text: Str, style: Style) {
  if app.selection() != :walk_cell(at, column) { return frame.append(text, style) }
  frame.append(styles.selected_text(text, app.typed), Style { ..style, reverse: true })
}

fn angle_style(found: Review, leg: Leg, joint: Joint) -> Style {
  if found.outside_limits[Int(leg)][Int(joint)] { return Style { ..styles.bad, underline: true } }
  if found.too_fast[Int(leg)][Int(joint)] { return styles.caution }
  if found.stance.leg(leg).is_grounded { styles.plain } else { styles.in_the_air }
}

fn draw_verdict(edit frame: Frame, found: Review) {
  for leg in Leg.all {
    if leg is :right_front { frame.append(" ", styles.plain) }
    style = if found.dragging.has(leg) { styles.caution } else { styles.plain }
    frame.append(styles.foot_mark(found.stance.leg(leg).is_grounded), style)
  }

  frame.append(" {findings.balance_mark(found.stance)}".pad_end(9), styles.of_balance(found.stance))
  style = if found.tips() or found.breaks_limits() { styles.bad } else { styles.caution }
  room = frame.columns - frame.write_position().0
  frame.append(cut_to_fit(findings.trouble_words(found), room), style)
}

// An ellipsis stands for what doesn't fit, so a row that has trouble never looks blank.
fn cut_to_fit(words: Str, width: Int) -> Text {
  claim result.is_empty() == words.is_empty()
  claim if words.size <= width {
    result == words
  } else {
    words.is_empty() or result.ends_with("…")
  }

  if words.size <= max(width, 0) { words } else { words.first_bytes(max(width - 1, 0)) + "…" }
}
