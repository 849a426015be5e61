// Draws the robot from above, facing up the screen: its feet, their outline and its weight.
import extra/tui { Frame, Style }
import ./outline { Point }
import ./robot { Leg }
import ./stance { Stance }
import ./styles

// A braille character has dots in 2 columns and 4 rows, which makes them about square. This has
// the bit for each.
const dot_bits: [[u32; 2]; 4] = [[0x01, 0x08], [0x02, 0x10], [0x04, 0x20], [0x40, 0x80]]
const blank_braille: u32 = 0x2800

// The columns that are kept on each side for a foot's label.
const label_room = 3

// In fewer rows than this, the body would only get in the way of the outline.
const rows_for_body = 14

// `scale` is in dots for a micrometer.
type Lens { columns: Int, rows: Int, scale: F64 }

// The drawing fits every one of `stances`, so that it keeps its scale from one row to the next.
fn Lens.new(frame: Frame, stances: [Stance]) -> Lens {
  var ahead = 1, aside = 1
  for stance in stances {
    for point in stance.legs.flat_map(leg => [leg.mount, leg.foot]) + [stance.weight] {
      (ahead, aside) = (max(ahead, point.x.abs()), max(aside, point.y.abs()))
    }
  }

  half_height = max(2 * frame.rows - 1, 0)
  half_width = max(frame.columns - 2 * label_room - 1, 0)
  scale = min(F64(half_height) / F64(ahead), F64(half_width) / F64(aside))
  Lens { columns: frame.columns, rows: frame.rows, scale }
}

// Returns the column and row of the dot that a point falls on.
fn Lens.dot(self, point: Point) -> (Int, Int) {
  across = F64(@columns) - F64(point.y) * @scale
  down = F64(2 * @rows) - F64(point.x) * @scale
  (across.to_int_clamped(0, 2 * @columns - 1), down.to_int_clamped(0, 4 * @rows - 1))
}

fn Lens.cell(self, point: Point) -> (Int, Int) {
  (across, down) = @dot(point)
  (across / 2, down / 4)
}

// `others` are the stances that the scale has to suit as well.
pub fn draw(edit frame: Frame, stance: Stance, others: [Stance]) {
  if frame.columns == 0 or frame.rows == 0 { return }
  lens = Lens.new(frame, others + [stance])
  verdict = styles.of_balance(stance)
  if frame.rows >= rows_for_body {
    draw_lines(edit frame, lens, outline.sides(stance.legs.map(leg => leg.mount)), styles.muted)
  }

  draw_lines(edit frame, lens, outline.sides(stance.grounded_feet()), verdict)

  draw_feet(edit frame, lens, stance)

  (column, row) = lens.cell(stance.weight)
  frame.put(column, row, "+", Style { ..verdict, bold: true })
}

// Where feet share a cell, a grounded one is shown. A label covers no mark and no other label, so
// it goes on its foot's inner side if it has to, and is left out if that's taken too.
fn draw_feet(edit frame: Frame, lens: Lens, stance: Stance) {
  grounded = stance.grounded_feet().map(foot => lens.cell(foot))
  var taken = stance.legs.map(leg => lens.cell(leg.foot)) + [lens.cell(stance.weight)]
  for leg in Leg.all {
    placed = stance.leg(leg)
    (column, row) = lens.cell(placed.foot)
    if not placed.is_grounded and grounded.has((column, row)) { continue }
    style = if placed.is_grounded { styles.heading } else { styles.in_the_air }
    frame.put(column, row, styles.foot_mark(placed.is_grounded), style)

    outward = if leg.is_left { -1 } else { 1 }
    for side in [outward, -outward] {
      cells = List.filled_by(label_room, i => (column + side * (i + 1), row))
      if cells.any(cell => taken.has(cell)) { continue }
      frame.put(if side < 0 { column - 3 } else { column + 2 }, row, leg.label, styles.muted)
      taken += cells
      break
    }
  }
}

fn draw_lines(edit frame: Frame, lens: Lens, lines: [(Point, Point)], style: Style) {
  var cells = Map<(Int, Int), u32>()
  for (from, to) in lines {
    ((x0, y0), (x1, y1)) = (lens.dot(from), lens.dot(to))
    steps = max(max((x1 - x0).abs(), (y1 - y0).abs()), 1)
    for step in 0..=steps {
      (x, y) = (between(x0, x1, step, steps), between(y0, y1, step, steps))
      cells.get_or_insert((x / 2, y / 4), blank_braille) |= dot_bits[y % 4][x % 2]
    }
  }

  for (column, row), code in cells {
    frame.put(column, row, "{Char.of(code) else panic("all of braille is assigned")}", style)
  }
}

fn between(from: Int, to: Int, step: Int, steps: Int) -> Int {
  (from * (steps - step) + to * step + steps / 2) / steps
}
