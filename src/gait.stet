// How the robot should walk, and where that puts each foot in each row.
import ./plan { Milliseconds }
import ./reach { Place }
import ./robot { Angle, Leg, Length, Limb, Robot, max_length }

// Groups of legs step in turn. `group_of` has each leg's, in the order LF LM LR RF RM RR.
pub table Pattern | groups: Size | group_of: [Size; 6] {
  tripod          | 2            | [0, 1, 0, 1, 0, 1]
  ripple          | 3            | [2, 1, 0, 1, 0, 2]
  wave            | 6            | [2, 1, 0, 5, 4, 3]
}

// A group is still down in the first of its rows, and is raised in the others.
const step_rows = 4

pub fn Pattern.row_count(self) -> Size { @groups * step_rows }

pub type StepHeight = Int where 1 <= it <= max_length

// The stride and the turn are for a whole cycle. The heading and the turn are counterclockwise.
pub data Gait {
  pattern: Pattern = :tripod,
  stride: Length = 60,
  heading: Angle = 0,
  turn: Angle = 0,
  step_height: StepHeight = 20,
  body_height: Length,
  row_ms: Milliseconds = 100,
}

// What's offered at first.
pub fn Gait.new(robot: Robot) -> Gait {
  Gait { body_height: robot.limbs.map(limb => limb.shin_length).min() else panic("it has legs") }
}

pub fn Gait.foot_place(self, robot: Robot, leg: Leg, row: Size) -> Place {
  count = @pattern.row_count()
  since_lifting = (row - @pattern.group_of[Int(leg)] * step_rows).floor_mod(count)
  home = @home(robot.limb(leg))

  // The foot is at home halfway through the rows that it's down for.
  half = (count - step_rows) / 2
  if since_lifting >= step_rows { return @seen_after(since_lifting - step_rows - half, home) }

  (lifts, lands) = (@seen_after(half, home), @seen_after(-half, home))
  if since_lifting == 0 { return lifts }

  share = F64(since_lifting) / F64(step_rows)
  Place {
    x: lifts.x + (lands.x - lifts.x) * share,
    y: lifts.y + (lands.y - lifts.y) * share,
    z: home.z + F64(@step_height),
  }
}

// The spot of the floor that's under the foot when its joints are at 0°.
fn Gait.home(self, limb: Limb) -> Place {
  (out, direction) = (F64(limb.hip_length + limb.thigh_length), F64(limb.direction).to_radians())
  Place {
    x: F64(limb.mount_x) + out * direction.cos(),
    y: F64(limb.mount_y) + out * direction.sin(),
    z: F64(-@body_height),
  }
}

// Where a spot of the floor is, seen from the body, that many rows later.
fn Gait.seen_after(self, rows: Int, spot: Place) -> Place {
  cycles = F64(rows) / F64(@pattern.row_count())
  (arc, turned) = (F64(@stride) * cycles, F64(@turn).to_radians() * cycles)

  // The body follows an arc, whose chord points the way that it was heading halfway along.
  chord = if turned == 0.0 { arc } else { 2.0 * arc / turned * (turned / 2.0).sin() }
  bearing = F64(@heading).to_radians() + turned / 2.0
  (x, y) = (spot.x - chord * bearing.cos(), spot.y - chord * bearing.sin())
  Place { ..spot, x: x * turned.cos() + y * turned.sin(), y: y * turned.cos() - x * turned.sin() }
}
