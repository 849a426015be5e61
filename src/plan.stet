// A robot and its walk, which is a cycle of rows: the last one leads back to the first.
import json { Json }
import ./robot { Angle, Joint, Leg, Robot, per_joint, per_leg }

pub const max_ms = 3_600_000

pub type Milliseconds = Int where 1 <= it <= max_ms

// One leg's hip, lift and knee.
pub type LegAngles = [Angle; 3]

// `ms` is the time that the joints get to move from this row's angles to the next row's.
pub data Row { ms: Milliseconds, angles: [LegAngles; 6] }

pub data Plan { robot: Robot, rows: List<Row> } where rows.size > 0, "a walk needs a row"

pub Plan is Json { is_saved = true }

pub fn Row.angle(self, leg: Leg, joint: Joint) -> Angle { @angles[Int(leg)][Int(joint)] }

// The walk repeats, so the first row comes after the last.
pub fn index_after(at: Size, row_count: Size) -> Size {
  require at < row_count

  (at + 1) % row_count
}

// The row that the robot moves to from this one.
pub fn Plan.row_after(self, at: Size) -> Row {
  require at < @rows.size

  @rows[index_after(at, @rows.size)]
}

pub fn Plan.cycle_ms(self) -> Int { @rows.sum(row => row.ms) }

// `delay` is in rows. A mirror reverses the hip's swing, and leaves the lift and the knee alone.
pub data LegCopy { from: Leg, to: Leg, delay: Size = 0, is_mirrored: Bool = false }

// A leg can be copied onto itself, to shift or mirror it.
pub fn Plan.copy_leg(edit self, how: LegCopy) {
  claim is_same_but_for(self, old self, how.to)
  claim is_copied(self, old self, how)

  before = copy @rows
  @rows = List.filled_by(before.size, at => {
    var row = before[at]
    source = before[(at - how.delay).floor_mod(before.size)].angles[Int(how.from)]
    row.angles[Int(how.to)] = if how.is_mirrored { mirrored(source) } else { source }
    row
  })
}

// What the one leg did in a row, the other does `delay` rows later, going round past the end.
pub spec fn is_copied(plan: Plan, was: Plan, how: LegCopy) -> Bool {
  plan.rows.size == was.rows.size and every at in 0..plan.rows.size {
    follows(
      plan.rows[at].angles[Int(how.to)],
      was.rows[(at - how.delay).floor_mod(plan.rows.size)].angles[Int(how.from)],
      how.is_mirrored,
    )
  }
}

pub spec fn is_same_but_for(plan: Plan, was: Plan, changed: Leg) -> Bool {
  plan.robot == was.robot
    and plan.rows.size == was.rows.size
    and every at in 0..plan.rows.size { is_same_except(plan.rows[at], was.rows[at], changed) }
}

spec fn is_same_except(row: Row, was: Row, changed: Leg) -> Bool {
  row.ms == was.ms
    and every leg in 0..6 { leg == Int(changed) or row.angles[leg] == was.angles[leg] }
}

spec fn follows(copied: LegAngles, source: LegAngles, is_mirrored: Bool) -> Bool {
  (if is_mirrored { copied[0] + source[0] == 0 } else { copied[0] == source[0] })
    and copied[1] == source[1]
    and copied[2] == source[2]
}

fn mirrored(angles: LegAngles) -> LegAngles { [-angles[0], angles[1], angles[2]] }

pub fn Plan.repeat_row(edit self, at: Size) {
  require at < @rows.size

  @rows.insert(at + 1, @rows[at])
}

// Adds a row halfway to the next one, and shares the time between them.
pub fn Plan.split_row(edit self, at: Size) {
  require at < @rows.size, @rows[at].ms >= 2

  (from, to) = (@rows[at], @row_after(at))
  angles = per_leg(leg => halfway(from.angles[leg], to.angles[leg]))
  @rows[at].ms = from.ms / 2
  @rows.insert(at + 1, Row { ms: from.ms - from.ms / 2, angles })
}

fn halfway(from: LegAngles, to: LegAngles) -> LegAngles {
  per_joint(joint => (from[joint] + to[joint]) / 2)
}

pub fn Plan.remove_row(edit self, at: Size) {
  require at < @rows.size, @rows.size > 1

  _ = @rows.remove(at)
}

// The sample robot in a tripod walk, with steps of 40 mm.
pub fn Plan.sample() -> Plan {
  // Each left leg has its foot forward, under it, back, and then in the air.
  steps: [[LegAngles; 4]; 3] = [
    [[-11, -1, 9], [0, 0, 0], [14, 0, -6], [0, 21, -18]],
    [[14, 0, 2], [0, 21, -18], [-14, 0, 2], [0, 0, 0]],
    [[-14, 0, -6], [0, 0, 0], [11, -1, 9], [0, 21, -18]],
  ]
  rows = List.filled_by(4, at => {
    angles =
      per_leg(leg => if leg < 3 { steps[leg][at] } else { mirrored(steps[leg - 3][(at + 2) % 4]) })
    Row { ms: 200, angles }
  })

  Plan { robot: Robot.sample(), rows }
}
