import ./robot { Robot }
import ./stance_model

// This leg is mounted at (0, 45), points left, and has parts of 25, 55 and 80 mm.
const middle = Robot.sample().limb(:left_middle)

fn at(x: F64, y: F64, z: F64) -> Place { Place { x, y, z } }

fn foot_of(limb: Limb, degrees: LegDegrees) -> Place {
  (_, foot) = stance_model.knee_and_foot(limb, degrees)
  at(foot.x, foot.y, foot.z)
}

test "each joint turns the way that the help says" {
  expect angles_for(middle, at(0.0, 125.0, -80.0)) == [0, 0, 0]
  expect angles_for(middle, at(-80.0, 45.0, -80.0)) == [90, 0, 0]
  expect angles_for(middle, at(0.0, 150.0, 55.0)) == [0, 90, 0]
  expect angles_for(middle, at(0.0, 205.0, 0.0)) == [0, 0, 90]
}

test "a foot can't go past a straight leg, or inside a folded one" {
  expect angles_for(middle, at(0.0, 70.0, -135.0)) == [0, -90, 90]
  expect angles_for(middle, at(0.0, 70.0, -25.0)) == [0, 90, -90]
  expect angles_for(middle, at(0.0, 70.0, each(-135.001, -24.999))) is none
}

test "a leg can be just straight or just folded, whichever way it points" {
  knee: Angle = each(-90, 90)
  for direction in -180..=180 {
    limb = Limb { ..middle, direction }
    expect angles_for(limb, foot_of(limb, [0.0, 50.0, F64(knee)])) == [0, 50, knee]
  }
}

test "a joint for which any angle would do gets 0" {
  expect angles_for(middle, at(1e-13, 45.0, -80.0)) is some([0, _, _])
  expect angles_for(Limb { ..middle, shin_length: 55 }, at(0.0, 70.0, 0.0)) == [0, 0, -90]
  expect angles_for(Limb { ..middle, shin_length: 0 }, at(0.0, 125.0, 0.0)) == [0, 0, 0]
  expect angles_for(Limb { ..middle, thigh_length: 0 }, at(0.0, 70.0, -80.0)) == [0, 0, 0]
}

test "half a turn is 180 degrees, unless only -180 is allowed" {
  (low, high, expected) = each((-45, 45, 180), (-180, 180, 180), (0, 180, 180), (-180, 0, -180))
  var limb = middle
  limb.motors[0] = Motor { ..limb.motors[0], low, high }
  expect angles_for(limb, at(each(-0.01, 0.01), 25.0, -80.0)) is some([hip, _, _])
    and hip == expected
}

type Turn = Int where -179 <= it <= 179
type Bend = Int where -89 <= it <= 89
type Hundredths = Int where -49 <= it <= 49

test "any leg's angles are found again from where its foot is, to the nearest degree" (
  limb: Limb,
  whole: (Turn, Turn, Bend),
  extra: [Hundredths; 3],
) {
  angles: LegAngles = [whole.0, whole.1, whole.2]
  foot = foot_of(limb, per_joint(joint => F64(angles[joint]) + F64(extra[joint]) / 100.0))

  // The hip has to point at the foot, so one that's tucked in behind it may be out of reach.
  heading = (F64(limb.direction + angles[0]) + F64(extra[0]) / 100.0).to_radians()
  (x, y) = (foot.x - F64(limb.mount_x), foot.y - F64(limb.mount_y))
  is_ahead = x * heading.cos() + y * heading.sin() > 0.001
  found = degrees_for(limb, foot) else {
    expect not is_ahead
    return
  }

  reached = foot_of(limb, found)
  expect (reached.x - foot.x).hypot(reached.y - foot.y).hypot(reached.z - foot.z) < 1e-6

  // Other angles do as well if a part has no length.
  if is_ahead and limb.thigh_length > 0 and limb.shin_length > 0 {
    expect angles_for(limb, foot) == angles
  }
}
