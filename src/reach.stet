// The angles that put a foot in a given place. stance.stet goes the other way.
import ./plan { LegAngles }
import ./robot { Angle, Limb, Motor, per_joint }
import ./stance { LegDegrees }

// Millimeters forward and left of the middle of the body, and above the hips.
pub data Place { x: F64, y: F64, z: F64 }

// Lengths that differ by less than this many millimeters are the same, but for floating point.
const noise = 1e-9

// Returns none if the foot can't get there. The angles may be outside the joints' limits.
pub fn angles_for(limb: Limb, foot: Place) -> LegAngles? {
  degrees = try degrees_for(limb, foot)
  per_joint(joint => nearest_angle(degrees[joint], limb.motors[joint]))
}

// The hip points at the foot, and the knee is between -90° and 90°.
fn degrees_for(limb: Limb, foot: Place) -> LegDegrees? {
  (x, y) = (foot.x - F64(limb.mount_x), foot.y - F64(limb.mount_y))
  hip = if x.hypot(y) < noise { 0.0 } else { y.atan2(x).to_degrees() - F64(limb.direction) }

  // The knee alone sets how far the foot is from the lift's axis.
  (thigh, shin) = (F64(limb.thigh_length), F64(limb.shin_length))
  out = x.hypot(y) - F64(limb.hip_length)
  span = out.hypot(foot.z)
  knee = try knee_radians(thigh, shin, span)

  // The foot is then this far below the line of the thigh, so the lift aims that much higher.
  droop = (shin * knee.cos()).atan2(thigh + shin * knee.sin())
  lift = if span < noise { 0.0 } else { foot.z.atan2(out) + droop }
  [hip, lift.to_degrees(), knee.to_degrees()]
}

fn knee_radians(thigh: F64, shin: F64, span: F64) -> F64? {
  if span < (thigh - shin).abs() - noise or span > thigh + shin + noise { return none }
  if thigh == 0.0 or shin == 0.0 { return 0.0 }

  // This is the law of cosines. Noise can take a straight or a folded leg's sine just past 1.
  sine = (span * span - thigh * thigh - shin * shin) / (2.0 * thigh * shin)
  sine.clamp(-1.0, 1.0).asin()
}

fn nearest_angle(degrees: F64, motor: Motor) -> Angle {
  whole = degrees.round().to_int() else panic("a foot that's within reach has finite angles")
  angle = 180 - (180 - whole).floor_mod(360)

  // Half a turn can be made either way.
  if angle == 180 and not motor.allows(180) and motor.allows(-180) { -180 } else { angle }
}
