// Where the legs are at one moment, which feet touch the ground, and whether the robot stands.
import ./outline { Coordinate, Point }
import ./robot { Leg, Limb, Robot, per_leg }

// One leg's hip, lift and knee, in degrees. Between two rows they needn't be whole.
pub type LegDegrees = [F64; 3]

// A leg seen from above. `height` is how far the foot is above the ground, in micrometers.
pub data PlacedLeg { mount: Point, knee: Point, foot: Point, height: Int, is_grounded: Bool }

pub type Stance { pub readonly legs: [PlacedLeg; 6], pub readonly weight: Point }

// A point on a leg. `z` is its height above the hips.
type Spot { point: Point, z: Coordinate }

// Each leg's knee and foot.
type Spots = [(Spot, Spot); 6]

pub fn Stance.new(robot: Robot, degrees: [LegDegrees; 6]) -> Stance {
  set_down(robot, per_leg(i => knee_and_foot(robot.limbs[i], degrees[i])))
}

// The body is level, and rests on whatever is lowest: usually a foot, but maybe a knee or itself.
fn set_down(robot: Robot, spots: Spots) -> Stance {
  claim every i in 0..6 {
    (leg, (knee, foot)) = (result.legs[i], spots[i])
    leg.mount.x == robot.limbs[i].mount_x * 1000
      and leg.mount.y == robot.limbs[i].mount_y * 1000
      and leg.knee == knee.point
      and leg.foot == foot.point
      and is_lowest(spots, foot.z - leg.height)
  }

  claim every leg in result.legs {
    leg.is_grounded == (leg.height <= robot.ground_tolerance * 1000)
  }

  claim is_center_of_weight(result.weight, robot, result.legs)

  var ground = 0
  for (knee, foot) in spots { ground = min(ground, min(knee.z, foot.z)) }

  legs = per_leg(i => {
    (knee, foot) = spots[i]
    height = foot.z - ground
    PlacedLeg {
      mount: Point { x: robot.limbs[i].mount_x * 1000, y: robot.limbs[i].mount_y * 1000 },
      knee: knee.point,
      foot: foot.point,
      height,
      is_grounded: height <= robot.ground_tolerance * 1000,
    }
  })

  Stance { legs, weight: center_of_weight(robot, legs) }
}

// Nothing is below this height, and a hip, a knee or a foot is at it.
spec fn is_lowest(spots: Spots, z: Int) -> Bool {
  z <= 0
    and (every i in 0..6 { z <= spots[i].0.z and z <= spots[i].1.z })
    and (z == 0 or any i in 0..6 { z == spots[i].0.z or z == spots[i].1.z })
}

// The robot would balance on a pin that's less than a micrometer from `pin` along each axis.
spec fn is_center_of_weight(pin: Point, robot: Robot, legs: [PlacedLeg; 6]) -> Bool {
  var grams: Int = robot.body_grams
  var forward = grams * (robot.weight_x * 1000 - pin.x)
  var left = grams * (robot.weight_y * 1000 - pin.y)
  for i in 0..6 {
    grams += robot.limbs[i].grams
    forward += robot.limbs[i].grams * (legs[i].knee.x - pin.x)
    left += robot.limbs[i].grams * (legs[i].knee.y - pin.y)
  }

  forward.abs() < grams and left.abs() < grams
}

// The hip turns counterclockwise seen from above, the lift raises the thigh, and the knee swings
// the shin outward.
fn knee_and_foot(limb: Limb, degrees: LegDegrees) -> (Spot, Spot) {
  [hip, lift, knee] = degrees
  heading = (F64(limb.direction) + hip).to_radians()
  (thigh, shin) = (lift.to_radians(), (lift + knee).to_radians())
  knee_out = F64(limb.hip_length) + F64(limb.thigh_length) * thigh.cos()
  knee_up = F64(limb.thigh_length) * thigh.sin()
  foot_out = knee_out + F64(limb.shin_length) * shin.sin()
  foot_up = knee_up - F64(limb.shin_length) * shin.cos()
  (spot(limb, heading, knee_out, knee_up), spot(limb, heading, foot_out, foot_up))
}

fn spot(limb: Limb, heading: F64, out: F64, up: F64) -> Spot {
  x = micrometers(F64(limb.mount_x) + out * heading.cos())
  y = micrometers(F64(limb.mount_y) + out * heading.sin())
  Spot { point: Point { x, y }, z: micrometers(up) }
}

fn micrometers(millimeters: F64) -> Coordinate {
  (millimeters * 1000.0).round().to_int(-1_000_000_000, 1_000_000_000)
    else panic("no leg reaches a kilometer")
}

fn center_of_weight(robot: Robot, legs: [PlacedLeg; 6]) -> Point {
  claim is_center_of_weight(result, robot, legs)

  var grams: Int = robot.body_grams
  var x = grams * robot.weight_x * 1000, y = grams * robot.weight_y * 1000
  for i, limb in robot.limbs {
    grams += limb.grams
    x += limb.grams * legs[i].knee.x
    y += limb.grams * legs[i].knee.y
  }

  Point { x: x / grams, y: y / grams }
}

pub fn Stance.leg(self, leg: Leg) -> PlacedLeg { @legs[Int(leg)] }

pub fn Stance.grounded_feet(self) -> List<Point> {
  @legs.filter(leg => leg.is_grounded).map(leg => leg.foot)
}

pub spec fn is_over_its_feet(stance: Stance) -> Bool {
  outline.is_inside(stance.weight, stance.legs.filter(leg => leg.is_grounded).map(leg => leg.foot))
}

pub fn Stance.is_balanced(self) -> Bool {
  claim result == is_over_its_feet(self)

  // It never counts on a foot that's in the air, or on feet that are all to one side.
  claim if result {
    (any leg in @legs { leg.is_grounded and leg.foot.x > @weight.x })
      and (any leg in @legs { leg.is_grounded and leg.foot.x < @weight.x })
      and (any leg in @legs { leg.is_grounded and leg.foot.y > @weight.y })
      and (any leg in @legs { leg.is_grounded and leg.foot.y < @weight.y })
  }

  proof outline.inside_has_feet_all_round(@weight, @grounded_feet())
  outline.surrounds(@grounded_feet(), @weight)
}

// The weight is at least 5 mm inside the outline.
pub spec fn is_well_inside(stance: Stance) -> Bool {
  is_over_its_feet(stance) and stance.margin() is some(margin) and margin >= 5.0
}

// Millimeters from the weight to the outline, on either side. It's none if no foot is grounded.
pub fn Stance.margin(self) -> F64? {
  claim if is_over_its_feet(self) { result is not none }

  // A NaN would pass as not being less than any limit.
  claim if result is some(margin) { margin >= 0.0 }

  proof outline.inside_has_feet_all_round(@weight, @grounded_feet())
  outline.distance_to_outline(@grounded_feet(), @weight).map(length => length / 1000.0)
}
