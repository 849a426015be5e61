// A slow model of where the robot's parts are. It walks out along each leg in three dimensions,
// turning at each joint, and shares no formula with stance.stet. It's all in millimeters.
import math { pi }
import ./robot { Limb, Robot }

pub data Vector { x: F64, y: F64, z: F64 }

// `z` is the height above the ground.
pub data Figure { knees: List<Vector>, feet: List<Vector>, weight: Vector }

fn Vector.plus(self, other: Vector, times: F64) -> Vector {
  Vector { x: @x + other.x * times, y: @y + other.y * times, z: @z + other.z * times }
}

const origin = Vector { x: 0.0, y: 0.0, z: 0.0 }

// Turns two axes that are square to each other, so that the first swings toward the second.
fn turn(edit first: Vector, edit second: Vector, degrees: F64) {
  (cos, sin) = ((degrees * pi / 180.0).cos(), (degrees * pi / 180.0).sin())
  (first, second) =
    (origin.plus(first, cos).plus(second, sin), origin.plus(second, cos).plus(first, -sin))
}

// These are measured from the height of the hips.
pub fn knee_and_foot(limb: Limb, degrees: [F64; 3]) -> (Vector, Vector) {
  var ahead = Vector { ..origin, x: 1.0 }, left = Vector { ..origin, y: 1.0 }
  var up = Vector { ..origin, z: 1.0 }
  mount = origin.plus(ahead, F64(limb.mount_x)).plus(left, F64(limb.mount_y))

  // The leg is mounted at an angle, and the hip swings it counterclockwise from there.
  turn(edit ahead, edit left, F64(limb.direction))
  turn(edit ahead, edit left, degrees[0])
  lift = mount.plus(ahead, F64(limb.hip_length))

  // The lift raises the thigh.
  turn(edit ahead, edit up, degrees[1])
  knee = lift.plus(ahead, F64(limb.thigh_length))

  // The shin hangs square to the thigh, and the knee swings it outward.
  turn(edit ahead, edit up, -90.0)
  turn(edit ahead, edit up, degrees[2])
  (knee, knee.plus(ahead, F64(limb.shin_length)))
}

pub fn figure(robot: Robot, degrees: [[F64; 3]; 6]) -> Figure {
  legs = List.filled_by(6, leg => knee_and_foot(robot.limbs[leg], degrees[leg]))
  heights = legs.flat_map(((knee, foot)) => [0.0, knee.z, foot.z])
  hips = Vector { ..origin, z: -(heights.min() else panic("it has legs")) }

  // Each leg's weight pulls the center toward its knee, by its share of the weight so far.
  var weight = Vector { ..origin, x: F64(robot.weight_x), y: F64(robot.weight_y) }
  var grams = F64(robot.body_grams)
  for leg, (knee, _) in legs {
    grams += F64(robot.limbs[leg].grams)
    weight = weight.plus(knee.plus(weight, -1.0), F64(robot.limbs[leg].grams) / grams)
  }

  Figure {
    knees: legs.map(((knee, _)) => knee.plus(hips, 1.0)),
    feet: legs.map(((_, foot)) => foot.plus(hips, 1.0)),
    weight: weight.plus(hips, 1.0),
  }
}
