// The machine: the shape of its legs, its motors and where its weight is.
import json { Json }

// These ranges are far past any hobby robot. They keep the geometry from overflowing.
pub const max_length = 10_000
pub const max_grams = 1_000_000
pub const max_speed = 1_000_000
pub const max_steps = 1_000_000

pub const max_sag = 30

// Lengths are in millimeters, and an offset is from the middle of the body.
pub type Length = Int where 0 <= it <= max_length
pub type Offset = Int where -max_length <= it <= max_length
pub type Grams = Int where 0 <= it <= max_grams
pub type Angle = Int where -180 <= it <= 180              // degrees
pub type Sag = Int where 0 <= it <= max_sag               // degrees
pub type Speed = Int where 1 <= it <= max_speed           // degrees a second
pub type Steps = Int where -max_steps <= it <= max_steps  // the motor's own units

pub table Leg  | label: Str | title: Str     | is_left: Bool {
  left_front   | "LF"       | "left front"   | true
  left_middle  | "LM"       | "left middle"  | true
  left_rear    | "LR"       | "left rear"    | true
  right_front  | "RF"       | "right front"  | false
  right_middle | "RM"       | "right middle" | false
  right_rear   | "RR"       | "right rear"   | false
}

// `effect` is what a larger angle does.
pub table Joint | effect: Str {
  hip           | "swings it counterclockwise, seen from above"
  lift          | "raises the thigh"
  knee          | "swings the shin outward"
}

// These make an array that has an item for each leg, or each joint, from its index.
pub inline fn per_leg<T: Plain>(item: fn(Size) -> T) -> [T; 6] {
  [item(0), item(1), item(2), item(3), item(4), item(5)]
}

pub inline fn per_joint<T: Plain>(item: fn(Size) -> T) -> [T; 3] { [item(0), item(1), item(2)] }

pub data Motor {
  low: Angle,
  high: Angle,
  top_speed: Speed,
  // The motor's position when the joint is at 0 degrees.
  zero: Steps,
  // What turning the joint by 90 degrees adds to that. It's negative if the motor is reversed.
  quarter_turn: Steps,
}
  where low <= high, "the lowest angle can't be above the highest",
    quarter_turn != 0, "a motor has to move some steps in 90 degrees"

// A leg with every joint at 0 sticks straight out from its mount, with its shin pointing down.
pub data Limb {
  mount_x: Offset,
  mount_y: Offset,
  // Which way it sticks out, counterclockwise from forward.
  direction: Angle,
  hip_length: Length,
  thigh_length: Length,
  shin_length: Length,
  // This weight is taken to be at the knee.
  grams: Grams,
  // How far the lift gives while the leg carries the robot.
  lift_sag: Sag = 0,
  motors: [Motor; 3],
}

pub data Robot {
  limbs: [Limb; 6],
  body_grams: Grams,
  weight_x: Offset,
  weight_y: Offset,
  // A foot that's no higher than this touches the ground.
  ground_tolerance: Length,
  // Two grounded feet can change their spacing by this much without sliding, since legs flex.
  slip_tolerance: Length,
} where body_grams > 0, "the body has to weigh something"

pub Robot is Json

pub fn Robot.limb(self, leg: Leg) -> Limb { @limbs[Int(leg)] }
pub fn Robot.motor(self, leg: Leg, joint: Joint) -> Motor { @limbs[Int(leg)].motors[Int(joint)] }

pub fn Motor.allows(self, angle: Int) -> Bool { @low <= angle <= @high }

// The least whole time in which the motor gets from one angle to the other.
pub fn Motor.ms_to_turn(self, from: Int, to: Int) -> Int {
  ((to - from).abs() * 1000).ceil_div(@top_speed)
}

// A small kit with ordinary servos, which a new file starts with.
pub fn Robot.sample() -> Robot {
  Robot {
    limbs: [
      sample_limb(60, 35, 60),
      sample_limb(0, 45, 90),
      sample_limb(-60, 35, 120),
      sample_limb(60, -35, -60),
      sample_limb(0, -45, -90),
      sample_limb(-60, -35, -120),
    ],
    body_grams: 400,
    weight_x: 0,
    weight_y: 0,
    ground_tolerance: 2,
    slip_tolerance: 5,
  }
}

fn sample_limb(mount_x: Offset, mount_y: Offset, direction: Angle) -> Limb {
  Limb {
    mount_x,
    mount_y,
    direction,
    hip_length: 25,
    thigh_length: 55,
    shin_length: 80,
    grams: 40,
    motors: [servo(-45, 45), servo(-60, 75), servo(-60, 60)],
  }
}

fn servo(low: Angle, high: Angle) -> Motor {
  Motor { low, high, top_speed: 300, zero: 1500, quarter_turn: 1000 }
}
