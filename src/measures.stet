// The numbers that describe a robot, as a list that the user can read and fill in.
import ./entry { Refused, within }
import ./robot {
  Joint, Leg, Limb, Motor, Robot, max_grams, max_length, max_sag, max_speed, max_steps,
}

pub table OfLimb | title: Str            | help: Str {
  hip_length     | "hip length, mm"      | "From the hip's axis to the lift's."
  thigh_length   | "thigh length, mm"    | "From the lift's axis to the knee's."
  shin_length    | "shin length, mm"     | "From the knee's axis to the foot."
  mount_x        | "mounted forward, mm" | "From the middle of the body to the hip's axis."
  mount_y        | "mounted left, mm"    | "From the middle of the body. The right side is negative."
  direction      | "points at, °"        | "With the hip at 0°. Forward is 0, left 90 and right -90."
  grams          | "leg weight, g"       | "It's counted as if it were all at the knee."
  lift_sag       | "lift sag, °"         | "An export takes it off the lift while the foot is down."
}

pub table OfMotor | title: Str       | help: Str {
  low             | "lowest, °"      | "The smallest angle that the joint can take."
  high            | "highest, °"     | "The largest angle that the joint can take."
  top_speed       | "top speed, °/s" | "A servo that takes 0.2 s for 60° does 300."
  zero            | "motor at 0°"    | "The position that's exported when the joint is at 0°."
  quarter_turn    | "steps in 90°"   | "What 90° adds to the position. Negative reverses the motor."
}

pub table OfBody   | title: Str               | help: Str {
  grams            | "body weight, g"         | "With the battery, and without the legs."
  weight_x         | "its center forward, mm" | "From the middle of the body to where it balances."
  weight_y         | "its center left, mm"    | "From the middle of the body to where it balances."
  ground_tolerance | "ground tolerance, mm"   | "A foot that's no higher than this is on the ground."
  slip_tolerance   | "slip tolerance, mm"     | "How much two planted feet's spacing may change."
}

pub type Measure = limb(OfLimb) | motor(Joint, OfMotor) | body(OfBody)

pub fn all() -> List<Measure> {
  var measures = OfLimb.all.map(which => Measure.limb(which))
  for joint in Joint.all {
    for which in OfMotor.all { measures.push(:motor(joint, which)) }
  }

  measures + OfBody.all.map(which => Measure.body(which))
}

pub fn Measure.index(self) -> Size { all().find(self) else panic("every measure is listed") }

pub fn Measure.title(self) -> Text {
  match self {
    :limb(which) => which.title
    :motor(joint, which) => "{joint.name} {which.title}"
    :body(which) => which.title
  }
}

pub fn Measure.help(self) -> Str {
  match self {
    :limb(which) => which.help
    :motor(_, which) => which.help
    :body(which) => which.help
  }
}

// A measure of the body is the same for every leg.
pub fn Measure.get(self, robot: Robot, leg: Leg) -> Int {
  limb = robot.limb(leg)
  match self {
    :limb(:hip_length) => limb.hip_length
    :limb(:thigh_length) => limb.thigh_length
    :limb(:shin_length) => limb.shin_length
    :limb(:mount_x) => limb.mount_x
    :limb(:mount_y) => limb.mount_y
    :limb(:direction) => limb.direction
    :limb(:grams) => limb.grams
    :limb(:lift_sag) => limb.lift_sag
    :motor(joint, :low) => robot.motor(leg, joint).low
    :motor(joint, :high) => robot.motor(leg, joint).high
    :motor(joint, :top_speed) => robot.motor(leg, joint).top_speed
    :motor(joint, :zero) => robot.motor(leg, joint).zero
    :motor(joint, :quarter_turn) => robot.motor(leg, joint).quarter_turn
    :body(:grams) => robot.body_grams
    :body(:weight_x) => robot.weight_x
    :body(:weight_y) => robot.weight_y
    :body(:ground_tolerance) => robot.ground_tolerance
    :body(:slip_tolerance) => robot.slip_tolerance
  }
}

pub fn Measure.set(self, edit robot: Robot, leg: Leg, value: Int) {
  claim if succeeds { @get(robot, leg) == value } else { robot == old robot }

  match self {
    :limb(which) => set_limb(edit robot.limbs[Int(leg)], which, value)
    :motor(joint, which) => set_motor(edit robot.limbs[Int(leg)].motors[Int(joint)], which, value)
    :body(:grams) => robot.body_grams = within(value, 1, max_grams)
    :body(:weight_x) => robot.weight_x = within(value, -max_length, max_length)
    :body(:weight_y) => robot.weight_y = within(value, -max_length, max_length)
    :body(:ground_tolerance) => robot.ground_tolerance = within(value, 0, max_length)
    :body(:slip_tolerance) => robot.slip_tolerance = within(value, 0, max_length)
  }
}

fn set_limb(edit limb: Limb, which: OfLimb, value: Int) {
  match which {
    :hip_length => limb.hip_length = within(value, 0, max_length)
    :thigh_length => limb.thigh_length = within(value, 0, max_length)
    :shin_length => limb.shin_length = within(value, 0, max_length)
    :mount_x => limb.mount_x = within(value, -max_length, max_length)
    :mount_y => limb.mount_y = within(value, -max_length, max_length)
    :direction => limb.direction = within(value, -180, 180)
    :grams => limb.grams = within(value, 0, max_grams)
    :lift_sag => limb.lift_sag = within(value, 0, max_sag)
  }
}

fn set_motor(edit motor: Motor, which: OfMotor, value: Int) {
  match which {
    :low => motor.low = within(value, -180, motor.high)
    :high => motor.high = within(value, motor.low, 180)
    :top_speed => motor.top_speed = within(value, 1, max_speed)
    :zero => motor.zero = within(value, -max_steps, max_steps)
    :quarter_turn if value == 0 => fail Refused { reason: "A motor has to move some steps in 90°." }
    :quarter_turn => motor.quarter_turn = within(value, -max_steps, max_steps)
  }
}
