// The questions that are asked before a walk is made.
import ./direction { Direction }
import ./entry { Refused, within }
import ./gait { Gait, Pattern }
import ./plan { max_ms }
import ./robot { Robot, max_length }

pub table Field | title: Str           | help: Str {
  pattern       | "Pattern"            | "Which legs step together: three, two or one at a time."
  stride        | "Stride, mm a cycle" | "How far the body travels while each leg steps once."
  heading       | "Heading, °"         | "Which way it travels. Forward is 0, left 90 and right -90."
  turn          | "Turn, ° a cycle"    | "How far the body turns counterclockwise, seen from above."
  step_height   | "Step height, mm"    | "How far a foot is raised."
  body_height   | "Body height, mm"    | "From the floor to the hips."
  row_time      | "Row time, ms"       | "From each row to the next, or longer if a joint needs it."
}

pub data WalkForm { gait: Gait, selected: Field = :pattern, is_height_set: Bool = false }

// The body height follows the shins until the user sets it. The other values are kept.
pub fn WalkForm.reopened(self, robot: Robot) -> WalkForm {
  body_height = if @is_height_set { @gait.body_height } else { Gait.new(robot).body_height }
  WalkForm { ..self, gait: Gait { ..@gait, body_height }, selected: :pattern }
}

// The form with this value in its selected field.
pub fn WalkForm.with_value(self, value: Int) -> WalkForm {
  var gait = @gait
  @selected.set(edit gait, value)
  WalkForm { ..self, gait, is_height_set: @is_height_set or @selected is :body_height }
}

// Left and Right change the pattern from any field.
pub fn WalkForm.move(edit self, direction: Direction) {
  @selected = Field.all[direction.row_from(Int(@selected), Field.all.size)]
  if direction is :left { @turn_pattern(-1) }
  if direction is :right { @turn_pattern(1) }
}

fn WalkForm.turn_pattern(edit self, step: Int) {
  @gait.pattern = Pattern.all[(Int(@gait.pattern) + step).floor_mod(Pattern.all.size)]
}

// For the pattern, this is its position among the choices.
pub fn Field.get(self, gait: Gait) -> Int {
  match self {
    :pattern => Int(gait.pattern)
    :stride => gait.stride
    :heading => gait.heading
    :turn => gait.turn
    :step_height => gait.step_height
    :body_height => gait.body_height
    :row_time => gait.row_ms
  }
}

fn Field.set(self, edit gait: Gait, value: Int) {
  claim if succeeds { @get(gait) == value } else { gait == old gait }

  match self {
    :pattern => fail Refused { reason: "The pattern isn't a number. Left and Right change it." }
    :stride => gait.stride = within(value, 0, max_length)
    :heading => gait.heading = within(value, -180, 180)
    :turn => gait.turn = within(value, -180, 180)
    :step_height => gait.step_height = within(value, 1, max_length)
    :body_height => gait.body_height = within(value, 0, max_length)
    :row_time => gait.row_ms = within(value, 1, max_ms)
  }
}

pub fn Field.answer(self, gait: Gait) -> Text {
  if self is :pattern { "‹ {gait.pattern.name} ›" } else { "{@get(gait)}" }
}
