// What a terminal sends for each key, and the keys that reach a cell or a field by its name.
import ./measures { Measure }
import ./robot { Joint, Leg }
import ./walk_form { Field }

pub const up = "\x1b[A"
pub const down = "\x1b[B"
pub const left = "\x1b[D"
pub const right = "\x1b[C"
pub const home = "\x1b[H"
pub const end = "\x1b[F"
pub const page_up = "\x1b[5~"
pub const page_down = "\x1b[6~"
pub const backspace = "\x7f"
pub const escape = "\x1b"
pub const ctrl_c = "\x03"
pub const ctrl_h = "\x08"
pub const ctrl_z = "\x1a"

pub const paste_start = "\x1b[200~"
pub const paste_end = "\x1b[201~"

pub fn pasted(text: Str) -> Text { paste_start + text + paste_end }

const control_keys: List<Text> = [
  up,
  down,
  right,
  left,
  end,
  home,
  page_up,
  page_down,
  "\t",
  "\r",
  backspace,
]

pub const all_keys = control_keys + `190-[]{}nhdcgaur,. te?`.char_list().map(char => "{char}")
pub const printable_ascii = List.filled_by(95, i => "{Char(u8(32 + i))}")

// From a new program's first screen to the left front leg's cell of a measure.
pub fn to_measure(measure: Measure) -> Text { "\t" + between(:limb(:hip_length), measure) }

// From one line of the robot's screen to another.
pub fn between(from: Measure, to: Measure) -> Text {
  lines = to.index() - from.index()
  if lines < 0 { up.repeat(-lines) } else { down.repeat(lines) }
}

// From the left front leg's cell of a measure to another leg's.
pub fn to_leg(leg: Leg) -> Text { right.repeat(Int(leg)) }

pub const to_sag = to_measure(:limb(:lift_sag))

// Moves the body's center of weight, and goes back to the walk.
pub fn center_at(forward: Int, leftward: Int) -> Text {
  to_measure(:body(:weight_x)) + "{forward}{down}{leftward}\t"
}

// From the walk form's pattern, these keys enter a number in a field, and go back.
pub fn fill(field: Field, text: Str) -> Text {
  down.repeat(Int(field)) + text + "\r" + up.repeat(Int(field))
}

// From the left front hip to another angle in its row.
pub fn to_angle(leg: Leg, joint: Joint) -> Text { right.repeat(3 * Int(leg) + Int(joint)) }
