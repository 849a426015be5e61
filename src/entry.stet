// Checks what the user enters, and says why if it can't be taken.

pub data Refused { reason: Text }

// A comma could mark thousands or decimals, so even 1,500 isn't guessed at.
pub fn whole_number(typed: Str) -> Int {
  claim if succeeds { parsed_int(typed) == result }

  if typed.has('.') or typed.has(',') or typed.has(' ') {
    fail Refused {
      reason: "Can't take \"{typed}\": a whole number is needed, with no point, comma or space.",
    }
  }

  typed.to_int() else fail Refused { reason: "Can't read {typed} as a number." }
}

pub fn within(value: Int, low: Int, high: Int) -> Int {
  claim fails == (value < low or value > high)
  claim if succeeds { result == value }

  if value < low or value > high {
    fail Refused { reason: "{value} is outside {low} to {high}." }
  }

  value
}
