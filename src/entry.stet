// Checks what the user enters, and says why if it can't be taken.

pub data Refused { reason: Text }

pub fn within(value: Int, low: Int, high: Int) -> Int {
  claim fails == (value < low or value > high)
  claim if succeeds { result == value }

  if value < low or value > high {
    fail Refused { reason: "{value} is outside {low} to {high}." }
  }

  value
}
