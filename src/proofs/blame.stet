// Why trying every choice of feet finds the ones to blame.
part of blame

// Where this choice is in `every_choice()`.
spec fn bits_of(feet: Feet) -> Int {
  Int(feet[0])
    + 2 * Int(feet[1])
    + 4 * Int(feet[2])
    + 8 * Int(feet[3])
    + 16 * Int(feet[4])
    + 32 * Int(feet[5])
}

spec fn without(feet: Feet, leg: Int) -> Feet {
  var rest = feet
  if 0 <= leg < 6 { rest[leg] = false }
  rest
}

// Without a foot that's in no pair, the rest would be fewer and would explain as much.
proof fn fewest_have_all_slid(feet: Feet, slid: Pairs, leg: Int) {
  require 0 <= leg < 6
  claim if is_fewest(feet, slid) and feet[leg] { has_slid(leg, slid) }

  rest = without(feet, leg)
  prove if feet[leg] { rest.count_of(true) < feet.count_of(true) }
}
