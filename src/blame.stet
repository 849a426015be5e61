// Decides which feet to blame, given the pairs of them that have slid against each other.
part proofs/blame

import ./robot { Leg, per_leg }

// A flag for each foot, and for each pair of feet.
type Feet = [Bool; 6]
pub type Pairs = [[Bool; 6]; 6]

spec fn is_explanation(feet: Feet, slid: Pairs) -> Bool {
  every a in 0..6, b in 0..6 {
    if slid[a][b] { feet[a] or feet[b] }
  }
}

spec fn is_fewest(feet: Feet, slid: Pairs) -> Bool {
  is_explanation(feet, slid) and every other: Feet {
    if is_explanation(other, slid) { feet.count_of(true) <= other.count_of(true) }
  }
}

// The fewest feet that explain every pair are blamed. Where several choices are as few, any of
// their feet may be the one.
pub spec fn is_fair(blamed: [Leg], slid: Pairs) -> Bool {
  every leg: Leg {
    blamed.has(leg) == any feet: Feet { is_fewest(feet, slid) and feet[Int(leg)] }
  }
}

pub spec fn covers(blamed: [Leg], slid: Pairs) -> Bool {
  every a: Leg, b: Leg {
    if slid[Int(a)][Int(b)] { blamed.has(a) or blamed.has(b) }
  }
}

spec fn has_slid(leg: Int, slid: Pairs) -> Bool {
  any other in 0..6 { slid[leg][other] or slid[other][leg] }
}

pub fn fewest_feet(slid: Pairs) -> List<Leg> {
  claim is_fair(result, slid)

  // No slide goes without blame, and a foot that slid against no other is never blamed.
  claim covers(result, slid)
  claim every leg in result { has_slid(Int(leg), slid) }

  explanations = every_choice().filter(feet => explains(feet, slid))
  best = explanations.min_by(feet => count(feet)) else panic("all six feet explain anything")
  ties = explanations.filter(feet => count(feet) == count(best))
  prove every feet: Feet { ties.has(feet) == is_fewest(feet, slid) }
  prove every feet in ties, leg in 0..6 {
    if feet[leg] { has_slid(leg, slid) }
  } by {
    fewest_have_all_slid(feet, slid, leg)
  }

  blamed = Leg.all.filter(leg => ties.any(feet => feet[Int(leg)]))
  prove every leg: Leg {
    blamed.has(leg) == any feet in ties { feet[Int(leg)] }
  }

  prove every feet in ties { is_fewest(feet, slid) }

  blamed
}

fn explains(feet: Feet, slid: Pairs) -> Bool {
  claim result == is_explanation(feet, slid)

  every a in 0..6, b in 0..6 { not slid[a][b] or feet[a] or feet[b] }
}

fn count(feet: Feet) -> Int {
  claim result == feet.count_of(true)

  feet.count(is_chosen => is_chosen)
}

fn every_choice() -> List<Feet> {
  claim every feet: Feet { result.has(feet) } by { prove result[bits_of(feet)] == feet }

  List.filled_by(1 << 6, bits => per_leg(leg => (bits >> leg) % 2 == 1))
}
