// Follows the spacing of two feet, and tells when they slide. Lengths are in micrometers, and a
// spacing is none while either foot is in the air.
part proofs/grip

pub type Spacing = Int where 0 <= it <= 4_000_000_000

// The narrowest and widest that two feet have been apart since they last landed or slid.
pub type Grip { narrowest: Spacing, widest: Spacing }

// A lap has the spacing at each moment of the walk, which repeats for ever.
pub spec fn spacing_at(lap: [Spacing?], moment: Int) -> Spacing? {
  opaque
  if lap.is_empty() { none } else { lap[moment.floor_mod(lap.size)] }
}

spec fn change(from: Int, to: Int, is_apart: Bool) -> Int {
  if is_apart { to - from } else { from - to }
}

// Both feet have been down from `since` until `now`. Their spacing has changed by more than the
// tolerance, and has just gone farther that way than at any moment in between.
spec fn slides_since(
  lap: [Spacing?],
  tolerance: Int,
  since: Int,
  now: Int,
  is_apart: Bool,
) -> Bool {
  spacing_at(lap, now) is some(end)
    and spacing_at(lap, since) is some(start)
    and change(start, end, is_apart) > tolerance
    and every moment in since..now {
      spacing_at(lap, moment) is some(between) and change(between, end, is_apart) > 0
    }
}

// What "sliding" means. A lap is far enough to look back, since the spacing was then the same.
pub spec fn is_sliding(lap: [Spacing?], tolerance: Int, now: Int) -> Bool {
  opaque
  any since in now - lap.size..now {
    slides_since(lap, tolerance, since, now, true)
      or slides_since(lap, tolerance, since, now, false)
  }
}

// Moves a grip on to the next moment, and returns whether the feet slide there.
pub fn follow(grip: Grip?, spacing: Spacing?, tolerance: Size) -> (Grip?, Bool) {
  here = spacing else return (none, false)
  Grip { narrowest, widest } = grip else return (Grip { narrowest: here, widest: here }, false)

  // A slide takes the far end of the range along with it.
  next = Grip {
    narrowest: narrowest.clamp(here - tolerance, here),
    widest: widest.clamp(here, here + tolerance),
  }

  (next, here > narrowest + tolerance or here < widest - tolerance)
}

// Feet whose spacing hasn't changed since the last moment aren't sliding, whatever they did before.
pub proof fn still_feet_grip(lap: [Spacing?], tolerance: Int, now: Int) {
  require spacing_at(lap, now) == spacing_at(lap, now - 1)
  claim not is_sliding(lap, tolerance, now)
}
