// Why a grip's two numbers are all that has to be kept of the moments so far.
part of grip

// Whether the feet would slide if their spacing went to `end` at `now`, looking back to `start`.
spec fn would_slide(
  lap: [Spacing?],
  tolerance: Int,
  start: Int,
  now: Int,
  end: Int,
  is_apart: Bool,
) -> Bool {
  decreases now - start

  if now <= start { return false }
  last = spacing_at(lap, now - 1) else return false
  change(last, end, is_apart) > 0
    and (change(last, end, is_apart) > tolerance
      or would_slide(lap, tolerance, start, now - 1, end, is_apart))
}

// The grip has followed every moment from the start of the lap before, up to `now`.
pub spec fn has_followed(grip: Grip?, lap: [Spacing?], tolerance: Int, now: Int) -> Bool {
  opaque
  every end: Spacing {
    would_slide(lap, tolerance, -lap.size, now, end, true)
        == (grip is some(held) and end > held.narrowest + tolerance)
      and would_slide(lap, tolerance, -lap.size, now, end, false)
        == (grip is some(held) and end < held.widest - tolerance)
  }
}

pub proof fn following_finds_slides(grip: Grip?, lap: [Spacing?], tolerance: Size, now: Int) {
  require -lap.size <= now, has_followed(grip, lap, tolerance, now)
  claim has_followed(follow(grip, spacing_at(lap, now), tolerance).0, lap, tolerance, now + 1)
  claim if now >= 0 {
    follow(grip, spacing_at(lap, now), tolerance).1 == is_sliding(lap, tolerance, now)
  }

  if now >= 0 { a_lap_is_enough(lap, tolerance, now) }
}

spec fn would_slide_since(
  lap: [Spacing?],
  tolerance: Int,
  since: Int,
  now: Int,
  end: Int,
  is_apart: Bool,
) -> Bool {
  spacing_at(lap, since) is some(start)
    and change(start, end, is_apart) > tolerance
    and every moment in since..now {
      spacing_at(lap, moment) is some(between) and change(between, end, is_apart) > 0
    }
}

proof fn looking_back(
  lap: [Spacing?],
  tolerance: Int,
  start: Int,
  now: Int,
  end: Int,
  is_apart: Bool,
) {
  decreases now - start
  claim would_slide(lap, tolerance, start, now, end, is_apart)
    == any since in start..now { would_slide_since(lap, tolerance, since, now, end, is_apart) }

  if now > start { looking_back(lap, tolerance, start, now - 1, end, is_apart) }
}

proof fn laps_repeat(lap: [Spacing?], moment: Int) {
  claim spacing_at(lap, moment - lap.size) == spacing_at(lap, moment)
}

proof fn a_lap_is_enough(lap: [Spacing?], tolerance: Int, now: Int) {
  require now >= 0
  claim is_sliding(lap, tolerance, now)
    == (spacing_at(lap, now) is some(end)
      and (would_slide(lap, tolerance, -lap.size, now, end, true)
        or would_slide(lap, tolerance, -lap.size, now, end, false)))

  // No slide reaches back past the same moment of the last lap, where the spacing was the same.
  laps_repeat(lap, now)
  if spacing_at(lap, now) is some(end) {
    looking_back(lap, tolerance, -lap.size, now, end, true)
    looking_back(lap, tolerance, -lap.size, now, end, false)
  }
}

// However slowly two grounded feet's spacing changes by more than the tolerance, they slide at some
// moment on the way.
pub proof fn no_creep_is_missed(lap: [Spacing?], tolerance: Int, from: Int, to: Int) {
  require tolerance >= 0,
    from < to,
    every moment in from..=to { spacing_at(lap, moment) is not none }
  require spacing_at(lap, from) is some(start)
    and spacing_at(lap, to) is some(end)
    and (end - start).abs() > tolerance
  decreases to - from
  claim any moment in from + 1..=to { is_sliding(lap, tolerance, moment) }

  start = spacing_at(lap, from) else return
  if range_list(from + 1, to).first_where(
    moment => spacing_at(lap, moment) is some(between) and (between - start).abs() > tolerance
  ) is some(sooner) {
    no_creep_is_missed(lap, tolerance, from, sooner)
  } else {
    prove every moment in from + 1..to {
      spacing_at(lap, moment) is some(between) and (between - start).abs() <= tolerance
    } by {
      prove range_list(from + 1, to)[moment - from - 1] == moment
    }

    laps_repeat(lap, to)

    // This is the first moment past the tolerance, so the spacing is farther than at any before it.
    prove slides_since(lap, tolerance, from, to, spacing_at(lap, to) is some(end) and end > start)
  }
}

pub proof fn sliding_repeats(lap: [Spacing?], tolerance: Int, now: Int) {
  require lap.size > 0
  claim is_sliding(lap, tolerance, now) == is_sliding(lap, tolerance, now.floor_mod(lap.size))

  place = now.floor_mod(lap.size)
  slide_moves(lap, tolerance, now, place)
}

proof fn spacing_repeats(lap: [Spacing?], now: Int, other: Int, moment: Int) {
  require lap.size > 0, now.floor_mod(lap.size) == other.floor_mod(lap.size)
  claim spacing_at(lap, moment) == spacing_at(lap, moment - other + now)

  laps = now.floor_div(lap.size) - other.floor_div(lap.size)

  // The two moments are a whole number of laps apart.
  prove now - other == laps * lap.size
}

proof fn slide_moves(lap: [Spacing?], tolerance: Int, now: Int, other: Int) {
  require lap.size > 0, now.floor_mod(lap.size) == other.floor_mod(lap.size)
  claim if is_sliding(lap, tolerance, now) { is_sliding(lap, tolerance, other) }

  prove every since in now - lap.size..now, is_apart: Bool {
    if slides_since(lap, tolerance, since, now, is_apart) { is_sliding(lap, tolerance, other) }
  } by {
    prove every moment in since - now + other..other {
      spacing_at(lap, moment) == spacing_at(lap, moment - other + now)
    } by {
      spacing_repeats(lap, now, other, moment)
    }
  }
}
