// Why following every pair of feet for two laps finds just the slides in the walk.
part of drag

spec fn have_followed(grips: Grips, plan: Plan, now: Int) -> Bool {
  every a in 0..6, b in 0..6 {
    if a < b {
      grip.has_followed(grips[a][b], lap(plan, a, b), plan.robot.slip_tolerance * 1000, now)
    }
  }
}

spec fn is_step(
  was: Grip?,
  had_slid: Bool,
  now: Grip?,
  has_slid: Bool,
  here: Spacing?,
  tolerance: Size,
) -> Bool {
  now == grip.follow(was, here, tolerance).0
    and has_slid == (had_slid or grip.follow(was, here, tolerance).1)
}

proof fn moment_is_in_move(plan: Plan, a: Int, b: Int, at: Size, done: Int, start: Int) {
  require 0 <= a < b < 6, at < plan.rows.size, 0 <= done < 100
  require start == at * 100 or start == (at - plan.rows.size) * 100
  claim grip.spacing_at(lap(plan, a, b), start + done) == spacing_during(plan, at, done + 1, a, b)

  prove (start + done).floor_mod(plan.rows.size * 100) == at * 100 + done
}

proof fn one_more_moment(
  plan: Plan,
  start: Int,
  now: Int,
  stance: Stance,
  grips: Grips,
  slid: Pairs,
  next_grips: Grips,
  next_slid: Pairs,
) {
  require -plan.rows.size * 100 <= start <= now, have_followed(grips, plan, now)
  require if start >= 0 { are_sliding(slid, plan, start, now) }
  require every a in 0..6, b in 0..6 {
    if a < b {
      is_step(
        grips[a][b],
        slid[a][b],
        next_grips[a][b],
        next_slid[a][b],
        grip.spacing_at(lap(plan, a, b), now),
        plan.robot.slip_tolerance * 1000,
      )
    } else {
      next_slid[a][b] == slid[a][b]
    }
  }

  claim have_followed(next_grips, plan, now + 1)
  claim if start >= 0 { are_sliding(next_slid, plan, start, now + 1) }

  tolerance = plan.robot.slip_tolerance * 1000
  prove every a in 0..6, b in 0..6 {
    if a < b {
      grip.has_followed(next_grips[a][b], lap(plan, a, b), tolerance, now + 1)
        and if now >= 0 {
          next_slid[a][b] == (slid[a][b] or grip.is_sliding(lap(plan, a, b), tolerance, now))
        }
    }
  } by {
    grip.following_finds_slides(grips[a][b], lap(plan, a, b), tolerance, now)
  }
}

proof fn creep_is_flagged(plan: Plan, found: [List<Leg>], a: Leg, b: Leg, from: Int, to: Int) {
  require found.size == plan.rows.size, every at, feet in found { are_dragging(feet, plan, at) }
  require Int(a) < Int(b), creeps(plan, a, b, from, to)
  claim is_flagged(found, a, b, from, to)

  (spacings, tolerance) = (lap(plan, Int(a), Int(b)), plan.robot.slip_tolerance * 1000)
  grip.no_creep_is_missed(spacings, tolerance, from, to)
  prove every moment in from + 1..=to {
    if grip.is_sliding(spacings, tolerance, moment) { is_flagged(found, a, b, from, to) }
  } by {
    grip.sliding_repeats(spacings, tolerance, moment)
    at = moment.floor_mod(found.size * 100) / 100
    prove are_dragging(found[at], plan, at)
  }
}
