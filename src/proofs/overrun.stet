// Why a joint that's sent too fast is either flagged in the table or found to overrun.
part of overrun

pub proof fn none_is_missed(sheet: Sheet) {
  require worst(sheet) is none
  require every found in sheet.reviews { not is_any_flagged(found.too_fast) }
  claim keeps_to_top_speeds(sheet.plan)

  plan = sheet.plan
  prove every at in 0..plan.rows.size, leg in 0..6, joint in 0..3 {
    gets_there(plan, at, leg, joint, plan.rows[at].ms)
  } by {
    prove not sheet.reviews[at].too_fast[leg][joint]
    prove is_covered(none, sheet, at, leg)
    if joint == lift { needed_time_is_least(plan, at, leg, plan.rows[at].ms) }
  }
}

pub proof fn needed_time_is_least(plan: Plan, at: Size, leg: Size, ms: Int) {
  require at < plan.rows.size, leg < 6
  claim gets_there(plan, at, leg, lift, ms) == (ms >= ms_needed(plan, at, leg))
}
