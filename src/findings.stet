// Says in words what the review found.
import ./motion { Percent }
import ./plan { Plan, index_after }
import ./review { Review, is_any_flagged, is_clear, thin_margin }
import ./robot { Leg }
import ./stance { Stance, is_over_its_feet }

pub fn is_barely_balanced(stance: Stance) -> Bool {
  stance.is_balanced() and stance.margin() is some(margin) and margin < thin_margin
}

pub fn balance(stance: Stance) -> Text {
  claim if is_over_its_feet(stance) {
    result.starts_with("Balanced") or result.starts_with("Barely balanced")
  } else {
    result.starts_with("Tips")
  }

  millimeters = (stance.margin() else return "Tips: no foot is on the ground.").to_fixed(1)
  if is_barely_balanced(stance) { return "Barely balanced: only {millimeters} mm inside." }
  if stance.is_balanced() { return "Balanced: the weight is {millimeters} mm inside." }
  if millimeters == "0.0" { return "Tips: the weight is right on the outline." }
  "Tips: the weight is {millimeters} mm outside."
}

// The same in short, for the table.
pub fn balance_mark(stance: Stance) -> Text {
  claim if is_over_its_feet(stance) { result.starts_with("ok ") } else { result == "TIPS" }

  if not stance.is_balanced() { return "TIPS" }
  margin = stance.margin() else panic("a balanced robot has feet on the ground")
  "ok {margin.round()}"
}

// How far the feet that don't touch the ground are from it.
pub fn raised_feet(stance: Stance) -> Text {
  raised = Leg.all.filter(leg => not stance.leg(leg).is_grounded)
  if raised.is_empty() { return "All six feet are on the ground." }
  heights = raised.map(leg => "{leg.label} {(stance.leg(leg).height + 500) / 1000}")
  "In the air: {heights.join(", ")} mm."
}

// What the title says about the whole walk.
pub fn summary(reviews: [Review]) -> Text {
  claim (result == "no trouble") == every found in reviews { is_clear(found) }
  claim if result != "no trouble" {
    result.starts_with(
      "trouble in " + decimal_with_commas(reviews.count(found => not is_clear(found))) + " row"
    )
  }

  troubled = reviews.count(found => found.has_trouble())
  if troubled == 0 { "no trouble" } else { "trouble in {troubled.with_noun("row", "rows")}" }
}

// What the table says about a row: a word for each kind of trouble.
pub fn trouble_words(found: Review) -> Text {
  claim result.is_empty() == is_clear(found)
  claim result.contains("limit") == is_any_flagged(found.outside_limits)
  claim result.contains("tip") == (found.balance is :tips(_))
  claim result.contains("thin") == (found.balance is :thin(_, _))
  claim result.contains("drag") == (found.dragging.size > 0)
  claim result.contains("fast") == is_any_flagged(found.too_fast)

  kinds: [(Bool, Str)] = [
    (found.breaks_limits(), "limit"),
    (found.tips(), "tip"),
    (found.is_thin(), "thin"),
    (found.drags(), "drag"),
    (found.is_too_fast(), "fast"),
  ]
  words = kinds.filter(kind => kind.0).map(kind => kind.1).join(" ")
  prove words.contains("tip") == kinds[1].0
      and words.contains("thin") == kinds[2].0
      and words.contains("drag") == kinds[3].0
      and words.contains("fast") == kinds[4].0 by {
    cases kinds[0].0
    cases kinds[1].0
    cases kinds[2].0
    cases kinds[3].0
    cases kinds[4].0
  }

  words
}

// A sentence for each thing that's wrong with this row, or with the move from it.
pub fn troubles(plan: Plan, at: Size, found: Review) -> List<Text> {
  claim result.is_empty() == is_clear(found)

  // The balance comes first, so that a small panel doesn't cut it off.
  claim if found.tips() { result[0].starts_with("Tips ") }
  claim if found.is_thin() { result[0].starts_with("Only ") }

  (row, next) = (plan.rows[at], plan.row_after(at))
  destination = "row {next_number(plan, at)}"
  var said = List<Text>()
  match found.balance {
    :steady => {}
    :thin(percent, margin) =>
      said.push("Only {margin.to_fixed(1)} mm inside {moment(percent, destination)}.")
    :tips(percent) => said.push("Tips {moment(percent, destination)}.")
  }

  if found.drags() {
    said.push("Drags {found.dragging.map(leg => leg.label).join(", ")} going to {destination}.")
  }

  for (leg, joint) in review.flagged_joints(found.outside_limits) {
    motor = plan.robot.motor(leg, joint)
    said.push("{leg.label} {joint.name} is outside {motor.low}° to {motor.high}°.")
  }

  for (leg, joint) in review.flagged_joints(found.too_fast) {
    needed = plan.robot.motor(leg, joint).ms_to_turn(row.angle(leg, joint), next.angle(leg, joint))
    said.push("{leg.label} {joint.name} needs {needed} ms to reach {destination}.")
  }

  said
}

fn moment(percent: Percent, destination: Str) -> Text {
  if percent == 0 { "in this row" } else { "{percent}% of the way to {destination}" }
}

// The number that the table shows for the row after this one.
pub fn next_number(plan: Plan, at: Size) -> Int { index_after(at, plan.rows.size) + 1 }
