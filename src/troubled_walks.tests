// Walks that have trouble.
import ./plan { Plan }

// The sample walk, with any mix of the five kinds of trouble. None of them causes another.
pub data Faults {
  limit: Bool = false,
  tip: Bool = false,
  thin: Bool = false,
  drag: Bool = false,
  fast: Bool = false,
}

pub fn Faults.plan(self) -> Plan {
  var plan = Plan.sample()

  // Only the third row has this hip at 14°.
  if @limit { plan.robot.limbs[0].motors[0].high = 13 }

  // With the battery this far forward, it all but tips on its way from each tripod, or does tip.
  if @thin { plan.robot.weight_x = 58 }
  if @tip { plan.robot.weight_x = 70 }

  // With no give in its legs, every move slides a little.
  if @drag { plan.robot.slip_tolerance = 0 }
  if @fast { (plan.rows[2].ms, plan.rows[3].ms) = (10, 10) }
  plan
}

// The words that the table should have for each row.
pub fn Faults.words(self) -> List<Text> {
  List.filled_by(4, at => {
    var words = List<Text>()
    if @limit and at == 2 { words.push("limit") }
    if (@tip or @thin) and at % 2 == 1 {
      words.push(if @tip { "tip" } else { "thin" })
    }

    if @drag { words.push("drag") }
    if @fast and at >= 2 { words.push("fast") }
    words.join(" ")
  })
}

// Both rows are balanced, but the left middle foot leaves before the other two have landed.
pub fn tips_halfway() -> Plan {
  var plan = Plan.sample()
  plan.remove_row(2)
  plan.remove_row(0)
  plan.rows[0].angles = [[0, 20, 0], [0, 0, 0], [0, 20, 0], [0, 0, 0], [0, 0, 0], [0, 0, 0]]
  plan.rows[1].angles = [[0, 0, 0], [0, 20, 0], [0, 0, 0], [0, 0, 0], [0, 0, 0], [0, 0, 0]]
  plan
}
