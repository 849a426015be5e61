import ./motion
import ./plan { Plan }
import ./robot { Angle, per_joint, per_leg }

fn picture(plan: Plan, row: Size, size: (Int, Int)) -> List<Text> {
  var frame = Frame.new(size)
  draw(edit frame, motion.stance_during(plan, row, 0), [])
  frame.text().lines().map(line => Text(line))
}

// The column and row of the first character of `text`.
fn place(lines: [Text], text: Str) -> (Int, Int) {
  row = lines.find_where(line => line.contains(text)) else panic("{text} isn't drawn")
  (lines[row].cut_text(text).0.char_count(), row)
}

test "the front is up, the left is left, and only grounded feet are filled in" {
  lines = picture(Plan.sample(), 1, (30, 10))
  (weight, left_front, right_rear) = (place(lines, "+"), place(lines, "LF ●"), place(lines, "○ RR"))
  expect weight == (14, 5)
  expect left_front.0 < weight.0 < right_rear.0 and left_front.1 < weight.1 < right_rear.1
  expect lines.join("").count("●") == 3 and lines.join("").count("○") == 3
}

test "the outline goes round the grounded feet alone" {
  // In this row it's a triangle that points to the right middle foot, well clear of the others.
  lines = picture(Plan.sample(), 1, (30, 10))
  for label in ["○ RF", "○ RR"] {
    right_half = lines[place(lines, label).1].char_list()[15..]
    expect not right_half.any(char => char is '⠁'..='⣿')
  }

  expect lines[place(lines, "● RM").1].char_list().any(char => char is '⠁'..='⣿')
}

test "a weight beyond the feet is still in the picture" {
  var plan = Plan.sample()
  plan.robot.weight_x = 400
  lines = picture(plan, 1, (30, 10))
  expect place(lines, "+").1 < place(lines, "LF").1
}

test "the weight is drawn at any size that has a cell for it" {
  size = (each(0..9), each(0..4))
  expect picture(Plan.sample(), 0, size).join("").contains("+") == (size.0 > 0 and size.1 > 0)
}

type Bend = Int where -60 <= it <= 60

test "in any pose, each foot is marked, and each label is whole and beside its own foot" (
  bends: [[Bend; 3]; 6],
) {
  var plan = Plan.sample()
  plan.rows[0].angles = per_leg(leg => per_joint(joint => Angle(bends[leg][joint])))
  plan.robot.ground_tolerance = 30

  // The smaller the picture is, the more often feet share a line.
  size = each((30, 9), (20, 4), (14, 2))
  stance = motion.stance_during(plan, 0, 0)
  (lines, lens) = (picture(plan, 0, size), Lens.new(Frame.new(size), [stance]))
  (weight, feet) = (lens.cell(stance.weight), stance.legs.map(leg => lens.cell(leg.foot)))
  grounded = stance.grounded_feet().map(foot => lens.cell(foot))

  var labels = 0
  for leg in Leg.all {
    foot = feet[Int(leg)]
    (column, row) = foot
    line = lines[row].pad_end(size.0).char_list()
    expect line[column] == if foot == weight { '+' } else if grounded.has(foot) { '●' } else { '○' }

    is_before = line[column - 3..column - 1] == leg.label.char_list()
    is_after = line[column + 2..column + 4] == leg.label.char_list()
    if is_before or is_after {
      labels += 1
      expect not "●○+".char_list().has(line[if is_before { column - 1 } else { column + 1 }])
      expect stance.leg(leg).is_grounded == grounded.has(foot)
    }

    has_line_to_itself = (feet + [weight]).count(cell => cell.1 == row) == 1
    if has_line_to_itself {
      expect if leg.is_left { is_before } else { is_after }
    }
  }

  expect lines.join("").char_list().count(char => char is 'A'..='Z') == 2 * labels
}
