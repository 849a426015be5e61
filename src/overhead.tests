import ./motion
import ./plan { Plan }

fn picture(plan: Plan, row: Size, size: (Int, Int)) -> List<Text> {
  var frame = Frame.new(size)
  draw(edit frame, motion.stance_during(plan, row, 0), [])
  frame.text().lines().map(line => Text(line))
}

// The column and row of the first character of `text`.
fn place(lines: [Text], text: Str) -> (Int, Int) {
  row = lines.find_where(line => line.contains(text)) else panic("{text} isn't drawn")
  (lines[row].cut_text(text).0.char_count(), row)
}

test "the front is up, the left is left, and only grounded feet are filled in" {
  lines = picture(Plan.sample(), 1, (30, 10))
  (weight, left_front, right_rear) = (place(lines, "+"), place(lines, "LF ●"), place(lines, "○ RR"))
  expect weight == (14, 5)
  expect left_front.0 < weight.0 < right_rear.0 and left_front.1 < weight.1 < right_rear.1
  expect lines.join("").count("●") == 3 and lines.join("").count("○") == 3
}

test "a weight beyond the feet is still in the picture" {
  var plan = Plan.sample()
  plan.robot.weight_x = 400
  lines = picture(plan, 1, (30, 10))
  expect place(lines, "+").1 < place(lines, "LF").1
}

test "the weight is drawn at any size that has a cell for it" {
  size = (each(0..9), each(0..4))
  expect picture(Plan.sample(), 0, size).join("").contains("+") == (size.0 > 0 and size.1 > 0)
}
