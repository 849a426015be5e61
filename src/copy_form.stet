// The questions that are asked before a leg is copied.
import ./direction { Direction }
import ./plan { LegCopy }
import ./robot { Leg }

pub table Question | title: Str {
  from             | "From"
  to               | "To"
  delay            | "Delay"
  mirror           | "Mirror"
}

pub data CopyForm { how: LegCopy, selected: Question = :to }

// It starts with the usual copy: to the leg opposite, mirrored, and half a cycle later.
pub fn CopyForm.new(from: Leg, row_count: Size) -> CopyForm {
  CopyForm { how: LegCopy { from, to: turned(from, 3), delay: row_count / 2, is_mirrored: true } }
}

pub fn CopyForm.move(edit self, direction: Direction, row_count: Size) {
  @selected = Question.all[direction.row_from(Int(@selected), Question.all.size)]
  if direction is :left { @turn_answer(-1, row_count) }
  if direction is :right { @turn_answer(1, row_count) }
}

// Changes the selected answer. A new choice of legs is mirrored if they're on opposite sides.
fn CopyForm.turn_answer(edit self, step: Int, row_count: Size) {
  match @selected {
    :from => @how.from = turned(@how.from, step)
    :to => @how.to = turned(@how.to, step)
    :delay => @how.delay = (@how.delay + step).floor_mod(row_count)
    :mirror => @how.is_mirrored = not @how.is_mirrored
  }

  if @selected is :from | :to { @how.is_mirrored = @how.from.is_left != @how.to.is_left }
}

fn turned(leg: Leg, step: Int) -> Leg { Leg.all[(Int(leg) + step).floor_mod(Leg.all.size)] }

pub fn CopyForm.answer(self, question: Question, row_count: Size) -> Text {
  match question {
    :from => @how.from.title
    :to => @how.to.title
    :delay => "{@how.delay} of {row_count.with_noun("row", "rows")}"
    :mirror => if @how.is_mirrored { "yes, reverse the hip" } else { "no" }
  }
}
