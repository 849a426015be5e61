fn App.type_in(edit self, text: Str) {
  for char in text.chars { @run(:type_char(char)) }
}

fn App.enter(edit self, text: Str) {
  @type_in(text)
  @run(:enter)
}

fn sample() -> App { App.new(Plan.sample()) }

test "a typed angle is entered by Enter or by moving on, and dropped by Escape" {
  var app = sample()
  app.type_in("-299")
  app.run(:erase)
  app.run(each(:enter, :move(:down), :quit))
  expect app.sheet.plan.rows[0].angle(:left_front, :hip) == -29

  app.type_in("5")
  app.run(:cancel)
  app.run(:enter)
  expect app.past.size == 1
}

test "what's outside the limits, or isn't a number, is refused with a reason" {
  var app = sample()
  app.type_in(each("46", "-46", "-", "1-2", "99999999999999999999"))
  app.run(:move(:down))
  expect app.sheet.plan == Plan.sample() and app.notice?.is_warning == true
  expect app.cursor == Cursor {} and app.typed == ""
}

test "the walk doesn't play if the number before it is refused" {
  var app = sample()
  app.type_in(each("99", "12.5"))
  app.run(:play)
  expect app.notice?.is_warning == true and not app.is_playing
}

test "a nudge stops at the limit, but can bring back an angle that's past it" {
  var plan = Plan.sample()
  plan.rows[0].angles[0][0] = 47
  var app = App.new(plan)
  for (amount, expected) in [(1, 47), (-1, 46), (-1, 45), (1, 45), (-10, 35)] {
    app.run(:nudge(i8(amount)))
    expect app.selected_value() == expected
  }
}

test "a row's time is at least 1 ms, and the flags follow it" {
  var app = sample()
  app.run(:move(:first))
  app.enter("0")
  expect app.sheet.plan == Plan.sample()
  app.enter("1")
  expect app.sheet.reviews[0].is_too_fast()
  app.run(:split_row)
  expect app.notice?.text == "A move of 1 ms can't be halved."
}

test "an edit of the walk changes the cell or the row that's selected, and no other" {
  var app = sample(), expected = Plan.sample()
  row = each(0..4)
  for _ in 0..row { app.run(:move(:down)) }
  match each(0..5) {
    0 => {
      app.run(:move(:first))
      app.enter("33")
      expected.rows[row].ms = 33
    }
    1 => {
      joint = each(0..18)
      for _ in 0..joint { app.run(:move(:right)) }
      app.enter("33")
      expected.rows[row].angles[joint / 3][joint % 3] = 33
    }
    2 => {
      app.run(:repeat_row)
      expected.repeat_row(row)
    }
    3 => {
      app.run(:split_row)
      expected.split_row(row)
    }
    else => {
      app.run(:remove_row)
      expected.remove_row(row)
    }
  }

  expect app.sheet.plan == expected
}

test "the only row can't be deleted" {
  var app = sample()
  app.run(:move(:up))
  for _ in 0..4 { app.run(:remove_row) }
  expect app.sheet.plan.rows == [Plan.sample().rows[0]] and app.cursor.row == 0
}

test "a new edit ends what can be redone" {
  var app = sample()
  app.enter("1")
  app.run(:undo)
  app.enter("2")
  app.run(:redo)
  expect app.selected_value() == 2 and app.notice?.text == "There's nothing to redo."
}

test "after any commands, undo goes back to the start and redo comes forward again" (
  steps: List<(Command, LegCopy)>,
) {
  var app = sample()
  for (command, how) in steps.first_items(15) {
    app.run(command)

    // Random commands would seldom fill the copy form in.
    if command is :open_copy_form { app.copy_leg(how) }
  }

  app.run(:cancel)
  (last, changes) = (copy app.sheet.plan, app.past.size)
  for _ in 0..changes { app.run(:undo) }
  expect app.sheet.plan == Plan.sample()
  for _ in 0..changes { app.run(:redo) }
  expect app.sheet.plan == last and app.cursor.row < last.rows.size
}
