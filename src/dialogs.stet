// Opening, confirming and closing the dialogs, of which one is open at a time.
part of app

pub type Dialog = help | copy_form(CopyForm) | walk_form(WalkForm)

pub fn Dialog.takes_numbers(self) -> Bool { self is :walk_form(_) }

fn App.open_copy_form(edit self) {
  from = if @cursor.column is :angle(leg, _) { leg } else { Leg.left_front }
  @dialog = :copy_form(CopyForm.new(from, @sheet.plan.rows.size))
}

fn App.open_walk_form(edit self) {
  robot = @sheet.plan.robot
  @dialog = :walk_form(@last_walk_form?.reopened(robot) else WalkForm { gait: Gait.new(robot) })
}

// Does what the open form asks for. That closes it, unless it's refused.
fn App.confirm_dialog(edit self) {
  match copy @dialog {
    some(:copy_form(form)) => @copy_leg(form.how)
    some(:walk_form(form)) => @make_walk(form.gait)
    some(:help) | none => {}
  }
}

fn App.close_dialog(edit self) {
  if @dialog.take() is some(:walk_form(form)) { @last_walk_form = form }
}
