// When the work is saved, and why then.
//
// - While it's edited, a quarter of a second after a change, so that a run of edits costs one save.
//   A save that fails is tried again as often.
// - Before Ctrl-Z suspends the program, since nothing runs until it's resumed, if it ever is.
// - As the screen closes, before the terminal is put back. A stalled one can take all the time that
//   a signal leaves.
// - At exit. This is the last try, and the only one that can print the work if it fails.
//
// Each of these does nothing if the work is saved already. storage.stet writes the file.
import json
import tasks
import extra/term_ui as ui
import extra/tui
import ./app { App }
import ./storage { PlanFile }

// How long the program has to finish the key in hand and save, after a signal such as SIGTERM.
pub const time_after_signal = 5s

const delay = 250ms

// `due` is when the changes that aren't saved yet will have waited long enough.
pub type Work { pub app: App, file: PlanFile, due: MonotonicTime }

pub data NotSaved { message: LogLine }

pub fn Work.new(take app: App, take file: PlanFile) -> Work {
  Work { app, file, due: Clock.monotonic() }
}

fn Work.is_unsaved(self) -> Bool { @file.is_behind(@app.sheet.plan) }
fn Work.is_due(self) -> Bool { Clock.monotonic() >= @due }
fn Work.restart_delay(edit self) { @due = Clock.monotonic() + delay }

// The view calls this in each pass. The event loop handles all the keys that have arrived before it
// looks at a signal or a timer, which can take minutes, so this looks at both before each key. They
// share one handler, since a second would cost each key another pass.
pub fn Work.keep_saved(edit self, path: Path) {
  ui.intercept_keys(event => {
    drops_key = quit_if_signaled()
    if not drops_key { @save_between_keys(path, event) }
    drops_key
  })

  @save_while_idle(path)
}

// The keys that are waiting then have to be dropped, to leave time for the last save.
fn quit_if_signaled() -> Bool {
  is_signaled = not tasks.yield_now()
  if is_signaled { ui.quit() }
  is_signaled
}

fn Work.save_between_keys(edit self, path: Path, next_key: tui.Event) {
  // If this key makes the first change, the delay runs from now.
  if not @is_unsaved() { return @restart_delay() }
  if @is_due() or next_key is :key(:char('z'), :ctrl) { @try_to_save(path) }
}

fn Work.save_while_idle(edit self, path: Path) {
  claim if PlanFile.save failed _ { @app.save_trouble is not none }

  // The timer only wakes the view, and may do that early.
  if @is_unsaved() and ui.every("save", @due - Clock.monotonic()) and @is_due() {
    @try_to_save(path)
  }
}

// This works after a signal too, which has canceled all other waits.
pub fn Work.save_as_screen_closes(edit self, path: Path) { as_cleanup(() => @try_to_save(path)) }

pub fn Work.save_or_print(edit self, path: Path) {
  claim if succeeds { not @file.is_behind(@app.sheet.plan) } else { Console.print called }
  claim before Console.print(text) { json.means(text, old @app.sheet.plan) }

  @file.save(path, @app.sheet.plan) catch e {
    Console.print(json.encode(@app.sheet.plan))
    fail NotSaved { message: "can't save your work, so it's printed above: {e}" }
  }
}

// Editing goes on after a save fails.
fn Work.try_to_save(edit self, path: Path) {
  claim if PlanFile.save failed _ { @app.save_trouble is not none }

  @app.save_trouble = none
  @file.save(path, @app.sheet.plan) catch e { @app.save_trouble = "Not saved: {e}" }
  @restart_delay()
}
