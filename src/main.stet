// gait FILE [--out CSV]
//
// Edits the walk of a six-legged robot on the terminal, and saves it in FILE as it changes.
import cli
import file_details { resolve_link }
import io
import json
import screen_io { ScreenIo }
import tasks
import terminal
import extra/term_ui as ui
import extra/tui
import ./app { App }
import ./held_output { Held, Holding }
import ./plan { Plan }
import ./storage { PlanFile }
import ./view

// Edits the walk of a six-legged robot, and flags tipping and dragging feet.
data Options {
  file: cli.File,  // the robot and its walk, which start as a sample if the file is missing
  out: cli.File?,  // where to export the motor positions, in place of motors.csv
}

Options is cli.Cli { file as "FILE", out as "--out CSV" }

// Only these two write files.
claim never uses files except [files.read, PlanFile.save, write_export]

// How long the program has to finish after a signal such as SIGTERM.
const time_to_stop = 5s
const save_interval = 250ms

// `save_due` is when an unsaved change has waited long enough, even if keys are still waiting.
type State { app: App, file: PlanFile, save_due: MonotonicTime }
type Failure { message: LogLine }

// Editing goes on after a save fails, and it's tried again.
fn try_to_save(options: Options, edit state: State) {
  claim if PlanFile.save failed _ { state.app.save_trouble is not none }

  state.app.save_trouble = none
  state.file.save(options.file.path(), state.app.sheet.plan) catch e {
    state.app.save_trouble = "Not saved: {e}"
  }

  state.save_due = Clock.monotonic() + save_interval
}

fn autosave(options: Options, edit state: State) {
  claim if PlanFile.save failed _ { state.app.save_trouble is not none }

  if state.file.is_behind(state.app.sheet.plan) and ui.every("save", save_interval) {
    try_to_save(options, edit state)
  }
}

// The event loop handles all the keys that have arrived before it looks at a signal or a timer,
// which can take minutes. So this looks before each key. It returns true to drop the key.
fn before_key(options: Options, edit state: State, event: tui.Event) -> Bool {
  if not tasks.yield_now() {
    ui.quit()
    return true
  }

  // No timer runs while the program is suspended.
  is_suspending = event is :key(:char('z'), :ctrl)
  if not state.file.is_behind(state.app.sheet.plan) {
    state.save_due = Clock.monotonic() + save_interval
  } else if is_suspending or Clock.monotonic() >= state.save_due {
    try_to_save(options, edit state)
  }

  false
}

// Whether a save to `out` would land on the walk's file, which may not have been created yet.
fn would_replace(out: Path, walk: Path) -> Bool {
  if io.stat(walk) is not none { return io.is_same_file(out, walk) }

  // `is_within` can compare missing files, but doesn't follow a link to one.
  io.is_within(resolve_link(out), resolve_link(walk))
}

fn write_export(options: Options, edit app: App) {
  claim never uses files except [files.read, io.save]

  // The text is written as it was given, and the user hears of an export only once it's saved.
  claim before io.save(_, bytes, _) {
    last App.take_export returned some(text) and bytes == text.bytes
  }

  claim before App.report_export(_, _) { io.save returned _ }

  // A file is replaced only if it has been read, and what it holds doesn't open as a walk.
  claim before io.save(target, _, _) {
    (last io.stat(target) returned found and found?.kind != :file)
      or (last io.read(target, _) returned held and json.decode_saved<Plan>(held) fails)
  }

  csv = app.take_export() else return
  out: Path = if options.out is some(file) { file.path() } else { "motors.csv" }
  {
    if would_replace(out, options.file.path()) {
      return app.warn(
        "Not exported: that would overwrite the walk. Choose another file with --out."
      )
    }

    if storage.holds_walk(out) {
      return app.warn("Not exported: {out.display()} holds a walk. Choose another file with --out.")
    }

    io.save(out, csv)
  } catch e {
    return app.warn("Not exported: {e}")
  }

  app.report_export(out.display())
}

fn run_view(options: Options, edit state: State) -> ui.Ending {
  screen_options = ui.Options { uses_mouse: false, uses_alt: false }
  ui.run(edit state, screen_options, (edit draft, edit provider) => with ui.View = edit provider {
    ui.intercept_keys(event => before_key(options, edit draft, event))
    view.show(edit draft.app)
    write_export(options, edit draft.app)
    autosave(options, edit draft)
  })
}

// Takes over the terminal, runs the view until it ends, and then puts the terminal back.
fn run_on_screen(options: Options, edit state: State) -> ui.Ending {
  (ending, received) = terminal.full_screen(time_to_stop, screen => with ScreenIo = screen.io() {
    with Held = held_output.Output {} {
      loop_ending = with ScreenIo = Holding {} { run_view(options, edit state) }

      // Putting a stalled terminal back can take all the time that a signal leaves.
      as_cleanup(() => try_to_save(options, edit state))
      held_output.flush()
      loop_ending
    }
  })

  // If a signal stopped the program, it exits by that signal once main has returned.
  if received is some(signal) { Signals.exit_with_signal(signal) }
  ending
}

fn save_or_print(path: Path, edit state: State) {
  claim if succeeds { not state.file.is_behind(state.app.sheet.plan) } else { Console.print called }
  claim before Console.print(text) { json.means(text, old state.app.sheet.plan) }

  state.file.save(path, state.app.sheet.plan) catch e {
    Console.print(json.encode(state.app.sheet.plan))
    fail Failure { message: "can't save your work, so it's printed above: {e}" }
  }
}

fn run(options: Options) -> ui.Ending {
  // However the screen ends, the work is saved afterward, and a clean exit means that it was.
  claim after run_on_screen(_, _) returned _ { save_or_print called }
  claim after run_on_screen(_, _) failed _ { save_or_print called }
  claim if succeeds { save_or_print returned _ }

  path = options.file.path()
  (plan, file) = storage.open(path) catch e {
    fail Failure { message: "can't read {options.file}: {e}" }
  }

  var state = State { app: App.new(plan), file, save_due: Clock.monotonic() }
  if file.is_new() {
    state.app.inform("This is a sample. Press Tab to enter your own robot.")
  }

  ending = run_on_screen(options, edit state) catch e {
    save_or_print(path, edit state)
    fail Failure { message: "can't use the terminal: {e}" }
  }

  save_or_print(path, edit state)
  ending
}

fn main() -> u8 {
  options = cli.read<Options>("gait") catch e { return cli.report(e) }
  ending = run(options) catch failure { return io.report(1, "gait: {failure.message}") }
  match ending {
    :quit => 0
    :interrupted => 130  // as a shell reports Ctrl-C
  }
}
