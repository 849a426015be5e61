// gait FILE [--out CSV]
//
// Edits the walk of a six-legged robot on the terminal, and saves it in FILE as it changes.
import cli
import file_details { resolve_link }
import io
import json
import screen_io { ScreenIo }
import terminal
import extra/term_ui as ui
import ./app { App }
import ./held_output { DeferringScreen, TextBuffer, Unsent }
import ./plan { Plan }
import ./saving { NotSaved, Work }
import ./storage { PlanFile }
import ./view

// Edits the walk of a six-legged robot, and flags tipping and dragging feet.
data Options {
  file: cli.File,  // the robot and its walk, which start as a sample if the file is missing
  out: cli.File?,  // where to export the motor positions, in place of motors.csv
}

Options is cli.Cli { file as "FILE", out as "--out CSV" }

// Only these two write files.
claim never uses files except [files.read, PlanFile.save, write_export]

type Failure { message: LogLine }

// Whether a save to `out` would land on the walk's file, which may not have been created yet.
fn would_replace(out: Path, walk: Path) -> Bool {
  if io.stat(walk) is not none { return io.is_same_file(out, walk) }

  // `is_within` can compare missing files, but doesn't follow a link to one.
  io.is_within(resolve_link(out), resolve_link(walk))
}

fn write_export(options: Options, edit app: App) {
  claim never uses files except [files.read, io.save]

  // The text is written as it was given, and the user hears of an export only once it's saved.
  claim before io.save(_, bytes, _) {
    last App.take_export returned some(text) and bytes == text.bytes
  }

  claim before App.report_export(_, _) { io.save returned _ }

  // A file is replaced only if it has been read, and what it holds doesn't open as a walk.
  claim before io.save(target, _, _) {
    (last io.stat(target) returned found and found?.kind != :file)
      or (last io.read(target, _) returned held and json.decode_saved<Plan>(held) fails)
  }

  csv = app.take_export() else return
  out: Path = if options.out is some(file) { file.path() } else { "motors.csv" }
  {
    if would_replace(out, options.file.path()) {
      return app.warn(
        "Not exported: that would overwrite the walk. Choose another file with --out."
      )
    }

    if storage.holds_walk(out) {
      return app.warn("Not exported: {out.display()} holds a walk. Choose another file with --out.")
    }

    io.save(out, csv)
  } catch e {
    return app.warn("Not exported: {e}")
  }

  app.report_export(out.display())
}

fn run_view(options: Options, edit work: Work) -> ui.Ending {
  screen_options = ui.Options { uses_mouse: false, uses_alt: false }
  ui.run(edit work, screen_options, (edit draft, edit provider) => with ui.View = edit provider {
    view.show(edit draft.app)
    write_export(options, edit draft.app)
    draft.keep_saved(options.file.path())
  })
}

// Takes over the terminal, runs the view until it ends, and then puts the terminal back.
fn run_on_screen(options: Options, edit work: Work) -> ui.Ending {
  (ending, received) = terminal.full_screen(
    saving.time_after_signal,
    screen => with ScreenIo = screen.io() {
      with Unsent = TextBuffer {} {
        loop_ending = with ScreenIo = DeferringScreen {} { run_view(options, edit work) }
        work.save_as_screen_closes(options.file.path())
        held_output.flush()
        loop_ending
      }
    },
  )

  // If a signal stopped the program, it exits by that signal once main has returned.
  if received is some(signal) { Signals.exit_with_signal(signal) }
  ending
}

fn run(options: Options) -> ui.Ending {
  // However the screen ends, the work is saved afterward, and a clean exit means that it was.
  claim after run_on_screen(_, _) returned _ { Work.save_or_print called }
  claim after run_on_screen(_, _) failed _ { Work.save_or_print called }
  claim if succeeds { Work.save_or_print returned _ }

  path = options.file.path()
  (plan, file) = storage.open(path) catch e {
    fail Failure { message: "can't read {options.file}: {e}" }
  }

  var work = Work.new(App.new(plan), file)
  if file.is_new() {
    work.app.inform("This is a sample. Press Tab to enter your own robot.")
  }

  ending = run_on_screen(options, edit work) catch e {
    work.save_or_print(path)
    fail Failure { message: "can't use the terminal: {e}" }
  }

  work.save_or_print(path)
  ending
}

fn main() -> u8 {
  options = cli.read<Options>("gait") catch e { return cli.report(e) }
  ending = run(options) catch e {
    message = match e {
      Failure(failure) => failure.message
      NotSaved(failure) => failure.message
    }

    return io.report(1, "gait: {message}")
  }

  match ending {
    :quit => 0
    :interrupted => 130  // as a shell reports Ctrl-C
  }
}
