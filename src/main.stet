// gait FILE [--out CSV]
//
// Edits the walk of a six-legged robot on the terminal, and saves it in FILE as it changes.
import cli
import io
import screen_io { ScreenIo }
import terminal
import extra/term_ui as ui
import ./app { App }
import ./export_file
import ./held_output { DeferringScreen, TextBuffer, Unsent }
import ./saving { NotSaved, Work }
import ./storage { PlanFile }
import ./view

// Edits the walk of a six-legged robot, and flags tipping and dragging feet.
data Options {
  file: cli.File,  // the robot and its walk, which start as a sample if the file is missing
  out: cli.File?,  // where to export the motor positions, in place of motors.csv
}

Options is cli.Cli { file as "FILE", out as "--out CSV" }

// Only these two write files.
claim never uses files except [files.read, PlanFile.save, export_file.write_pending]

type Failure { message: LogLine }

fn run_view(options: Options, edit work: Work) -> ui.Ending {
  path = options.file.path()
  out: Path = if options.out is some(file) { file.path() } else { "motors.csv" }
  screen_options = ui.Options { uses_mouse: false, uses_alt: false }
  ui.run(edit work, screen_options, (edit draft, edit provider) => with ui.View = edit provider {
    view.show(edit draft.app)
    export_file.write_pending(edit draft.app, out, open_walk: path)
    draft.keep_saved(path)
  })
}

// Takes over the terminal, runs the view until it ends, and then puts the terminal back.
fn run_on_screen(options: Options, edit work: Work) -> ui.Ending {
  (ending, received) = terminal.full_screen(
    saving.time_after_signal,
    screen => with ScreenIo = screen.io() {
      with Unsent = TextBuffer {} {
        loop_ending = with ScreenIo = DeferringScreen {} { run_view(options, edit work) }
        work.save_as_screen_closes(options.file.path())
        held_output.flush()
        loop_ending
      }
    },
  )

  // If a signal stopped the program, it exits by that signal once main has returned.
  if received is some(signal) { Signals.exit_with_signal(signal) }
  ending
}

fn run(options: Options) -> ui.Ending {
  // However the screen ends, the work is saved afterward, and a clean exit means that it was.
  claim after run_on_screen(_, _) returned _ { Work.save_or_print called }
  claim after run_on_screen(_, _) failed _ { Work.save_or_print called }
  claim if succeeds { Work.save_or_print returned _ }

  path = options.file.path()
  (plan, file) = storage.open(path) catch e {
    fail Failure { message: "can't read {options.file}: {e}" }
  }

  var work = Work.new(App.new(plan), file)
  if file.is_new() {
    work.app.inform("This is a sample. Press Tab to enter your own robot.")
  }

  ending = run_on_screen(options, edit work) catch e {
    work.save_or_print(path)
    fail Failure { message: "can't use the terminal: {e}" }
  }

  work.save_or_print(path)
  ending
}

fn main() -> u8 {
  options = cli.read<Options>("gait") catch e { return cli.report(e) }
  ending = run(options) catch e {
    message = match e {
      Failure(failure) => failure.message
      NotSaved(failure) => failure.message
    }

    return io.report(1, "gait: {message}")
  }

  match ending {
    :quit => 0
    :interrupted => 130  // as a shell reports Ctrl-C
  }
}
