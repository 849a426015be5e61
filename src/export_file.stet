// Writes an export, unless its file is one that mustn't be replaced.
import file_details { resolve_link }
import io
import json
import ./app { App }
import ./plan { Plan }

// Writes the export that the app has waiting, if any, and tells the user how that went.
pub fn write_pending(edit app: App, out: Path, open_walk: Path) {
  claim never uses files except [files.read, io.save]

  // The text is written as it was given, and the user hears of an export only once it's saved.
  claim before io.save(_, bytes, _) {
    last App.take_export returned some(text) and bytes == text.bytes
  }

  claim before App.report_export(_, _) { io.save returned _ }

  // A file is replaced only if it has been read, and what it holds doesn't open as a walk.
  claim before io.save(target, _, _) {
    (last io.stat(target) returned found and found?.kind != :file)
      or (last io.read(target, _) returned held and json.decode_saved<Plan>(held) fails)
  }

  csv = app.take_export() else return
  {
    if reason_to_keep(out, open_walk) is some(reason) {
      return app.warn("Not exported: {reason}. Choose another file with --out.")
    }

    io.save(out, csv)
  } catch e {
    return app.warn("Not exported: {e}")
  }

  app.report_export(out.display())
}

// Why `out` mustn't be replaced. It's none if it may be.
fn reason_to_keep(out: Path, open_walk: Path) -> Text? {
  if lead_to_same_file(out, open_walk) { return "that would overwrite the walk" }
  if holds_any_walk(out) { return "{out.display()} holds a walk" }
  none
}

// The open walk's file may not have been created yet.
fn lead_to_same_file(out: Path, open_walk: Path) -> Bool {
  if io.stat(open_walk) is not none { return io.is_same_file(out, open_walk) }

  // `is_within` can compare missing files, but doesn't follow a link to one.
  io.is_within(resolve_link(out), resolve_link(open_walk))
}

// Whether `storage.open` would find a walk there. A file that can't be read is a failure.
fn holds_any_walk(path: Path) -> Bool {
  // Reading a pipe or a device might never end.
  if io.stat(path)?.kind != :file { return false }
  bytes = io.read(path)
  _ = json.decode_saved<Plan>(bytes) catch _ { return false }
  true
}
