// Reads and saves the plan's file.
import io
import json
import ./plan { Plan }

pub type PlanFile {
  // The plan that the file stands for. It's none after a save that may or may not have happened.
  saved: Plan?,
  // What the file held when it was last looked at, and what was last written to it since.
  seen: List<u8>?,
  written: List<u8>? = none,
}

// Someone else has changed the file, as another copy of this program would.
pub data ChangedElsewhere {}

ChangedElsewhere is Shown {
  fn text(self) -> LogLine { "another program has changed the file" }
}

// A missing file stands for the sample, and isn't created until that's changed.
pub fn open(path: Path) -> (Plan, PlanFile) {
  bytes = io.read(path) catch io.Error { reason: :missing, .. } {
    return (Plan.sample(), PlanFile { saved: Plan.sample(), seen: none })
  }

  plan = json.decode_saved<Plan>(bytes)
  (plan, PlanFile { saved: plan, seen: bytes })
}

pub fn PlanFile.is_new(self) -> Bool { @seen is none and @written is none }

pub fn PlanFile.is_behind(self, plan: Plan) -> Bool {
  not (@saved is some(saved) and saved == plan)
}

fn file_bytes(plan: Plan) -> List<u8> {
  claim json.decode_saved<Plan>(result) == plan

  (json.pretty(json.encode(plan)) + "\n").into_bytes()
}

// Saves the plan if it has changed. It never replaces what someone else has written.
pub fn PlanFile.save(edit self, path: Path, plan: Plan) {
  // The plan counts as saved only if it was already, or the file has been updated without a
  // failure.
  claim @is_behind(plan) == fails
  claim if succeeds { @saved == plan }
  claim if succeeds and old @saved != plan { io.update returned _ }

  if not @is_behind(plan) { return }
  @saved = none
  bytes = file_bytes(plan)
  io.update(path, wait: 1s, contents => {
    found = contents.map(held => copy held)

    // A key that panics takes `self` back to before that key, so it may have forgotten this save.
    is_ours = found == @seen or found == @written or found == bytes
    if found is not none and not is_ours { fail ChangedElsewhere {} }
    (@seen, @written) = (found, bytes)
    copy bytes
  })

  (@saved, @seen) = (plan, bytes)
}
