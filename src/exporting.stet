// The export command, and the message after it. export_file.stet takes the text and writes it.
part of app

// If some joint has no position, the cursor goes to it.
fn App.prepare_export(edit self) {
  claim succeeds == export.can_be_exported(@sheet.plan) and identical(@sheet, old @sheet)
  claim if succeeds {
    @exported is some(text) and export.is_export_of(text, @sheet.plan)
  } else {
    @exported == old @exported
  }

  @exported = export.to_csv(@sheet.plan) catch refusal {
    export.Refusal { row, leg, joint, .. } = refusal
    @cursor = Cursor { ..@cursor, screen: :walk, row, percent: 0, column: :angle(leg, joint) }
    fail Refused { reason: "Not exported: {refusal.reason(@sheet.plan.robot)}." }
  }
}

pub fn App.take_export(edit self) -> Text? {
  claim result == old @exported and @exported is none

  @exported.take()
}

pub fn App.report_export(edit self, file_name: Str) {
  claim @notice is some(notice) and match overrun.worst(@sheet) {
    some(found) => notice.is_warning and notice.text.ends_with(sag_warning(found))
    none => notice.is_warning == (any found in @sheet.reviews { not is_clear(found) })
      and if notice.is_warning {
        notice.text.ends_with(", but this walk still has trouble.")
      } else {
        notice.text.ends_with(" to " + file_name + ".")
      }
  }

  claim if any found in @sheet.reviews { not is_clear(found) } {
    @notice is some(notice) and notice.text.contains("trouble")
  }

  // No motor is sent faster than it can go without a warning.
  claim overrun.keeps_to_top_speeds(@sheet.plan) or @notice?.is_warning == true

  done = "Exported {@sheet.plan.rows.size.with_noun("row", "rows")} to {file_name}"
  has_trouble = @sheet.has_trouble()
  match overrun.worst(@sheet) {
    // This leaves out the count of rows, to fit 80 columns.
    some(found) if has_trouble => @warn("Exported {file_name} with trouble; {sag_warning(found)}")
    some(found) => @warn("{done}, but {sag_warning(found)}")
    none if has_trouble => @warn("{done}, but this walk still has trouble.")
    none => {
      proof overrun.none_is_missed(@sheet.value)
      @inform("{done}.")
    }
  }
}

fn sag_warning(lift: Overrun) -> Text {
  "with sag {lift.leg.label} lift needs {lift.ms} ms in row {lift.row + 1}."
}
