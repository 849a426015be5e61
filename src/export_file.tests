// Where an export is written, and which files it may replace.
import server/scenarios { read_file, run_command, start_command, wait, write_file }
import ./main {
  export_after, exported_rows, finish, on_machine, press, saved_angle, saved_before_sag, screen,
  start,
}
import ./screens { message_line }

fn make_link(at: Path, target: Path) {
  with FileControl = scenarios.SceneFileControl {} {
    file_details.make_symlink(target, at) catch e { panic("{e}") }
  }
}

// Makes `name` lead to `target` through this many links, and returns the name that it ends at.
fn lead_to(name: Path, target: Path, links: Int) -> Text {
  if links == 1 { make_link(name, target) }
  if links == 2 {
    make_link(name, "{name}.link")
    make_link("{name}.link", target)
  }

  if links == 0 { name.display() } else { target.display() }
}

fn holds_a_walk(name: Str) -> Text {
  "Not exported: {name} holds a walk. Choose another file with --out."
}

test "e exports the motor positions, with a number that has just been entered" with scenarios {
  on_machine(() => {
    (arguments, name) = each(("walk.json", "motors.csv"), ("walk.json --out legs.csv", "legs.csv"))
    press(start(arguments), "-9\re", "Exported 4 rows to {name}.")
    rows = exported_rows(name)
    expect rows.size == 4 and rows[0].starts_with("200,1400,1489,1600,")
  })
}

test "an export is of the walk as it was, even if more keys arrive along with e" with scenarios {
  on_machine(() => {
    program = start()
    program.type_text("45\reu")
    expect finish(program) == 0
    expect exported_rows()[0].starts_with("200,2000,")
  })
}

test "an export replaces an earlier one, or a file that isn't a walk" with scenarios {
  on_machine(() => {
    program = start()
    earlier = export_after(program, "")
    if each(false, true) { write_file("motors.csv", each("", "\{\}")) }
    later = export_after(program, "]")
    expect later[0].starts_with("200,1389,") and later[1..] == earlier[1..]
  })
}

test "an export that can't be written says so" with scenarios {
  on_machine(() => press(start("walk.json --out missing/legs.csv"), "e", "Not exported"))
}

test "an export onto a pipe that nothing reads, or a folder, is refused at once" with scenarios {
  on_machine(() => {
    with Fs = scenarios.SceneFs {}, FileControl = scenarios.SceneFileControl {} {
      is_pipe = each(true, false)
      if is_pipe {
        file_details.make_pipe("out", 0o600)
      } else {
        io.make_folders("out", durable: false)
      }

      kind = io.stat("out")?.kind

      program = start("walk.json --out out")
      program.type_text("e")
      wait(50ms)
      expect message_line(screen(program)).starts_with("Not exported: ")
      expect finish(program) == 0 and kind is not none and io.stat("out")?.kind == kind
    }
  })
}

test "an export never replaces the walk" with scenarios {
  on_machine(() => {
    if each(false, true) { write_file("walk.json", json.encode(Plan.sample())) }
    before = read_file("walk.json")
    press(start("walk.json --out ./walk.json"), "e", "that would overwrite the walk")
    expect read_file("walk.json") == before
  })
}

test "an export doesn't take the place of a new walk through a link" with scenarios {
  on_machine(() => {
    make_link("motors.csv", "walk.json")
    program = start()
    press(program, "e", "that would overwrite the walk")
    press(program, "-33\r", "-33")
    expect finish(program) == 0 and saved_angle() == -33
  })
}

test "an export is refused just when both names lead to one file, new or not" with scenarios {
  on_machine(() => {
    (walk_links, out_links) = (each(0..3), each(0..3))

    // They end at one file, or each at its own.
    common: Path = if walk_links == 0 {
      "walk.json"
    } else if out_links == 0 {
      "motors.csv"
    } else {
      "a"
    }

    walk = lead_to("walk.json", if each(false, true) { common } else { "b" }, walk_links)
    out = lead_to("motors.csv", if each(false, true) { common } else { "c" }, out_links)
    if each(false, true) { write_file(walk, json.encode(Plan.sample())) }
    before = read_file(walk)

    program = start()
    press(program, "e", if out == walk { "that would overwrite the walk" } else { "Exported 4" })
    expect read_file(walk) == before
    if out != walk {
      expect read_file(out) is some(csv) and csv.starts_with("ms,")
    }

    press(program, "-33\r", "-33")
    expect finish(program) == 0 and saved_angle(walk) == -33
  })
}

test "an export doesn't replace another walk" with scenarios {
  on_machine(() => {
    other = start("other.json")
    other.type_text("-33\r")
    expect finish(other) == 0
    before = read_file("other.json")

    press(start("walk.json --out other.json"), "e", holds_a_walk("other.json"))
    expect before is not none and read_file("other.json") == before
  })
}

test "an export doesn't replace a walk from before sag through a link" with scenarios {
  on_machine(() => {
    write_file("old.json", saved_before_sag)
    make_link("motors.csv", "old.json")
    press(start(), "e", holds_a_walk("motors.csv"))
    expect read_file("old.json")?.bytes == saved_before_sag
  })
}

test "an export is refused just when its file would open as a walk" (plan: Plan) with scenarios {
  on_machine(() => {
    walk = json.encode(Plan { ..plan, rows: plan.rows.first_items(2) })
    text = each(
      walk,
      "\u{feff} " + json.pretty(walk).replace("\n", "\r\n"),
      Text(walk.first_bytes(walk.size - 1)),
      walk.replace(`"rows"`, `"steps"`),
    )
    name = lead_to("motors.csv", "kept", each(0, 2))
    write_file(name, text)
    opens = not run_command("motors.csv").stderr.contains("can't read")

    press(start(), "e", if opens { holds_a_walk("motors.csv") } else { "Exported 4 rows" })
    expect (read_file(name) == text) == opens
  })
}

test "whatever fails, an export doesn't replace another walk" with scenarios {
  on_machine(() => {
    write_file("motors.csv", saved_before_sag)
    simulate(() => {
      program = start_command("walk.json", has_terminal: true)
      wait(1s)
      program.type_text("]eq")
      _ = program.wait_for_exit(1m)
    })

    expect read_file("motors.csv")?.bytes == saved_before_sag
  })
}
