// When the work is saved, and what happens if it can't be.
import io
import server/scenarios { main_host, read_file, start_command, wait, write_file }
import ./keystrokes { ctrl_c, ctrl_z, up }
import ./main { finish, on_machine, press, saved_angle, saved_plan, screen, start }
import ./plan { Plan }

test "a change is saved within a moment, and is there the next time" with scenarios {
  on_machine(() => {
    first = start()
    press(first, "-33\r", "-33")
    wait(500ms)
    first.signal(:kill)
    expect screen(start()).contains("-33")
  })
}

test "changes are saved together, a quarter of a second after the first" with scenarios {
  on_machine(() => {
    program = start()
    wait(1s)
    program.type_text("-31\r")
    wait(200ms)
    program.type_text("-32\r")
    wait(40ms)
    expect saved_angle() is none
    wait(30ms)
    expect saved_angle() == -32
  })
}

test "a change to the robot alone is saved within a moment too" with scenarios {
  on_machine(() => {
    first = start()
    press(first, "\t33\r", "hip length, mm           33")
    wait(500ms)
    first.signal(:kill)
    press(start(), "\t", "hip length, mm           33")
  })
}

test "a change is saved before Ctrl-Z stops the program, and its timers with it" with scenarios {
  on_machine(() => {
    program = start()
    program.type_text("-33\r")
    wait(10ms)
    expect screen(program).contains("-33")
    program.type_text(ctrl_z)
    wait(100ms)
    program.signal(:kill)
    expect saved_angle() == -33
  })
}

test "the last change is saved however the program is stopped" with scenarios {
  on_machine(() => {
    program = start()
    press(program, "-33\r", "-33")
    match each(0..4) {
      0 => expect finish(program) == 0
      1 => {
        program.type_text(ctrl_c)
        expect program.wait_for_exit(10s) == 130
      }
      2 => program.signal(:term)
      else => program.signal(:hup)
    }

    expect program.wait_for_exit(10s) is not none and saved_angle() == -33
  })
}

test "two copies on one file don't overwrite each other, and the loser is told" with scenarios {
  on_machine(() => {
    (first, second) = (start(), start())
    first.type_text("-31\r")
    second.type_text("-32\r")
    wait(1s)
    (winner, loser) = if saved_angle() == -31 { (first, second) } else { (second, first) }
    kept = saved_angle()
    expect screen(loser).contains("Not saved: another program has changed the file")
    expect finish(winner) == 0 and finish(loser) == 1 and saved_angle() == kept
    expect loser.terminal_output().contains(if kept == -31 { "[[-32," } else { "[[-31," })
  })
}

test "the walk is saved again once another program's file is moved away" with scenarios {
  on_machine(() => {
    write_file("walk.json", json.encode(Plan.sample()))
    program = start()
    write_file("walk.json", "notes")
    press(program, "-33\r", "Not saved: another program has changed the file")

    with Fs = scenarios.SceneFs {} {
      io.rename("walk.json", "notes.txt", durable: false) catch e { panic("{e}") }
    }

    wait(1s)
    expect not screen(program).contains("Not saved")
    expect saved_angle() == -33 and read_file("notes.txt") == "notes"
  })
}

test "a save that fails is shown, and tried again" with scenarios {
  on_machine(() => {
    program = start()
    main_host().edit_disk(disk => disk.free_bytes = 0)
    press(program, "-33\r", "Not saved")
    main_host().edit_disk(disk => disk.free_bytes = 1 << 30)
    wait(1s)
    expect saved_angle() == -33 and not screen(program).contains("Not saved")
  })
}

test "whatever fails, the file is whole, and a clean exit means that it's saved" with scenarios {
  on_machine(() => {
    write_file("walk.json", json.encode(Plan.sample()))
    code = simulate(() => {
      program = start_command("walk.json", has_terminal: true)
      wait(1s)
      program.type_text("-31\r")
      wait(1s)
      program.type_text("-32\rq")
      program.wait_for_exit(1m)
    })

    angle = saved_angle()
    expect angle == -32 or (code != 0 and (angle == -31 or angle == -11))
  })
}

test "any plan is read back just as it was saved" (plan: Plan) with scenarios {
  on_machine(() => {
    write_file("walk.json", json.encode(Plan {
      ..plan,
      rows: plan.rows.first_items(3) + [plan.rows[0]],
    }))

    program = start()
    press(program, up + "d", "Deleted row")
    expect finish(program) == 0
    expect saved_plan() == Plan { ..plan, rows: plan.rows.first_items(3) }
  })
}
