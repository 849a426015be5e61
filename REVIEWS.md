# Reviews

## 2027-01-08, of 9235f89 (a second look)
**One bug was found.** It loses work, but only with a long walk and a backlog of keys. Everything
below was tried on the built program, in a terminal.

### The bug: closing the terminal while the program is busy can lose an edit that it has shown
- **Input.** Take the sample's file, with its 4 rows repeated to make 1,000. Press Left, and type 777
  and Enter for row 1's `ms`. As soon as the title shows the new total, send 90 `]` at once, as a link
  that has stalled would for a key that was held for 3 s. Two seconds later, close the terminal or
  send SIGTERM.
- **The right answer.** The file has 777 or a later value, or the work is printed with a message that
  it wasn't saved. That's rule 7 of NOTES.md. README.md says that a save is tried whenever the screen
  closes, and names only a power cut and `kill -9` as losing changes, of the last quarter second.
- **What it did.** The screen showed 777 all that time, with no "Not saved". The program ended 5 s
  after the signal, and the file still had 200. The work wasn't printed. SIGTERM's only message was
  "stopped: the grace period after a signal ran out". It did so on every try.
- **How far it goes.** It also happens with 200 rows and 300 keys. The edit was kept with 1,000 rows
  and 30 keys, with 24 rows and 300 keys, and after Ctrl-C, which took 15 s. With keys that came
  evenly at 30 a second, what the screen had shown was always saved. But the program could still be
  stopped without its last save, losing nudges that it hadn't shown yet.

### For the owner to decide
1. **Backspace does nothing on a terminal that sends Ctrl-H for it,** even with `stty erase ^H`. So
   `1`, Backspace, `2`, Enter stores 12. The cell does show 12 before Enter. Delete doesn't erase
   either.
2. **On a terminal that isn't set to UTF-8, a typed character that isn't ASCII can be dropped.** With
   Latin-1, `2½` stores 2, and with Windows-1252, `–20` with a dash stores 20. There's no message,
   though rule 8 asks for one. The screens need UTF-8 anyway, so I didn't count it as a bug.

### What was tried
- **Making a walk.** 400 random robots and gaits, with every pattern, any heading and turns of up to
  120°, against a model written from README.md and NOTES.md that moves the body across the floor. In
  all 165 walks, each angle was the nearest degree and the row time was right. All 235 refusals had
  the model's words, with its leg, row, joint and angle, and left the file's plan as it was.
- **Keys.** Other terminals' sequences, keys with Shift, Ctrl or Alt in mid-number, and pastes with
  tabs, line ends, escapes, invisible characters, bad UTF-8 or a megabyte of text. Commands while the
  help or the copy dialog is open, typing during playback, a walk of one row, and resizing the form.
- **Starting.** 28 odd command lines, with missing folders, odd names, devices for `--out`, and no
  terminal. 16 files edited by hand: a byte order mark and CRLF are read, and the 14 bad ones are
  refused with a reason and left alone.
- **Saving.** Limits on file size and on open files leave the old file whole, and say so. After
  another program's change, the work that's printed at Ctrl-C or SIGTERM opens as it was, and moving
  the other file away lets the save through. Saves go on during playback.
- **An old file.** One saved by the first version (f429cb2) opens with the same robot and walk, and
  gives the same export, byte for byte.
- **Long sessions.** 3,000 edits and 3,000 undos of a 24-row walk take 5 ms each, and 22 MB in all. A
  nudge that is held for 3 s leaves about 1 s of work with 200 rows, and 10 s with 1,000.

## 2027-01-08, of 86e6c6e (with lift sag)
**No bug was found.** Everything below was tried on the built program, in a terminal.

### For the owner to decide
None of these is clearly against a rule, but each could hurt. The worst is first. Each starts from a
new sample.

1. **Sag can send a motor faster than its top speed, with no warning.** Give all six legs a sag of 4,
   and make a walk with a row time of 1. That gives 8 rows of 74 ms, "slowed for the joints", with "no
   trouble". `e` says just "Exported 8 rows". But LF's lift goes from 1456 to 1733 after row 1, which
   is 25° in 74 ms, or about 337°/s for a motor that does 300. It would need 84 ms. The ticket says
   that sag changes no flag. Should the export's message warn of it?
2. **Sag can stop the export of a walk that has "no trouble".** This is the open question in NOTES.md.
   With every sag at 4 and every lowest lift at -4, `e` says "Not exported: LF lift would need -5°
   with sag in row 1, outside -4° to 75°." Nothing shows it beforehand.
3. **`.5` and `,5` store 5, with no message.** You accepted that for `.5`, but it now reaches the
   motors unseen: half a degree of sag, typed as `.5`, becomes 5°, and no flag shows sag. And `,5` and
   Enter in row 1's LF hip sets that hip to 5 in row **4**, since the comma steps back a row first.
4. **A walk that's replaced is gone once you quit.** `g`, Enter, `q` saves the new walk over yours, and
   after opening the file again there's nothing to undo. Likewise, if `--out` names another walk's
   file, `e` replaces it without asking.
5. **On a link that stalls, an arrow key can nudge a cell.** With 100 ms between Down's first byte and
   its other two, it's read as Esc, `[` and `B`, and LF's hip is saved as -12 in place of -11. With
   20 ms it's read properly.

### What was tried
- **Flags and exports.** 150 random robots and walks, and 137 walks that `g` made for them, against a
  model written for this review: grounded feet, distances, `tip`, `thin`, `fast`, `limit`, whether a
  walk drags, and every position, with sag and reversed or coarse motors. All 246 exports and 41
  refusals agreed. The one difference was `ok 86` for 85.4994 mm, which is within the rounding to a
  thousandth of a millimeter. A made walk's standing feet stayed within 3 mm of one spot of the floor.
- **Editing.** 80 runs of 250 random commands, with copies, undo, redo and exports, against a model
  of the saved file and the export. Odd numbers and characters, pastes in each dialog, keys held down
  while it's busy, and screens from 1 by 1 to 200 by 50.
- **The last ticket.** The edges of sag's range and of the ground tolerance, the form's body height
  with undo and refused numbers, and a file from before sag.
- **Files.** Empty, cut short, doubled, with an unknown field, and reached through links. `--out` onto
  the walk by six routes, a folder and a pipe. Two copies on one file. Signals, Ctrl-Z and a closed
  terminal just after an edit: only `kill -9` lost it, and not after half a second.
- **Size.** 40 robots with measures at the ends of their ranges gave no panic. An edit takes about
  0.2 s with 1,000 rows, and 1.2 s with 10,000.
- **Gaps that you've already settled** are as described. Quitting doesn't notice that the saved file
  was deleted or replaced. With the center 58 mm forward, the least margin between the hundredths of
  a move is 0.15 mm by the model, against 0.20 mm at them.
