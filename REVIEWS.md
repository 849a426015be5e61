# Reviews

## 2027-01-08, of 86e6c6e (with lift sag)
**No bug was found.** Everything below was tried on the built program, in a terminal.

### For the owner to decide
None of these is clearly against a rule, but each could hurt. The worst is first. Each starts from a
new sample.

1. **Sag can send a motor faster than its top speed, with no warning.** Give all six legs a sag of 4,
   and make a walk with a row time of 1. That gives 8 rows of 74 ms, "slowed for the joints", with "no
   trouble". `e` says just "Exported 8 rows". But LF's lift goes from 1456 to 1733 after row 1, which
   is 25° in 74 ms, or about 337°/s for a motor that does 300. It would need 84 ms. The ticket says
   that sag changes no flag. Should the export's message warn of it?
2. **Sag can stop the export of a walk that has "no trouble".** This is the open question in NOTES.md.
   With every sag at 4 and every lowest lift at -4, `e` says "Not exported: LF lift would need -5°
   with sag in row 1, outside -4° to 75°." Nothing shows it beforehand.
3. **`.5` and `,5` store 5, with no message.** You accepted that for `.5`, but it now reaches the
   motors unseen: half a degree of sag, typed as `.5`, becomes 5°, and no flag shows sag. And `,5` and
   Enter in row 1's LF hip sets that hip to 5 in row **4**, since the comma steps back a row first.
4. **A walk that's replaced is gone once you quit.** `g`, Enter, `q` saves the new walk over yours, and
   after opening the file again there's nothing to undo. Likewise, if `--out` names another walk's
   file, `e` replaces it without asking.
5. **On a link that stalls, an arrow key can nudge a cell.** With 100 ms between Down's first byte and
   its other two, it's read as Esc, `[` and `B`, and LF's hip is saved as -12 in place of -11. With
   20 ms it's read properly.

### What was tried
- **Flags and exports.** 150 random robots and walks, and 137 walks that `g` made for them, against a
  model written for this review: grounded feet, distances, `tip`, `thin`, `fast`, `limit`, whether a
  walk drags, and every position, with sag and reversed or coarse motors. All 246 exports and 41
  refusals agreed. The one difference was `ok 86` for 85.4994 mm, which is within the rounding to a
  thousandth of a millimeter. A made walk's standing feet stayed within 3 mm of one spot of the floor.
- **Editing.** 80 runs of 250 random commands, with copies, undo, redo and exports, against a model
  of the saved file and the export. Odd numbers and characters, pastes in each dialog, keys held down
  while it's busy, and screens from 1 by 1 to 200 by 50.
- **The last ticket.** The edges of sag's range and of the ground tolerance, the form's body height
  with undo and refused numbers, and a file from before sag.
- **Files.** Empty, cut short, doubled, with an unknown field, and reached through links. `--out` onto
  the walk by six routes, a folder and a pipe. Two copies on one file. Signals, Ctrl-Z and a closed
  terminal just after an edit: only `kill -9` lost it, and not after half a second.
- **Size.** 40 robots with measures at the ends of their ranges gave no panic. An edit takes about
  0.2 s with 1,000 rows, and 1.2 s with 10,000.
- **Gaps that you've already settled** are as described. Quitting doesn't notice that the saved file
  was deleted or replaced. With the center 58 mm forward, the least margin between the hundredths of
  a move is 0.15 mm by the model, against 0.20 mm at them.
