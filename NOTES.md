# Notes

## Open questions
None.

## Rules that must always hold
1. A pose is marked balanced only when the weight is inside the outline of the grounded feet, and a
   distance that's shown for the weight is its shortest distance to that outline.
2. A row is flagged `tip` or `thin` exactly when, at some hundredth of its move, the weight isn't at
   least 5 mm inside the outline. So I'm told of a tip between two rows, even if both are balanced.
3. A joint that has to turn faster than it can is flagged, from the last row back to the first too,
   and an export whose angles are too fast for any joint comes with a warning.
4. Feet that slide against each other on the ground are flagged, however many rows the slide takes.
   Looking at them at each hundredth of a move is often enough.
5. A number that I type is stored just as I typed it, or I'm told that it was refused and nothing
   changes. No printable character in the middle of it changes my walk or my robot, or writes an
   export.
6. Copying a leg changes that leg and no other.
7. A walk that's made puts every foot where its pattern says, to the nearest degree of each joint,
   and has no row flagged `limit` or `fast`.
8. Making a walk never changes my robot, and one that's refused changes nothing.
9. Every exported motor position is a whole number within that joint's limits.
10. Sag changes nothing in an export but the lifts of legs that are on the ground. With every sag at
    0, each position is that of the angle in the table.
11. An export never replaces a file that holds a walk, or the open walk's own file, even through a
    link or before that's first saved.
12. My work isn't lost: it's saved, or I'm told that it wasn't. When the terminal closes or SIGTERM
    comes, that goes for every change that the screen has shown, however many keys are waiting.
13. A file that I saved before still opens, with the same robot and walk.

## Other rules

### The review and the screen
- In the sample, the ground tolerance is 2 mm, and the slip tolerance is 5 mm. A change in two feet's
  spacing is counted from when both were down.
- With one foot down, or with all of the grounded feet in a line, the outline is that point or that
  stretch of line.
- A pose whose weight is less than 5 mm inside is still `ok`, but is shown in yellow as barely
  balanced.
- `thin` goes by the distance before it's rounded, so 4.96 mm is thin, and is shown as "Only 5.0 mm".
  The word is in yellow, like `drag` and `fast`, unless the row has `limit` too.
- In the view from above, the weight's mark covers a foot in the same place, and a grounded foot
  covers a raised one. A label moves to its foot's inner side, or is left out, if there's no room.
- Playing takes 0.8 s for every move, whatever its `ms`.

### Editing
- Angles are from -180° to 180°, lengths are up to 10 m, and a row takes from 1 ms to an hour.
  Weights, speeds and motor steps go up to a million.
- An angle that's typed or nudged past a limit is refused. One that gets there by a copy or a
  narrowed limit is kept and flagged, and can be moved back toward its limits.
- While something is typed, the line of keys offers just Enter, Esc and Backspace.
- What's pasted is typed into the cell, without the blanks around it. None of it is a command.
- When a number is refused, the key that tried to enter it does nothing else. If it has a point, a
  comma or a space, the message repeats it and asks for a whole number.
- If some leg can't take the value that `a` gives it, no leg changes.

### Making a walk
- The form opens on the pattern, and Up and Down go round. Tab only enters what's typed. A number or
  a nudge for the pattern is refused. Left and Right change the pattern from any field.
- Typing or nudging sets the body height, even to the value that it had. A number that's refused or
  dropped doesn't set it, and nor does making a walk.
- A group of legs is still down in the first of its four rows, is raised by the step height in the
  other three, and has landed in the next. Every other foot is the body height below the hips.
- In each cycle, the point that the mounts are measured from travels the stride, steadily, while the
  body turns steadily about it. The heading turns with the body, so the stride is along an arc.
- A foot stays on one spot of the floor from landing to lifting. Halfway through that time it's at
  home: seen from above, where it would be with its joints at 0°. Seen from the body and from above,
  a raised foot goes straight from where it lifted to where it lands, in four equal steps.
- Each leg uses its own measures, with its hip pointing at the foot and its knee between -90° and
  90°. Half a turn is 180°, unless only -180° is within the limits. A joint for which any angle would
  do, such as a hip right over its foot, gets 0°. It's the rounded angle that has to be within the
  limits.
- Once a walk is made, the form closes on its row 1. As with any edit, there's nothing new to undo if
  the rows come out as they were.

### The export and sag
- A file holds a walk if the program would open it as one, whatever its name. A damaged one doesn't.
  One that can't be read might, so the export is refused with that error.
- When a joint stops an export, the cursor goes to that joint, and the last export is left as it was.
- If an export warns of both trouble and sag, the message leaves out the count of rows, so that with
  motors.csv it fits 80 columns: "Exported motors.csv with trouble; with sag LF lift needs 94 ms in
  row 4."
- A leg's lift sag is 0 in the sample, and in a file that doesn't give it.

### Opening and saving
- A file that can't be read as a walk is left alone, and the program exits with 1.
- If another program changes the file, it isn't overwritten. That's noticed only by a save, so once
  the last change has been saved, quitting doesn't look at the file again.
- A failed save stays on the screen and is tried again. If it still fails at the end, the program
  exits with 1.
- A signal, or closing the terminal, drops what's typed and the keys that are waiting. Ctrl-C drops
  what's typed too, but it's a key, and waits its turn.
