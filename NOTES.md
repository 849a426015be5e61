# Notes

## Open questions
None.

## Rules that must always hold
1. A pose is marked balanced only when the weight is inside the outline of the grounded feet.
2. If the robot tips at any hundredth of the way between two rows, I'm told, even though both rows
   are balanced.
3. A joint that has to turn faster than it can is flagged, from the last row back to the first too.
4. Every exported motor position is a whole number within that joint's limits.
5. Feet that slide against each other on the ground are flagged, however many rows the slide takes.
   Looking at them at each hundredth of a move is often enough.
6. Copying a leg changes that leg and no other.
7. My work isn't lost: it's saved, or I'm told that it wasn't.
8. A number that I type is stored just as I typed it, or I'm told that it was refused and nothing
   changes.
9. A distance that's shown for the weight is its distance to the outline of the grounded feet.
10. No printable character that I type in the middle of a number changes my walk or my robot, or
    writes an export.
11. A row is flagged `tip` or `thin` exactly when, at some hundredth of its move, the weight isn't at
    least 5 mm inside the outline.

## Other rules
- A leg has three joints: a hip that swings it sideways, a lift that raises the thigh, and a knee.
- A motor position is a straight-line function of the angle, which the user gives for each motor.
  The default suits a hobby servo's pulse in microseconds.
- A walk that tips, is thin, drags or is too fast is exported with a warning, since he may want to
  try it on a stand. Only a joint's limits can stop an export.
- A foot drags when it and another grounded foot change their spacing by more than the slip
  tolerance, which is 5 mm at first, counted from when both were down. A row is flagged only if the
  spacing goes farther in its move, so holding still after a slide isn't dragging.
- Every number is whole. Angles are from -180° to 180°, lengths are up to 10 m, and a row takes from
  1 ms to an hour. Weights, speeds and motor steps go up to a million.
- Between two rows, every joint turns at a steady speed. That's checked at each hundredth of the way.
- Playing takes 0.8 s for every move, whatever its `ms`.
- The robot rests on its lowest foot, knee or hip. A foot within the ground tolerance of that height,
  which is 2 mm at first, is grounded.
- The center of weight combines the body's weight with each leg's, which is counted at its knee.
- A weight that's exactly on the outline tips. One that's less than 5 mm inside is shown in yellow as
  barely balanced. Its pose is still `ok`, and its row is `thin` unless it tips.
- `thin` goes by the distance before it's rounded, so 4.96 mm is thin, and is shown as "Only 5.0 mm".
  The word is in yellow, like `drag` and `fast`, unless the row has `limit` too.
- The distance that's shown is the shortest one to the outline. With one foot down, or with all of
  the grounded feet in a line, the outline is that point or that stretch of line.
- In the view from above, the weight's mark covers a foot in the same place, and a grounded foot
  covers a raised one. A label moves to its foot's inner side, or is left out, if there's no room.
- The fewest feet that explain a slide are blamed for it. If there's a tie, all of those are.
- An angle that's typed or nudged past a limit is refused. One that gets there by a copy or a
  narrowed limit is kept and flagged, and can be moved back toward its limits.
- A position is the nearest step within the limits. If they're so close that no step is between
  them, the export is refused.
- An export never replaces the walk's own file, even through a link or before it's first saved.
- Moving on from a cell enters what was typed there. Ctrl-C and signals drop it.
- While something is typed, the line of keys offers just Enter, Esc and Backspace.
- What's pasted is typed into the cell, without the blanks around it. None of it is a command.
- When a number is refused, the cell keeps its value, what was typed is dropped, there's nothing new
  to undo, and the key that tried to enter it does nothing else. If it has a point, a comma or a
  space, the message repeats it and asks for a whole number.
- If some leg can't take the value that `a` gives it, no leg changes.
- A file that can't be read as a plan is left alone, and the program exits with 1.
- If another program changes the file, it isn't overwritten. A failed save stays on the screen and is
  tried again. If it still fails at the end, the plan is printed and the program exits with 1.
- Once the last change has been saved, quitting doesn't look at the file again.
