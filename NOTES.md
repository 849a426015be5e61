# Notes

## Open questions
None.

## Rules that must always hold
1. A pose is marked balanced only when the weight is inside the outline of the grounded feet.
2. If the robot tips at any hundredth of the way between two rows, I'm told, even though both rows
   are balanced.
3. A joint that has to turn faster than it can is flagged, from the last row back to the first too.
4. Every exported motor position is a whole number within that joint's limits.
5. Feet that slide against each other on the ground are flagged, however many rows the slide takes.
   Looking at them at each hundredth of a move is often enough.
6. Copying a leg changes that leg and no other.
7. My work isn't lost: it's saved, or I'm told that it wasn't. When the terminal closes or SIGTERM
   comes, that goes for every change that the screen has shown, however many keys are waiting.
8. A number that I type is stored just as I typed it, or I'm told that it was refused and nothing
   changes.
9. A distance that's shown for the weight is its distance to the outline of the grounded feet.
10. No printable character that I type in the middle of a number changes my walk or my robot, or
    writes an export.
11. A row is flagged `tip` or `thin` exactly when, at some hundredth of its move, the weight isn't at
    least 5 mm inside the outline.
12. A walk that's made puts every foot where its pattern says, to the nearest degree of each joint,
    and has no row flagged `limit` or `fast`.
13. Making a walk never changes my robot, and one that's refused changes nothing.
14. Sag changes nothing in an export but the lifts of legs that are on the ground. With every sag at
    0, each position is that of the angle in the table.
15. A file that I saved before still opens, with the same robot and walk.
16. An export never replaces a file that holds a walk.
17. An export whose angles are too fast for any joint comes with a warning.

## Other rules
- A leg has three joints: a hip that swings it sideways, a lift that raises the thigh, and a knee.
- A motor position is a straight-line function of the angle, which the user gives for each motor.
  The default suits a hobby servo's pulse in microseconds.
- A walk that tips, is thin, drags or is too fast is exported with a warning, since he may want to
  try it on a stand. Only a joint's limits can stop an export.
- A foot drags when it and another grounded foot change their spacing by more than the slip
  tolerance, which is 5 mm at first, counted from when both were down. A row is flagged only if the
  spacing goes farther in its move, so holding still after a slide isn't dragging.
- Every number is whole. Angles are from -180° to 180°, lengths are up to 10 m, and a row takes from
  1 ms to an hour. Weights, speeds and motor steps go up to a million.
- Between two rows, every joint turns at a steady speed. That's checked at each hundredth of the way.
- Playing takes 0.8 s for every move, whatever its `ms`.
- The robot rests on its lowest foot, knee or hip. A foot within the ground tolerance of that height,
  which is 2 mm at first, is grounded.
- The center of weight combines the body's weight with each leg's, which is counted at its knee.
- A weight that's exactly on the outline tips. One that's less than 5 mm inside is shown in yellow as
  barely balanced. Its pose is still `ok`, and its row is `thin` unless it tips.
- `thin` goes by the distance before it's rounded, so 4.96 mm is thin, and is shown as "Only 5.0 mm".
  The word is in yellow, like `drag` and `fast`, unless the row has `limit` too.
- The distance that's shown is the shortest one to the outline. With one foot down, or with all of
  the grounded feet in a line, the outline is that point or that stretch of line.
- In the view from above, the weight's mark covers a foot in the same place, and a grounded foot
  covers a raised one. A label moves to its foot's inner side, or is left out, if there's no room.
- The fewest feet that explain a slide are blamed for it. If there's a tie, all of those are.
- An angle that's typed or nudged past a limit is refused. One that gets there by a copy or a
  narrowed limit is kept and flagged, and can be moved back toward its limits.
- A position is the nearest step within the limits. If they're so close that no step is between
  them, the export is refused.
- An export never replaces the walk's own file, even through a link or before it's first saved.
- A file holds a walk if the program would open it as one, whatever its name. A damaged one doesn't.
  One that can't be read might, so the export is refused with that error.
- Moving on from a cell enters what was typed there. Ctrl-C and signals drop it.
- While something is typed, the line of keys offers just Enter, Esc and Backspace.
- An arrow key that a stalled link splits after its first byte is read as Esc and two characters, of
  which `[` is a nudge.
- What's pasted is typed into the cell, without the blanks around it. None of it is a command.
- When a number is refused, the cell keeps its value, what was typed is dropped, there's nothing new
  to undo, and the key that tried to enter it does nothing else. If it has a point, a comma or a
  space, the message repeats it and asks for a whole number.
- If some leg can't take the value that `a` gives it, no leg changes.
- A file that can't be read as a plan is left alone, and the program exits with 1.
- If another program changes the file, it isn't overwritten. A failed save stays on the screen and is
  tried again. If it still fails at the end, the plan is printed and the program exits with 1.
- A signal, or closing the terminal, drops the keys that are waiting. The program then has 5 s to
  finish the key in hand and save. Ctrl-C is a key, and waits its turn.
- Once the last change has been saved, quitting doesn't look at the file again.

### Sag
- Each leg's lift sag is from 0° to 30°, and is 0 in the sample and in a file that doesn't give it.
- In an export, a leg that the table shows on the ground in a row has its sag taken off its lift
  angle, before that's turned into a position and rounded.
- The table has the angles of the robot once it has sagged. So its flags, the view from above and a
  walk that's made take no account of sag, and `fast` goes by the table's angles too.
- An export warns of a lift that isn't `fast` in a row, but would be at the angles that are sent,
  before rounding. If the walk has trouble too, the message leaves out the count of rows, so that with
  motors.csv it fits 80 columns: "Exported motors.csv with trouble; with sag LF lift needs 94 ms in
  row 4."
- A grounded lift has to be within its limits both as it's in the table and with its sag taken off.
  So sag can stop the export of a walk that has "no trouble", and never lets through one that's
  flagged `limit`. The cursor goes to that lift, and the last export is left as it was.

### Making a walk
- A group of legs is still down in the first of its four rows, is raised by the step height in the
  other three, and has landed in the next. Every other foot is the body height below the hips.
- In each cycle, the point that the mounts are measured from travels the stride, steadily, while the
  body turns steadily about it. The heading turns with the body, so the stride is along an arc.
- A foot stays on one spot of the floor from landing to lifting. Halfway through that time it's at
  home: seen from above, where it would be with its joints at 0°. Seen from the body and from above,
  a raised foot goes straight from where it lifted to where it lands, in four equal steps.
- Each leg uses its own measures, with its hip pointing at the foot and its knee between -90° and
  90°. Each angle is then rounded to the nearest degree. Half a turn is 180°, unless only -180° is
  within the limits. A joint for which any angle would do, such as a hip right over its foot, gets 0°.
- If a foot can't reach its place, or a rounded angle is outside its limits, the message names the
  earliest such row, and its first such leg in the table's order. For a limit, it adds the first such
  joint and the angle needed.
- Once a walk is made, the form closes on its row 1. As with any edit, there's nothing new to undo if
  the rows come out as they were. The walk that it replaced is gone once I quit.
- The form opens on the pattern, and Up and Down go round. Every character but a nudge is typed
  there, so none is one of the table's commands, and Tab only enters what's typed. A number or a nudge
  for the pattern is refused. Left and Right change the pattern from any field.
- The body height is the shortest shin each time that the form opens, until it's set by typing or
  nudging, even to the value that it had. A number that's refused or dropped doesn't set it, and nor
  does making a walk.
