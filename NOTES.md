# Notes

## Open questions
- **What is a leg?** The spec doesn't say. Each has the usual three joints: a hip that swings it
  sideways, a lift that raises the thigh, and a knee.
- **What is a motor position?** A straight-line function of the angle, which the user gives for each
  motor. The default suits a hobby servo's pulse in microseconds.
- **Should a walk that tips, drags or is too fast be exported?** It is, with a warning, since he may
  want to try it on a stand. Only an angle outside its limits stops an export.

## Rules that must always hold
1. A pose is marked balanced only when the weight is inside the outline of the grounded feet.
2. If the robot tips halfway between two rows, I'm told, even though both rows are balanced.
3. A joint that has to turn faster than it can is flagged, from the last row back to the first too.
4. Every exported motor position is a whole number within that joint's limits.
5. Feet that slide against each other on the ground are flagged, however many rows the slide takes.
6. Copying a leg changes that leg and no other.
7. My work isn't lost: it's saved, or I'm told that it wasn't.
