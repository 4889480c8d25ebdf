# Notes

## Open questions about the spec
- **Is a pair that overlaps in two separate places one overlap or two?** It's one here. The report
  names the place where the pieces are closest, and the drawing shades all of the shared ground.
- **What if rows of the table disagree?** The safer one wins: the largest clearance, and a row that
  forbids over one that allows. So a narrow row can't make an exception to a broad ban.
- **May two pieces touch, as the parts of one structure do?** No, even if their clearances are 0.
  Draw a composite structure as one outline.
- **Does the tolerance apply to equipment at the edge of a zone too?** Yes. Otherwise rounding the
  corners of a rotated plan could change that verdict.
- **Does a swing need more room along its arc?** The spec has one clearance for each piece, so it's
  the same all around. Draw the ground that the swing sweeps as its outline.
- **Is a micrometre fine enough for "rotating mustn't change the verdict"?** Corners are read to the
  micrometre, so a rotation can tip a gap that's within 0.002 mm of where passing ends. Two corners
  that are 2.698 m by 2.951 m apart, and need 4 m, pass upright and fail at some angles. The limits
  on outlines have such an edge too. Reading more digits would narrow it, but can't remove it.
- **Should a very thin piece be refused?** It is at 1.5 mm, as a likely slip. So a 2 mm sheet can be
  refused once it's rotated and rounded to the millimetre. It could be audited as a line instead.
- **Is an uncovered pairing flagged even if the zones don't overlap?** No, only if they do.

## Rules that must always hold
1. A zone is all the ground within its clearance of the outline, however concave that is, and so
   its corners are round.
2. Two zones overlap only if the table allows it for both pieces' heights and motions. A piece or a
   pairing that the table doesn't cover never passes.
3. Equipment in another piece's zone always fails, whatever the table allows.
4. Every illegal overlap is reported, with its pieces, place and rule, and nothing legal is.
5. Rotating or moving the whole plan doesn't change the verdict, but for the rounding above.
6. Zones that barely touch, within the stated tolerance, pass.
7. An outline that only retraces itself never gets a verdict, wherever its list starts and however
   the plan is turned or moved.
8. With up to 100 violations, every number in the drawing can be read and followed to its place.

## Other rules that a user would notice
- A pair can have several violations: each piece's intrusion, and the overlap of their zones. Pieces
  that touch get one intrusion, not two.
- An intrusion's place is the intruder's nearest point. An overlap's place is on the shortest line
  between the pieces, as near as it gets to halfway between the zones' edges. Among equally short
  lines, the order of the corners and their rounding decide.
- A piece with no clearance has no zone, but is still checked against the other pieces' zones.
- A plan with no pieces passes.
- An outline is refused if it fits in a straight strip that's 1.5 mm wide, or crosses itself by more
  than that. Both are judged to the nearest 0.1 mm. A crossing at a corner counts if the loop that
  it makes is wider than that, and so does going around the same ground twice in one direction.
  Repeated corners, a closing corner and edges that touch are accepted.
- An outline that's flat or only retraces itself is said to have no area, even if it crosses itself.
- Pieces need distinct names, and so do rules. Names and motions are compared exactly, and can't be
  blank or contain control characters.
- An unknown field is refused. So is a row whose heights cover nothing, and a sharing row that names
  a motion with no clearance row. A `null` is the same as leaving the field out.
- Coordinates, heights and clearances can be at most 100,000 km from 0, to keep the arithmetic exact.
- The drawing is written whether the plan passes or fails, and never over an input file. Bad input
  leaves an earlier drawing as it was. If the drawing can't be written, no report is printed.
- A label that would run over the side of the drawing is moved in.
- A marker hangs right under its place, unless it would hide a violation's place, or come within a
  pixel of a marker with a lower number that stays. One that moves keeps off names, lines and other
  places where it can. One that stays may cover a piece's name.
- Numbers at one place that don't fit across the picture are split into markers of five.
- Markers are moved if there are at most 100 of them, however many numbers they hold.
