# Notes

## Rules that must always hold
1. A zone is all the ground within its clearance of the outline, however concave that is, and so
   its corners are round.
2. Two zones overlap only if the table allows it for both pieces' heights and motions, by its
   sharing rows or an exception. A piece or a pairing that the table doesn't cover never passes.
3. Equipment in another piece's zone always fails, whatever the table allows, even by an exception.
4. Every illegal overlap is reported, with its pieces, place and rule, and nothing legal is.
5. Rotating or moving the whole site doesn't change the verdict, with one exception. Corners are
   read to the micrometre, so a rotation can tip a gap or a room that's within 0.002 mm of where
   passing ends. The limits on outlines have such an edge too.
6. Zones that barely touch, within the stated tolerance, pass.
7. An outline that only retraces itself never gets a verdict, wherever its list starts and however
   the plan is turned or moved.
8. With up to 100 violations, every number in the drawing can be read and followed to its place.
9. If a plan with surfacing passes, each piece's whole zone lies, within the tolerance, on one area
   that's rated for its height, however concave either is.
10. An obstacle in a zone always fails, whatever the table allows.
11. A pair that passes only by an exception is always shown in the report.
12. An exception changes nothing for a pair that it doesn't cover.
13. No piece passes with the edge of an area that's rated below its height under it or in its zone,
    beyond the tolerance.
14. A piece that's more than 200 m across never gets a verdict.

## Other rules that a user would notice
- A pair has one violation of each kind, at its closest place, even if it overlaps in several. Each
  piece's intrusion counts separately, but pieces that touch get one intrusion, not two.
- The safer sharing row wins, however narrow the other is. Only an exception can lift a ban.
- A covered pair with an intrusion is in both sections: its overlap under "Exceptions", and its
  intrusion under "Violations".
- An exception gives no piece a clearance, so a piece that has none still fails.
- Pieces that touch fail, even if their clearances are 0. Draw a composite structure as one outline.
- The tolerance applies to intrusions too.
- A piece's clearance is the same all around. Draw the ground that a swing sweeps as its outline.
- An uncovered pairing is flagged only if its zones overlap.
- An intrusion's place is the intruder's nearest point. An overlap's place is on the shortest line
  between the pieces, as near as it gets to halfway between the zones' edges. Among equally short
  lines, the order of the corners and their rounding decide.
- A piece with no clearance has no zone, but is still checked against the other pieces' zones.
- A plan with no pieces passes, whatever else is on the site.
- An obstacle's place is its nearest point to the piece, or a point of both if they overlap. A piece
  that's wholly inside an obstacle touches it, so draw a fence around the site as a thin ring.
- A piece with no clearance can still be off the surfacing, too high for it, or on a poor edge.
- A poor area's place is its edge's nearest point, or a point of that edge under the piece.
- Rooms are compared after they're rounded, and ratings and heights to the micrometre. A piece
  that's just as high as a rating is protected.
- An outline is refused if it fits in a straight strip that's 1.5 mm wide, or crosses itself by more
  than that. Both are judged to the nearest 0.1 mm. A crossing at a corner counts if the loop that
  it makes is wider than that, and so does going around the same ground twice in one direction.
  Repeated corners, a closing corner and edges that touch are accepted.
- An outline that's flat or only retraces itself is said to have no area, even if it crosses itself.
  A piece is only said to be too wide if its outline has no other flaw.
- No two pieces, areas or obstacles can have the same name, and nor can two rules. Names and motions
  are compared exactly, and can't be blank or contain control characters.
- An unknown field is refused. So is a row whose heights cover nothing, and a sharing row or an
  exception that names a motion with no clearance row. A `null` is the same as leaving the field out.
- Coordinates, heights and clearances can be at most 100,000 km from 0, to keep the arithmetic exact.
- The drawing is written whether the plan passes or fails, and never over an input file. Bad input
  leaves an earlier drawing as it was. If the drawing can't be written, no report is printed.
- The key only has the site's colours if the plan has a `surfacing` list or an obstacle.
- A zone that's shaded whole, or on a poor area, includes the ground under its piece, so a piece with
  no zone shows too.
- A mouth is a bay that would hold over 3 pixels of rain from above, below or either side.
  So an upright L has none. A name that can't avoid one overhangs it as little as it can.
- Of two names that overlap, an area's moves before an obstacle's, that before a piece's, and a later
  one before an earlier one. It goes as near to the middle of a side as it can, and if possible not
  onto a piece or an obstacle.
- With more than 100 names, those of areas and obstacles still move, if there are at most 100 of them.
- A label that would run over the side of the drawing is moved in.
- A marker hangs right under its place, unless it would hide a violation's place, or come within a
  pixel of a marker with a lower number that stays. One that moves keeps off names, lines and other
  places where it can. A name makes way for one that stays.
- A name that a marker's line would cross moves too, if it has a free spot that no line crosses.
  Otherwise the line is painted over it.
- Numbers at one place that don't fit across the picture are split into markers of five.
- Markers are moved if there are at most 100 of them, however many numbers they hold.
