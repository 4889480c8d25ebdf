# Notes

## Rules that must always hold
1. A zone is all the ground within its clearance of the outline, however concave that is, and so
   its corners are round.
2. Two zones overlap only if the table allows it for both pieces' heights and motions, by its
   sharing rows or an exception. A piece or a pairing that the table doesn't cover never passes.
3. Equipment or an obstacle in a piece's zone always fails, whatever the table allows.
4. An exception only excuses the overlap of two zones, and changes nothing for a pair that it doesn't
   cover. An overlap that's allowed only by an exception is always shown in the report, even if the
   pair also fails for an intrusion.
5. Every illegal overlap is reported, with its pieces, place and rule, and nothing legal is.
6. Zones that barely touch, within the stated tolerance, pass. The same goes for an intrusion.
7. Rotating or moving the whole site doesn't change the verdict, with one exception. Corners are
   read to the micrometre, so a rotation can tip a gap or a room that's within 0.002 mm of where
   passing ends. The limits on outlines have such an edge too.
8. If a plan with surfacing passes, each piece's whole zone lies on one area that's rated for its
   height, and no area that's rated lower has an edge under the piece or in its zone. Both hold
   within the tolerance, however concave the shapes are.
9. A plan never gets a verdict if a piece is more than 200 m across, or if an outline only retraces
   itself, wherever its list starts and however the plan is turned or moved.
10. With up to 100 violations, every number in the drawing can be read and followed to its place.

## Other rules that a user would notice

### The audit
- A piece's clearance is the same all around. Draw the ground that a swing sweeps as its outline.
- Pieces that touch get one intrusion, not two, and get it even if their clearances are 0. Draw a
  composite structure as one outline.
- A piece with no clearance has no zone, and no exception gives it one. It's still checked against
  the other pieces' zones, and can still be off the surfacing, too high for it, or on a poor edge.
- Rooms are compared after they're rounded, and ratings and heights to the micrometre.
- A plan with no pieces passes, whatever else is on the site.

### A violation's place
- An intruder's or an obstacle's place is its nearest point to the piece, or a point of both if they
  overlap. A poor area's is its edge's nearest point, or a point of that edge under the piece.
- An overlap's place is on the shortest line between the pieces, as near as it gets to halfway between
  the zones' edges.
- Among equally short lines, the order of the corners and their rounding decide.

### The files
- An outline is refused if it fits in a straight strip that's 1.5 mm wide, or crosses itself by more
  than that. Both are judged to the nearest 0.1 mm. A crossing at a corner counts if the loop that
  it makes is wider than that, and so does going around the same ground twice in one direction.
  Repeated corners, a closing corner and edges that touch are accepted.
- An outline that's flat or only retraces itself is said to have no area, even if it crosses itself.
  A piece is only said to be too wide if its outline has no other flaw.
- Names and motions are compared exactly, and can't be blank or contain control characters.
- An unknown field is refused. So is a row whose heights cover nothing, and a sharing row or an
  exception that names a motion with no clearance row. A `null` is the same as leaving the field out.
- Coordinates, heights and clearances can be at most 100,000 km from 0, to keep the arithmetic exact.
- The drawing is written whether the plan passes or fails, and never over an input file. Bad input
  leaves an earlier drawing as it was. If the drawing can't be written, no report is printed.

### The drawing
- The key only has the site's colours if the plan has a `surfacing` list or an obstacle.
- A zone that's shaded whole, or on a poor area, includes the ground under its piece, so a piece with
  no zone shows too.
- A name or a marker that would run over the side of the drawing is moved in.
- A marker hangs right under its place, unless it would hide a violation's place, or come within a
  pixel of a marker with a lower number that stays. One that moves keeps off names, lines and other
  places where it can. A name makes way for one that stays.
- Numbers at one place that don't fit across the picture are split into markers of five. Markers are
  moved if there are at most 100 of them, however many numbers they hold.
- A mouth is a bay that would hold over 3 pixels of rain from above, below or either side.
  So an upright L has none. A name that can't avoid one overhangs it as little as it can.
- Of two names that overlap, an area's moves before an obstacle's, that before a piece's, and a later
  one before an earlier one. It goes as near to the middle of a side as it can, and if possible not
  onto a piece or an obstacle. With more than 100 names, those of areas and obstacles still move, if
  there are at most 100 of them.
- A name that a marker's line would cross moves too, if it has a free spot that no line crosses.
  Otherwise the line is painted over it.
