# Notes

## Open questions about the spec
- **Is a pair that overlaps in two separate places one overlap or two?** It's one here. The report
  names the place where the pieces are closest, and the drawing shades all of the shared ground.
- **What if rows of the table disagree?** The safer one wins: the largest clearance, and a row that
  forbids over one that allows. So a narrow row can't make an exception to a broad ban.
- **May two pieces touch, as the parts of one structure do?** No, even if their clearances are 0.
  Draw a composite structure as one outline.
- **Does the tolerance apply to equipment at the edge of a zone too?** Yes. Otherwise rounding the
  corners of a rotated plan could change that verdict.

## Rules that must always hold
1. A zone is all the ground within its clearance of the outline, however concave that is, and so
   its corners are round.
2. Two zones overlap only if the table allows it for both pieces' heights and motions. A piece or a
   pairing that the table doesn't cover never passes.
3. Equipment in another piece's zone always fails, whatever the table allows.
4. Every illegal overlap is reported, with its pieces, place and rule, and nothing legal is.
5. Rotating or moving the whole plan doesn't change the verdict.
6. Zones that barely touch, within the stated tolerance, pass.
