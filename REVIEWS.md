# Reviews

## 2027-01-07, at 5f25694
**No bug found.**

### What was tried, in the built program
- 3,000 random sites, with concave pieces, rings, obstacles, areas, ties and exceptions. Each was run
  upright, and then turned and moved onto a map grid. The verdicts, the violations and their order,
  and the lines for exceptions all matched a separate model. The places of intrusions, overlaps,
  obstacles and short surfacing were within reach of the shapes that they name.
- 10,000 random outlines that touch, retrace or cross themselves, each placed four ways. Turning one,
  rounding it to the millimetre or starting at another corner never changed whether it was refused.
- An excepted pair on both sides of each tolerance, and exceptions with missing or wrong fields.
- Odd names, repeated keys, files that are cut short, doubled or swapped, pipes, links, and a drawing
  aimed at an input.
- The markers of 252 drawings, read back from the SVG. No drawing was seen in a viewer.
- Coordinates at their limits, 300 pieces on one spot (0.2 s), and 50 pieces of 720 corners (3 s).
  The slowest was 25 pieces on an area of 10,000 corners, inside a fence of 20,000 (20 s).

### For the owner to decide
Each of these was seen, and could hurt a user. None breaks a rule as it's written. The clearance is
2 m unless it says otherwise.

1. **A piece in the middle of another can pass.** "Deck" is
   `[[0,0],[10,0],[10,10],[0,10],[0,0],[0,10],[10,10],[10,0],[5,0]]`, a square that's listed forward
   and then back with one more corner. With a 1 m piece at its centre, the answer is PASS, with no
   warning. It's the same if the square is an obstacle. README.md gives this limit. Should any
   outline that encloses no ground be refused?
2. **A poorer area inside a better one is ignored.** A tower 2.5 m high stands on rubber that's rated
   for 3 m. A path that's listed as an area rated for 0 m crosses the rubber, 0.5 m from the tower.
   The answer is PASS, since each area is judged alone. The path has to be cut out of the rubber's
   outline. Should a zone that reaches such an area be flagged?
3. **A pair can be both accepted and failed.** Two swing bays with clearances of 3 m are 2 m apart,
   and an exception covers them. The report says that they "share ground by exception", and then
   fails them for two intrusions. Bays that touch get that line too, "0.000 m apart". This is the
   open question in NOTES.md. Failing them follows SPEC.md, but should they still get the line?
4. **An old drawing outlives bad input.** If the plan is refused, the `--svg` file still shows the
   last run's plan and verdict. The exit code is 2, but someone who only opens the drawing can't tell.
5. **Crowded drawings are hard to follow.** No marker overlapped another, but in 57 of the 252
   drawings a line passed behind another marker. In the worst, with 80 violations in a corner of a
   site 1 km wide, 50 of the 68 lines did. Pieces' names aren't moved apart at all: on a site 100 m
   wide, "Toddler swings" and "Junior swings" stand 4 m apart and are drawn over each other.
6. **Safe ground can fail.** A zone that spans two areas that meet, both rated for it, is "Short
   surfacing". So is one that crosses the slit that leads to a hole in an area. README.md says so.
7. **A turn can tip a gap at the tolerance's very edge.** Corners that are 2.698 m by 2.951 m apart,
   and need 4 m, pass upright and fail at 60 of 360 whole degrees. NOTES.md's rule 5 allows that.
