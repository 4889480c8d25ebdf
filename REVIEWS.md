# Reviews

## 2027-01-07, at 5f25694
**No bug found.**

### What was tried, in the built program
- 3,000 random sites, with concave pieces, rings, obstacles, areas, ties and exceptions. Each was run
  upright, and then turned and moved onto a map grid. The verdicts, the violations and their order,
  and the lines for exceptions all matched a separate model. The places of intrusions, overlaps,
  obstacles and short surfacing were within reach of the shapes that they name.
- 10,000 random outlines that touch, retrace or cross themselves, each placed four ways. Turning one,
  rounding it to the millimetre or starting at another corner never changed whether it was refused.
- An excepted pair on both sides of each tolerance, and exceptions with missing or wrong fields.
- Odd names, repeated keys, files that are cut short, doubled or swapped, pipes, links, and a drawing
  aimed at an input.
- The markers of 252 drawings, read back from the SVG. No drawing was seen in a viewer.
- Coordinates at their limits, 300 pieces on one spot (0.2 s), and 50 pieces of 720 corners (3 s).
  The slowest was 25 pieces on an area of 10,000 corners, inside a fence of 20,000 (20 s).

### For the owner to decide
Each of these was seen, and could hurt a user. None breaks a rule as it's written. The clearance is
2 m unless it says otherwise.

1. **A piece in the middle of another can pass.** "Deck" is
   `[[0,0],[10,0],[10,10],[0,10],[0,0],[0,10],[10,10],[10,0],[5,0]]`, a square that's listed forward
   and then back with one more corner. With a 1 m piece at its centre, the answer is PASS, with no
   warning. It's the same if the square is an obstacle. README.md gives this limit. Should any
   outline that encloses no ground be refused?
2. **A poorer area inside a better one is ignored.** A tower 2.5 m high stands on rubber that's rated
   for 3 m. A path that's listed as an area rated for 0 m crosses the rubber, 0.5 m from the tower.
   The answer is PASS, since each area is judged alone. The path has to be cut out of the rubber's
   outline. Should a zone that reaches such an area be flagged?
3. **A pair can be both accepted and failed.** Two swing bays with clearances of 3 m are 2 m apart,
   and an exception covers them. The report says that they "share ground by exception", and then
   fails them for two intrusions. Bays that touch get that line too, "0.000 m apart". This is the
   open question in NOTES.md. Failing them follows SPEC.md, but should they still get the line?
4. **An old drawing outlives bad input.** If the plan is refused, the `--svg` file still shows the
   last run's plan and verdict. The exit code is 2, but someone who only opens the drawing can't tell.
5. **Crowded drawings are hard to follow.** No marker overlapped another, but in 57 of the 252
   drawings a line passed behind another marker. In the worst, with 80 violations in a corner of a
   site 1 km wide, 50 of the 68 lines did. Pieces' names aren't moved apart at all: on a site 100 m
   wide, "Toddler swings" and "Junior swings" stand 4 m apart and are drawn over each other.
6. **Safe ground can fail.** A zone that spans two areas that meet, both rated for it, is "Short
   surfacing". So is one that crosses the slit that leads to a hole in an area. README.md says so.
7. **A turn can tip a gap at the tolerance's very edge.** Corners that are 2.698 m by 2.951 m apart,
   and need 4 m, pass upright and fail at 60 of 360 whole degrees. NOTES.md's rule 5 allows that.

## 2027-01-07, second review, at 1fb7ae4
**One bug found,** in the drawing. No wrong verdict or report was found. The examples below use
examples/rules.json.

### Bug: a marker's line can't be seen where it lies on an intrusion
**Input.** Two pieces that are 0.3 m apart, run with `--svg`:

```json
{ "pieces": [
  { "name": "Swings", "motion": "swinging", "height": 2.4, "outline": [[0, 0.3], [4, 0.3], [4, 2.3], [0, 2.3]] },
  { "name": "Deck", "motion": "stationary", "height": 1, "outline": [[2, 0], [0, -0.5], [0, -2], [4, -2], [4, -0.5]] }
] }
```

**The right answer.** A line that can be seen leads from marker "1" to (2, 0.3), and another from
"2,3" to (2, 0). NOTES.md's rule 8 says that with up to 100 violations, every number can be read and
followed to its place, and README.md says that a line joins each marker to its place.

**What it did.** The report is right, but neither line shows. Both are in the SVG, dark red on the same
dark red, and deleting them changes just 7 pixels of the picture. The markers float on the shading.
"2,3" is under its place, but "1" has been moved over its own, so a reader can't go by position.

This is common. In 104 of 200 random parks of 12 pieces on about 50 m by 35 m, some marker's line
couldn't be seen at all, and in 46 that marker had been moved. In 200 more, where no pieces touch,
58 had such a line. This isn't gap 5 above: it needs no crowd, and no other marker is in the way.

### What was tried, in the built program
- The drawings, rendered by librsvg 2.54 and looked at. None was seen in a browser.
- The rendered colours of 150 random sites, with rings, concave pieces, areas, obstacles and
  exceptions, against a separate model at 484,000 spots. All matched, apart from gap 8 below.
- Each kind of field left out, or given each of 22 odd values, and 20,000 files with damaged bytes.
  None crashed it, and none that wasn't JSON got a verdict.
- Every Unicode character from the space up, in a name. Each is refused or gives a well-formed drawing.
- `--svg` aimed at standard output, a pipe, a folder, a dangling link and an input that's read as
  /dev/stdin. A drawing that's cut short by a size limit, and eight runs that write one file at once.
- 40,000 pieces (3 s), 1.5 million violations (3 s), a table of 100,000 rows (1 s), and one piece of
  20,000 corners that are rounded to the millimetre (7 s).

### For the owner to decide
These follow on from the seven above. Each was seen, and none breaks a rule as it's written.

8. **One viewer drops some shading on a clockwise piece.** "Deck" is stationary, 1 m high and
   `[[0,0],[0,10],[10,10],[10,0]]`, and the obstacle "Oak" is `[[0.2,4],[1.2,4],[1.2,5],[0.2,5]]`.
   librsvg paints the oak plain blue, but as an intrusion if the deck is listed the other way round.
   The same happens to a piece that overlaps the deck. The SVG is right by the standard, so the fault
   is the viewer's. Should the drawing work around it?
9. **A U-shaped piece's name can sit over another piece.** "Fort" is
   `[[0,0],[14,0],[14,8],[12,8],[12,2],[2,2],[2,8],[0,8]]`, and "Spinner" is
   `[[6,6],[8,6],[8,8],[6,8]]`, in its mouth. Both names are drawn on the same spot, over the spinner,
   so neither can be read and the fort has none. It's like gap 5, but on a site that's 14 m wide.
10. **Outlines in millimetres pass.** Swings and a deck that are 300 mm apart, with their corners in
    millimetres and their heights in metres, get PASS with no warning. README.md does ask for metres.
    Should a piece that's 4 km long be flagged?
