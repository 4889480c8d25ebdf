# Playground fall zone auditor

A fall zone is the clear ground that's kept around playground equipment, so that a child who falls
hits nothing else. This command checks a playground's plan for such ground. You give it the plan, and
a rules table that says how much clearance each piece needs and which pieces may share it. It grows
each piece outward by its clearance, and reports every illegal overlap with its pieces, place and
rule. It can also check the zones against safety surfacing and fixed obstacles, and draw them.

## Audit and draw a plan
Run these from the top of this project. The first builds the program, and the second audits the
[example park](examples/park.json) against the [example table](examples/rules.json).

    stet build -o tmp/fallzone
    tmp/fallzone examples/park.json examples/rules.json --svg tmp/park.svg

The park fails, and the report says why:

    Clearances
      "Fort" (stationary, 2.200 m high): 2.500 m by rule "tall-static"
      "Swings" (swinging, 2.400 m high): 3.000 m by rule "swing"
      "Roundabout" (spinning, 0.600 m high): 2.000 m by rule "spinner"
      "Beam" (stationary, 0.400 m high): 1.500 m by rule "low-static"
      "Steps" (stationary, 0.800 m high): 1.500 m by rule "low-static"
      "Playhouse" (stationary, 1.200 m high): 1.500 m by rule "low-static"

    Violations
      1. Forbidden overlap: the zones of "Fort" and "Swings" at (8.750, 1.000)
         Rule "swings-stand-alone" forbids it. They are 4.000 m apart and need 5.500 m.
      2. Uncovered overlap: the zones of "Fort" and "Roundabout" at (4.000, 7.000)
         No sharing rule covers (stationary, 2.200 m high) with (spinning, 0.600 m high). They are 3.500 m apart and need 4.500 m.
      3. Intrusion: "Beam" stands in the zone of "Steps" at (16.000, 9.400)
         Rule "low-static" keeps that ground clear. They are 1.2083 m apart and need 1.500 m.
      4. Intrusion: "Steps" stands in the zone of "Beam" at (16.500, 10.500)
         Rule "low-static" keeps that ground clear. They are 1.2083 m apart and need 1.500 m.

    FAIL: 4 violations among 6 pieces (tolerance 0.0015 m)

The `--svg` option is only needed if you want a drawing. Its numbers are the report's.

![The example park, with its zones and four violations](examples/park.svg)

The program exits with 0 if the plan passes, 1 if it fails, 2 for bad input, and 3 if the output
can't be written. The numbers in the examples are made up, and aren't from any safety standard.

## Write the two files
Both files are JSON, with lengths in metres.

**The plan** lists the pieces. An outline has three or more `[x, y]` corners, in order around it in
either direction, and may be concave. A motion is any word that your table uses. No two pieces can
have the same name.

```json
{ "pieces": [
  { "name": "Swings", "motion": "swinging", "height": 2.4, "outline": [[0, 0], [4, 0], [4, 2], [0, 2]] }
] }
```

**The rules table** gives the clearances, and says which zones may overlap.

```json
{
  "clearances": [
    { "name": "low", "motion": "stationary", "up_to": 1.5, "clearance": 1.5 },
    { "name": "swing", "motion": "swinging", "above": 1, "up_to": 3, "clearance": 3 }
  ],
  "sharing": [
    { "name": "low-share", "first": { "up_to": 1.5 }, "second": { "up_to": 1.5 }, "allow": true },
    { "name": "swings-alone", "first": { "motion": "swinging" }, "second": {}, "allow": false }
  ]
}
```

- A row covers heights over `above`, up to and including `up_to`. Leave either out for no limit.
- `first` and `second` each describe one of the two pieces, in either order. Leave out `motion` to
  mean any motion, so `{}` is any piece.
- If several rows apply, the largest clearance wins, and a row that forbids beats one that allows,
  even if the one that allows is more specific.
- No two rows can have the same name.

## What fails
| Violation | When |
|-|-|
| Intrusion | A piece stands in another's zone, or touches that piece. No row or exception can allow it. |
| Forbidden overlap | Two zones overlap, a sharing row forbids it, and no exception covers the pair. |
| Uncovered overlap | Two zones overlap, and no sharing row or exception covers the pairing. |
| No clearance | No clearance row covers a piece. |
| Obstacle | An obstacle touches a piece, or else stands in its zone. No row or exception can allow it. |
| Off surfacing | A piece stands on no area. |
| Thin surfacing | A piece is higher than the rating of every area that it stands on. |
| Short surfacing | On every area that it stands on and that's rated for it, a piece has less room than its clearance. |
| Poor surfacing | The edge of an area that's rated below a piece's height is under the piece, touches it, or is in its zone. |

The last five only apply to a plan that has [obstacles or surfacing](#add-surfacing-and-obstacles).

A pair has one violation of each kind, at its closest place, even if it overlaps in several. Each
piece's intrusion counts separately. The report lists the pieces' own violations, then obstacles,
then surfacing.

**The tolerance is 1.5 mm.** A gap that falls short by no more than that passes, and pieces within
1.5 mm of each other count as touching. So zones that are drawn just touching still pass after you
rotate the plan and round its corners to the millimetre.

## Add surfacing and obstacles
The *site* is the safety surfacing and the fixed obstacles. They are two more lists that the plan may
have, beside `pieces`.

```json
"surfacing": [{ "name": "Rubber", "rating": 2.5, "outline": [[-4, -4], [8, -4], [8, 6], [-4, 6]] }],
"obstacles": [{ "name": "Oak", "outline": [[9, 0], [10, 0], [10, 1], [9, 1]] }]
```

- Every field is required. Outlines and names are read and refused as a piece's are, except that these
  outlines may be any size. Names must be distinct across all three lists.
- An area's `rating` is the greatest height of piece that it protects. Without `surfacing`, or with
  `null`, surfacing isn't checked. With an empty list, every piece is off it.
- Areas may be concave, and may overlap, like a thick pad within a thin one. Each is judged alone, so
  a zone has to fit on one area. A piece also has to keep its zone off the *edge* of any area that's
  rated below its height. Both rules have [limits](#surfacing).
- An obstacle has no zone, and is only judged against pieces. It's solid, so draw a fence around the
  site as a thin ring or as separate sides.

A piece's *room* in an area is the least distance between their edges. It *stands on* the area if
it's wholly inside, with more than 1.5 mm of room. A piece gets only the first surfacing violation
that applies. A thin one names the best rated area, a short one the roomiest that's rated for it,
and a poor one the area with the nearest edge, or the first listed among equals.

## Add exceptions
Exceptions are a third list that the table may have. Two pieces that one covers may share ground,
whatever the sharing rows say or leave out.

```json
"exceptions": [{ "name": "bays", "first": { "motion": "swinging" }, "second": { "motion": "swinging" } }]
```

- Every field is required. `first` and `second` are read, matched and refused as a sharing row's are,
  and names must be distinct across all three lists.
- **An exception only excuses an overlap of zones.** A piece that touches the other, or stands in its
  zone, is still an intrusion, and obstacles and surfacing are judged as usual.
- An overlap that's excused is drawn like any other that's allowed. If it would otherwise have failed,
  the report shows it before the violations, with the first exception that covers the pair:

      Exceptions
        "Bay A" and "Bay B" share ground by exception "bays". They are 4.000 m apart.

## Read the drawing
Areas are drawn beneath the zones, and all of the ground in an illegal overlap is shaded. An obstacle
is shaded as an intrusion where it's in a zone. A short zone is shaded where it's off the named area,
and a poor one where it's on it. The whole zone is shaded for a piece that's off the surfacing or too
high for it. Shading is the same whichever way round an outline is listed.

Each violation's number is in one marker, and a line joins that to its place. The line is dark red
with a white border, so it stands out on every colour. Violations at one place may share a marker.
Markers move aside so that none overlaps another or the caption, and the picture grows downward if
they need the room.

Each name goes beside its own outline, usually over its top. It keeps out of an open mouth, such as a
U's, unless every spot beside the outline would overhang one. A name that would overlap another name
or a marker moves to a free spot. Markers and names both have [limits](#crowded-drawings) in a crowd.

## How it measures
A zone is all the ground within the clearance of its outline, so its corners are round. Two zones
overlap when the gap between the outlines is less than the two clearances added up. Lengths are read
to the micrometre, and each gap is found with exact integers and then rounded to the nearest 0.1 mm.
A zone is on an area when the piece's room is at least its clearance. A room is rounded as a gap is,
and has the same tolerance. So does the distance from a piece to a poorer area's edge, which is 0 if
that edge is under the piece.

## Limits

### Units and outlines
A piece with two corners more than 200 m apart is refused, since they're probably in a smaller unit,
such as millimetres. That distance is rounded as a gap is. Areas and obstacles may be any size, and
pieces any distance apart. **Wrong units that leave every piece within 200 m aren't noticed.**

An outline that only retraces itself is refused as having no area, like a square that's listed
forward and then backward, or a bent line that's drawn out and back. That means that for any two of
its corners, it steps from the first to the second as often as from the second to the first. The
closing step counts, and corners are compared to the micrometre. An outline that retraces only part
of its way, like a deck with a rail sticking out, is audited. **A way back that uses other corners
isn't recognized.** Such an outline is audited as a fence, so a piece in its middle can pass.

### Surfacing
- **Areas that meet aren't joined, and a slit counts as an edge.** So a zone that spans two areas
  fails, even if both are rated for it. Draw the ground that they cover together as one more area,
  with the lower of their ratings.
- **A plan doesn't say which area lies on top.** A poorer area that holds the whole zone counts as
  lying beneath, so a thick pad within a thin one passes. It would pass even if the thin one were
  really on top.
- For the same reason, a pad that's laid over a poorer area's edge can fail until it's cut out of that
  area's outline.

### Rounding
Rounding a rotated plan's corners reshapes it a little, so it can tip a gap that was already within
that rounding of the tolerance's edge. If the corners are written in full, that's only a gap within
0.002 mm of where passing ends.

### Crowded drawings
- **With more than 100 violations, every number is still drawn, but markers may overlap.**
- In a dense crowd a line may pass behind a marker, but it's never painted over a number.
- **If a name has no free spot, it stays where it is, and may be hard to read.** With more than 100
  names, they may overlap even where there's room.
- A name can't always avoid a mouth. A long one on an H that fills the picture overhangs one.

### Pipes
If you pipe the report to a reader that leaves early, as `head` may, the program stops quietly with
the exit code 141.

## What's proved, and what's only tested
You can check both with `stet prove --thorough` and `stet test --thorough --scripts`.

### Proved
These hold for every plan and table, in any run that doesn't crash or run out of memory.

- **Reading.** If a file is accepted, its pieces, areas, obstacles, rows or exceptions are the ones
  that the JSON decoder found in it, with every field kept and every length rounded to the micrometre.
- **Retracing.** No plan is audited if one of its outlines only retraces itself, corner for corner.
  That check refuses no other outline. One that comes back by other corners has no inside, so the
  rules below only keep things clear of its edges.
- **Size.** No plan is audited if a piece has two corners more than 200 m apart, to the nearest 0.1 mm.
  That check refuses no smaller piece.
- **The gap** is the distance between the two shapes, to the nearest 0.1 mm. It's the least distance
  between any spots on their edges, or 0 if a corner of one is inside the other. That holds for any
  outline, however concave, by [definitions](src/geometry.stet) that share no code with the program.
- **The room** is the distance from a piece to the edge of an area, to the nearest 0.1 mm. A piece
  that isn't wholly inside the area has none.
- **The verdict.** A plan passes if all of these hold, within the tolerance, and fails otherwise:
  - The table gives every piece a clearance.
  - No piece or obstacle touches another piece, or stands in its zone.
  - Two zones overlap only if an exception covers the pair, or a row allows it and none forbids it.
  - If there's surfacing, each piece has room for its zone on an area that's rated for it.
  - No edge of an area that's rated below a piece's height touches it, or is under it or in its zone.
- **What a pass lets through.** No piece or obstacle is more than 1.55 mm inside another piece's zone,
  whatever the exceptions. Zones that mayn't share ground overlap by no more than that. The 1.55 mm
  is the tolerance plus the rounding of a gap.
- **The ground under a zone.** If a plan with surfacing passes, each piece has one area, rated for
  its height, that holds every point under the piece, and every point that's nearer to it than its
  clearance less 1.551 mm, however concave the shapes are. An area that's rated below its height has
  no edge under it, or more than 1.55 mm inside its zone. Such an area may still hold the whole zone,
  and is then taken to lie beneath.
- **The findings.** The audit finds each violation once, and nothing else. Each has the right pair,
  kind, intruder and gap. A forbidden overlap names a row that forbids it, and a zone comes from the
  row with the largest clearance for its piece. Obstacles are found in order, by piece and then by
  obstacle. A piece's surfacing violation is the first that applies, with the right area and room.
- **Exceptions.** The audit finds each pair whose zones may overlap only by an exception, once and in
  the plan's order, with its gap and the first exception that covers it. The report has a line for
  each, which names both pieces and that exception. So a pair that passes only by an exception is
  always shown.
- **An exception changes nothing for a pair that it doesn't cover.** The proved part is that the pair
  keeps the same kinds of violation, and the same exception if it needs one. The proof doesn't cover
  a violation's place, or which row is named when several apply.
- **The report** has an entry for each violation, with its kind, its pieces, any obstacle or area, and
  any row that it breaks. It ends with the verdict, which counts just those.
- **The exit code.** Once the command line is accepted, the code is 0 for a pass or 1 for a fail
  only after the whole report is printed. Otherwise it's 2 or 3, unless a closed pipe or a
  signal stops the run.
- **Rotating or moving** the whole site doesn't change the verdict, which pairs of pieces fail, or
  which need an exception. That's proved if both plans are accepted and every corner lands exactly on
  a whole micrometre, as after a quarter turn. Most angles need rounding, and those are only tested.
- **Moving markers aside** loses none, and leaves none over another or over a violation's place. It
  takes none past the picture's top or sides, and doesn't move one that's in nothing's way. Markers
  are only moved if there are at most 100, and that they're drawn where they were put is only tested.
- **Moving names aside** loses none. Of the spots that were found for it, a name ends at one that
  overlaps no other name or marker, or else it has none that's free, and stays at its first. Finding
  the spots, guessing how wide a name is, and drawing it where it was put are only tested.

### Only tested
- **The files.** Tests cover opening the files and decoding their JSON, and which other files are
  accepted or refused. That includes the messages, finding flat and self-crossing outlines, and that
  rotating a plan or starting an outline at another corner doesn't change whether it's refused.
- **Rotations that need rounding** are tested at every whole degree, and right at the tolerance.
- **The rest of the report.** Tests cover each violation's place, the lengths that the report prints,
  the layout and order of its entries and its lines for exceptions, its list of clearances, and that
  it has nothing else in it. Whole runs on random plans, sites and tables, with and without
  exceptions, are compared with a separate model, apart from their places.
- **The drawing.** A script paints it, and checks each point's colour and each marker's place. Random
  crowds of up to 100 violations are read back from the SVG, to check that each number is in one
  marker, that the markers are drawn apart, inside the picture and above the caption, and that their
  lines join them to their places and cover no number. Names are read back too, for random crowds and
  U shapes at any angle, and checked against typical letter widths.
- **The drawing in a real viewer.** If librsvg is installed, a script checks that each line stands out
  along its whole length on random sites, that reversing their outlines changes no shading, and that
  a few names keep apart in its font. No browser has been tried.
- **Errors.** Tests check that the drawing never replaces an input, and whether an error exits with 2
  or with 3.
- **Crashes.** Measuring a gap or a room is proved not to crash, and the rest of the program is only
  tested. There, any overflow or bad index that the compiler can't rule out is checked at run time,
  and ends the run with 101.
