#!/usr/bin/env python3
"""Paints the built program's drawing as a viewer would, and checks the colour of each spot.

The right colour comes from the spot's distance to each piece, and not from the program's report.
Points are complex numbers.
"""
import cmath
import collections
import itertools
import math
import re
import xml.etree.ElementTree

from auditor import DRAWING, audit

GROUND, ZONE, OVERLAP, PIECE, INTRUSION = "#ffffff", "#86d19c", "#ef4444", "#cbd5e1", "#991b1b"
AREA, OBSTACLE, UNPROTECTED = "#fdf0cf", "#3b82f6", "#9333ea"
CLEARANCES = {"still": 1, "swing": 3, "spin": 2}  # The table doesn't know slides.
RULES = {
    "clearances": [{"name": m, "motion": m, "clearance": c} for m, c in CLEARANCES.items()],
    "sharing": [
        {"name": "share", "first": {"motion": "still"}, "second": {}, "allow": True},
        {"name": "ban", "first": {"motion": "swing"}, "second": {}, "allow": False},
    ],
}


def may_share(a, b, excepted):
    return (a, b) in excepted or (b, a) in excepted or ("still" in (a, b) and "swing" not in (a, b))


def box(corner, width, depth):
    return [corner, corner + width, corner + width + depth * 1j, corner + depth * 1j]


HORSESHOE = [0, 9, 9 + 6j, 8 + 6j, 8 + 1j, 1 + 1j, 1 + 6j, 6j]
PLAN = [
    ("still", HORSESHOE),
    ("swing", box(3.5 + 3j, 2, 2)),  # in the bay, with both arms in its zone
    ("spin", box(14, 2, 2)),
    ("still", box(17.2, 3, 2)),  # intrudes, though their zones may overlap
    ("spin", box(14 + 5j, 2, 2)),  # an overlap that no row covers
    ("still", box(12j, 4, 2)),
    ("still", box(3 + 13j, 4, 2)),  # partly on top of the last
    ("slide", box(7.3 + 13j, 2, 2)),  # has no zone, and stands in one
    ("slide", box(8.3 + 14j, 2, 2)),  # on top of a piece that has no zone
    ("still", box(14 + 12j, 2, 2)),
    ("still", box(17.3 + 12j, 2, 2)),  # a legal overlap
]

# Every piece is 1 m high. The last item is the area that its zone has to stay on, if there is one.
# POOR has the area that it has to stay off, by the piece's number.
SITE_PIECES = [
    ("spin", box(7.5 + 7.5j, 2, 2), "Rubber"),  # runs off at the inner corner, onto the bark
    ("spin", box(1 + 1j, 2, 2), "Rubber"),  # runs off two edges, and has less room on the mat
    ("still", box(15 + 4j, 2, 2), "Rubber"),  # touches the bark
    ("still", box(14 + 14j, 2, 2), None),  # only on the bark, which is too thin
    ("still", box(19 + 1j, 3, 2), None),  # over the edge
    ("slide", box(23 + 8j, 2, 2), None),  # has no zone, and is on nothing
    ("still", box(9.5 + 1.5j, 2, 2), "Rubber"),  # passes
    ("still", box(1.2 + 13.8j, 3.6, 5), "Rubber"),  # has a drain under it, far from its edges
]
POOR = {2: "Bark", 7: "Drain"}
AREAS = [
    ("Mat", 2, box(0.5 + 0.5j, 4, 4)),
    ("Rubber", 1, [0, 20, 20 + 10j, 10 + 10j, 10 + 20j, 20j]),
    ("Bark", 0.5, box(6 + 6j, 13, 13)),
    ("Drain", 0, box(2.3 + 15j, 1.4, 2.5)),
]
OBSTACLES = [
    ("Wall", box(3.5 + 6.5j, 3.5, 6)),  # partly in a zone
    ("Rock", box(23.5 + 9j, 4, 3)),  # partly on top of a piece
    ("Oak", box(-6 + 22j, 2, 2)),  # far from all else
]


def sides(corners):
    return zip(corners, corners[1:] + corners[:1])


def turns(corners, p):
    return round(sum(cmath.phase((b - p) / (a - p)) for a, b in sides(corners)) / math.tau)


def distance(corners, p):
    """Negative inside the outline."""
    nearest = min(
        abs(a + (b - a) * min(max(((p - a) / (b - a)).real, 0), 1) - p) for a, b in sides(corners)
    )
    return -nearest if turns(corners, p) else nearest


def right_colour(plan, excepted, p):
    """Returns None for a spot that's too near to an edge to say."""
    spots = [(motion, distance(outline, p)) for motion, outline in plan]
    if any(min(abs(d), abs(d - CLEARANCES.get(motion, 0))) < 0.02 for motion, d in spots):
        return None

    within = [motion for motion, d in spots if d < CLEARANCES.get(motion, 0)]
    if any(d < 0 for _, d in spots):
        return INTRUSION if len(within) > 1 else PIECE
    if not all(may_share(a, b, excepted) for a, b in itertools.combinations(within, 2)):
        return OVERLAP
    return ZONE if within else GROUND


def right_site_colour(pieces, areas, obstacles, p):
    """The same for a site, whose pieces keep out of each other's way."""
    spots = [(distance(outline, p), CLEARANCES.get(motion, 0), on) for motion, outline, on in pieces]
    to_area = {name: distance(outline, p) for name, _, outline in areas}
    to_obstacle = min(distance(outline, p) for _, outline in obstacles)
    edges = [to_obstacle, *to_area.values(), *(d - c for d, reach, _ in spots for c in (0, reach))]
    if any(abs(d) < 0.02 for d in edges):
        return None

    needed = [on for d, clearance, on in spots if d < clearance]
    if to_obstacle < 0:
        return INTRUSION if needed else OBSTACLE
    if any(on is None or to_area[on] > 0 for on in needed):
        return UNPROTECTED
    if any(spots[i][0] < spots[i][1] and to_area[area] < 0 for i, area in POOR.items()):
        return UNPROTECTED
    if needed:
        return PIECE if any(d < 0 for d, _, _ in spots) else ZONE
    return AREA if min(to_area.values()) < 0 else GROUND


def loops(path):
    """The path's closed parts, with each arc as a few straight lines."""
    found = []
    for command, text in re.findall(r"([A-Za-z])([^A-Za-z]*)", path):
        numbers = [float(word) for word in text.split()]
        if command == "M":
            found.append([complex(*numbers)])
        elif command == "L":
            found[-1].append(complex(*numbers))
        elif command == "A":
            found[-1] += arc(found[-1][-1], *numbers)
        else:
            assert command == "Z", command
    return found


def arc(start, radius, other_radius, _, is_large, sweep, x, y):
    assert radius == other_radius and not is_large
    end = complex(x, y)
    if start == end:
        return []

    half = (end - start) / 2
    rise = math.sqrt(radius**2 - abs(half) ** 2) * (1 if sweep else -1)
    centre = start + half + 1j * half / abs(half) * rise
    angle = cmath.phase((end - centre) / (start - centre))
    return [centre + (start - centre) * cmath.rect(1, angle * i / 12) for i in range(1, 13)]


class Picture:
    def __init__(self, file):
        self.root = xml.etree.ElementTree.parse(file).getroot()
        shapes = self.root.iterfind("{*}defs/{*}path")
        self.paths = {shape.get("id"): loops(shape.get("d")) for shape in shapes}
        self.clips = {
            f"url(#{clip.get('id')})": clip for clip in self.root.iterfind(".//{*}clipPath")
        }

    def colour(self, pixel):
        """The fill of the topmost shape."""
        windings = {name: winding(path, pixel) for name, path in self.paths.items()}
        inside = {name for name in windings if windings[name]}

        # Some viewers join a clip's parts into one path, so they mustn't cancel out.
        for clip in self.clips.values():
            parts = [windings[use.get("href")[1:]] for use in clip.iterfind("{*}use")]
            assert any(parts) == (sum(parts) != 0), (clip.get("id"), pixel)

        top = GROUND
        for layer in self.root.iterfind("{*}g"):
            for use in layer.iterfind(".//{*}use"):
                clip = use.get("clip-path")
                is_clipped = clip and not any(covers(c, inside, pixel) for c in self.clips[clip])
                if use.get("href")[1:] in inside and not is_clipped and layer.get("fill") != "none":
                    top = layer.get("fill")
        return top

    def markers(self):
        """The pixel that each of the report's numbers points to."""
        for layer in self.root.iterfind("{*}g[@text-anchor]"):
            labels = layer.findall("{*}text[@fill]")
            for pin, label in zip(layer.findall("{*}path"), labels, strict=True):
                x, y = re.fullmatch(r"M(\S+) (\S+)L\S+ \S+", pin.get("d")).groups()
                for number in label.text.split(","):
                    yield number, complex(float(x), float(y))


def winding(path, pixel):
    return sum(turns(loop, pixel) for loop in path)


def covers(part, inside, pixel):
    """Whether a part of a clip covers the pixel, which is in the shapes that `inside` names."""
    if part.get("href"):
        return part.get("href")[1:] in inside

    assert part.get("clip-rule") == "evenodd"
    return winding(loops(part.get("d")), pixel) % 2 == 1


def corners(outline):
    return [[p.real, p.imag] for p in outline]


def check(plan, right_colour_at, least_spots, rules=RULES, **site):
    pieces = [
        dict(name=f"P{i}", motion=motion, height=1, outline=corners(outline))
        for i, (motion, outline, *_) in enumerate(plan)
    ]
    report = audit({"pieces": pieces, **site}, rules, exit_codes=[1])
    picture = Picture(DRAWING)

    # One piece gives the scale and the origin, whichever way it's drawn. North has to be up.
    outline, drawn = plan[0][1], picture.paths["piece0"][0]
    a, a_pixel = sum(outline) / len(outline), sum(drawn) / len(drawn)
    scale = sum(abs(p - a_pixel) for p in drawn) / sum(abs(p - a) for p in outline)

    def on_plan(pixel):
        return a + (pixel - a_pixel).conjugate() / scale

    _, _, width, height = map(float, picture.root.get("viewBox").split())
    for path in picture.paths.values():
        assert all(0 < p.real < width and 0 < p.imag < height for loop in path for p in loop)

    seen = collections.Counter()
    for x, y in itertools.product(range(0, int(width), 18), range(0, int(height), 18)):
        pixel = complex(x + 0.123, y + 0.456)
        if expected := right_colour_at(on_plan(pixel)):
            assert picture.colour(pixel) == expected, (on_plan(pixel), expected)
            seen[expected] += 1
    assert seen.keys() == least_spots.keys() and all(seen[c] > least_spots[c] for c in seen), seen

    places = re.findall(r"^  (\d+)\. .* at \((.*), (.*)\)$", report, re.MULTILINE)
    markers = dict(picture.markers())
    assert len(markers) == len(places) > 0
    for number, x, y in places:
        assert abs(on_plan(markers[number]) - complex(float(x), float(y))) < 0.005, number


def check_pieces(plan, excepted=()):
    """`excepted` has the pairs of motions that the table makes an exception for."""
    exceptions = [dict(name=a + b, first={"motion": a}, second={"motion": b}) for a, b in excepted]
    rules = RULES | {"exceptions": exceptions}
    least_spots = dict.fromkeys([GROUND, ZONE, OVERLAP, PIECE, INTRUSION], 30)
    check(plan, lambda p: right_colour(plan, excepted, p), least_spots, rules)


def check_site(placed):
    """`placed` puts an outline on the map."""
    pieces = [(motion, placed(outline), on) for motion, outline, on in SITE_PIECES]
    areas = [(name, rating, placed(outline)) for name, rating, outline in AREAS]
    obstacles = [(name, placed(outline)) for name, outline in OBSTACLES]
    check(
        pieces,
        lambda p: right_site_colour(pieces, areas, obstacles, p),
        dict.fromkeys([GROUND, ZONE, PIECE, INTRUSION, AREA, OBSTACLE, UNPROTECTED], 10),
        surfacing=[dict(name=n, rating=r, outline=corners(o)) for n, r, o in areas],
        obstacles=[dict(name=n, outline=corners(o)) for n, o in obstacles],
    )


# Reversing the plan swaps the first and second piece of each pair, and each outline's direction.
check_pieces(PLAN)
turn, shift = cmath.rect(1, math.radians(37.3)), 5e5 - 4e6j
check_pieces([(motion, [p * turn + shift for p in outline[::-1]]) for motion, outline in PLAN[::-1]])
check_site(lambda outline: outline)
check_site(lambda outline: [p * turn + shift for p in outline[::-1]])

# An exception for an uncovered overlap, and one for a forbidden one, whose intrusions still show.
# There, one more spinner leaves enough illegal overlap to sample.
check_pieces(PLAN, [("spin", "spin")])
check_pieces(PLAN + [("spin", box(18.2 + 5j, 2, 3))], [("swing", "still")])
