#!/usr/bin/env python3
"""Renders the built program's drawing in a real viewer, librsvg, and looks at the pixels.

Points are complex numbers.
"""
import cmath
import ctypes
import itertools
import math
import os
import random
import re
import sys
import xml.etree.ElementTree

from auditor import DRAWING, audit

try:
    rsvg, cairo = ctypes.CDLL("librsvg-2.so.2"), ctypes.CDLL("libcairo.so.2")
except OSError:
    with open(os.environ["SKIP_FILE"], "w") as file:
        file.write("librsvg isn't installed")
    sys.exit()


class Pointer(ctypes.c_void_p):
    """Unlike c_void_p, this isn't turned into an int when it's returned."""


for function in (
    rsvg.rsvg_handle_new_from_data,
    cairo.cairo_image_surface_create_for_data,
    cairo.cairo_create,
):
    function.restype = Pointer

CLEARANCES = {"stationary": 1.5, "swinging": 3, "spinning": 2}
RULES = {
    "clearances": [{"name": m, "motion": m, "clearance": c} for m, c in CLEARANCES.items()],
    "sharing": [{"name": "ban", "first": {"motion": "swinging"}, "second": {}, "allow": False}],
}
DARK_RED = 0x99, 0x1B, 0x1B


def piece(name, motion, outline):
    return dict(name=name, motion=motion, height=1, outline=outline)


def random_outline(rng, span, size):
    """A box, an L or a U, counterclockwise, and upright half of the time."""
    shape = rng.choice([
        [0, 1, 1 + 0.6j, 0.6j],
        [0, 1, 1 + 0.3j, 0.3 + 0.3j, 0.3 + 1j, 1j],
        [0, 1, 1 + 0.7j, 0.8 + 0.7j, 0.8 + 0.2j, 0.2 + 0.2j, 0.2 + 0.7j, 0.7j],
    ])
    turn = cmath.rect(size * rng.uniform(0.3, 1), rng.choice([0, rng.uniform(0, math.tau)]))
    shift = complex(rng.uniform(0, span), rng.uniform(0, span / 2))
    return [[(p * turn + shift).real, (p * turn + shift).imag] for p in shape]


def random_site(seed):
    """It's crowded enough to have each of the drawing's colours, on top of each other."""
    rng = random.Random(seed)
    span = rng.choice([15, 40])
    motions = rng.choices(list(CLEARANCES), k=6)
    lawn = [[-9, -9], [span + 9, -9], [span + 9, span / 2 + 9], [-9, span / 2 + 9]]
    return {
        "pieces": [piece(f"Piece {i}", m, random_outline(rng, span, 9)) for i, m in enumerate(motions)],
        "surfacing": [
            dict(name="Lawn", rating=1, outline=lawn),
            dict(name="Sand", rating=0, outline=random_outline(rng, span, 20)),
        ][rng.choice([0, 0, 1]) :],
        "obstacles": [dict(name=f"Oak {i}", outline=random_outline(rng, span, 4)) for i in range(3)],
    }


def draw(plan):
    audit(plan, RULES, exit_codes=[0, 1])
    return xml.etree.ElementTree.parse(DRAWING).getroot()


def load(root, zoom):
    """Returns librsvg's handle for the picture, and the rectangle that it fills."""
    source = xml.etree.ElementTree.tostring(root)
    handle = rsvg.rsvg_handle_new_from_data(source, ctypes.c_size_t(len(source)), None)
    return handle, (ctypes.c_double * 4)(*(zoom * float(n) for n in root.get("viewBox").split()))


class Rendering:
    def __init__(self, root, zoom):
        self.zoom = zoom
        handle, viewport = load(root, zoom)
        self.width, self.height = map(int, viewport[2:])
        self.pixels = ctypes.create_string_buffer(4 * self.width * self.height)
        surface = cairo.cairo_image_surface_create_for_data(
            self.pixels, 0, self.width, self.height, 4 * self.width
        )
        context = cairo.cairo_create(surface)
        assert rsvg.rsvg_handle_render_document(handle, context, viewport, None)
        cairo.cairo_destroy(context)
        cairo.cairo_surface_destroy(surface)

    def colour(self, at):
        offset = 4 * (int(at.imag * self.zoom) * self.width + int(at.real * self.zoom))
        argb = int.from_bytes(self.pixels[offset : offset + 4], sys.byteorder)
        return tuple(argb.to_bytes(4, "big")[1:])


def contrast(a, b):
    """As WCAG defines it. It asks for 3 between a line and what's beside it."""

    def luminance(colour):
        linear = [c / 3294.6 if c <= 10 else ((c / 255 + 0.055) / 1.055) ** 2.4 for c in colour]
        return 0.2126 * linear[0] + 0.7152 * linear[1] + 0.0722 * linear[2] + 0.05

    return max(luminance(a), luminance(b)) / min(luminance(a), luminance(b))


def check_lines(plan):
    """Each marker's line stands out all along, unless it's behind a marker."""
    root = draw(plan)
    seen = Rendering(root, zoom=2)
    markers = [
        [float(rect.get(name)) for name in ("x", "y", "width", "height")]
        for rect in root.iterfind(".//{*}rect[@rx]")
    ]
    lines = root.findall(".//{*}path[@stroke='#991b1b']")
    assert len(lines) == len(markers) > 0
    for line in lines:
        x1, y1, x2, y2 = map(float, re.findall(r"[\d.]+", line.get("d")))
        start, end = complex(x1, y1), complex(x2, y2)
        ahead = (end - start) / abs(end - start)
        for step in range(1, int(abs(end - start))):
            p = start + step * ahead
            if any(-1 < p.real - x < w + 1 and -1 < p.imag - y < h + 1 for x, y, w, h in markers):
                continue

            beside = [seen.colour(p + ahead * (i + side)) for i in range(-2, 3) for side in (2j, -2j)]
            assert seen.colour(p) == DARK_RED, (p, plan)
            assert any(contrast(DARK_RED, colour) >= 3 for colour in beside), (p, plan)


def check_names(plan):
    """The letters of each name keep off the others and the markers, in the viewer's own font."""
    root = draw(plan)
    labels = root.findall("{*}g[@text-anchor]/{*}text")
    labels = [text for text in labels if not text.get("fill")] + root.findall(".//{*}rect[@rx]")
    assert len(labels) >= len(plan["pieces"])
    for i, label in enumerate(labels):
        label.set("id", f"label{i}")

    handle, viewport = load(root, zoom=1)
    boxes = [(ctypes.c_double * 4)() for _ in labels]
    for i, box in enumerate(boxes):
        name = f"#label{i}".encode()
        assert rsvg.rsvg_handle_get_geometry_for_layer(handle, name, viewport, box, None, None)
    for (x, y, w, h), (x2, y2, w2, h2) in itertools.combinations(boxes, 2):
        assert x + w <= x2 or x2 + w2 <= x or y + h <= y2 or y2 + h2 <= y, plan


def check_shading(plan, rng):
    """The shading is the same if any of the outlines are listed the other way round."""

    def shading(things):
        root = draw(things)
        root.remove(root.find("{*}g[@text-anchor]"))  # A place may depend on the corners' order.
        return Rendering(root, zoom=1)

    def maybe_reversed(entry):
        return entry | {"outline": entry["outline"][:: rng.choice([1, -1, -1, -1])]}

    first = shading(plan)
    second = shading({key: list(map(maybe_reversed, entries)) for key, entries in plan.items()})
    bottom = min(first.height, second.height) - 150  # above the caption
    for x, y in itertools.product(range(50, 950, 5), range(50, bottom, 5)):
        # On an edge, the smoothing may differ.
        around = [complex(x + i, y + j) for i, j in ((0, 0), (-1, -1), (-1, 1), (1, -1), (1, 1))]
        assert any(first.colour(p) == second.colour(p) for p in around), (x, y, plan)


# Both lines lie on intrusions.
swings = piece("Swings", "swinging", [[0, 0.3], [4, 0.3], [4, 2.3], [0, 2.3]])
deck = piece("Deck", "stationary", [[2, 0], [0, -0.5], [0, -2], [4, -2], [4, -0.5]])
check_lines({"pieces": [swings, deck]})
for seed in range(30):
    check_lines(random_site(seed))

# Two names at every distance from each other, on a site that's 100 m wide.
hut = piece("Hut", "stationary", [[98, 20], [100, 20], [100, 22]])
for first, second in ("Toddler swings", "Junior swings"), ("WWW MMM WOW", "mmm www mum"):
    for x in range(24, 42):
        pair = [
            piece(name, "swinging", [[left, 0], [left + 3, 0], [left + 3, 2], [left, 2]])
            for name, left in ((first, 20), (second, x))
        ]
        check_names({"pieces": [*pair, hut, piece("Net", "spinning", [[0, 20], [2, 20], [0, 22]])]})

# An oak in a deck is an intrusion, whichever way the deck is listed. Its middle is at this pixel.
clockwise = [[0, 0], [0, 10], [10, 10], [10, 0]]
oak = dict(name="Oak", outline=[[0.2, 4], [1.2, 4], [1.2, 5], [0.2, 5]])
for outline in clockwise, clockwise[::-1]:
    root = draw({"pieces": [piece("Deck", "stationary", outline)], "obstacles": [oak]})
    assert Rendering(root, zoom=1).colour(202 + 535j) == DARK_RED, outline
for seed in range(20):
    check_shading(random_site(seed), random.Random(seed))
