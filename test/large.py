#!/usr/bin/env python3
"""Runs plans far larger than a real playground through the built program, upright and rotated."""
import math
import xml.etree.ElementTree

from auditor import DRAWING, audit

RULES = {
    "clearances": [{"name": "C", "motion": "spinning", "clearance": 2}],
    "sharing": [{"name": "S", "first": {}, "second": {}, "allow": False}],
}


def star(x, y, corners):
    """A concave outline, whose tips at each quarter turn are 1 m from its middle."""
    for i in range(corners):
        radius, angle = 0.9 if i % 2 else 1, math.tau * i / corners
        yield x + radius * math.cos(angle), y + radius * math.sin(angle)


def report(outlines, degrees, areas=None, obstacles=(), poor_areas=(), rules=RULES, exit_code=1):
    cos, sin = math.cos(math.radians(degrees)), math.sin(math.radians(degrees))

    def entries(letter, shapes, **fields):
        return [
            {
                "name": f"{letter}{i}",
                "outline": [[x * cos - y * sin + 5e5, x * sin + y * cos + 4e6] for x, y in outline],
                **fields,
            }
            for i, outline in enumerate(shapes)
        ]

    plan = {"pieces": entries("P", outlines, motion="spinning", height=1)}
    if areas:
        plan |= {"surfacing": entries("A", areas, rating=1), "obstacles": entries("O", obstacles)}
        plan["surfacing"] += entries("L", poor_areas, rating=0)

    text = audit(plan, rules, exit_codes=[exit_code])
    xml.etree.ElementTree.parse(DRAWING)
    return text


def count_violations(*site):
    return int(report(*site).splitlines()[-1].split()[1].replace(",", ""))


# Zones overlap by 10 mm along each row, and just touch from one row to the next.
for side, corners in (50, 8), (4, 360), (2, 1000):
    grid = [list(star(5.99 * i, 6 * j, corners)) for i in range(side) for j in range(side)]
    for degrees in 0, 37.3:
        found = count_violations(grid, degrees)
        assert found == side * (side - 1), (side, corners, degrees, found)

# The same overlaps pass by the last of many exceptions, and each is shown.
side = 50
grid = [list(star(5.99 * i, 6 * j, 8)) for i in range(side) for j in range(side)]
exceptions = [{"name": f"E{k}", "first": {"up_to": k / 1000}, "second": {}} for k in range(1001)]
for degrees in 0, 37.3:
    text = report(grid, degrees, rules=RULES | {"exceptions": exceptions}, exit_code=0)
    shown = text.count('share ground by exception "E1000". They are 3.990 m apart.')
    assert shown == side * (side - 1), (degrees, shown)

# Each piece is on its own pad, which is 10 mm short in every other row. In every other column, a
# tree is 10 mm inside the zone. A lawn with many corners lies under the lower half of the rows.
side = 40
spots = [(i, j) for i in range(side) for j in range(side)]
grid = [list(star(9 * i, 9 * j, 8)) for i, j in spots]
trees = [list(star(9 * i + 4 - 0.01 * (i % 2), 9 * j, 8)) for i, j in spots]
square = (-1, -1), (1, -1), (1, 1), (-1, 1)
pads = [[(9 * i + x * (3 - 0.01 * (j % 2)), 9 * j + y * 3) for x, y in square] for i, j in spots]
lawn = [(k - 10, -10 - k % 2) for k in range(400)] + [(390, 4.5 * side - 4), (-10, 4.5 * side - 4)]
for degrees in 0, 37.3:
    found = count_violations(grid, degrees, pads + [lawn], trees)
    assert found == side * side // 2 + side * side // 4, (degrees, found)

# With a lawn that's rated for nothing, the row along its upper edge is too near that. The rows that
# it lies beneath still pass.
pads = [[(9 * i + 3 * x, 9 * j + 3 * y) for x, y in square] for i, j in spots]
lawn = lawn[:-2] + [(390, 4.5 * side - 2), (-10, 4.5 * side - 2)]
for degrees in 0, 37.3:
    text = report(grid, degrees, pads, poor_areas=[lawn])
    assert text.count("Poor surfacing") == side and f"FAIL: {side} violations" in text, degrees

# As many names as are moved, all on one spot, among thousands of markers.
pile = [[(40 * x, 40 * y) for x, y in star(k / 300, k % 7 / 20, 40)] for k in range(100)]
assert count_violations(pile, 37.3) == 100 * 99
