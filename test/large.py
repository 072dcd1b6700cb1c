#!/usr/bin/env python3
"""Runs large drawings through the built program, and checks them against their known sizes."""
import json
import math
import os
import random
import subprocess
import time

SPACE = {
    "bed": {"width": 1000, "height": 1000},
    "travel_speed": 300,
    "acceleration": 3000,
    "sheet_margin": 5,
    "price_per_minute": 0.5,
    "tube_wear_per_hour": 3,
    "materials": {
        "card": {
            "sheet": {"width": 1000, "height": 1000},
            "sheet_price": 2,
            "cut": {"through": {"speed": 50, "power": 40}},
            "engrave": {"fill": {"speed": 100, "power": 100, "line_spacing": 0.05}},
        }
    },
}


def quote(name, drawing):
    for path, value in [("space.json", SPACE), ("drawing.json", drawing)]:
        with open(path, "w") as file:
            file.write(json.dumps(value))
    command = [os.environ["PROGRAM"], "space.json", "drawing.json", "card", "--json"]
    started = time.monotonic()
    output = subprocess.check_output(command, timeout=60)
    print(f"{name}: {time.monotonic() - started:.2f} s")
    return json.loads(output)


def check_length(name, pairs, expected, tolerance=1e-4):
    lines = [{"from": start, "to": end} for start, end in pairs]
    found = quote(name, {"cut": [{"setting": "through", "lines": lines}]})["cut_length"]["charged"]
    assert math.isclose(found, expected, rel_tol=tolerance), (name, found, expected)


def polar(radius, turns):
    angle = math.tau * turns
    return [round(radius * math.cos(angle), 3), round(radius * math.sin(angle), 3)]


def sides(corners):
    return list(zip(corners, corners[1:] + corners[:1]))


def tile(x, y):
    return sides([[x, y], [x + 4, y], [x + 4, y + 4], [x, y + 4]])


def anywhere():
    return polar(random.uniform(0, 500), random.random())


random.seed(1)
tiles = [side for x in range(0, 1000, 4) for y in range(0, 1000, 4) for side in tile(x, y)]
check_length("tiles that share their sides", tiles, 2 * 251 * 1000)

starts = [0, 400] + [random.uniform(0, 400) for _ in range(100_000)]
check_length("cuts along one slant", [(polar(r, 0.1), polar(r + 100, 0.1)) for r in starts], 500)

# Comparing every pair shows that 64 of these overlap another by chance, for 7,350 mm in all.
tangle = [(anywhere(), anywhere()) for _ in range(100_000)]
check_length("long cuts that cross", tangle, sum(math.dist(*pair) for pair in tangle) - 7350)

# Each line is 0.004 mm above the last and reaches a micron further, so every eighth one is needed.
stack = [([n / 500, n / 250], [(100_000 + n) / 1000, n / 250]) for n in range(20_000)]
check_length("a stack of close cuts", stack, sum(math.dist(*pair) for pair in stack[::8]))

circle = [polar(500, i / 100_000) for i in range(100_000)]
check_length("a fine curve drawn twice", sides(circle) * 2, math.tau * 500)

rounded = [[round(x, 2), round(y, 2)] for x, y in circle[::4]]
both = sides(circle) + sides(rounded)
check_length("a fine curve and a rounded copy", both, math.tau * 500, 1e-3)

# Their corners are sums of floats, which the command has to round.
ring = [polar(100, i / 3000) for i in range(3000)]
centers = [polar(80, i / 100) for i in range(100)]
rings = [side for x, y in centers for side in sides([[x + dx, y + dy] for dx, dy in ring])]
check_length("fine rings that cross", rings, 100 * math.tau * 100)

seconds = quote("a fine outline", {"engrave": [{"setting": "fill", "outline": circle}]})["seconds"]
assert math.isclose(seconds["full_power"], math.pi * 500**2 / 0.05 / 100, rel_tol=1e-4), seconds
