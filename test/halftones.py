#!/usr/bin/env python3
"""Runs pictures of 100,000 small areas through the built program, which has five seconds for each."""
import json
import os
import random
import subprocess

SPACE = {
    "bed": {"width": 600, "height": 400},
    "travel_speed": 300,
    "acceleration": 3000,
    "sheet_margin": 5,
    "price_per_minute": 0.5,
    "tube_wear_per_hour": 3,
    "materials": {
        "plywood": {
            "sheet": {"width": 600, "height": 400},
            "sheet_price": 8,
            "engrave": {"fill": {"speed": 300, "power": 25, "line_spacing": 0.1}},
        }
    },
}


def box(width, height, x, y):
    corners = [(x, y), (x + width, y), (x + width, y + height), (x, y + height)]
    return [[round(x, 3), round(y, 3)] for x, y in corners]


def area(outline, holes=()):
    return {"setting": "fill", "outline": outline, "holes": holes}


# Other tests run meanwhile, so this counts the program's own time on the processor.
def seconds_used():
    return os.times().children_user + os.times().children_system


def check(name, areas, **expected):
    for path, value in [("space.json", SPACE), ("drawing.json", {"engrave": areas})]:
        with open(path, "w") as file:
            file.write(json.dumps(value))
    command = [os.environ["PROGRAM"], "space.json", "drawing.json", "plywood", "--json"]
    before = seconds_used()
    quote = json.loads(subprocess.check_output(command, timeout=60))
    used = seconds_used() - before
    print(f"{name}: {used:.2f} s")
    found = quote["engraved"] | quote["seconds"]
    assert {key: found[key] for key in expected} == expected, (name, found)
    assert used <= 5, (name, used)


random.seed(1)
grid = [(x, y) for x in range(400) for y in range(250)]
random.shuffle(grid)

dots = [box(0.5, 0.5, x, y) for x, y in grid]
lines = [area(dot) for dot in dots]
check("lines of dots", lines, patches=250, rows=1250, engraving=1914.583, full_power=208.333)

# This is 499.5 mm tall. Once it's turned, each of its 200 columns is a line of five rows.
upright = [area(box(0.5, 0.5, x, y)) for x in range(200) for y in range(500)]
check("dots that are turned", upright, patches=200, rows=1000, engraving=1865, full_power=208.333)

joined = [area(box(0.5, 1, x, y)) for x, y in grid]
check("dots that touch", joined, patches=1, rows=2500, engraving=3829.167, full_power=416.667)

masked = [area(box(0.5, 1, x, y), [box(0.25, 400, x, 0)]) for x, y in grid]
check("dots with tall holes", masked, patches=1, rows=2500, engraving=3829.167, full_power=208.333)

negative = [area(box(400, 250, 0, 0), dots)]
check("dots as holes", negative, patches=1, rows=2500, engraving=3833.333, full_power=625)

pile = [area(box(0.601, 0.751, x / 1000, y / 1000)) for x, y in grid]
check("dots that all overlap", pile, patches=1, rows=10, engraving=2.033, full_power=0.008)

apart = [area(box(0.6, 0.002, n % 7 * 80, n * 0.003)) for n in range(100_000)]
check("dots with no neighbors", apart, patches=100_000, rows=100_000, engraving=20_200)
