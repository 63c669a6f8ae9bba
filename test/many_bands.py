#!/usr/bin/env python3
"""Runs the built program's --cheapest on a hundred mixed items, with cards that have many bands."""
import random

from harness import OWN_BOX, card, cube_boxes, random_sides, run, service, shipment

CUBES = cube_boxes(20)


def total(services, boxes, items, seconds=2):
    """Returns the plan's total in pence. It should take about a second, or 2 on a slow machine."""
    sent = shipment(OWN_BOX, items, country="US")
    heading = run(services, boxes, sent, "--cheapest", timeout=60, seconds=seconds)[1]
    print(heading, flush=True)
    return int(heading.split(", ")[1].replace(".", ""))


def bands(step_grams, base):
    """They go up to 30 kg, at 60 pence a kilogram."""
    return [(grams, base + 60 * grams // 1000) for grams in range(step_grams, 30_001, step_grams)]


def mixed_items():
    return [
        {"name": f"i{n}", "grams": random.randint(50, 900), "sides": random_sides(20, 120)}
        for n in range(100)
    ]


# Each total is what the search found before it was made quicker.
random.seed(1)
assert total([service("US", card(bands(500, 470)))] * 10, CUBES, mixed_items()) <= 3790

# It's as quick however fine the bands are, and whether or not the services fill a box alike.
for step_grams, kind, most in [
    (250, "alike", 3880),
    (500, "prices", 3732),
    (500, "weights", 3585),
    (500, "sizes", 3810),
    (500, "goods", 4350),
    (10_000, "prices", 3900),
]:
    services, boxes, items = [], CUBES, mixed_items()
    for n in range(10):
        step, base, limits, charges = step_grams, 470, {}, {}
        if kind == "prices":
            base = random.randint(450, 490)
        if kind == "weights":
            step -= n
        if kind == "sizes":
            limits = {"standard": {"max_length": 400 + 20 * n}, "oversize": {}}
            charges = {"oversize_surcharge": 20, "volumetric_divisor": 5000 + 500 * n}
        if kind == "goods":
            limits = {"carries": {"wh": {"max_per_parcel": 100 + 30 * n}}}
            charges = {"goods_surcharges": {"wh": 10 * n}}
        services.append(service("US", card(bands(step, base), **charges), **limits))
    if kind == "sizes":
        sides = [random_sides(150, 600) for _ in range(20)]
        boxes = [{"name": "b", "sides": each, "wall": 3, "grams": sum(each) // 3} for each in sides]
    if kind == "goods":
        for item in items[::5]:
            item["contents"] = {"wh": random.randint(5, 60)}

    # With goods, each service suggests its own split, and those take as long as the search does.
    assert total(services, boxes, items, seconds=4 if kind == "goods" else 2) <= most, kind
