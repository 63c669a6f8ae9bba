#!/usr/bin/env python3
"""Runs the built program's --cheapest on a hundred mixed items, with cards that have many bands."""
import json
import os
import random
import resource
import subprocess

CUBES = [{"name": f"b{n}", "sides": [200 + 20 * n] * 3} for n in range(20)]


def processor_time():
    return resource.getrusage(resource.RUSAGE_CHILDREN).ru_utime


def total(services, boxes, items, seconds=2):
    """Returns the plan's total in pence, which should take about a second at most."""
    with open("catalog.json", "w") as file:
        json.dump({"boxes": boxes, "services": services}, file)
    parcel = {"box": {"name": "own", "sides": [600, 400, 400]}, "items": items}
    start = processor_time()
    run = subprocess.run(
        [os.environ["PROGRAM"], "catalog.json", "-", "--cheapest"],
        input=json.dumps({"destination": {"country": "US"}, "parcel": parcel}),
        text=True, capture_output=True, timeout=60,
    )
    took = processor_time() - start
    assert (run.returncode, run.stderr) == (0, ""), run
    heading = run.stdout.splitlines()[1]
    print(f"{heading} took {took:.2f} s", flush=True)
    assert took < seconds, f"it took {took:.2f} s"  # This allows for a slower machine.
    return int(heading.split(", ")[1].replace(".", ""))


def service(step_grams, base, pence_per_kg, limits={}, **card):
    weights = range(step_grams, 30_001, step_grams)
    bands = [{"up_to_grams": g, "price": base + pence_per_kg * g // 1000} for g in weights]
    rates = [{"countries": ["US"], "bands": bands, **card}]
    return {"name": "s", "countries": ["US"], "standard": {}, "rates": rates, **limits}


def mixed_items():
    return [
        {
            "name": f"i{n}",
            "grams": random.randint(50, 900),
            "sides": [random.randint(20, 120) for _ in range(3)],
        }
        for n in range(100)
    ]


# Each total is what the search found before it was made quicker.
random.seed(1)
assert total([service(500, 470, 60)] * 10, CUBES, mixed_items()) <= 3790

# It's as quick however fine the bands are, and whether or not the services fill a box alike.
for step_grams, kind, most in [
    (250, "alike", 3880),
    (500, "prices", 3732),
    (500, "weights", 3585),
    (500, "sizes", 3810),
    (500, "goods", 4350),
    (10_000, "prices", 3900),
]:
    services, boxes, items = [], CUBES, mixed_items()
    for n in range(10):
        step, base, limits, card = step_grams, 470, {}, {}
        if kind == "prices":
            base = random.randint(450, 490)
        if kind == "weights":
            step -= n
        if kind == "sizes":
            limits = {"standard": {"max_length": 400 + 20 * n}, "oversize": {}}
            card = {"oversize_surcharge": 20, "volumetric_divisor": 5000 + 500 * n}
        if kind == "goods":
            limits = {"carries": {"wh": {"max_per_parcel": 100 + 30 * n}}}
            card = {"goods_surcharges": {"wh": 10 * n}}
        services.append(service(step, base, 60, limits, **card))
    if kind == "sizes":
        sides = [[random.randint(150, 600) for _ in range(3)] for _ in range(20)]
        boxes = [{"name": "b", "sides": each, "wall": 3, "grams": sum(each) // 3} for each in sides]
    if kind == "goods":
        for item in items[::5]:
            item["contents"] = {"wh": random.randint(5, 60)}

    # With goods, each service suggests its own split, and those take as long as the search does.
    assert total(services, boxes, items, seconds=4 if kind == "goods" else 2) <= most, kind
