#!/usr/bin/env python3
"""Runs the built program's --cheapest on a hundred mixed items, with cards that have many bands."""
import json
import os
import random
import resource
import subprocess

CUBES = [{"name": f"b{n}", "sides": [200 + 20 * n] * 3} for n in range(20)]


def processor_time():
    return resource.getrusage(resource.RUSAGE_CHILDREN).ru_utime


def total(services, boxes, items):
    """Returns the plan's total in pence, which should take about a second at most."""
    with open("catalog.json", "w") as file:
        json.dump({"boxes": boxes, "services": services}, file)
    parcel = {"box": {"name": "own", "sides": [600, 400, 400]}, "items": items}
    start = processor_time()
    run = subprocess.run(
        [os.environ["PROGRAM"], "catalog.json", "-", "--cheapest"],
        input=json.dumps({"destination": {"country": "US"}, "parcel": parcel}),
        text=True, capture_output=True, timeout=60,
    )
    took = processor_time() - start
    assert (run.returncode, run.stderr) == (0, ""), run
    heading = run.stdout.splitlines()[1]
    print(f"{heading} took {took:.2f} s", flush=True)
    assert took < 2, f"it took {took:.2f} s"  # This allows for a slower machine.
    return int(heading.split(", ")[1].replace(".", ""))


def service(step_grams, base, pence_per_kg, limits={}, **card):
    weights = range(step_grams, 30_001, step_grams)
    bands = [{"up_to_grams": g, "price": base + pence_per_kg * g // 1000} for g in weights]
    rates = [{"countries": ["US"], "bands": bands, **card}]
    return {"name": "s", "countries": ["US"], "standard": {}, "rates": rates, **limits}


def mixed_items():
    return [
        {
            "name": f"i{n}",
            "grams": random.randint(50, 900),
            "sides": [random.randint(20, 120) for _ in range(3)],
        }
        for n in range(100)
    ]


# Each total is what the search found before it was made quicker.
random.seed(1)
assert total([service(500, 470, 60)] * 10, CUBES, mixed_items()) <= 3790
