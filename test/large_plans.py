#!/usr/bin/env python3
"""Runs the built program's --cheapest on many items, and on the largest numbers."""
import json
import os
import random
import resource
import subprocess

MOST = 1_000_000_000


def processor_time():
    return resource.getrusage(resource.RUSAGE_CHILDREN).ru_utime


def plan(services, stock, items, seconds):
    """Returns the plan's heading, for a crate of these items. It has to have each of them once."""
    with open("catalog.json", "w") as file:
        json.dump({"boxes": stock, "services": services}, file)
    crate = {"name": "crate", "sides": [1_000_000] * 3}
    shipment = {"destination": {"country": "GB"}, "parcel": {"box": crate, "items": items}}
    start = processor_time()
    run = subprocess.run(
        [os.environ["PROGRAM"], "catalog.json", "-", "--cheapest"],
        input=json.dumps(shipment), text=True, capture_output=True, timeout=120,
    )
    took = processor_time() - start
    print(f"{len(items)} items took {took:.2f} s")
    assert (run.returncode, run.stderr) == (0, ""), run
    assert took < seconds
    _, heading, *parcels = run.stdout.splitlines()
    names = [name for line in parcels for name in line.split(": ")[1].split(", ")]
    assert sorted(names) == sorted(item["name"] for item in items)
    return heading


def service(bands, limits={}, **card):
    bands = [{"up_to_grams": grams, "price": price} for grams, price in bands]
    rates = [{"countries": ["GB"], "bands": bands, **card}]
    return {"name": "s", "countries": ["GB"], "standard": {"max_length": 600}, "rates": rates, **limits}


def random_items(count, longest, grams):
    return [
        {"name": str(n), "grams": grams, "sides": [random.randint(3, longest) for _ in range(3)]}
        for n in range(count)
    ]


random.seed(1)
stock = [{"name": str(n), "sides": [600 - 40 * n, 400 - 25 * n, 300 - 20 * n]} for n in range(10)]
services = [
    service([(500 * band + n, 300 + 40 * band + n) for band in range(1, 41)], volumetric_divisor=5000)
    for n in range(5)
]

# A hundred items should take about a second. The limit allows for a slower machine.
for longest, grams in [(25, 10), (60, 100), (150, 1000), (25, 15_000)]:
    plan(services, stock, random_items(100, longest, grams), seconds=3)

# With a price by the gram, every division costs the same, so there's the most to try.
by_the_gram = service([(grams, grams) for grams in range(1, 101)])
assert plan([by_the_gram], stock, random_items(100, 60, 1), seconds=3) == "Plan: 1 parcel, 1.00"

plan(services, stock, random_items(8, 150, 1000), seconds=3)
plan(services, stock, random_items(1000, 150, 1000), seconds=30)

goods = [f"g{n}" for n in range(100)]
dearest = service(
    [(MOST, MOST)],
    {"oversize": {}, "carries": {name: {} for name in goods}},
    volumetric_divisor=MOST,
    oversize_surcharge=MOST,
    goods_surcharges={name: MOST for name in goods},
)
items = [{"name": str(n), "grams": MOST, "contents": dict.fromkeys(goods, MOST)} for n in range(100)]
assert plan([dearest], [], items, seconds=3) == "Plan: 100 parcels, 102000000000.00"
