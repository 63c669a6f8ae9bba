#!/usr/bin/env python3
"""Runs the built program's --cheapest on many items, and on the largest numbers."""
import random

from harness import LARGEST_CRATE, MOST, card, random_items, run, service, shipment

SHORT = {"max_length": 600}


def plan(services, stock, items, seconds):
    """Returns the plan's heading, for a crate of these items. It has to have each of them once."""
    crate = shipment(LARGEST_CRATE, items, country="GB")
    _, heading, *parcels = run(services, stock, crate, "--cheapest", timeout=120, seconds=seconds)
    names = [name for line in parcels for name in line.split(": ")[1].split(", ")]
    assert sorted(names) == sorted(item["name"] for item in items)
    return heading


random.seed(1)
stock = [{"name": str(n), "sides": [600 - 40 * n, 400 - 25 * n, 300 - 20 * n]} for n in range(10)]
services = []
for n in range(5):
    bands = [(500 * band + n, 300 + 40 * band + n) for band in range(1, 41)]
    services.append(service("GB", card(bands, volumetric_divisor=5000), standard=SHORT))

# A hundred items should take about a second. The limit allows for a slower machine.
for longest, grams in [(25, 10), (60, 100), (150, 1000), (25, 15_000)]:
    plan(services, stock, random_items(100, longest, grams), seconds=3)

# With a price by the gram, every division costs the same, so there's the most to try.
by_the_gram = service("GB", card([(grams, grams) for grams in range(1, 101)]), standard=SHORT)
assert plan([by_the_gram], stock, random_items(100, 60, 1), seconds=3) == "Plan: 1 parcel, 1.00"

plan(services, stock, random_items(8, 150, 1000), seconds=3)
plan(services, stock, random_items(1000, 150, 1000), seconds=30)

goods = [f"g{n}" for n in range(100)]
dearest_card = card(
    [(MOST, MOST)],
    volumetric_divisor=MOST,
    oversize_surcharge=MOST,
    goods_surcharges={name: MOST for name in goods},
)
carries = {name: {} for name in goods}
dearest = service("GB", dearest_card, standard=SHORT, oversize={}, carries=carries)
contents = dict.fromkeys(goods, MOST)
items = [{"name": str(n), "grams": MOST, "contents": contents} for n in range(100)]
assert plan([dearest], [], items, seconds=3) == "Plan: 100 parcels, 102000000000.00"
