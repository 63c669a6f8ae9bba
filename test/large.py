#!/usr/bin/env python3
"""Runs the built program on parcels far larger than real ones, and on the largest numbers."""
import random

from harness import LARGEST_CRATE, MOST, random_items, run, service, shipment


def refusal(limits, stock, items):
    """Returns the lines that are printed for a crate of these items, which has to be refused."""
    crate = shipment(LARGEST_CRATE, items, country="GB")
    return run([service("GB", **limits)], stock, crate, timeout=120, exit_code=1)


def split(limits, stock, items):
    """Returns the item names in each parcel that's suggested for a crate of these items."""
    lines = refusal(limits, stock, items)
    rows = [line.split("(standard): ") for line in lines if "(standard)" in line]
    parcels = [names.split(", ") for _, names in rows]
    assert sorted(name for names in parcels for name in names) == sorted(i["name"] for i in items)
    return parcels


random.seed(1)
boxes = [{"name": "box", "sides": [600, 400, 400]}]
limits = {"standard": {"max_length": 600}}

# Many small items in one box are the slowest case.
assert len(split(limits, boxes, random_items(1000, 25))) == 1

# Each box in stock has a layout of its own.
stock = [{"name": str(n), "sides": [600 - n, 200 + 4 * n, 200]} for n in range(50)]
assert len(split(limits, stock, random_items(300, 25))) == 1

# The boxes end up more than two thirds full.
items = random_items(3000, 150)
volume = sum(a * b * c for a, b, c in (item["sides"] for item in items))
assert volume / (len(split(limits, boxes, items)) * 600 * 400 * 400) > 2 / 3

items = [{"name": str(n), "grams": MOST, "contents": {"x": MOST}} for n in range(1000)]
one_each = {"max_grams": MOST, "carries": {"x": {"max_per_parcel": MOST}}}
assert len(split(one_each, [], items)) == 1000

# The goods are totaled once, and not for each item. No postcode is needed until they're over.
items = [{"name": "spray", "grams": 1, "contents": {"x": 5000}}] * 200_000
allowance = {"banned_areas": [{"country": "GB", "postcode_prefix": "BT"}], "exempt_up_to": MOST}
exempting = {"carries": {"x": allowance}}
assert refusal(exempting, [], items + [{"name": "acid", "grams": 1, "contents": {"y": 1}}]) == [
    "s: refused",
    "  - doesn't carry y",
    "  Repacking won't help.",
]
assert refusal(exempting, [], items + [{"name": "drop", "grams": 1, "contents": {"x": 1}}]) == [
    "s: refused",
    "  - needs a postcode, because of a ban on GB BT*",
    "  Repacking won't help.",
]

# These volumes add up to far more than an Int holds.
items = [{"name": "block", "grams": 1, "sides": [1_000_000] * 3}] * 100_000
assert refusal(limits, boxes, items) == [
    "s: refused",
    "  - length is 1000000 mm, over the limit of 600 mm",
    "The items' sides seem too large for the box, so no repacking is suggested.",
]
