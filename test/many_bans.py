#!/usr/bin/env python3
"""Runs the built program on catalogs with thousands of banned areas."""
import itertools

from harness import OWN_BOX, card, cube_boxes, run, service, shipment

BANDED = card([(500 * n, 470 + 30 * n) for n in range(1, 61)])
FLAT = card([(30_000, 500)])


def report(services, box_count, items, postcode, *flags, exit_code=0):
    """Returns the lines that are printed. It should take about a second, or 3 on a slow machine."""
    sent = shipment(OWN_BOX, items, country="US", postcode=postcode)
    stock = cube_boxes(box_count)
    return run(services, stock, sent, *flags, timeout=30, exit_code=exit_code, seconds=3)


def zip_codes(count):
    return [{"country": "US", "postcode_prefix": str(50_000 + n)} for n in range(count)]


def cubes(count, grams, **fields):
    return [{"name": f"i{n}", "grams": grams, "sides": [50] * 3, **fields} for n in range(count)]


services = [
    service("US", FLAT, name="Ground"),
    service("US", FLAT, name="Air", banned_areas=zip_codes(5000)),
]
assert report(services, 10, cubes(8, 500), None, "--cheapest")[-2:] == [
    "Plan: 1 parcel, 5.00",
    "  Ground, own (standard), 5.00: i0, i1, i2, i3, i4, i5, i6, i7",
]

services = [service("US", BANDED, name=f"s{n}", banned_areas=zip_codes(5000)) for n in range(10)]
assert report(services, 20, cubes(100, 250), "10001", "--cheapest")[1] == "Plan: 1 parcel, 19.70"

carries = {"aerosol_ml": {"banned_areas": zip_codes(20_000)}}
services = [service("US", BANDED, name="Air", carries=carries)]
assert report(services, 0, cubes(8, 500, contents={"aerosol_ml": 100}), None, exit_code=1) == [
    "Air: refused",
    *(f"  - needs a postcode, because of a ban on US {50_000 + n}*" for n in range(20_000)),
    "  Repacking won't help.",
]

# Wherever a long list is, and however much of it applies, it only takes the time to read it.
for owner, postcode, count, flags in itertools.product(
    ["service", "goods", "exempt goods", "other goods"],
    [None, "5", "50007", "10001"],
    [8, 100],
    [[], ["--cheapest"]],
):
    bans = {"banned_areas": zip_codes(5000) * 2}
    limits = {
        "service": {"carries": {"aerosol_ml": {}}, **bans},
        "goods": {"carries": {"aerosol_ml": bans}},
        "exempt goods": {"carries": {"aerosol_ml": {"exempt_up_to": 100, **bans}}},
        "other goods": {"carries": {"aerosol_ml": {}, "acid": bans}},
    }[owner]
    services = [
        service("US", BANDED, name="Air", **limits),
        service("US", BANDED, name="Ground", carries={"aerosol_ml": {}}),
    ]
    print(owner, postcode, count, flags, flush=True)
    lines = report(services, 10, cubes(count, 250, contents={"aerosol_ml": 1}), postcode, *flags)
    applies = owner in ["service", "goods"] and postcode != "10001"
    if flags:
        assert lines[-1].startswith("  Ground" if applies else "  Air")
    else:
        reasons = (1 if postcode == "50007" else 5000) if applies else 0
        assert sum(line.startswith("  - ") for line in lines) == reasons
