#!/usr/bin/env python3
"""Runs the built program on catalogs with thousands of banned areas."""
import itertools
import json
import os
import resource
import subprocess

BANDS = [{"up_to_grams": 500 * n, "price": 470 + 30 * n} for n in range(1, 61)]


def processor_time():
    return resource.getrusage(resource.RUSAGE_CHILDREN).ru_utime


def run(services, box_count, items, postcode, *flags):
    """Returns the lines that are printed, which should take about a second at most."""
    boxes = [{"name": f"b{n}", "sides": [200 + 20 * n] * 3} for n in range(box_count)]
    with open("catalog.json", "w") as file:
        json.dump({"boxes": boxes, "services": services}, file)
    parcel = {"box": {"name": "own", "sides": [600, 400, 400]}, "items": items}
    shipment = {"destination": {"country": "US", "postcode": postcode}, "parcel": parcel}
    start = processor_time()
    done = subprocess.run(
        [os.environ["PROGRAM"], "catalog.json", "-", *flags],
        input=json.dumps(shipment), text=True, capture_output=True, timeout=30,
    )
    took = processor_time() - start
    assert done.stderr == "", done.stderr
    assert took < 3, f"it took {took:.2f} s"  # This allows for a slower machine.
    return done.stdout.splitlines()


def service(name, bands=BANDS, **limits):
    rates = [{"countries": ["US"], "bands": bands}]
    return {"name": name, "countries": ["US"], "standard": {}, "rates": rates, **limits}


def zip_codes(count):
    return [{"country": "US", "postcode_prefix": str(50_000 + n)} for n in range(count)]


def cubes(count, grams, **fields):
    return [{"name": f"i{n}", "grams": grams, "sides": [50] * 3, **fields} for n in range(count)]


flat = [{"up_to_grams": 30_000, "price": 500}]
services = [service("Ground", flat), service("Air", flat, banned_areas=zip_codes(5000))]
assert run(services, 10, cubes(8, 500), None, "--cheapest")[-2:] == [
    "Plan: 1 parcel, 5.00",
    "  Ground, own (standard), 5.00: i0, i1, i2, i3, i4, i5, i6, i7",
]

services = [service(f"s{n}", banned_areas=zip_codes(5000)) for n in range(10)]
assert run(services, 20, cubes(100, 250), "10001", "--cheapest")[1] == "Plan: 1 parcel, 19.70"

services = [service("Air", carries={"aerosol_ml": {"banned_areas": zip_codes(20_000)}})]
assert run(services, 0, cubes(8, 500, contents={"aerosol_ml": 100}), None) == [
    "Air: refused",
    *(f"  - needs a postcode, because of a ban on US {50_000 + n}*" for n in range(20_000)),
    "  Repacking won't help.",
]

# Wherever a long list is, and however much of it applies, it only takes the time to read it.
for owner, postcode, count, flags in itertools.product(
    ["service", "goods", "exempt goods", "other goods"],
    [None, "5", "50007", "10001"],
    [8, 100],
    [[], ["--cheapest"]],
):
    bans = {"banned_areas": zip_codes(5000) * 2}
    limits = {
        "service": {"carries": {"aerosol_ml": {}}, **bans},
        "goods": {"carries": {"aerosol_ml": bans}},
        "exempt goods": {"carries": {"aerosol_ml": {"exempt_up_to": 100, **bans}}},
        "other goods": {"carries": {"aerosol_ml": {}, "acid": bans}},
    }[owner]
    services = [service("Air", **limits), service("Ground", carries={"aerosol_ml": {}})]
    print(owner, postcode, count, flags, flush=True)
    lines = run(services, 10, cubes(count, 250, contents={"aerosol_ml": 1}), postcode, *flags)
    applies = owner in ["service", "goods"] and postcode != "10001"
    if flags:
        assert lines[-1].startswith("  Ground" if applies else "  Air")
    else:
        reasons = (1 if postcode == "50007" else 5000) if applies else 0
        assert sum(line.startswith("  - ") for line in lines) == reasons
