"""What the scripts in this folder share: running the built program, and making its input."""
import json
import os
import random
import resource
import subprocess

MOST = 1_000_000_000
LARGEST_CRATE = {"name": "crate", "sides": [1_000_000] * 3}
OWN_BOX = {"name": "own", "sides": [600, 400, 400]}


def run(services, stock, shipment, *flags, timeout, exit_code=0, seconds=None):
    """Returns the lines that the program prints.

    It's stopped after `timeout` seconds by the clock, and has to take less than `seconds` of
    processor time, which the other scripts disturb less.
    """
    with open("catalog.json", "w") as file:
        json.dump({"boxes": stock, "services": services}, file)
    start = processor_time()
    done = subprocess.run(
        [os.environ["PROGRAM"], "catalog.json", "-", *flags],
        input=json.dumps(shipment), text=True, capture_output=True, timeout=timeout,
    )
    took = processor_time() - start
    print(f"{len(shipment['parcel']['items'])} items took {took:.2f} s", flush=True)
    assert (done.returncode, done.stderr) == (exit_code, ""), (done.returncode, done.stderr)
    assert seconds is None or took < seconds, f"it took {took:.2f} s"
    return done.stdout.splitlines()


def processor_time():
    return resource.getrusage(resource.RUSAGE_CHILDREN).ru_utime


def shipment(box, items, **destination):
    return {"destination": destination, "parcel": {"box": box, "items": items}}


def service(country, card=None, **fields):
    """Returns a service for one country. It has no limits unless `fields` gives some."""
    rates = {"rates": [{"countries": [country], **card}]} if card else {}
    return {"name": "s", "countries": [country], "standard": {}, **rates, **fields}


def card(bands, **fields):
    """Each band is a weight and a price."""
    return {"bands": [{"up_to_grams": grams, "price": price} for grams, price in bands], **fields}


def cube_boxes(count):
    return [{"name": f"b{n}", "sides": [200 + 20 * n] * 3} for n in range(count)]


def random_sides(shortest, longest):
    return [random.randint(shortest, longest) for _ in range(3)]


def random_items(count, longest, grams=10):
    return [
        {"name": str(n), "grams": grams, "sides": random_sides(3, longest)} for n in range(count)
    ]
