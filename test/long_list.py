#!/usr/bin/env python3
"""Checks that $PROGRAM takes about as long with thousands of values in a list as with one."""
import datetime
import math
import os
import random
import resource
import subprocess

FIRST_ID = 1000001


def day(i):
    return datetime.date(1800, 1, 1) + datetime.timedelta(i)


def write_sales(count):
    rng = random.Random(1)
    with open("sales.csv", "w") as file:
        file.write("parcel_id,day,living_area,lot_size,age,rooms,sale_price,value\n")
        for i in range(count):
            area, lot, age, rooms = (1 + int(top * rng.random()) for top in (3000, 20000, 90, 9))
            price = 90000 + 120 * area + int(40000 * rng.random())
            file.write(f"{FIRST_ID + i},{day(i)},{area},{lot},{age},{rooms},{price},{price}\n")


def run(options, fitted, limit=resource.RLIM_INFINITY):
    """Returns the processor time that the run took, which a busy machine hardly changes."""
    before = sum(os.times()[2:4])
    result = subprocess.run([os.environ["PROGRAM"], "sales.csv", "-p", "1", *options], capture_output=True,
                            preexec_fn=lambda: resource.setrlimit(resource.RLIMIT_CPU, (limit, limit)))
    assert result.returncode >= 0, f"stopped after {limit} s: {options[-1][:60]}"
    assert f"\nParcels: {fitted} fitted, ".encode() in result.stdout[:200_000], (options[-1][:60], result.stderr)
    return sum(os.times()[2:4]) - before


def check(options, conditions, values, count):
    """The conditions mean the same, and each value in their lists leaves out one of the `count` sales."""
    seconds = run(options + [conditions[0].format(values[0])], count - 1)
    for condition in conditions:
        run(options + [condition.format(",".join(values))], count - len(values), math.ceil(2 * seconds + 1))


PLACES = ["# not in ({})", '# not in ("", {})', "age < 0 or rooms > 0 and not (age < 0 or # in ({}))"]

write_sales(60_000)
rows = range(0, 60_000, 12)
for column, values in [("parcel_id", [f"{FIRST_ID + i}.0" for i in rows]),
                       ("parcel_id", [f'"{FIRST_ID + i}"' for i in rows]),
                       ("day", [f"{day(i)}" for i in rows]),
                       ("day", [f"{day(i)}T00:00:00Z" for i in rows])]:
    for options in [["-w"], ["-a", "value", "-s"]]:
        check(options, [place.replace("#", column) for place in PLACES], values, 60_000)

write_sales(1_000_000)
for written in ["{}", '"{}"']:
    ids = [written.format(number) for number in range(1000200, 2000001, 200)]
    check(["-w"], ["parcel_id not in ({})"], ids, 1_000_000)
