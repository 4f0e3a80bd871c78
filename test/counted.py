#!/usr/bin/env python3
"""Checks that the list of bridges is quick with 2,000 bridges and 3,000 open permits.

Each permit has the largest truck, over 200 bridges that have as many limits as they may.
"""
import time
from concurrent.futures import ThreadPoolExecutor
from desk import BRIDGES, add_bridge, application, invited, permit_counts, stretch, with_server

ROADS, HAULERS, PERMITS_EACH = 10, 3, 1_000


def apply_all(hauler):
    for i in range(PERMITS_EACH):
        hauler.call("applications/apply", application=application([stretch(f"SR {i % ROADS}", 0, BRIDGES)]))


def seconds_to_open(engineer):
    start = time.monotonic()
    engineer.timed("bridges/list")
    permit_counts(engineer)
    return time.monotonic() - start


def run(admin):
    engineer = invited(admin, "engineer")
    haulers = [invited(admin, "hauler", i) for i in range(HAULERS)]
    ids = [
        add_bridge(engineer, f"{road}-{i}", road=f"SR {road}", milepost=str(i))
        for road in range(ROADS)
        for i in range(BRIDGES)
    ]
    with ThreadPoolExecutor(HAULERS) as pool:
        list(pool.map(apply_all, haulers))

    weak = add_bridge(engineer, "weak", per_axle=19_999, road="SR 0")
    each = HAULERS * PERMITS_EACH // ROADS
    assert permit_counts(engineer) == {id: (each, 0) for id in ids} | {weak: (each, each)}

    # The aim is about a second. This leaves room for the other scripts, which run beside it.
    assert min(seconds_to_open(engineer) for _ in range(3)) < 2.5


with_server(run)
