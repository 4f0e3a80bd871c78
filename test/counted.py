#!/usr/bin/env python3
"""Checks that the list of bridges is quick with 2,000 bridges and 3,000 open permits.

Each permit has the largest truck, over 200 bridges that have as many limits as they may.
"""
import time
from desk import BUSY_PERMITS, add_bridge, fill_busy_desk, invited, limits, permit_counts, with_server

ROADS = 10


def seconds_to_open(engineer):
    start = time.monotonic()
    engineer.timed("bridges/list")
    permit_counts(engineer)
    return time.monotonic() - start


def run(admin):
    engineer = invited(admin, "engineer")
    ids = fill_busy_desk(admin, engineer, roads_in_use=ROADS)

    weak = add_bridge(engineer, "weak", limits(19_999), road="SR 0")
    each = BUSY_PERMITS // ROADS
    assert permit_counts(engineer) == {id: (each, 0) for id in ids} | {weak: (each, each)}

    # The aim is about a second. This leaves room for the other scripts, which run beside it.
    assert min(seconds_to_open(engineer) for _ in range(3)) < 2.5


with_server(run)
