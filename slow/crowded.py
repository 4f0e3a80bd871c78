#!/usr/bin/env python3
"""Issues more permits than one request could hold in memory, closes a bridge, and lists them.

It takes a few minutes. Run it in an empty folder, with PROGRAM, PORT and URL set as they are for
the scripts in test/ (`stet doc TESTS.scripts`).
"""
import pathlib, re, sys, time
from concurrent.futures import ThreadPoolExecutor

sys.path.append(str(pathlib.Path(__file__).resolve().parent.parent / "test"))
from desk import BRIDGES, add_bridge, get_permit, invited, limits, long_truck, permit_counts, with_server

HAULERS, PERMITS_EACH = 60, 500


def suspensions_mailed():
    return set(re.findall(r"Permit (\S+) is suspended", open("server.log").read()))


def run(admin):
    engineer = invited(admin, "engineer")
    haulers = [invited(admin, "hauler", i) for i in range(HAULERS)]
    route = [add_bridge(engineer, i) for i in range(BRIDGES)]
    with ThreadPoolExecutor(8) as pool:
        numbers = set(pool.map(lambda it: get_permit(it, route, long_truck(2)), haulers * PERMITS_EACH))

    closing = {"was": limits(20_000), "now": limits(0)}
    engineer.timed("bridges/revise", id=route[-1], change=closing, reason="Barge strike")
    closed_at = time.monotonic()
    while suspensions_mailed() != numbers:
        assert time.monotonic() - closed_at < 240, "some of the haulers were never warned"
        time.sleep(1)
    print(f"every warning: {time.monotonic() - closed_at:.0f} s")

    assert engineer.timed("permit_list/find", query={})["suspended"] == len(numbers)
    assert len(engineer.timed("permit_list/over_bridge", id=route[-1])) == len(numbers)
    assert permit_counts(engineer)[route[-1]] == (len(numbers), len(numbers))


with_server(run)
