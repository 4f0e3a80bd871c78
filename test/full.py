#!/usr/bin/env python3
"""Issues permits until the server has no room for more, and then closes and moves a bridge."""
import itertools, os, re
from desk import BRIDGES, Refusal, add_bridge, get_permit, invited, label, limits, long_truck, stretch, wait_for, with_server


def fill_with_permits(haulers, route):
    try:
        for hauler in itertools.cycle(haulers):
            get_permit(hauler, route, long_truck(2))
    except Refusal as refusal:
        assert refusal.status == 507, refusal


def run(admin):
    engineer = invited(admin, "engineer")
    haulers = [invited(admin, "hauler", i) for i in range(30)]
    route = [add_bridge(engineer, i) for i in range(BRIDGES)]
    mill = add_bridge(engineer, BRIDGES)
    number = get_permit(haulers[0], [mill])
    add_bridge(engineer, BRIDGES + 1, road="SR 9")
    by_stretch = get_permit(haulers[0], [stretch("SR 9", 0, 10)])
    fill_with_permits(haulers, route)

    closing = {"was": limits(20_000), "now": limits(0)}
    engineer.timed("bridges/revise", id=mill, change=closing, reason="Barge strike")
    assert haulers[0].call("permits/one", number=number)["status"] == "suspended"
    assert wait_for(lambda: re.findall(r"Permit (\S+) is suspended", open("server.log").read())[0]) == number

    moving = {"was": label(BRIDGES), "now": label(BRIDGES, "SR 9", "5")}
    engineer.timed("bridges/relabel", id=mill, change=moving, reason="Surveyed")
    assert haulers[0].call("permits/one", number=by_stretch)["status"] == "suspended"
    assert wait_for(lambda: re.findall(f"Permit {by_stretch} is suspended", open("server.log").read())[0])


os.environ["STET_MEMORY"] = "128M"
with_server(run)
