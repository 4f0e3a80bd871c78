#!/usr/bin/env python3
"""Checks that one hauler's stretches can't stall the desk, or keep a bridge from being moved.

Half of their permits go up and down 200 bridges 200 times. The rest name 200 roads, whose other
bridges mustn't count against them.
"""
from desk import BRIDGES, add_bridge, add_road, get_permit, invited, label, limits, permit_counts, stretch, with_server

LEGS, PERMITS, BRIDGES_PER_ROAD = 200, 1_000, 10


def run(admin):
    engineer, hauler = invited(admin, "engineer"), invited(admin, "hauler")
    ids = [add_bridge(engineer, i, milepost=str(i)) for i in range(BRIDGES)]
    for road in range(1, LEGS):
        add_road(engineer, f"SR {road}", BRIDGES_PER_ROAD)

    shuttle = [stretch("I-5", 0, 300), stretch("I-5", 300, 0)] * (LEGS // 2)
    tour = [stretch(f"SR {road}", 500, 600) for road in range(1, LEGS)] + shuttle[:1]
    assert len(hauler.timed("applications/survey", route=shuttle)["found"]) == BRIDGES
    assert hauler.timed("bridges/roads", typed="sr1")[:2] == ["SR 1", "SR 10"]
    routes = [shuttle, tour] * (PERMITS // 2)
    numbers = [get_permit(hauler, route) for route in routes]

    # Every bridge moves along the route, and then one that's closed joins it.
    for i, id in enumerate(ids):
        change = {"was": label(i, milepost=str(i)), "now": label(i, milepost=f"{i}.5")}
        engineer.call("bridges/relabel", id=id, change=change, reason="Surveyed")
    closed = add_bridge(engineer, BRIDGES, limits(0), milepost="301")
    change = {"was": label(BRIDGES, milepost="301"), "now": label(BRIDGES, milepost="300")}
    engineer.timed("bridges/relabel", id=closed, change=change, reason="Surveyed")

    assert engineer.timed("permit_list/find", query={})["suspended"] == PERMITS
    assert len(engineer.timed("permit_list/over_bridge", id=closed)) == PERMITS
    reopened = engineer.call("bridges/one", id=ids[0])["rating"]
    assert engineer.timed("permit_preview/of_limits", id=closed, proposed=reopened)["milder"] == PERMITS
    assert permit_counts(engineer)[closed] == (PERMITS, PERMITS)
    sheet = hauler.timed("permits/one", number=numbers[0])
    assert [it["bridge_id"] for it in sheet["crossings"]] == ids + [closed]
    assert sheet["restricted"] == [[closed]] * LEGS


with_server(run)
