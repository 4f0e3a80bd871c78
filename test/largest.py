#!/usr/bin/env python3
"""Runs the largest permits through the built server, and checks that an engineer can still work.

Anyone can join, so one hauler's permits mustn't be able to stall the desk. This one takes
as many as they can get.
"""
from desk import BRIDGES, Refusal, add_bridge, get_permit, invited, limits, permit_counts, with_server


def apply_until_refused(hauler, route):
    numbers = []
    try:
        for _ in range(2_000):
            numbers.append(get_permit(hauler, route))
    except Refusal as refusal:
        assert refusal.status == 400 and len(numbers) >= 1_000, refusal
    return numbers


def run(admin):
    engineer, hauler = invited(admin, "engineer"), invited(admin, "hauler")
    route = [add_bridge(engineer, i) for i in range(BRIDGES)]
    numbers = apply_until_refused(hauler, route)

    assert engineer.timed("permit_list/find", query={"filter": "status:upcoming"})["page"]["total"] == len(numbers)
    assert len(engineer.timed("permit_list/over_bridge", id=route[-1])) == len(numbers)
    change = {"was": limits(20_000), "now": limits(19_999)}
    engineer.timed("bridges/revise", id=route[-1], change=change, reason="Inspected")
    assert hauler.timed("permit_list/find", query={})["suspended"] == len(numbers)
    assert permit_counts(engineer)[route[-1]] == (len(numbers), len(numbers))
    crossings = hauler.timed("permits/one", number=numbers[0])["crossings"]
    assert [it["condition"] for it in crossings] == ["normal"] * (BRIDGES - 1) + ["barred"]


with_server(run)
