#!/usr/bin/env python3
"""Runs the largest permits through the built server, and checks that an engineer can still work.

Anyone can join, so one hauler's permits mustn't be able to keep a limit from being lowered.
Pass a number to try that many permits, and it prints how long each call takes.
"""
import sys
from desk import BRIDGES, add_bridge, application, invited, limits, with_server

PERMITS = int(sys.argv[1]) if len(sys.argv) > 1 else 20


def run(admin):
    engineer, hauler = invited(admin, "engineer"), invited(admin, "hauler")
    route = [add_bridge(engineer, i) for i in range(BRIDGES)]
    numbers = [hauler.call("applications/apply", application=application(route)) for _ in range(PERMITS)]

    assert engineer.timed("permit_list/find", query={"filter": "status:upcoming"})["page"]["total"] == PERMITS
    assert len(engineer.timed("permit_list/over_bridge", id=route[-1])) == PERMITS
    change = {"was": limits(20_000), "now": limits(19_999)}
    engineer.timed("bridges/revise", id=route[-1], change=change, reason="Inspected")
    assert hauler.timed("permit_list/find", query={})["suspended"] == PERMITS
    crossings = hauler.timed("permits/one", number=numbers[0])["crossings"]
    assert [it["condition"] for it in crossings] == ["normal"] * (BRIDGES - 1) + ["barred"]


with_server(run)
