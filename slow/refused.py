#!/usr/bin/env python3
"""Checks that a fleet whose address was refused gets all of its warnings in the end, across a restart.

It takes up to ten minutes, since that's how long a refused email may wait. Run it as crowded.py says.
"""
import pathlib, sys

sys.path.append(str(pathlib.Path(__file__).resolve().parent.parent / "test"))
from desk import Server, invited, with_server
from fleet import Fleet
from relay import Relay


def run(admin):
    fleet = Fleet(admin, invited(admin, "engineer"), 1, bridges=100)
    relay.refused.add(fleet.name)
    fleet.close_ford_behind_a_backlog()
    relay.expect_suspensions(fleet.other_permits, 60)

    server.stop()
    server.start()
    relay.refused.clear()
    relay.expect_suspensions(fleet.permits, 660)


with Relay() as relay:
    server = Server(**relay.settings)
    with_server(run, server)
