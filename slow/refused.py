#!/usr/bin/env python3
"""Checks that a fleet whose address was refused gets all of its warnings in the end, across a restart.

It takes up to ten minutes, since that's how long a refused email may wait. Run it as crowded.py says.
"""
import pathlib, sys

sys.path.append(str(pathlib.Path(__file__).resolve().parent.parent / "test"))
from backlog import close_ford_behind_a_backlog, refuse, relay
from desk import invited, with_server


def run(admin):
    permits = close_ford_behind_a_backlog(admin, invited(admin, "engineer"), 1, 100, refuse)
    relay.desk.stop()
    relay.desk.start()
    relay.troubles.clear()
    relay.expect_suspensions(permits, 660)


with_server(run, relay.desk)
