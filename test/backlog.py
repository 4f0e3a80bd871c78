#!/usr/bin/env python3
"""Checks that a fleet's waiting mail keeps nobody from hearing of a suspension.

The relay refuses the fleet's address while 100 bridges are cut under its 1,000 permits. Then it
takes every email, but slowly, while 120 more are.
"""
from desk import Server, invited, with_server
from fleet import Fleet
from relay import Relay


def run(admin):
    engineer = invited(admin, "engineer")
    refused = Fleet(admin, engineer, 1, bridges=100)
    relay.refused.add(refused.name)
    refused.close_ford_behind_a_backlog()
    relay.expect_suspensions(refused.other_permits, 60)

    slowed = Fleet(admin, engineer, 2, bridges=120)
    relay.seconds_each = 0.2
    slowed.close_ford_behind_a_backlog()
    relay.expect_suspensions(slowed.other_permits, 60)


with Relay() as relay:
    with_server(run, Server(**relay.settings))
