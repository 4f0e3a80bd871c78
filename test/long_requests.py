#!/usr/bin/env python3
"""Checks that no request of a hauler's can keep a core busy, however much it holds."""
from desk import add_bridge, application, invited, with_server


def run(admin):
    engineer, hauler = invited(admin, "engineer"), invited(admin, "hauler")
    hauler.call("applications/apply", application=application([add_bridge(engineer, 0)]))
    hauler.timed("permit_list/find", query={"filter": ",".join(f"status:{i}" for i in range(130_000))})


with_server(run)
