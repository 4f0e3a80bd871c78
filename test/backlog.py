#!/usr/bin/env python3
"""Checks that a fleet's waiting mail keeps nobody from hearing of a suspension.

The relay refuses the fleet's address while 100 bridges are cut under its 1,000 permits. Then it
takes every email, but slowly, while 120 more are.
"""
from desk import invited, with_server
from relay import CLOSED, SLOW, Relay, add_bridges, cut, get_permit


def close_ford_behind_a_backlog(admin, engineer, round, bridges, make_trouble):
    """Gives the holder's name and the number of each of the fleet's permits."""
    road, ford_road = f"SR {round}", f"US {round}"
    under_fleet, [ford] = add_bridges(engineer, road, bridges), add_bridges(engineer, ford_road, 1)
    fleet = invited(admin, "hauler", f"-fleet{round}")
    numbers = [get_permit(fleet, [road, ford_road]) for _ in range(1_000)]
    others = [(f"hauler{round}{i}", get_permit(invited(admin, "hauler", f"{round}{i}"), [ford_road])) for i in range(5)]

    make_trouble()
    for id in under_fleet:
        cut(engineer, id, SLOW)
    cut(engineer, ford, CLOSED)
    relay.expect_suspensions(others, 60)
    return [(f"hauler-fleet{round}", number) for number in numbers]


def refuse():
    relay.troubles["hauler-fleet1"] = lambda: "550 5.1.1 no such user"


def slow_down():
    relay.seconds_each = 0.2


def run(admin):
    engineer = invited(admin, "engineer")
    close_ford_behind_a_backlog(admin, engineer, 1, 100, refuse)
    close_ford_behind_a_backlog(admin, engineer, 2, 120, slow_down)


relay = Relay()
if __name__ == "__main__":
    with_server(run, relay.desk)
