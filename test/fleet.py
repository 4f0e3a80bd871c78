"""A fleet whose warnings pile up, which backlog.py and slow/refused.py both start from."""
from desk import add_road, get_permit, invited, one_limit, stretch, truck

DUMP_TRUCK = truck(12_000, ["15 ft", "4 ft 6 in"])
NORMAL, SLOW, CLOSED = one_limit(52_000, 60_000, 70_000), one_limit(51_999, 52_000, 70_000), one_limit(0, 0, 0)


class Fleet:
    """It has 1,000 permits over a road of many bridges, and then a ford. Five other haulers have one over the ford.

    Fleets with different numbers have their own roads and haulers, so they can share a desk.
    """

    def __init__(self, admin, engineer, number, bridges):
        self.engineer, self.name = engineer, f"hauler-fleet{number}"
        self.bridges = add_road(engineer, f"SR {number}", bridges, NORMAL)
        [self.ford] = add_road(engineer, f"US {number}", 1, NORMAL)
        road, ford = stretch(f"SR {number}", 0, 999), stretch(f"US {number}", 0, 999)

        # These have the holder's name and the number of each permit.
        holder = invited(admin, "hauler", f"-fleet{number}")
        self.permits = [(self.name, get_permit(holder, [road, ford], DUMP_TRUCK)) for _ in range(1_000)]
        self.other_permits = [
            (f"hauler{number}{i}", get_permit(invited(admin, "hauler", f"{number}{i}"), [ford], DUMP_TRUCK))
            for i in range(5)
        ]

    def close_ford_behind_a_backlog(self):
        """Cuts each bridge of the road first, which warns only the fleet."""
        for id, entry in [(id, SLOW) for id in self.bridges] + [(self.ford, CLOSED)]:
            self.engineer.call("bridges/revise", id=id, change={"was": NORMAL, "now": entry}, reason="Inspected")
