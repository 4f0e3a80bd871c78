#!/usr/bin/env python3
"""Checks that no request of a hauler's can keep a core busy, however much it holds."""
from desk import Refusal, add_bridge, application, invited, stretch, with_server

# Each of these comes close to the 2 MB that a request may hold.
IDS = [str(i) for i in range(130_000)]
TEXTS = ["r" * 1_800_000, "r " * 900_000, "\u0301\u0323" * 150_000, " ".join(IDS), ",".join(IDS), ",".join(f"status:{i}" for i in IDS)]


def long_calls(good):
    for text in TEXTS:
        for field in ["search", "filter", "sort"]:
            yield "permit_list/find", {"query": {field: text}}
        for export in ["bridges/one", "bridges/history", "permit_list/over_bridge"]:
            yield export, {"id": text}
        for export in ["permits/one", "permits/trip_of", "permits/surrender"]:
            yield export, {"number": text}
        yield "permits/confirm_reading", {"number": text, "serial": 0}
        yield "bridges/search", {"typed": text, "route": []}
        yield "bridges/roads", {"typed": text}
        for leg in [{"bridge": text}, stretch(text, 0, 1), stretch("I-5", text, 1)]:
            yield "applications/survey", {"route": [leg]}
            yield "applications/apply", {"application": application([leg])}
        for field in ["load", "phone"]:
            yield "applications/apply", {"application": good | {field: text}}
    yield "bridges/search", {"typed": "", "route": IDS}
    yield "bridges/picked", {"ids": IDS}
    for legs in [[{"bridge": i} for i in IDS[:40_000]], [stretch("É" * 80, 0, 1)] * 3_000]:
        yield "applications/survey", {"route": legs}
        yield "applications/apply", {"application": application(legs)}


def run(admin):
    engineer, hauler = invited(admin, "engineer"), invited(admin, "hauler")
    good = application([add_bridge(engineer, 0)])
    for _ in range(999):
        hauler.call("applications/apply", application=good)

    for export, arguments in long_calls(good):
        try:
            hauler.timed(export, **arguments)
        except Refusal as refusal:
            assert refusal.status in [400, 404], refusal


with_server(run)
