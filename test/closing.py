#!/usr/bin/env python3
"""Checks in Chromium that one press closes or moves a bridge that 3,000 of the largest permits cross."""
import time
from browser import Tab
from desk import BUSY_PERMITS, fill_busy_desk, invited, with_server

TOTALS = "[...document.querySelectorAll('.tally dd')].map(it => it.innerText.replace(',', '')).join(' ')"


def expect_saved(tab, button, reason):
    """The bridge's history then has the reason."""
    start = time.monotonic()
    tab.click(button)
    tab.wait_for(f"document.querySelector('.timeline strong')?.innerText == '{reason}'", 3)
    seconds = time.monotonic() - start
    print(f"{reason}: {seconds:.2f} s")
    assert seconds < 3


def close(tab, id, reason, waits):
    tab.open(f"/bridges/{id}")
    tab.click("Change limits")
    tab.click("Cut all to zero")
    tab.type("Reason, which haulers will see", reason)
    if waits:
        tab.wait_for(f"{TOTALS} == '{BUSY_PERMITS} 0 0 0'")
    expect_saved(tab, "Save the limits", reason)


def run(admin):
    engineer = invited(admin, "engineer")
    ids = fill_busy_desk(admin, engineer, roads_in_use=1)

    with Tab(engineer) as tab:
        close(tab, ids[0], "Barge strike", waits=False)

        tab.open(f"/bridges/{ids[1]}")
        tab.click("Edit details")
        tab.type("Milepost (optional)", "500")
        tab.type("Reason for the move, which haulers will see", "Surveyed")
        expect_saved(tab, "Save", "Surveyed")

        close(tab, ids[2], "Scour", waits=True)

    for id in [ids[0], ids[2]]:
        assert all(limit["alone"] == 0 for limit in engineer.call("bridges/one", id=id)["rating"]["limits"])
    assert engineer.call("bridges/one", id=ids[1])["label"]["place"]["milepost"] == "500"


with_server(run)
